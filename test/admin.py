"""For the scripts beside this: a person at a real terminal, who runs the built program there."""
import os
import pty
import select
import termios
import time

PROGRAM = os.environ["PROGRAM"]
PATIENCE = 30


class Admin:
    def __init__(self, folder, *names, console="console.sh"):
        os.mkdir(folder)
        self.folder = folder
        self.names = names
        self.unread = self.transcript = ""
        self.pid, self.terminal = pty.fork()
        if self.pid == 0:
            os.chdir(folder)
            command = f"sh ../{console} {{name}}"
            os.execv(PROGRAM, [PROGRAM, "--timeout", f"{PATIENCE}s", "-c", command, *names])

    def expect(self, text):
        deadline = time.monotonic() + PATIENCE
        while text not in self.unread:
            assert time.monotonic() < deadline, f"no {text!r} in:\n{self.transcript}"
            if select.select([self.terminal], [], [], 1)[0]:
                output = os.read(self.terminal, 65536).decode()
                self.unread += output
                self.transcript += output
        self.unread = self.unread.split(text, 1)[1]

    def type(self, keys, then):
        os.write(self.terminal, keys.encode())
        self.expect(then)

    def begin(self, keys):
        """Types while the consoles are busy, and waits until the terminal has the keys."""
        self.type(keys, keys)

    def tell(self, name, prompt=""):
        """Lets a console that's busy go on."""
        with open(f"{self.folder}/{name}.go", "w") as go:
            go.write(prompt)

    def release(self, then):
        for name in self.names:
            self.tell(name)
        self.expect(then)

    def touch(self, name):
        open(f"{self.folder}/{name}", "w").close()

    def wait_for_file(self, name):
        deadline = time.monotonic() + PATIENCE
        while not os.path.exists(f"{self.folder}/{name}"):
            assert time.monotonic() < deadline, f"no {name} after:\n{self.transcript}"
            time.sleep(0.02)

    def quit(self):
        self.type(":quit\n", "\n")
        return self.exit_code()

    def received(self, name):
        if not os.path.exists(f"{self.folder}/{name}.log"):
            return []
        with open(f"{self.folder}/{name}.log") as log:
            return log.read().splitlines()

    def expect_received(self, *lines, names=None):
        deadline = time.monotonic() + PATIENCE
        for name in names or self.names:
            while len(self.received(name)) < len(lines) and time.monotonic() < deadline:
                time.sleep(0.02)
            assert self.received(name) == list(lines), f"{name} had {self.received(name)}"

    def echoes(self):
        return bool(termios.tcgetattr(self.terminal)[3] & termios.ECHO)

    def wait_until_read_key_by_key(self):
        deadline = time.monotonic() + PATIENCE
        while self.echoes():
            assert time.monotonic() < deadline, f"still echoing after:\n{self.transcript}"
            time.sleep(0.02)

    def exit_code(self):
        deadline = time.monotonic() + PATIENCE
        while (ended := os.waitpid(self.pid, os.WNOHANG))[0] == 0:
            assert time.monotonic() < deadline, f"still running after:\n{self.transcript}"
            time.sleep(0.02)
        return os.waitstatus_to_exitcode(ended[1])


def refusal(prompt):
    return f'not sent: it was typed before the prompt "{prompt}" appeared'
