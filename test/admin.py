"""For the scripts beside this: a person at a real terminal, who runs the built program there."""
import os
import pty
import select
import termios
import time

from harness import PATIENCE, PROGRAM, received, wait_for_file, wait_until, write_file


class Admin:
    def __init__(self, folder, *names, console="console.sh"):
        os.mkdir(folder)
        self.folder = folder
        self.names = names
        self.unread = self.transcript = ""
        self.pid, self.terminal = pty.fork()
        if self.pid == 0:
            os.chdir(folder)
            command = f"sh ../{console} {{name}}"
            os.execv(PROGRAM, [PROGRAM, "--timeout", f"{PATIENCE}s", "-c", command, *names])

    def expect(self, text):
        deadline = time.monotonic() + PATIENCE
        while text not in self.unread:
            assert time.monotonic() < deadline, f"no {text!r} in:\n{self.transcript}"
            if select.select([self.terminal], [], [], 1)[0]:
                output = os.read(self.terminal, 65536).decode()
                self.unread += output
                self.transcript += output
        self.unread = self.unread.split(text, 1)[1]

    def type(self, keys, then):
        os.write(self.terminal, keys.encode())
        self.expect(then)

    def begin(self, keys):
        """Types while the consoles are busy, and waits until the terminal has the keys."""
        self.type(keys, keys)

    def tell(self, name, prompt=""):
        """Lets a console that's busy go on."""
        write_file(f"{self.folder}/{name}.go", prompt)

    def release(self, then):
        for name in self.names:
            self.tell(name)
        self.expect(then)

    def touch(self, name):
        write_file(f"{self.folder}/{name}")

    def wait_for_file(self, name):
        wait_for_file(f"{self.folder}/{name}")

    def quit(self):
        self.type(":quit\n", "\n")
        return self.exit_code()

    def received(self, name):
        return received(self.folder, name)

    def expect_received(self, *lines, names=None):
        for name in names or self.names:
            complaint = lambda: f"{name} had {self.received(name)}"
            wait_until(lambda: len(self.received(name)) >= len(lines), complaint)
            assert self.received(name) == list(lines), complaint()

    def echoes(self):
        return bool(termios.tcgetattr(self.terminal)[3] & termios.ECHO)

    def wait_until_read_key_by_key(self):
        wait_until(lambda: not self.echoes(), lambda: f"still echoing after:\n{self.transcript}")

    def exit_code(self):
        ended = wait_until(self.reap, lambda: f"still running after:\n{self.transcript}")
        return os.waitstatus_to_exitcode(ended[1])

    def reap(self):
        """Returns the program's process id and status, once it has ended."""
        ended = os.waitpid(self.pid, os.WNOHANG)
        return ended if ended[0] else None


def refusal(prompt):
    return f'not sent: it was typed before the prompt "{prompt}" appeared'
