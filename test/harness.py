"""For the scripts beside this: runs the built program on pipes, and waits for what it does."""
import os
import select
import subprocess
import time

PROGRAM = os.environ["PROGRAM"]

# How many seconds anything may take before it counts as stuck.
PATIENCE = 30


def write_file(path, text=""):
    with open(path, "w") as file:
        file.write(text)


def wait_until(has_happened, complaint):
    """Returns the first true answer of `has_happened`, or fails with `complaint()`."""
    deadline = time.monotonic() + PATIENCE
    while not (answer := has_happened()):
        assert time.monotonic() < deadline, complaint()
        time.sleep(0.02)
    return answer


def wait_for_file(path):
    wait_until(lambda: os.path.exists(path), lambda: f"{path} never appeared")


def received(folder, name):
    """The lines that a console has written down in its log."""
    if not os.path.exists(f"{folder}/{name}.log"):
        return []
    with open(f"{folder}/{name}.log") as log:
        return log.read().splitlines()


class Run:
    """The program, with a pipe for each of its streams unless it's given another input."""

    def __init__(self, command, names, *options, folder=".", stdin=subprocess.PIPE,
                 timeout=PATIENCE, patience=PATIENCE):
        os.makedirs(folder, exist_ok=True)
        self.folder = folder
        self.patience = patience
        self.program = subprocess.Popen(
            [PROGRAM, "--timeout", f"{timeout}s", *options, "-c", command, *names],
            cwd=folder,
            stdin=stdin,
            stdout=subprocess.PIPE,
            stderr=subprocess.PIPE,
            bufsize=0,
        )

    def enter(self, *lines):
        self.program.stdin.write("".join(f"{line}\n" for line in lines).encode())

    def read_through(self, text):
        """Reads no further than the text, so that what follows it stays in the pipe."""
        output, seen = self.program.stdout, b""
        while not seen.endswith(text.encode()):
            byte = select.select([output], [], [], self.patience)[0] and output.read(1)
            assert byte, f"no {text!r} in {seen!r}"
            seen += byte

    def finish(self, *last_lines):
        """Ends the input. Returns the rest of the output, the errors and the exit code."""
        script = "".join(f"{line}\n" for line in last_lines).encode()
        output, errors = self.program.communicate(script, self.patience)
        return output.decode(), errors.decode(), self.program.returncode

    def expect_received(self, names, *lines):
        for name in names:
            had = received(self.folder, name)
            assert had == list(lines), f"in {self.folder}, {name} had {had}"
