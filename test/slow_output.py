#!/usr/bin/env python3
"""Stalls the program's output in a catch-up, and lets the console move on in that time."""
import fcntl
import os
import select
import subprocess
import time

PATIENCE = 30
PIPE_BYTES = 4096

# With "[catch up b] main> " before it, this doesn't fit in the pipe.
LINE = "x" * 4090

# Writes down each line that it's given. When it's told to, it asks something else unprompted.
CONSOLE = r"""
(until [ -e "$1.go" ]; do sleep 0.05; done; printf '\nWipe? '; touch "$1.moved") &
while printf 'main> ' && read -r line; do echo "$line" >> "$1.log"; done
"""


def read_through(pipe, text):
    """Reads no further than the text, so that what follows it stays in the pipe."""
    seen = b""
    while not seen.endswith(text.encode()):
        assert select.select([pipe], [], [], PATIENCE)[0], f"no {text!r} in {seen!r}"
        byte = os.read(pipe, 1)
        assert byte, f"no {text!r} in {seen!r}"
        seen += byte


with open("console.sh", "w") as script:
    script.write(CONSOLE)

output, writer = os.pipe()
if fcntl.fcntl(writer, fcntl.F_SETPIPE_SZ, PIPE_BYTES) != PIPE_BYTES:
    with open(os.environ["SKIP_FILE"], "w") as reason:
        reason.write("a pipe here can't be made smaller than the longest line")
    raise SystemExit

arguments = ["--timeout", f"{PATIENCE}s", "-c", "sh console.sh {name}", "a", "b"]
program = subprocess.Popen([os.environ["PROGRAM"], *arguments], stdin=subprocess.PIPE, stdout=writer)
os.close(writer)
program.stdin.write(f":hold b\n{LINE}\n:catchup\n".encode())
program.stdin.close()

read_through(output, "[catch up b]")
open("b.go", "w").close()
deadline = time.monotonic() + PATIENCE
while not os.path.exists("b.moved"):
    assert time.monotonic() < deadline
    time.sleep(0.02)

with os.fdopen(output) as pipe:
    rest = pipe.read()

assert not os.path.exists("b.log"), "b got its missed line at the wrong prompt"
assert program.wait() == 1
assert 'set aside, at "Wipe?", 1 line behind: b' in rest
assert f'Never sent to b:\n  "{LINE}" at "main>"' in rest
with open("a.log") as log:
    assert log.read() == f"{LINE}\n"
