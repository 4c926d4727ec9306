#!/usr/bin/env python3
"""Stalls the program's output in a catch-up, and lets the console move on in that time."""
import fcntl
import os

from harness import Run, wait_for_file, write_file

PIPE_BYTES = 4096

# With "[catch up b] main> " before it, this doesn't fit in the pipe.
LINE = "x" * 4090

# Writes down each line that it's given. When it's told to, it asks something else unprompted.
CONSOLE = r"""
(until [ -e "$1.go" ]; do sleep 0.05; done; printf '\nWipe? '; touch "$1.moved") &
while printf 'main> ' && read -r line; do echo "$line" >> "$1.log"; done
"""

write_file("console.sh", CONSOLE)

run = Run("sh console.sh {name}", ["a", "b"])
if fcntl.fcntl(run.program.stdout, fcntl.F_SETPIPE_SZ, PIPE_BYTES) != PIPE_BYTES:
    run.finish()
    write_file(os.environ["SKIP_FILE"], "a pipe here can't be made smaller than the longest line")
    raise SystemExit

run.enter(":hold b", LINE, ":catchup")
run.read_through("[catch up b]")
write_file("b.go")
wait_for_file("b.moved")
rest, _, exit_code = run.finish()

# Console b didn't get its missed line at the wrong prompt.
run.expect_received(["b"])
run.expect_received(["a"], LINE)
assert exit_code == 1
assert 'set aside, at "Wipe?", 1 line behind: b' in rest
assert f'Never sent to b:\n  "{LINE}" at "main>"' in rest
