#!/usr/bin/env python3
"""Ends a session in each way that the program can notice, while a console is owed a line."""
import os
import resource
import signal
import socket
import subprocess

PATIENCE = 30
CONSOLE = "while printf '> ' && read -r line; do :; done"
OWED = 'Never sent to b:\n  "save" at ">"\n'


class Run:
    def __init__(self):
        self.input, theirs = socket.socketpair()

        # Closing a socket that has unread data makes the other end's read fail.
        theirs.send(b"unread")
        arguments = ["--timeout", f"{PATIENCE}s", "-c", CONSOLE, "a", "b"]
        self.program = subprocess.Popen(
            [os.environ["PROGRAM"], *arguments],
            stdin=theirs,
            stdout=subprocess.PIPE,
            stderr=subprocess.PIPE,
            text=True,
        )
        theirs.close()
        self.input.send(b":hold b\nsave\n")
        assert any("1 line behind" in line for line in self.program.stdout)

    def expect_end(self, exit_code, stream):
        assert self.program.wait(PATIENCE) == exit_code, self.program.returncode
        listed = stream.read()
        assert OWED in listed, f"nothing is listed in {listed!r}"


def the_input_fails():
    run = Run()
    run.input.close()
    run.expect_end(3, run.program.stdout)


def the_output_is_closed(last_line):
    run = Run()
    run.program.stdout.close()
    run.input.send(last_line)
    run.expect_end(3, run.program.stderr)


def a_signal_comes(kind):
    run = Run()
    run.program.send_signal(kind)
    run.expect_end(-kind, run.program.stdout)


resource.setrlimit(resource.RLIMIT_CORE, (0, 0))
the_input_fails()
for last_line in [b":status\n", b":quit\n"]:
    the_output_is_closed(last_line)
for kind in [signal.SIGTERM, signal.SIGHUP, signal.SIGINT, signal.SIGQUIT]:
    signal.signal(kind, signal.SIG_DFL)  # In case this script inherited it as ignored.
    a_signal_comes(kind)
