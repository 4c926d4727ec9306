#!/usr/bin/env python3
"""Ends a session in each way that the program can notice, while a console is owed a line."""
import resource
import signal
import socket

from harness import PATIENCE, Run

CONSOLE = "while printf '> ' && read -r line; do :; done"
OWED = 'Never sent to b:\n  "save" at ">"\n'


def owe_a_line():
    """Returns the run, and the socket that its input comes from."""
    ours, theirs = socket.socketpair()

    # Closing a socket that has unread data makes the other end's read fail.
    theirs.send(b"unread")
    run = Run(CONSOLE, ["a", "b"], stdin=theirs)
    theirs.close()
    ours.send(b":hold b\nsave\n")
    run.read_through("1 line behind: b\n")
    return run, ours


def expect_end(run, exit_code, stream):
    assert run.program.wait(PATIENCE) == exit_code, run.program.returncode
    listed = stream.read().decode()
    assert OWED in listed, f"nothing is listed in {listed!r}"


def the_input_fails():
    run, feed = owe_a_line()
    feed.close()
    expect_end(run, 3, run.program.stdout)


def the_output_is_closed(last_line):
    run, feed = owe_a_line()
    run.program.stdout.close()
    feed.send(last_line)
    expect_end(run, 3, run.program.stderr)


def a_signal_comes(kind):
    run, feed = owe_a_line()
    with feed:
        run.program.send_signal(kind)
        expect_end(run, -kind, run.program.stdout)


resource.setrlimit(resource.RLIMIT_CORE, (0, 0))
the_input_fails()
for last_line in [b":status\n", b":quit\n"]:
    the_output_is_closed(last_line)
for kind in [signal.SIGTERM, signal.SIGHUP, signal.SIGINT, signal.SIGQUIT]:
    signal.signal(kind, signal.SIG_DFL)  # In case this script inherited it as ignored.
    a_signal_comes(kind)
