#!/usr/bin/env python3
"""Interrupts real consoles whose commands go on after them."""
import itertools
from concurrent.futures import ThreadPoolExecutor

from harness import Run, write_file

# Goes back to its prompt at Ctrl-C. `quit` exits with the code that it was started with.
CONSOLE = r"""
import sys, time
while True:
    try:
        line = input("aa> ")
        if line == "work":
            time.sleep(9)
        if line == "quit":
            sys.exit(int(sys.argv[1]))
    except KeyboardInterrupt:
        print()
"""


def ending(command, *lines):
    """Returns the report that follows the last line, and the exit code."""
    output, _, exit_code = Run(command, ["aa"], timeout=2, patience=60).finish(*lines)
    return output.split(f" {lines[-1]}\n")[-1], exit_code


def the_rest_of_the_command_runs_if_the_console_survives(joint):
    command = f"python3 console.py 0 {joint} {{ echo saving; exit 7; }}"
    result = ending(command, ":wait", "work", ":interrupt aa", "quit")
    assert result == ("#1 (1) dead, exit code 7: aa\n  | saving\n", 1), (command, result)


def a_survived_ctrl_c_changes_nothing(shape, code, count):
    command = shape.replace("CONSOLE", f"python3 console.py {code}")
    result = ending(command, ":wait", "work", *[":interrupt aa"] * count, "quit")
    assert result == ending(command, ":wait", "quit"), (command, count, result)


def a_console_that_is_killed_ends_its_command(command):
    result = ending(command, ":interrupt aa")
    assert result == ("#1 (1) dead, exit code 130: aa\n", 1), (command, result)


write_file("console.py", CONSOLE)

SHAPES = [
    "CONSOLE",
    "CONSOLE && echo saving",
    "CONSOLE || echo undoing",
    "CONSOLE; echo it gave $?; exit 7",
    "set -e; CONSOLE; echo saving",
    "if CONSOLE; then echo saving; else exit 9; fi",
]

KILLED = [
    "sleep 9 && echo saving",
    "sleep 9; echo saving",
    "sleep 9 || echo undoing",
    "while :; do sleep 9; done",
]

with ThreadPoolExecutor(8) as pool:
    list(pool.map(a_console_that_is_killed_ends_its_command, KILLED))
    cases = itertools.product(SHAPES, [0, 3], [1, 2])
    list(pool.map(lambda case: a_survived_ctrl_c_changes_nothing(*case), cases))
    list(pool.map(the_rest_of_the_command_runs_if_the_console_survives, ["&&", ";"]))
