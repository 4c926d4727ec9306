#!/usr/bin/env python3
"""Interrupts real consoles whose commands go on after them."""
import itertools
from concurrent.futures import ThreadPoolExecutor

from harness import Run, wait_for_file, write_file

# Goes back to its prompt at Ctrl-C. `quit` exits with the code that it was started with.
CONSOLE = r"""
import sys, time
while True:
    try:
        line = input("aa> ")
        if line == "work":
            time.sleep(9)
        if line == "quit":
            sys.exit(int(sys.argv[1]))
    except KeyboardInterrupt:
        print()
"""

# Says nothing, and exits with 0 at Ctrl-C.
SILENT = "trap 'exit 0' INT; touch listening; while :; do sleep 0.05; done"


def ending(command, *lines, timeout=2):
    """Returns the report that follows the last line, and the exit code."""
    output, _, exit_code = Run(command, ["aa"], timeout=timeout, patience=60).finish(*lines)
    return output.split(f" {lines[-1]}\n")[-1], exit_code


def the_rest_of_the_command_runs_if_the_console_survives(joint):
    command = f"python3 console.py 0 {joint} {{ echo saving; exit 7; }}"
    result = ending(command, ":wait", "work", ":interrupt aa", "quit")
    assert result == ("#1 (1) dead, exit code 7: aa\n  | saving\n", 1), (command, result)


def a_survived_ctrl_c_changes_nothing(shape, code, count):
    command = shape.replace("CONSOLE", f"python3 console.py {code}")
    result = ending(command, ":wait", "work", *[":interrupt aa"] * count, "quit")
    assert result == ending(command, ":wait", "quit"), (command, count, result)


def a_console_that_is_killed_ends_its_command(command):
    result = ending(command, ":interrupt aa")
    assert result == ("#1 (1) dead, exit code 130: aa\n", 1), (command, result)


def a_console_that_exits_with_0_at_ctrl_c_counts_as_having_survived():
    run = Run("sh silent.sh && echo saving", ["aa"], timeout=1)
    wait_for_file("listening")
    output, _, exit_code = run.finish(":interrupt aa")
    assert output.endswith("#1 (1) dead, exit code 0: aa\n  | saving\n") and exit_code == 0, output


def a_console_that_survives_and_later_exits_with_130_counts_as_killed():
    command = "python3 console.py 130; echo saving"
    result = ending(command, ":wait", "work", ":interrupt aa", "quit", timeout=1)
    assert result == ("#1 (1) dead, exit code 130: aa\n", 1), result


write_file("console.py", CONSOLE)
write_file("silent.sh", SILENT)

a_console_that_exits_with_0_at_ctrl_c_counts_as_having_survived()
a_console_that_survives_and_later_exits_with_130_counts_as_killed()

SHAPES = [
    "CONSOLE",
    "CONSOLE && echo saving",
    "CONSOLE || echo undoing",
    "CONSOLE; echo it gave $?; exit 7",
    "set -e; CONSOLE; echo saving",
    "if CONSOLE; then echo saving; else exit 9; fi",
]

KILLED = [
    "sleep 9 && echo saving",
    "sleep 9; echo saving",
    "sleep 9 || echo undoing",
    "while :; do sleep 9; done",
]

with ThreadPoolExecutor(8) as pool:
    list(pool.map(a_console_that_is_killed_ends_its_command, KILLED))
    cases = itertools.product(SHAPES, [0, 3], [1, 2])
    list(pool.map(lambda case: a_survived_ctrl_c_changes_nothing(*case), cases))
    list(pool.map(the_rest_of_the_command_runs_if_the_console_survives, ["&&", ";"]))
