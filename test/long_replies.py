#!/usr/bin/env python3
"""Answers a question that follows 200,000 lines, and that changes just after the answer."""
import time

from harness import Run, write_file

# Writes down each line that it's given, with the question that it was asking.
CONSOLE = r"""
import os, select, sys
name = sys.argv[1]

def answer(question):
    line = sys.stdin.readline()
    if not line:
        sys.exit()
    with open(f"{name}.log", "a") as log:
        log.write(f"{question} {line}")
    return line.strip()

while True:
    print(f"{name}> ", end="", flush=True)
    if answer(">") != "purge":
        continue
    print("".join(f"/srv/{name}/{number:06}.json\n" for number in range(1, 200001)), end="")
    print(f"pid {os.getpid()}\nSure? ", end="", flush=True)
    question = "Sure?"
    while not select.select([0], [], [], 0.01)[0]:
        if question == "Sure?" and os.path.exists("expired"):
            question = "Wipe all?"
            print(f"\n{question} ", end="", flush=True)
    answer(question)
"""


def start(folder, names, *options):
    options = ["--lines", "1", "-p", ">", "-p", "?", *options]
    command = "python3 ../console.py {name}"
    return Run(command, names, *options, folder=folder, timeout=120, patience=120)


def change_question_and_end(run):
    time.sleep(0.2)
    write_file(f"{run.folder}/expired")
    return run.finish()


def a_shared_line_is_not_held_up_by_a_console_that_is_set_aside(names):
    run = start(f"shared-{len(names)}", [*names, "dd"])
    run.enter(":hold dd", "purge")
    run.read_through('at "Sure?"')
    run.enter("y")
    rest, _, exit_code = change_question_and_end(run)
    run.expect_received(names, "> purge", "Sure? y")
    run.expect_received(["dd"])
    assert rest.endswith('Never sent to dd:\n  "purge" at "{name}>"\n  "y" at "Sure?"\n'), rest
    assert exit_code == 1


def a_private_line_goes_to_its_own_question():
    run = start("private", ["aa", "bb", "cc", "dd"])
    run.enter(":only aa bb cc", "purge")
    run.read_through('at "Sure?"')
    run.enter("y")
    change_question_and_end(run)
    run.expect_received(["aa", "bb", "cc"], "> purge", "Sure? y")


def a_missed_line_goes_to_its_own_question():
    """No report shows the held consoles' replies in full, so they're compared with the others'."""
    names = [f"app{number:02}" for number in range(1, 21)]
    held = " ".join(names[2:])
    run = start("missed", names, "--ignore", "pid {n}")
    run.enter(f":hold {held}", "purge", "y", ":catchup")
    run.read_through(f"[catch up {held}] Sure? y")
    _, _, exit_code = change_question_and_end(run)
    run.expect_received(names, "> purge", "Sure? y")
    assert exit_code == 0


write_file("console.py", CONSOLE)

a_shared_line_is_not_held_up_by_a_console_that_is_set_aside(["aa", "bb", "cc"])
a_shared_line_is_not_held_up_by_a_console_that_is_set_aside([f"app{n:02}" for n in range(1, 20)])
a_private_line_goes_to_its_own_question()
a_missed_line_goes_to_its_own_question()
