#!/usr/bin/env python3
"""Answers a question that follows 200,000 lines, and that changes just after the answer."""
import os
import subprocess
import time

PATIENCE = 120

# Writes down each line that it's given, with the question that it was asking.
CONSOLE = r"""
import os, select, sys
name = sys.argv[1]

def answer(question):
    line = sys.stdin.readline()
    if not line:
        sys.exit()
    with open(f"{name}.log", "a") as log:
        log.write(f"{question} {line}")
    return line.strip()

while True:
    print(f"{name}> ", end="", flush=True)
    if answer(">") != "purge":
        continue
    print("".join(f"/srv/{name}/{number:06}.json\n" for number in range(1, 200001)), end="")
    print(f"pid {os.getpid()}\nSure? ", end="", flush=True)
    question = "Sure?"
    while not select.select([0], [], [], 0.01)[0]:
        if question == "Sure?" and os.path.exists("expired"):
            question = "Wipe all?"
            print(f"\n{question} ", end="", flush=True)
    answer(question)
"""


class Run:
    def __init__(self, folder, names, *options):
        os.mkdir(folder)
        self.folder = folder
        arguments = ["--timeout", f"{PATIENCE}s", "--lines", "1", "-p", ">", "-p", "?", *options]
        self.program = subprocess.Popen(
            [os.environ["PROGRAM"], *arguments, "-c", "python3 ../console.py {name}", *names],
            cwd=folder,
            stdin=subprocess.PIPE,
            stdout=subprocess.PIPE,
            text=True,
        )

    def enter(self, *lines):
        self.program.stdin.write("".join(f"{line}\n" for line in lines))
        self.program.stdin.flush()

    def read_through(self, text):
        assert any(text in line for line in self.program.stdout), f"no {text!r} in {self.folder}"

    def change_question_and_end(self):
        """Returns the rest of the output, and the exit code."""
        time.sleep(0.2)
        open(f"{self.folder}/expired", "w").close()
        self.program.stdin.close()
        return self.program.stdout.read(), self.program.wait(PATIENCE)

    def expect_received(self, names, *lines):
        for name in names:
            with open(f"{self.folder}/{name}.log", "a+") as log:
                log.seek(0)
                received = log.read().splitlines()
            assert received == list(lines), f"in {self.folder}, {name} had {received}"


def a_shared_line_is_not_held_up_by_a_console_that_is_set_aside(names):
    run = Run(f"shared-{len(names)}", [*names, "dd"])
    run.enter(":hold dd", "purge")
    run.read_through('at "Sure?"')
    run.enter("y")
    rest, exit_code = run.change_question_and_end()
    run.expect_received(names, "> purge", "Sure? y")
    run.expect_received(["dd"])
    assert rest.endswith('Never sent to dd:\n  "purge" at "{name}>"\n  "y" at "Sure?"\n'), rest
    assert exit_code == 1


def a_private_line_goes_to_its_own_question():
    run = Run("private", ["aa", "bb", "cc", "dd"])
    run.enter(":only aa bb cc", "purge")
    run.read_through('at "Sure?"')
    run.enter("y")
    run.change_question_and_end()
    run.expect_received(["aa", "bb", "cc"], "> purge", "Sure? y")


def a_missed_line_goes_to_its_own_question():
    """No report shows the held consoles' replies in full, so they're compared with the others'."""
    names = [f"app{number:02}" for number in range(1, 21)]
    held = " ".join(names[2:])
    run = Run("missed", names, "--ignore", "pid {n}")
    run.enter(f":hold {held}", "purge", "y", ":catchup")
    run.read_through(f"[catch up {held}] Sure? y")
    _, exit_code = run.change_question_and_end()
    run.expect_received(names, "> purge", "Sure? y")
    assert exit_code == 0


with open("console.py", "w") as script:
    script.write(CONSOLE)

a_shared_line_is_not_held_up_by_a_console_that_is_set_aside(["aa", "bb", "cc"])
a_shared_line_is_not_held_up_by_a_console_that_is_set_aside([f"app{n:02}" for n in range(1, 20)])
a_private_line_goes_to_its_own_question()
a_missed_line_goes_to_its_own_question()
