#!/usr/bin/env python3
"""Runs short scripts on the pretend console in examples/."""
import os
import re
import subprocess
import textwrap

from harness import PATIENCE, PROGRAM, Run, write_file

TOP = os.path.join(os.path.dirname(os.path.abspath(__file__)), "..")

# Runs the console as it is, with a `read` that also writes down each line.
LOGGED = r"""
read() { IFS= command read -r line && echo "$line" >> "$name.log" && command read "$@" <<END
$line
END
}
. "$EXAMPLE"
"""

COMMANDS = "expect ignore status show hold only back catchup skip wait accept interrupt help quit"


def start(folder, names):
    return Run("sh ../logged.sh {name}", names.split(), folder=folder)


def the_example_in_the_readme_runs_as_shown():
    with open(f"{TOP}/README.md") as readme:
        section = readme.read().split("## Try it")[1]
    command, shown = map(textwrap.dedent, re.findall(r"(?m)(?:^    .*\n)+", section)[:2])
    os.mkdir("out")
    os.symlink(PROGRAM, "out/typeonce")
    os.symlink(f"{TOP}/examples", "examples")
    output = subprocess.check_output(command, shell=True, text=True, timeout=PATIENCE)
    assert output == shown, output


def a_skip_gives_up_the_oldest_line_of_each_console():
    run = start("skip", "aa bb cc")
    output, _, exit_code = run.finish(
        ":hold bb", "show", ":hold cc", "save", "level warn", ":skip bb cc", ":catchup"
    )
    skipped = 'bb won\'t get "show" at "{name}>".\ncc won\'t get "save" at "{name}>".\n'
    assert f":skip bb cc\n{skipped}#1 " in output and exit_code == 0, output
    run.expect_received(["bb"], "save", "level warn")
    run.expect_received(["cc"], "show", "level warn")


def a_private_line_passes_over_a_dead_console():
    run = start("dead", "aa bb cc")
    output, _, exit_code = run.finish(":only aa", "exit", ":only aa bb", "save", ":catchup")
    assert "These consoles are dead. Use :back.\n[0/3] (no prompt) :only aa bb\n" in output, output
    assert "\n[only bb] {name}> save\n" in output and exit_code == 0, output
    run.expect_received(["aa"], "exit")
    run.expect_received(["bb"], "save")
    run.expect_received(["cc"])


def a_line_is_refused_while_no_console_is_in_step():
    run = start("held", "aa bb")
    output, errors, exit_code = run.finish(":hold aa bb", "save")
    advice = "No console is in step. Use :catchup or :only."
    assert output.endswith(f"{advice}\n[0/2] (no prompt) save\n"), output
    assert errors == "typeonce: not sent: there's no prompt to send it to\n", errors
    assert "Never sent" not in output and exit_code == 1, output
    run.expect_received(["aa", "bb"])


def catching_up_another_console_ends_only():
    run = start("other", "aa bb cc")
    output, _, exit_code = run.finish(":hold cc", "save", ":only bb", ":catchup cc", "level warn")
    assert "\n[2/3] {name}> level warn\n" in output and exit_code == 1, output
    assert output.endswith('Never sent to bb:\n  "level warn" at "{name}>"\n'), output
    run.expect_received(["aa", "cc"], "save", "level warn")
    run.expect_received(["bb"], "save")


def a_console_at_another_prompt_stays_aside_though_it_is_owed_nothing():
    run = start("asking", "aa app07")
    output, _, exit_code = run.finish(":only app07", "level debug", ":catchup")
    assert output.endswith("app07 is still set aside: it isn't at the others' prompt.\n"), output
    assert "Never sent" not in output and exit_code == 1, output


def help_lists_the_commands_and_does_nothing_else():
    run = start("help", "aa")
    output, _, exit_code = run.finish(":help")
    lines = output.split(" :help\n", 1)[1].splitlines()
    listed = [line.split()[0] for line in lines if line.startswith("  ")]
    assert listed == [f":{command}" for command in COMMANDS.split()], output
    assert not any(line.startswith("#") for line in lines) and exit_code == 0, output
    run.expect_received(["aa"])


os.environ["EXAMPLE"] = f"{TOP}/examples/console.sh"
write_file("logged.sh", LOGGED)

the_example_in_the_readme_runs_as_shown()
a_skip_gives_up_the_oldest_line_of_each_console()
a_private_line_passes_over_a_dead_console()
a_line_is_refused_while_no_console_is_in_step()
catching_up_another_console_ends_only()
a_console_at_another_prompt_stays_aside_though_it_is_owed_nothing()
help_lists_the_commands_and_does_nothing_else()
