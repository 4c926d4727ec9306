#!/usr/bin/env python3
"""Plays drawn sessions at a real terminal, and checks them against what the typist saw."""
import multiprocessing
import os
import random

from admin import Admin, refusal

# Writes down each line that it's given, and then waits to be told its next prompt.
PUPPET = r"""
prompt='main>'
while printf '%s ' "$prompt" && IFS= read -r line; do
  stty echo; echo; echo "$line" >> "$1.log"
  until [ -s "$1.go" ]; do sleep 0.05; done
  prompt=$(cat "$1.go"); rm "$1.go"
  if [ "$prompt" = Password: ]; then stty -echo; fi
done
"""


class Typist:
    """What a person knows: the line so far, and the prompt that each of its keys was typed at."""

    def __init__(self, seed):
        self.random = random.Random(seed)
        self.prompt = "main>"
        self.line = []

    def draw_keys(self):
        count = self.random.choice([0, 0, 1, 2, 4])
        keys = self.random.choices("abcdefg\x7f\x7f\x15", k=count)
        for key in keys:
            if key == "\x7f":
                del self.line[-1:]
            elif key == "\x15":
                self.line = []
            else:
                self.line.append((key, self.prompt))
        return "".join(keys)

    def enter(self):
        """Returns the line, or None if any of it was typed for another prompt."""
        line, self.line = self.line, []
        if any(prompt != self.prompt for _, prompt in line):
            return None
        return "".join(key for key, _ in line)


def play_drawn_session(seed):
    """Types and erases at prompts, in one burst with Enter, and while the consoles are busy."""
    admin = Admin(f"drawn-{seed}", "aa", "bb", console="puppet.sh")
    typist = Typist(seed)
    sent = []
    admin.expect(f"[2/2] {typist.prompt} ")
    for _ in range(30):
        keys = typist.draw_keys()
        line = typist.enter()
        admin.type(f"{keys}\r{typist.draw_keys()}", "\n")
        if line is None:
            admin.expect(refusal(typist.prompt))
            admin.expect(f"[2/2] {typist.prompt} ")
        else:
            sent.append(line)
            admin.expect_received(*sent)
            os.write(admin.terminal, typist.draw_keys().encode())
            typist.prompt = typist.random.choice([typist.prompt, "main>", "Sure?", "Password:"])
            admin.release(f"[2/2] {typist.prompt} ", typist.prompt)
    os.write(admin.terminal, b"\x15")
    assert admin.quit() == 0
    admin.expect_received(*sent)


def a_console_gets_exactly_the_lines_typed_wholly_for_its_prompt():
    with multiprocessing.get_context("fork").Pool(8) as pool:
        pool.map(play_drawn_session, range(8))


with open("puppet.sh", "w") as script:
    script.write(PUPPET)

a_console_gets_exactly_the_lines_typed_wholly_for_its_prompt()
