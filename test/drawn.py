#!/usr/bin/env python3
"""Plays drawn sessions at a real terminal, and checks them against what the typist saw."""
import multiprocessing
import os
import random

from admin import Admin, refusal
from harness import write_file

# Writes down each line that it's given, and then waits to be told its next prompt.
PUPPET = r"""
prompt='main>'
while printf '%s ' "$prompt" && IFS= read -r line; do
  stty echo icanon; echo; echo "$line" >> "$1.log"
  until [ -s "$1.go" ]; do sleep 0.05; done
  prompt=$(cat "$1.go"); rm "$1.go"
  case $prompt in
    PIN:) stty -echo ;;
    Password:) stty -echo -icanon ;;
  esac
done
"""

# The first is known only by its terminal's echo, and the second, read key by key, by its words.
PASSWORD_PROMPTS = ["PIN:", "Password:"]
PROMPTS = ["main>", "Sure?", *PASSWORD_PROMPTS]

# Only passwords have these, and the program has no other reason to print them.
SECRET_LETTERS = "GJKQVXZ"


class Typist:
    """What a person knows: the line so far, and the prompt that each of its keys was typed at."""

    def __init__(self, chance):
        self.chance = chance
        self.prompt = "main>"
        self.line = []

    def draw_keys(self):
        letters = SECRET_LETTERS if self.prompt in PASSWORD_PROMPTS else "abcdefg"
        count = self.chance.choice([0, 0, 1, 2, 4])
        keys = self.chance.choices(letters + "\x7f\x7f\x15", k=count)
        for key in keys:
            if key == "\x7f":
                del self.line[-1:]
            elif key == "\x15":
                self.line = []
            else:
                self.line.append((key, self.prompt))
        return "".join(keys)

    def enter(self):
        """Returns the line, or None if any of it was typed for another prompt."""
        line, self.line = self.line, []
        if any(prompt != self.prompt for _, prompt in line):
            return None
        return "".join(key for key, _ in line)


class Session:
    """Consoles aa and bb always agree. Console cc strays, or is held, and is caught up."""

    def __init__(self, seed):
        self.chance = random.Random(seed)
        self.admin = Admin(f"drawn-{seed}", "aa", "bb", "cc", console="puppet.sh")
        self.typist = Typist(self.chance)
        self.prompts = {name: "main>" for name in self.admin.names}
        self.received = {name: [] for name in self.admin.names}
        self.is_aside = self.is_alone = False
        # The lines that cc has missed, each with its prompt.
        self.owed = []
        self.events = set()

    def audience(self):
        return ["cc"] if self.is_alone else ["aa", "bb"] if self.is_aside else ["aa", "bb", "cc"]

    def expect_prompt(self):
        audience = self.audience()
        self.typist.prompt = self.prompts[audience[0]]
        count = "only cc" if self.is_alone else f"{len(audience)}/3"
        self.admin.expect(f"[{count}] {self.typist.prompt} ")
        self.expect_received()
        if self.typist.prompt in PASSWORD_PROMPTS:
            assert not self.admin.echoes()

    def expect_received(self):
        for name, lines in self.received.items():
            self.admin.expect_received(*lines, names=[name])

    def answer(self, line, next_prompts):
        """These consoles get the line. More keys are typed, and then they show their next prompts."""
        for name in next_prompts:
            self.received[name].append(line)
        self.expect_received()
        os.write(self.admin.terminal, self.typist.draw_keys().encode())
        self.prompts.update(next_prompts)
        for name, prompt in next_prompts.items():
            self.admin.tell(name, prompt)

    def draw_for_straggler(self):
        """It mostly asks what it has to, in order to get on."""
        needed = self.owed[0][1] if self.owed else self.prompts["aa"]
        return self.chance.choice([needed] * 6 + PROMPTS)

    def note(self, event, prompt):
        self.events.add((event, prompt))

    def type_line(self):
        keys, prompt = self.typist.draw_keys(), self.typist.prompt
        line = self.typist.enter()
        self.admin.type(f"{keys}\r{self.typist.draw_keys()}", "\n")
        if line is None:
            self.note("refused alone" if self.is_alone else "refused", prompt)
            self.admin.expect(refusal(prompt))
        elif self.is_alone:
            self.note("sent alone", prompt)
            self.answer(line, {"cc": self.draw_for_straggler()})
        else:
            self.note("shared", prompt)
            next_prompts = dict.fromkeys(self.audience(), self.chance.choice([prompt, *PROMPTS]))
            if self.is_aside:
                self.owed.append((line, prompt))
            elif self.chance.random() < 0.2:
                next_prompts["cc"] = self.chance.choice(PROMPTS)
            self.answer(line, next_prompts)
            self.is_aside |= self.prompts["cc"] != self.prompts["aa"]
        self.expect_prompt()

    def type_command(self):
        command = self.chance.choice([":hold cc", ":only cc", ":back", ":show cc", *[":catchup"] * 3])
        self.typist.line = []
        self.admin.type(f"\x15{command}\r{self.typist.draw_keys()}", "\n")
        if command == ":hold cc":
            self.is_aside = True
        elif command == ":only cc":
            self.is_aside = self.is_alone = True
        elif command == ":back":
            self.is_alone = False
        elif command == ":show cc":
            for line, prompt in self.owed:
                self.note("listed", prompt)
                self.admin.expect(f'missed "{shown(line, prompt)}" at "{prompt}"')
        else:
            self.catch_up()
        self.expect_prompt()

    def catch_up(self):
        self.is_alone = False
        while self.owed and self.owed[0][1] == self.prompts["cc"]:
            line, prompt = self.owed.pop(0)
            self.note("caught up", prompt)
            self.admin.expect(f"[catch up cc] {prompt} {shown(line, prompt)}\r\n")
            self.answer(line, {"cc": self.draw_for_straggler()})
        self.is_aside = bool(self.owed) or self.prompts["cc"] != self.prompts["aa"]

    def quit(self):
        self.admin.type("\x15:quit\r", "\n")
        for line, prompt in self.owed:
            self.admin.expect(f'  "{shown(line, prompt)}" at "{prompt}"')
        assert self.admin.exit_code() == (1 if self.is_aside else 0)
        self.expect_received()


def shown(line, prompt):
    return "(hidden)" if prompt in PASSWORD_PROMPTS else line


def play_drawn_session(seed):
    """Types and erases at prompts, in one burst with Enter, and while the consoles are busy."""
    session = Session(seed)
    session.expect_prompt()
    for _ in range(40):
        if session.chance.random() < 0.5:
            session.type_command()
        session.type_line()
    session.quit()
    transcript = session.admin.transcript
    assert not set(SECRET_LETTERS) & set(transcript), f"a password shows in:\n{transcript}"
    return session.events


def a_console_gets_exactly_the_lines_typed_wholly_for_its_prompt_and_no_password_shows():
    with multiprocessing.get_context("fork").Pool(8) as pool:
        events = set().union(*pool.map(play_drawn_session, range(8)))

    # Between them, the sessions did each of these at every prompt.
    kinds = ["shared", "refused", "sent alone", "refused alone", "listed", "caught up"]
    assert events == {(kind, prompt) for kind in kinds for prompt in PROMPTS}, events


def play_until_ctrl_d_quits(seed):
    """Types, erases and presses Ctrl-D at one prompt. Returns how often that was inside a line."""
    chance = random.Random(seed)
    admin = Admin(f"ctrl-d-{seed}", "aa", console="puppet.sh")
    admin.expect("[1/1] main> ")
    received, line, inside_count = [], "", 0
    while True:
        key = chance.choice("abcdefg\x7f\x15\x04\r\r")
        os.write(admin.terminal, key.encode())
        if key == "\r":
            received.append(line)
            line = ""
            admin.tell("aa", "main>")
            admin.expect("[1/1] main> ")
            admin.expect_received(*received)
        elif key == "\x04" and not line:
            break
        elif key == "\x04":
            inside_count += 1
            admin.wait_until_read_key_by_key()
        else:
            line = line[:-1] if key == "\x7f" else "" if key == "\x15" else line + key

    assert admin.exit_code() == 0
    admin.expect_received(*received)
    return inside_count


def only_enter_sends_a_line_and_all_of_it_can_be_erased_until_then():
    with multiprocessing.get_context("fork").Pool(8) as pool:
        assert sum(pool.map(play_until_ctrl_d_quits, range(16))) > 0


write_file("puppet.sh", PUPPET)

a_console_gets_exactly_the_lines_typed_wholly_for_its_prompt_and_no_password_shows()
only_enter_sends_a_line_and_all_of_it_can_be_erased_until_then()
