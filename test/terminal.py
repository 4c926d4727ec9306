#!/usr/bin/env python3
"""Types at the built program through a real terminal, with real consoles behind it."""
import os
import signal
import termios

from admin import Admin, refusal
from harness import write_file

# Writes down each line that it's given, and then runs it. `slow` lasts until Admin.release.
CONSOLE = r"""
trap : INT
trap 'sleep 0.5; touch "$name.closed"; exit' HUP
name=$1
secret() { stty -echo; printf 'Password: '; read -r word; stty echo; echo; echo "$word" >> "$name.log"; }
secret_on() {
  if [ "$name" = "$1" ]; then stty -echo; fi
  printf 'PIN: '; read -r word; stty echo; echo; echo "$word" >> "$name.log"
}
by_key() {
  stty -echo -icanon; printf '%s ' "$prompt"; read -r word; stty echo icanon
  echo; echo done; echo "$word" >> "$name.log"
}
slow() { until [ -e "$name.go" ]; do sleep 0.05; done; rm "$name.go"; }
wipe() { slow; printf 'Wipe? [y/N] '; read -r word; echo "$word" >> "$name.log"; }
fleeting() { printf 'Wipe? [y/N] '; slow; echo; touch "$name.gave-up"; }
login() { slow; secret; }
while printf '%s> ' "$name" && read -r line; do echo "$line" >> "$name.log"; eval "$line"; done
"""

# Leaves its process group, as an interactive shell does, and cleans up when its input ends.
JOB_CONTROL = r"""
import os, signal, time
signal.signal(signal.SIGTTOU, signal.SIG_IGN)
os.setpgid(0, 0)
os.tcsetpgrp(0, os.getpid())
try:
    input("inner> ")
except (EOFError, OSError):
    time.sleep(0.5)
    open("closed", "w").close()
"""


def a_password_is_never_shown():
    admin = Admin("password", "a", "b")
    admin.expect("[2/2] {name}> ")
    admin.type(":hold b\n", "[1/2] {name}> ")
    admin.type("secret\n", "[1/2] Password: ")
    assert not admin.echoes()
    admin.type("hunter2\n", "[1/2] {name}> ")
    assert admin.echoes()
    admin.type(":show b\n", 'missed "(hidden)" at "Password:"')
    admin.type(":catchup\n", "[2/2] {name}> ")
    assert "hunter2" not in admin.transcript
    assert admin.received("a") == admin.received("b") == ["secret", "hunter2"]
    admin.type("\x04", "\n")
    assert admin.exit_code() == 0


def a_password_that_is_read_key_by_key_is_never_shown():
    for number, prompt in enumerate(["Password:", "Enter PASSPHRASE for key:"]):
        admin = Admin(f"by-key-{number}", "aa", "bb", "cc")
        admin.expect("[3/3] {name}> ")
        admin.type(f"prompt='{prompt}'\r", "[3/3] {name}> ")
        admin.type(":hold cc\r", "[2/3] {name}> ")
        admin.type("by_key\r", f"[2/3] {prompt} ")
        assert not admin.echoes()
        admin.type("hunter2\r", "[2/3] {name}> ")
        admin.type(":show cc\r", f'missed "(hidden)" at "{prompt}"')
        admin.type(":catchup\r", "[3/3] {name}> ")
        admin.expect_received(f"prompt='{prompt}'", "by_key", "hunter2")
        assert "hunt" not in admin.transcript
        assert admin.quit() == 0


def a_password_is_hidden_if_any_console_hides_it():
    for hider in ["aa", "bb", "cc"]:
        admin = Admin(f"mixed-{hider}", "aa", "bb", "cc")
        admin.expect("[3/3] {name}> ")
        admin.type(f"secret_on {hider}\n", "[3/3] PIN: ")
        assert not admin.echoes()
        admin.type("hunter2\n", "[3/3] {name}> ")
        admin.type(":show aa bb cc\n", "[3/3] {name}> ")
        admin.expect_received(f"secret_on {hider}", "hunter2")
        assert "hunt" not in admin.transcript
        assert admin.quit() == 0


def a_password_that_is_retyped_early_is_not_shown():
    admin = Admin("retyped", "a")
    admin.expect("[1/1] {name}> ")
    admin.type("secret; login\n", "[1/1] Password: ")
    admin.type("mistyped\r", "\n")
    admin.expect_received("secret; login", "mistyped")
    os.write(admin.terminal, b"hunt")
    admin.release("[1/1] Password: ")
    admin.type("er2\r", "[1/1] {name}> ")
    admin.expect_received("secret; login", "mistyped", "hunter2")
    assert "hunt" not in admin.transcript
    assert admin.quit() == 0


def a_long_paste_is_one_try_at_a_password():
    """A terminal hands over at most 4,095 bytes at a time, so this comes in pieces."""
    admin = Admin("long-paste", "a")
    admin.expect("[1/1] {name}> ")
    admin.type("secret; secret\n", "[1/1] Password: ")
    admin.type("first\r" + "more\r" * 1000, "[1/1] Password: ")
    admin.type("second\r", "[1/1] {name}> ")
    admin.expect_received("secret; secret", "first", "second")
    assert admin.quit() == 0


def a_password_stays_hidden_after_a_stop_and_is_pasted_as_one_line():
    admin = Admin("pasted-password", "a")
    admin.expect("[1/1] {name}> ")
    usual_modes = termios.tcgetattr(admin.terminal)
    admin.type("secret\n", "\x1b[?2004h[1/1] Password: ")
    os.kill(admin.pid, signal.SIGSTOP)
    os.waitpid(admin.pid, os.WUNTRACED)
    termios.tcsetattr(admin.terminal, termios.TCSANOW, usual_modes)
    os.kill(admin.pid, signal.SIGCONT)
    admin.wait_until_read_key_by_key()
    admin.type("\x1b[200~two\rlines\x1b[201~", "[1/1] Password: ")
    admin.type("\x1b[200~hunter2\r\x1b[201~", "\x1b[?2004l")
    admin.expect("[1/1] {name}> ")
    admin.expect_received("secret", "hunter2")
    assert admin.quit() == 0


def a_paste_does_not_answer_a_question():
    admin = Admin("paste", "a")
    admin.expect("[1/1] {name}> ")
    admin.type("true\nsecret\noops\nagain\n", "dropped 1 line")
    admin.expect("[1/1] Password: ")
    admin.type("\x03", "[1/1] Password: ")
    admin.type("word\n", "[1/1] {name}> ")
    admin.type("x" * 5000 + "\n", "your terminal may have cut it")
    admin.expect("[1/1] {name}> ")
    assert admin.received("a") == ["true", "secret", "word"]
    admin.type("exit\n", "dead, exit code 0: a")
    assert admin.exit_code() == 0


def ctrl_d_does_not_send_the_start_of_a_line():
    admin = Admin("ctrl-d", "a")
    admin.expect("[1/1] {name}> ")
    admin.type("echo drop all\x04", "all")
    admin.wait_until_read_key_by_key()
    admin.type("\x04\x15echo show\r", "[1/1] {name}> ")
    admin.type("slow\r", "\n")
    admin.type("echo drop al\x04\x04", "al")
    admin.release("#1")
    assert admin.exit_code() == 0
    assert admin.received("a") == ["echo show", "slow"]


def ctrl_c_reaches_a_console_only_when_asked():
    admin = Admin("interrupt", "a", "b")
    admin.expect("[2/2] {name}> ")
    os.write(admin.terminal, b"touch {name}.busy; sleep 1000\n")
    for name in admin.names:
        admin.wait_for_file(f"{name}.busy")
    admin.type("\x03", "#1 (2) silent: a b")
    admin.type(":interrupt #1\n", "[2/2] {name}> ")
    admin.type(":quit\n", "\n")
    assert admin.exit_code() == 0


def consoles_can_clean_up_after_a_signal():
    names = [f"n{number}" for number in range(20)]
    admin = Admin("signal", *names)
    admin.expect("[20/20] {name}> ")
    admin.type("secret\n", "[20/20] Password: ")
    os.kill(admin.pid, signal.SIGTERM)
    assert admin.exit_code() == -signal.SIGTERM
    assert admin.echoes()
    assert all(os.path.exists(f"signal/{name}.closed") for name in names)


def a_console_with_job_control_sees_the_hangup():
    admin = Admin("jobs", "a")
    admin.expect("[1/1] {name}> ")
    admin.type("exec python3 ../job_control.py\n", "[1/1] inner> ")
    admin.type(":quit\n", "\n")
    assert admin.exit_code() == 0
    assert os.path.exists("jobs/closed")


def begin_early(folder, line, keys, prompt):
    """Sends the line to three consoles, and types the keys before they show the next prompt."""
    admin = Admin(folder, "aa", "bb", "cc")
    admin.expect("[3/3] {name}> ")
    admin.type(f"{line}\r", "\n")
    admin.begin(keys)
    admin.release(f"[3/3] {prompt} ")
    return admin


def a_line_begun_early_does_not_answer_a_question():
    for early, late in [("y", ""), ("appl", "y")]:
        admin = begin_early(f"early-{early}", "wipe", early, "Wipe? [y/N]")
        admin.type(f"{late}\r", "[3/3] ")
        admin.expect_received("wipe")
        assert refusal("Wipe? [y/N]") in admin.transcript
        admin.type("n\r", "[3/3] {name}> ")
        admin.expect_received("wipe", "n")
        assert admin.quit() == 0


def a_line_begun_early_can_be_edited_when_its_prompt_is_back():
    admin = begin_early("early-same", "slow", "savx", "{name}>")
    admin.type("\x7fe\r", "[3/3] {name}> ")
    admin.expect_received("slow", "save")
    assert admin.quit() == 0


def a_line_begun_early_is_not_a_password():
    admin = begin_early("early-password", "login", "sav", "Password:")
    admin.type("hunter2\r", "[3/3] ")
    admin.expect_received("login")
    assert refusal("Password:") in admin.transcript
    admin.type("hunter2\r", "[3/3] {name}> ")
    admin.expect_received("login", "hunter2")
    assert "hunter2" not in admin.transcript
    assert admin.quit() == 0


def a_refusal_shows_nothing_typed_at_a_password_prompt():
    admin = begin_early("refused-password", "login", ":show ", "Password:")
    admin.type("hunter2\r", "there's no console or group")
    admin.expect("[3/3] Password: ")
    admin.type("word\rhunt", "[3/3] {name}> (hidden)")
    admin.type("er2\r", refusal("{name}>"))
    admin.expect("[3/3] {name}> ")
    admin.expect_received("login", "word")
    assert "hunt" not in admin.transcript and "er2" not in admin.transcript
    assert admin.quit() == 0


def a_private_line_begun_early_does_not_answer_a_question():
    admin = Admin("early-only", "aa", "bb", "cc")
    admin.expect("[3/3] {name}> ")
    admin.type(":only bb\r", "[only bb] {name}> ")
    admin.type("wipe\r", "\n")
    admin.begin("y")
    admin.release("[only bb] Wipe? [y/N] ")
    admin.type("\r", "[only bb] ")
    assert [admin.received(name) for name in admin.names] == [[], ["wipe"], []]
    assert refusal("Wipe? [y/N]") in admin.transcript
    assert admin.quit() == 1


def a_line_begun_early_is_owed_to_nobody():
    admin = Admin("early-hold", "aa", "bb", "cc")
    admin.expect("[3/3] {name}> ")
    admin.type(":hold cc\r", "[2/3] {name}> ")
    admin.type("wipe\r", "\n")
    admin.begin("y")
    admin.release("[2/3] Wipe? [y/N] ")
    admin.type("\r", "[2/3] ")
    assert refusal("Wipe? [y/N]") in admin.transcript
    admin.type("n\r", "[2/3] {name}> ")
    admin.type(":show cc\r", "[2/3] {name}> ")
    missed = [line for line in admin.transcript.splitlines() if line.startswith("  missed")]
    assert missed == ['  missed "wipe" at "{name}>"', '  missed "n" at "Wipe? [y/N]"']
    admin.type(":catchup\r", "[3/3] {name}> ")
    admin.expect_received("wipe", "n")
    assert admin.quit() == 0


def a_command_begun_early_works_at_any_prompt():
    for early, late in [(":sta", "tus"), (":stx", "\x7fatus"), ("y", "\x15:status")]:
        admin = begin_early(f"command-{early}", "wipe", early, "Wipe? [y/N]")
        admin.type(f"{late}\r", '#1 (3) at "Wipe? [y/N]": aa bb cc')
        admin.expect("[3/3] Wipe? [y/N] ")
        admin.expect_received("wipe")
        assert admin.quit() == 0


def a_line_begun_behind_a_pasted_command_keeps_its_prompt():
    admin = Admin("behind-command", "aa")
    admin.expect("[1/1] {name}> ")
    admin.type("wipe\r:status\rappl", "appl")
    admin.release("[1/1] Wipe? [y/N] appl")
    admin.type("y\r", refusal("Wipe? [y/N]"))
    admin.expect("[1/1] Wipe? [y/N] ")
    admin.expect_received("wipe")
    assert admin.quit() == 0


def a_prompt_shown_with_a_pasted_command_counts_as_displayed():
    admin = Admin("pasted-command", "aa", "bb")
    admin.expect("[2/2] {name}> ")
    admin.type(":only bb\r", "[only bb] {name}> ")
    admin.type("trap '' INT; touch bb.busy; until [ -e bb.free ]; do sleep 0.05; done\r", "\n")
    admin.wait_for_file("bb.busy")
    admin.type("\x03", "(no prompt) ")
    admin.type(":back\r", "[1/2] {name}> ")
    admin.type("fleeting\r:interrupt bb\r", "[1/2] Wipe? [y/N] :interrupt bb")
    admin.begin("y")
    admin.tell("aa")
    admin.wait_for_file("aa.gave-up")
    admin.touch("bb.free")
    admin.expect("[1/2] {name}> y")
    admin.type("\r", refusal("{name}>"))
    admin.expect("[1/2] {name}> ")
    assert admin.received("aa") == ["fleeting"]
    assert admin.quit() == 1


write_file("console.sh", CONSOLE)
write_file("job_control.py", JOB_CONTROL)

a_password_is_never_shown()
a_password_that_is_read_key_by_key_is_never_shown()
a_password_is_hidden_if_any_console_hides_it()
a_password_that_is_retyped_early_is_not_shown()
a_long_paste_is_one_try_at_a_password()
a_password_stays_hidden_after_a_stop_and_is_pasted_as_one_line()
a_paste_does_not_answer_a_question()
ctrl_d_does_not_send_the_start_of_a_line()
ctrl_c_reaches_a_console_only_when_asked()
consoles_can_clean_up_after_a_signal()
a_console_with_job_control_sees_the_hangup()
a_line_begun_early_does_not_answer_a_question()
a_line_begun_early_can_be_edited_when_its_prompt_is_back()
a_line_begun_early_is_not_a_password()
a_refusal_shows_nothing_typed_at_a_password_prompt()
a_private_line_begun_early_does_not_answer_a_question()
a_line_begun_early_is_owed_to_nobody()
a_command_begun_early_works_at_any_prompt()
a_line_begun_behind_a_pasted_command_keeps_its_prompt()
a_prompt_shown_with_a_pasted_command_counts_as_displayed()
