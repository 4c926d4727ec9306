// Lines under `:only`.
import server/scenarios
import ../main { on_machine }
import ./admin { at_terminal, enter, no_prompt, parted, typeonce }
import ./consoles { State, console, drifting_consoles, expiring_console, late_states, pause, trio }

with scenarios

test "a line for a few consoles goes only to those, once they're all at the prompt that's shown" {
  on_machine(() => {
    for name in ["a", "b", "c"] { console(name, ["> ", "> ", "> "]) }
    console("d", ["login: "])
    result = typeonce("a b c d", ":only b c d\n:only b c\nprivate\n:back\nshared\n:quit\nlate\n")
    expect result.stdout.contains("{parted}\n[0/4] (no prompt) :only b c\n")
    expect result.stdout.contains("[only b c] > private\n")
    expect Exec.stdin_of(0) == "shared\r" and Exec.stdin_of(each(1, 2)) == "private\r"
    expect Exec.stdin_of(3) == ""
  })
}

test "a private line is refused while one of its consoles is silent, and goes after :wait" {
  on_machine(() => {
    for name in trio {
      delays = [0s, if name == "bb" { 1.5s } else { 0s }, 0.6s, 0s]
      console(name, delays.map(delay => "{pause(delay)}{name}> "))
    }

    hasty = typeonce("--timeout 1s aa bb cc", ":only aa bb\nslow\nnap\nsave\n:catchup\n")
    expect Exec.stdin_of(each(0, 1)) == "slow\r" and Exec.stdin_of(2) == ""
    expect hasty.stdout.ends_with("{parted}\n[0/3] (no prompt) nap\n")
    expect hasty.stderr == "{no_prompt}\n" and hasty.exit_code == 1

    patient = typeonce("--timeout 1s aa bb cc", ":only aa bb\nslow\n:wait\nnap\nsave\n:catchup\n")
    expect Exec.stdin_of(each(3, 4)) == "slow\rnap\rsave\r" and patient.exit_code == 0
  })
}

test "a private line is refused while its consoles ask different things, and the session goes on" {
  on_machine(() => {
    for name in ["aa", "cc"] { console(name, ["{name}> ", "{name}> "]) }
    console("bb", ["bb> ", "Sure? ", "ok\nbb> "])
    process = at_terminal("aa bb cc")
    for line in [":only aa bb", "ask", "note", ":only bb", "y", ":catchup aa bb", ":quit"] {
      enter(process, "{line}\r")
    }

    expect Exec.stdin_of(0) == "ask\r" and Exec.stdin_of(1) == "ask\ry\r" and Exec.stdin_of(2) == ""
    expect process.terminal_output().contains(no_prompt) and process.wait_for_exit(5s) == 0
  })
}

test "a private line doesn't go to a console that has moved on" {
  on_machine(() => {
    console("a", ["> ", "> "])
    expiring_console("b")
    process = at_terminal("a b")
    enter(process, each(":only b\r", ":only a b\r"), 10s)
    enter(process, "drop\r")
    expect Exec.stdin_of(1) == ""
    expect process.terminal_output().contains(`set aside, at "login:": b`)
  })
}

test "a private line reaches every live console of :only or none, whenever they part" {
  set_time_limit(120s)
  states = [each(late_states), each(late_states), each(late_states)]
  is_reported = each(false, true)
  live = states.filter(state => state is not :dead)
  shown = if is_reported { live.first() else :silent } else { State.usual }
  is_sent = shown is not :silent and not live.is_empty() and live.all(state => state == shown)
  on_machine(() => {
    process = at_terminal(drifting_consoles(states[..] + [State.usual]).join(" "))
    enter(process, ":only c0 c1 c2\r", 10s)
    if is_reported { enter(process, ":status\r") }
    enter(process, "note\r", 15s)
    for who, state in states {
      expect Exec.stdin_of(who) == if is_sent and state is not :dead { "note\r" } else { "" }
    }

    screen = process.terminal_output()
    is_parted = Set.of(live).size > 1
    expect Exec.stdin_of(3) == "" and not screen.contains("behind")
    expect screen.contains("not sent") != is_sent and screen.contains(parted) == is_parted
    if is_parted and is_reported { expect screen.contains(no_prompt) }
  })
}
