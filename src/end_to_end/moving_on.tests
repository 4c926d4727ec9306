// Consoles that move on between a report and the next shared line.
import server/scenarios { HostProcess, start_command }
import ../main { on_machine }
import ./admin { at_terminal, enter, no_prompt, reports_in }
import ./consoles {
  State, console, drifting_consoles, expiring_console, idling, late_states, pause, trio,
}

with scenarios

test "a console that's redrawing its prompt at Enter still gets the line" {
  on_machine(() => {
    console("a", ["> {idling}\nnew mail\n> "])
    process = at_terminal("a")
    enter(process, "", 4100ms)
    enter(process, "save\r")
    expect Exec.stdin_of(0) == "save\r"
  })
}

test "a console that moves on while a line is being typed doesn't get it" {
  on_machine(() => {
    console("a", ["> ", "> "])
    console("b", ["> {idling}\nidle too long\nlogin: "])
    console("c", ["> {idling}\nnew mail\n> ", "> "])
    process = at_terminal("a b c")
    enter(process, "secret pl", 10s)
    enter(process, "an\r")
    expect Exec.stdin_of(each(0, 2)) == "secret plan\r" and Exec.stdin_of(1) == ""
    expect process.terminal_output().contains("| new mail")
  })
}

test "if they all move on, the line is refused and isn't owed to anyone" {
  on_machine(() => {
    expiring_console("a")
    process = at_terminal("a")
    enter(process, "", 10s)
    enter(process, "drop\r")
    expect process.terminal_output().contains(`it was typed for ">", which has gone`)
    enter(process, ":quit\r")
    expect process.wait_for_exit(5s) == 0 and Exec.stdin_of(0) == ""
  })
}

// Sends `reload`, after which these fall silent, and three seconds later `change`.
fn change_after_reload(silent: [Str], has_terminal: Bool) -> HostProcess {
  for name in trio {
    if silent.has(name) {
      console(name, ["{name}> ", "{name}> {pause(1s)}\nreloading\n"])
    } else {
      console(name, ["{name}> ", "{name}> ", "ok\n{name}> "])
    }
  }

  process = start_command("-c \{name} aa bb cc", has_terminal: has_terminal)
  end = if has_terminal { "\r" } else { "\n" }
  enter(process, "", 1s)
  enter(process, "reload{end}", 3s)
  enter(process, "change{end}")
  process
}

test "a line is refused if most consoles have fallen silent since the last report" {
  on_machine(() => {
    has_terminal = each(false, true)
    process = change_after_reload(["bb", "cc"], has_terminal)
    expect Exec.stdin_of(each(0, 1, 2)) == "reload\r"
    expect (process.stdout() + process.stderr()).contains(no_prompt)
    expect process.stdout().contains("#1 (2) silent: bb cc")
    expect (process.exit_code() is none) == has_terminal
    if has_terminal { enter(process, ":quit\r") }
    expect process.wait_for_exit(5s) == 1
    expect not process.stdout().contains("set aside")
      and not process.stdout().contains("Never sent")
  })
}

test "a line goes without the one console that has fallen silent since the last report" {
  on_machine(() => {
    process = change_after_reload(["cc"], has_terminal: false)
    process.close_input()
    expect process.wait_for_exit(5s) == 1
    expect Exec.stdin_of(each(0, 1)) == "reload\rchange\r" and Exec.stdin_of(2) == "reload\r"
    expect process.stdout().contains("set aside, silent, 1 line behind: cc")
    expect process.stdout().ends_with("Never sent to cc:\n  \"change\" at \"\{name}>\"\n")
  })
}

test "a shared line goes to those that still show its prompt, unless more in step are silent" {
  set_time_limit(120s)
  states = [each(late_states), each(late_states), each(late_states)]
  showing_count = states.count(state => state is :usual)
  is_sent = showing_count > 0 and showing_count >= states.count(state => state is :silent)
  on_machine(() => {
    // The last console is set aside, so it counts for neither side.
    process = at_terminal(drifting_consoles(states[..] + [each(State.usual, :silent)]).join(" "))
    enter(process, ":hold c3\r", 10s)
    enter(process, "change\r", 15s)
    for who, state in states {
      expect Exec.stdin_of(who) == if is_sent and state is :usual { "change\r" } else { "" }
    }

    screen = process.terminal_output()
    expect Exec.stdin_of(3) == ""
    expect screen.contains("not sent") != is_sent and screen.contains("behind") == is_sent
    for (name, status) in reports_in(screen).last() else [] {
      if not is_sent and name != "c3" { expect not status.contains("set aside, silent") }
    }
  })
}
