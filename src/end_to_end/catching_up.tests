// Sending missed lines with `:catchup`, where that stops, and giving them up with `:skip`.
import sim
import server/scenarios
import ../main { on_machine }
import ./admin { at_terminal, enter, stop_message, typeonce }
import ./consoles { console, expiring_console, listing_consoles, pause, purging_console }

with scenarios

test "a console is handled individually, caught up, and put back in step" {
  on_machine(() => {
    for name in ["a", "b"] { console(name, ["> ", "> ", "Save? ", "> ", "ok\n> "]) }
    console("c", ["> ", "In use. Force? ", "> ", "Save? ", "> ", "ok\n> "])
    result = typeonce("a b c", "drop\nsave \{name}\ny\n:only #2\nforce\n:catchup\ncheck\n")
    expect result.exit_code == 0
    expect Exec.stdin_of(0) == "drop\rsave a\ry\rcheck\r"
    expect Exec.stdin_of(2) == "drop\rforce\rsave c\ry\rcheck\r"
    expect result.stdout.contains("[only c] In use. Force? force\n")
    expect result.stdout.ends_with("""
      [catch up c] Save? y
      #1 (1) at ">": c
      #2 (2) at ">": a b
      [3/3] > check
      #1 (3) at ">": a b c
        | ok

      """)
  })
}

test "catching up stops at a question that wasn't asked, until that line is skipped" {
  on_machine(() => {
    for name in ["a", "b"] { console(name, ["> ", "Sure? ", "> ", "> "]) }
    console("c", ["> ", "nothing to drop\n> ", "> "])
    result = typeonce("a b c", "drop\ny\nsave\n:catchup\n:show c\n:skip c\n:catchup c\n")
    expect result.exit_code == 0 and Exec.stdin_of(2) == "drop\rsave\r"
    expect result.stdout.contains(`c is still set aside: its next line is "y" at "Sure?".`)
    expect result.stdout.contains("""
      c:
        | nothing to drop
        | >
        missed "y" at "Sure?"
        missed "save" at ">"
      """)
  })
}

test "consoles that fell behind at different lines catch up together" {
  on_machine(() => {
    for name in ["a", "b", "c"] { console(name, ["> ", "> ", "> "]) }
    result = typeonce("a b c", ":hold b\none\n:hold c\ntwo\n:catchup\n:catchup\n")
    expect result.exit_code == 0 and Exec.stdin_of(each(0, 1, 2)) == "one\rtwo\r"
    expect result.stdout.lines().filter(line => line.starts_with("[catch up"))
      == ["[catch up b] > one", "[catch up b c] > two"]
  })
}

test ":catchup under :only leaves the other consoles set aside" {
  on_machine(() => {
    for name in ["a", "b", "c"] { console(name, ["> ", "> ", "> "]) }
    _ = typeonce("a b c", ":hold b c\none\n:only b\n:catchup\ntwo\n")
    expect Exec.stdin_of(each(0, 1)) == "one\rtwo\r" and Exec.stdin_of(2) == ""
  })
}

test ":skip skips nothing unless each console has missed a line, and all that's owed is listed" {
  on_machine(() => {
    for name in ["a", "b"] { console(name, ["> ", "> ", "> "]) }
    result = typeonce("a b", ":hold a\none\ntwo\n:skip a b\n")
    expect result.stderr == "typeonce: nothing skipped: b hasn't missed a line\n"
    expect result.stdout.ends_with("Never sent to a:\n  \"one\" at \">\"\n  \"two\" at \">\"\n")
  })
}

test "a console that answers after the report misses the next line, and gets it by catching up" {
  on_machine(() => {
    console("a", ["> ", "done\n> ", "> "])
    console("b", ["> ", "{pause(10100ms)}done\n> ", "> "])
    console("c", ["> ", "{pause(1s)}> ", "{pause(1s)}> "])
    result = typeonce("a b c", "build\nnext\n:catchup\n")
    expect result.stdout.contains("set aside, at \">\", 1 line behind: b\n  | done\n")
    expect result.exit_code == 0 and Exec.stdin_of(1) == "build\rnext\r"
  })
}

test "a missed line doesn't answer the question that its console was asking at the time" {
  on_machine(() => {
    listing_consoles(["ask", "list 1"])
    result = typeonce("aa bb cc", "ask\nlist 1\n:catchup\n")
    expect result.exit_code == 1 and Exec.stdin_of(2) == "ask\r"
    expect result.stdout.contains("at \"Sure?\", 1 line behind: cc\ncc is still set aside")
  })
}

test "a missed line doesn't go to a console that has moved on since the last report" {
  on_machine(() => {
    console("a", ["> ", "> "])
    expiring_console("b")
    process = at_terminal("a b")
    enter(process, ":hold b\rdrop\r", 10s)
    enter(process, ":catchup\r")
    expect Exec.stdin_of(0) == "drop\r" and Exec.stdin_of(1) == ""
    expect not process.terminal_output().contains("[catch up")
  })
}

test "Ctrl-C stops a catch-up, which can go on later without repeating a line" {
  on_machine(() => {
    console("a", ["> ", "done\n> ", "> "])
    console("b", ["> ", "{pause(5s)}done\n> ", "> "])
    process = at_terminal("a b")
    enter(process, ":hold b\rone\rtwo\r:catchup\rthree\r")
    process.signal(:int)
    enter(process, "", 10s)
    expect Exec.stdin_of(0) == "one\rtwo\r" and Exec.stdin_of(1) == "one\r"

    enter(process, ":catchup\r:quit\r")
    expect process.wait_for_exit(5s) == 0 and Exec.stdin_of(1) == "one\rtwo\r"
  })
}

test "catching up doesn't answer a warning that differs, until it has been shown" {
  on_machine(() => {
    for name in ["aa", "bb"] { purging_console(name, 0) }
    purging_console("cc", 9000)
    arguments = "{each("", "--strict")} aa bb cc"
    script = ":hold bb cc\npurge\ny\nnote\n:catchup\n"
    stopped = typeonce(arguments, script)
    expect Exec.stdin_of(each(0, 1)) == "purge\ry\rnote\r" and Exec.stdin_of(2) == "purge\r"
    expect stopped.exit_code == 1 and stopped.stdout.count("This deletes 9000 records.") == 1
    expect stopped.stdout.ends_with(
      stop_message("cc", "y")
        + "Never sent to cc:\n  \"y\" at \"Sure?\"\n  \"note\" at \"\{name}>\"\n"
    )

    expect typeonce(arguments, "{script}:catchup\n").exit_code == 0
    expect Exec.stdin_of(each(3, 4, 5)) == "purge\ry\rnote\r"
  })
}

test "catching up stops after an error at the usual prompt, but only if a line follows" {
  on_machine(() => {
    for name in ["aa", "bb", "cc"] {
      reply = if name == "cc" { "error: disk full" } else { "saved {name}" }
      console(name, ["{name}> ", "{reply}\n{name}> ", "ok on {name}\n{name}> "])
    }

    stopped = typeonce("aa bb cc", ":hold cc\nsave\nrestart\n:catchup\n")
    expect Exec.stdin_of(2) == "save\r" and stopped.exit_code == 1
    expect stopped.stdout.contains(stop_message("cc", "restart"))
    expect typeonce("aa bb cc", ":hold cc\nsave\n:catchup\n").exit_code == 0
  })
}

test "catching up answers a warning that any console had when it got that answer" {
  on_machine(() => {
    for name in ["aa", "bb"] { purging_console(name, 0) }
    for name in ["cc", "dd"] { purging_console(name, 9000) }
    expect typeonce("aa bb cc dd", ":hold dd\npurge\ny\n:catchup\n").exit_code == 0
    expect Exec.stdin_of(each(0..4)) == "purge\ry\r"
  })
}

test "catching up doesn't answer a warning that came after the last report" {
  on_machine(() => {
    for name in ["aa", "bb"] { purging_console(name, 0) }
    purging_console("cc", 9000, delay: 4s)
    process = at_terminal("--timeout 1s aa bb cc")
    enter(process, "purge\r", 1200ms)
    expect process.terminal_output().contains("silent: cc")
    enter(process, "y\r", 5s)
    enter(process, ":catchup\r")
    expect Exec.stdin_of(2) == "purge\r"
    expect process.terminal_output()
      .replace("\r", "")
      .contains(
        "  | This deletes 9000 records.\n#2 (2) at \"\{name}>\": aa bb\n{stop_message("cc", "y")}"
      )

    enter(process, ":catchup\r")
    expect Exec.stdin_of(2) == "purge\ry\r"
  })
}

test "a like reply that no report has shown stops nothing, and isn't taken as part of the next" {
  on_machine(() => {
    for name in ["aa", "bb"] { purging_console(name, 0) }
    purging_console("cc", 0, delay: 4s)
    process = at_terminal("--timeout 1s aa bb cc")
    enter(process, "purge\r", 1200ms)
    enter(process, "y\r", 500ms)
    enter(process, "note\r", 5s)
    expect process.terminal_output().count("This deletes") == 1
    enter(process, ":catchup\r")
    expect Exec.stdin_of(2) == "purge\ry\rnote\r"
  })
}

test "a warning that comes just after a round of catching up is reported before the stop" {
  on_machine(() => {
    purging_console("aa", 0)
    purging_console("cc", 9000, delay: 900ms)
    result = typeonce("--timeout 1s aa cc", ":hold cc\npurge\ny\n:catchup\n")
    (before, some(_)) = result.stdout.cut_text(stop_message("cc", "y")) else panic("it stops")
    expect before.contains("at \"Sure?\", 1 line behind: cc\n  | This deletes 9000 records.\n")
    expect Exec.stdin_of(1) == "purge\r"
  })
}

// The odd microsecond keeps a command from coming at the very moment that a report is printed.
table Move    | keys: Str              | pause: Duration {
  linger      | ""                     | 2_000_001us
  look        | ":status\r"            | 700_001us
  catch_up    | ":catchup\r"           | 700_001us
  paste_twice | ":catchup\r:catchup\r" | 1_500_001us
  wait        | ":wait\r"              | 1001us
}

type Moves = List<Move> where it.size <= 10
type Seconds = Int where 0 <= it <= 5

test "a warning is answered only by a :catchup that's entered with it and its prompt on the screen" (
  moves: Moves,
  before_warning: Seconds,
  before_prompt: Seconds,
  is_long: Bool,
  is_beyond_limit: Bool,
) {
  sim.set_max_delay(0ms)
  set_time_limit(120s)
  on_machine(() => {
    for name in ["aa", "bb"] { purging_console(name, 0) }
    start = if is_beyond_limit { "counting\n" } else { "" }
    listing = "one of them\n".repeat(if is_long { 30 } else { 0 })
    warning = "{pause(1s * before_warning)}{start}This deletes 9000 records.\n{listing}"
    console("cc", ["cc> ", "{warning}{pause(1s * before_prompt)}Sure? ", "cc> "])

    limit = if is_beyond_limit { "--lines 1" } else { "" }
    process = at_terminal("--timeout 1s {limit} aa bb cc")
    for line in [":hold cc", "purge", "y"] { enter(process, "{line}\r") }
    expect Exec.stdin_of(0) == "purge\ry\r"
    var is_meant = false
    for move in [Move.catch_up] + moves {
      screen = process.terminal_output()
      is_shown = screen.contains("9000") and screen.contains(`at "Sure?", 1 line behind: cc`)
      if is_shown and move is :catch_up | :paste_twice { is_meant = true }
      enter(process, move.keys, move.pause)
    }

    enter(process, "", 60s)
    expect Exec.stdin_of(2) == if is_meant { "purge\ry\r" } else { "purge\r" }

    // It never stops at a reply without showing it.
    (before, stop) = process.terminal_output().cut_text("its reply differs")
    expect stop is none or before.contains("9000")
  })
}
