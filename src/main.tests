// These tests run the real main on a simulated machine. Those here are about how a run starts and
// ends, and end_to_end/ has the rest, by subject.
import server/scenarios { CommandResult, run_command }
import ./end_to_end/admin { at_terminal, enter, reports_in, typeonce }
import ./end_to_end/consoles { console, idling, pause }

with scenarios

pub fn on_machine(scene: fn()) { scenarios.run(main, autostart: false, scene) }

test "a line goes to every console with its own name, and the reply is shown once" {
  on_machine(() => {
    for name in ["a", "b"] { console(name, ["{name}> ", "I am {name}\r\n{name}> "]) }
    expect typeonce("a b", "greet \{name}\n") == CommandResult {
      stdout: """
        #1 (2) at "\{name}>": a b
        [2/2] \{name}> greet \{name}
        #1 (2) at "\{name}>": a b
          | I am \{name}

        """,
    }

    expect Exec.stdin_of(0) == "greet a\r" and Exec.stdin_of(1) == "greet b\r"
  })
}

test "consoles that ask something else, say nothing or die are held back" {
  on_machine(() => {
    for name in ["a", "b"] { console(name, ["> ", "> ", "saved\n> "]) }
    console("c", ["> ", "Sure? "])
    console("d", ["> ", "working"])
    console("e", ["> ", "crash"], exit_code: 7)
    result = typeonce("a b c d e", "drop\r\nsave")
    expect result.exit_code == 1
    expect result.stdout == """
      #1 (5) at ">": a b c d e
      [5/5] > drop
      #1 (2) at ">": a b
      #2 (1) silent after "working": d
      #3 (1) dead, exit code 7: e
        | crash
      #4 (1) set aside, at "Sure?": c
      [2/5] > save
      #1 (2) at ">": a b
        | saved
      #2 (1) set aside, at "Sure?", 1 line behind: c
      #3 (1) set aside, silent after "working", 1 line behind: d
      #4 (1) dead, exit code 7, 1 line behind: e
      Never sent to c d e:
        "save" at ">"

      """
    expect Exec.stdin_of(0) == "drop\rsave\r" and Exec.stdin_of(each(2, 3, 4)) == "drop\r"
  })
}

test "a script's end hangs up on a console that --timeout didn't cover" {
  on_machine(() => {
    console("a", ["> ", "{pause(15s)}done\n> ", "> "])
    hasty = typeonce("a", "build\n")
    expect hasty.exit_code == 1 and Exec.signals.has(:hup)
    expect reports_in(hasty.stdout).last() == [("a", "silent")]
    expect typeonce("--timeout 20s a", "build\n").exit_code == 0
  })
}

test "a script stops at a line that can't be sent whole" {
  on_machine(() => {
    console("long-name", ["> ", "> "])
    line = each("one\rtwo", "x".repeat(4087) + "\{name}")
    result = typeonce("long-name", "{line}\nnext\n")
    expect result.exit_code == 1 and result.stderr.contains("not sent")
    expect Exec.stdin_of(0) == "" and not result.stdout.contains("\r")
  })
}

test "a script works the same however its editor marks the file and ends its lines" {
  on_machine(() => {
    for name in ["a", "b"] { console(name, ["> ", "> "]) }
    (mark, end) = (each("", "\u{feff}"), each("\n", "\r\n"))
    _ = typeonce("a b", "{mark}:hold b{end}save{each("", end)}")
    expect Exec.stdin_of(0) == "save\r" and Exec.stdin_of(1) == ""
  })
}

test "a line is refused if it couldn't later be sent to a console that's set aside" {
  on_machine(() => {
    for name in ["a", "long-name"] { console(name, ["> ", "> "]) }
    result = typeonce("a long-name", ":hold long-name\n{"x".repeat(4087)}\{name}\n:catchup\n")
    expect result.exit_code == 1 and result.stderr.contains("not sent")
    expect Exec.stdin_of(each(0, 1)) == ""
  })
}

test "a console that exits is a success only with code 0, and if it's owed nothing" {
  on_machine(() => {
    code = each(0, 7)
    console("a", ["> ", "> ", "> "])
    console("b", ["> ", ""], exit_code: code)
    expect typeonce("a b", "one\n").exit_code == if code == 0 { 0 } else { 1 }
    expect typeonce("a b", "one\ntwo\n:skip b\n").exit_code == if code == 0 { 0 } else { 1 }

    owed = typeonce("a b", "one\ntwo\n")
    expect owed.exit_code == 1
    expect owed.stdout.ends_with("Never sent to b:\n  \"two\" at \">\"\n")
  })
}

test "a wrong command line opens nothing" {
  on_machine(() => {
    (arguments, complaint) = each(
      ("", "CONSOLE"),
      ("a", "a has no command"),
      ("a=x a=y", "two consoles are named a"),
      ("'a;b=x'", "has to start with"),
      ("=x", "has to start with"),
      ("a=x --timeout 100ms", "shorter than --timeout"),
      ("a=x -p ' '", "can't be blank"),
      (`a=x --ignore 'in {n}' --ignore ms`, `--ignore "ms" has no {n}`),
      (`a=x --ignore 'v\{n}'`, `has no {n}`),
      (`a=x --ignore '{n}'`, `has nothing but {n} and spaces`),
      (`a=x --ignore '{n} {n}'`, `has nothing but {n} and spaces`),
      (`a=x --ignore 'v{n}{n}'`, "touches a digit or another"),
      (`a=x --ignore 'v1{n}'`, "touches a digit or another"),
      ("a=x --lines 0", "--lines"),
      ("a=x --lines -1", "--lines"),
      ("a=x --lines 2.5", "--lines"),
      ("a=x --lines all", "--lines"),
    )

    // Without an option before it, `a=x` would set a variable, as in a shell.
    result = run_command("--strict {arguments}")
    expect result.exit_code == 2 and result.stderr.contains(complaint)
    expect Exec.calls.is_empty()
  })
}

test "a console's own command comes before the common one" {
  on_machine(() => {
    console("a", ["common> "])
    console("own 2b", ["own> "])
    expect typeonce("a '2b=own \{name}'", "").stdout.contains(`at "own>": 2b`)
  })
}

test "a console that crashes after the last report is reported, and isn't a success" {
  on_machine(() => {
    console("a", ["> ", "saving\n> "])
    console("b", ["> ", "saving\n> {idling}\nout of memory\n"], exit_code: 7)
    process = at_terminal("a b")
    enter(process, "save\r", 10s)
    if each(false, true) { process.close_input() } else { enter(process, ":quit\r") }
    expect process.wait_for_exit(5s) == 1
    expect process.terminal_output().contains("dead, exit code 7: b")
    expect process.terminal_output().contains("| out of memory")
  })
}

test "a signal to end hangs up on the consoles, and lists what they missed" {
  on_machine(() => {
    for name in ["a", "b"] { console(name, ["> ", "> "]) }
    process = at_terminal("a b")
    enter(process, ":hold b\rsave\r")
    enter(process, each("", "slow\r"))
    process.signal(:term)
    expect process.wait_for_exit(5s) == 143 and Exec.signals.has(:hup)
    expect process.terminal_output().contains("Never sent to b:")
  })
}
