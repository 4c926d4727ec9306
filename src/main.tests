// These tests run the real main on a simulated machine, where each console plays a script.
import exec { Script, ScriptStep, TerminalModes }
import sim
import tasks
import server/scenarios { CommandResult, HostProcess, run_command, start_command }

with scenarios

fn on_machine(scene: fn()) { scenarios.run(main, autostart: false, scene) }

// Makes `command` a console that prints the first of these at once, and another after each line.
// With an exit code, it exits after the last.
fn console(command: Str, outputs: [Text], exit_code: Int? = none) {
  var steps = List<ScriptStep>()
  for number, output in outputs {
    if number > 0 { steps.push(:read_until("\r")) }
    for at, piece in output.split('\0').list() {
      steps.push(if at % 2 == 0 { :stdout(piece) } else { :sleep(length_of_pause(piece)) })
    }
  }

  if exit_code is none { steps.push(:read_to_end) }
  play(command, steps, code: exit_code else 0)
}

// Put this in a console's output, to have it stop there for a while.
fn pause(time: Duration) -> Text { "\0{time.ms()}\0" }

fn length_of_pause(digits: Str) -> Duration {
  Duration.from_ms(digits.to_int() else panic("`pause` wrote it"))
}

// How long a console stays at its prompt before it moves on by itself.
const idling = pause(5s)

// Moves on from its prompt to a login.
fn expiring_console(name: Str) { console(name, ["> {idling}\nlogin: "]) }

const shell_preamble = "trap exit HUP; trap '[ $? != 130 ] || exit 130' INT; "

fn play(command: Str, steps: List<ScriptStep>, code: Int = 0) {
  Exec.register("/bin/sh", Script { steps, code }, ["{shell_preamble}{command}"])
}

// Each console's command is its name.
fn typeonce(arguments: Str, input: Str) -> CommandResult {
  run_command("-c \{name} {arguments}", input: input)
}

test "a line goes to every console with its own name, and the reply is shown once" {
  on_machine(() => {
    for name in ["a", "b"] { console(name, ["{name}> ", "I am {name}\r\n{name}> "]) }
    expect typeonce("a b", "greet \{name}\n") == CommandResult {
      stdout: """
        #1 (2) at "\{name}>": a b
        [2/2] \{name}> greet \{name}
        #1 (2) at "\{name}>": a b
          | I am \{name}

        """,
    }

    expect Exec.stdin_of(0) == "greet a\r" and Exec.stdin_of(1) == "greet b\r"
  })
}

test "consoles that ask something else, say nothing or die are held back" {
  on_machine(() => {
    for name in ["a", "b"] { console(name, ["> ", "> ", "saved\n> "]) }
    console("c", ["> ", "Sure? "])
    console("d", ["> ", "working"])
    console("e", ["> ", "crash"], exit_code: 7)
    result = typeonce("a b c d e", "drop\r\nsave")
    expect result.exit_code == 1
    expect result.stdout == """
      #1 (5) at ">": a b c d e
      [5/5] > drop
      #1 (2) at ">": a b
      #2 (1) silent after "working": d
      #3 (1) dead, exit code 7: e
        | crash
      #4 (1) set aside, at "Sure?": c
      [2/5] > save
      #1 (2) at ">": a b
        | saved
      #2 (1) set aside, at "Sure?", 1 line behind: c
      #3 (1) set aside, silent after "working", 1 line behind: d
      #4 (1) dead, exit code 7, 1 line behind: e
      Never sent to c d e:
        "save" at ">"

      """
    expect Exec.stdin_of(0) == "drop\rsave\r" and Exec.stdin_of(each(2, 3, 4)) == "drop\r"
  })
}

test "a prompt has to end in the right way, and stand still" {
  on_machine(() => {
    console("a", ["Loading:{pause(100ms)} done\n> "])
    expect typeonce("a", "").stdout == "#1 (1) at \">\": a\n  | Loading: done\n"
    expect typeonce("--settle 50ms a", "").stdout == "#1 (1) at \"Loading:\": a\n"
    expect typeonce("--settle 50ms --timeout 80ms -p Load a", "").stdout.contains("silent after")
    expect typeonce("-p ready a", "").stdout.starts_with("#1 (1) silent after \">\": a\n")
  })
}

test "a pause after 50% is a prompt, unless -p rules that out" {
  on_machine(() => {
    console("a", ["50%{pause(5s)}\r100%\n> "])
    expect typeonce("a", "").stdout == "#1 (1) at \"50%\": a\n"
    expect typeonce("-p '>' a", "").stdout == "#1 (1) at \">\": a\n  | 100%\n"
  })
}

test "a script's end hangs up on a console that --timeout didn't cover" {
  on_machine(() => {
    console("a", ["> ", "{pause(15s)}done\n> ", "> "])
    hasty = typeonce("a", "build\n")
    expect hasty.exit_code == 1 and Exec.signals.has(:hup)
    expect reports_in(hasty.stdout).last() == [("a", "silent")]
    expect typeonce("--timeout 20s a", "build\n").exit_code == 0
  })
}

test "a reply is reported once" {
  on_machine(() => {
    console("a", ["> ", "saved\n> "])
    expect typeonce("a", "save\n:status\n").stdout.count("| saved") == 1
  })
}

test "a script stops at a line that can't be sent whole" {
  on_machine(() => {
    console("long-name", ["> ", "> "])
    line = each("one\rtwo", "x".repeat(4087) + "\{name}")
    result = typeonce("long-name", "{line}\nnext\n")
    expect result.exit_code == 1 and result.stderr.contains("not sent")
    expect Exec.stdin_of(0) == "" and not result.stdout.contains("\r")
  })
}

test "a script works the same however its editor marks the file and ends its lines" {
  on_machine(() => {
    for name in ["a", "b"] { console(name, ["> ", "> "]) }
    (mark, end) = (each("", "\u{feff}"), each("\n", "\r\n"))
    _ = typeonce("a b", "{mark}:hold b{end}save{each("", end)}")
    expect Exec.stdin_of(0) == "save\r" and Exec.stdin_of(1) == ""
  })
}

test "a line is refused if it couldn't later be sent to a console that's set aside" {
  on_machine(() => {
    for name in ["a", "long-name"] { console(name, ["> ", "> "]) }
    result = typeonce("a long-name", ":hold long-name\n{"x".repeat(4087)}\{name}\n:catchup\n")
    expect result.exit_code == 1 and result.stderr.contains("not sent")
    expect Exec.stdin_of(each(0, 1)) == ""
  })
}

test "a console that exits is a success only with code 0, and if it's owed nothing" {
  on_machine(() => {
    code = each(0, 7)
    console("a", ["> ", "> ", "> "])
    console("b", ["> ", ""], exit_code: code)
    expect typeonce("a b", "one\n").exit_code == if code == 0 { 0 } else { 1 }
    expect typeonce("a b", "one\ntwo\n:skip b\n").exit_code == if code == 0 { 0 } else { 1 }

    owed = typeonce("a b", "one\ntwo\n")
    expect owed.exit_code == 1
    expect owed.stdout.ends_with("Never sent to b:\n  \"two\" at \">\"\n")
  })
}

test "a wrong command line opens nothing" {
  on_machine(() => {
    (arguments, complaint) = each(
      ("", "CONSOLE"),
      ("a", "a has no command"),
      ("a=x a=y", "two consoles are named a"),
      ("'a;b=x'", "has to start with"),
      ("=x", "has to start with"),
      ("a=x --timeout 100ms", "shorter than --timeout"),
      ("a=x -p ' '", "can't be blank"),
      (`a=x --ignore 'in {n}' --ignore ms`, `--ignore "ms" has no {n}`),
      (`a=x --ignore 'v\{n}'`, `has no {n}`),
      (`a=x --ignore '{n}'`, `has nothing but {n} and spaces`),
      (`a=x --ignore '{n} {n}'`, `has nothing but {n} and spaces`),
      (`a=x --ignore 'v{n}{n}'`, "touches a digit or another"),
      (`a=x --ignore 'v1{n}'`, "touches a digit or another"),
      ("a=x --lines 0", "--lines"),
      ("a=x --lines -1", "--lines"),
      ("a=x --lines 2.5", "--lines"),
      ("a=x --lines all", "--lines"),
    )

    // Without an option before it, `a=x` would set a variable, as in a shell.
    result = run_command("--strict {arguments}")
    expect result.exit_code == 2 and result.stderr.contains(complaint)
    expect Exec.calls.is_empty()
  })
}

test "a console's own command comes before the common one" {
  on_machine(() => {
    console("a", ["common> "])
    console("own 2b", ["own> "])
    expect typeonce("a '2b=own \{name}'", "").stdout.contains(`at "own>": 2b`)
  })
}

test "a console is handled individually, caught up, and put back in step" {
  on_machine(() => {
    for name in ["a", "b"] { console(name, ["> ", "> ", "Save? ", "> ", "ok\n> "]) }
    console("c", ["> ", "In use. Force? ", "> ", "Save? ", "> ", "ok\n> "])
    result = typeonce("a b c", "drop\nsave \{name}\ny\n:only #2\nforce\n:catchup\ncheck\n")
    expect result.exit_code == 0
    expect Exec.stdin_of(0) == "drop\rsave a\ry\rcheck\r"
    expect Exec.stdin_of(2) == "drop\rforce\rsave c\ry\rcheck\r"
    expect result.stdout.contains("[only c] In use. Force? force\n")
    expect result.stdout.ends_with("""
      [catch up c] Save? y
      #1 (1) at ">": c
      #2 (2) at ">": a b
      [3/3] > check
      #1 (3) at ">": a b c
        | ok

      """)
  })
}

test "catching up stops at a question that wasn't asked, until that line is skipped" {
  on_machine(() => {
    for name in ["a", "b"] { console(name, ["> ", "Sure? ", "> ", "> "]) }
    console("c", ["> ", "nothing to drop\n> ", "> "])
    result = typeonce("a b c", "drop\ny\nsave\n:catchup\n:show c\n:skip c\n:catchup c\n")
    expect result.exit_code == 0 and Exec.stdin_of(2) == "drop\rsave\r"
    expect result.stdout.contains(`c is still set aside: its next line is "y" at "Sure?".`)
    expect result.stdout.contains("""
      c:
        | nothing to drop
        | >
        missed "y" at "Sure?"
        missed "save" at ">"
      """)
  })
}

test "consoles that fell behind at different lines catch up together" {
  on_machine(() => {
    for name in ["a", "b", "c"] { console(name, ["> ", "> ", "> "]) }
    result = typeonce("a b c", ":hold b\none\n:hold c\ntwo\n:catchup\n:catchup\n")
    expect result.exit_code == 0 and Exec.stdin_of(each(0, 1, 2)) == "one\rtwo\r"
    expect result.stdout.lines().filter(line => line.starts_with("[catch up"))
      == ["[catch up b] > one", "[catch up b c] > two"]
  })
}

test ":catchup under :only leaves the other consoles set aside" {
  on_machine(() => {
    for name in ["a", "b", "c"] { console(name, ["> ", "> ", "> "]) }
    _ = typeonce("a b c", ":hold b c\none\n:only b\n:catchup\ntwo\n")
    expect Exec.stdin_of(each(0, 1)) == "one\rtwo\r" and Exec.stdin_of(2) == ""
  })
}

test ":skip skips nothing unless each console has missed a line, and all that's owed is listed" {
  on_machine(() => {
    for name in ["a", "b"] { console(name, ["> ", "> ", "> "]) }
    result = typeonce("a b", ":hold a\none\ntwo\n:skip a b\n")
    expect result.stderr == "typeonce: nothing skipped: b hasn't missed a line\n"
    expect result.stdout.ends_with("Never sent to a:\n  \"one\" at \">\"\n  \"two\" at \">\"\n")
  })
}

test "a line for a few consoles goes only to those, once they're all at the prompt that's shown" {
  on_machine(() => {
    for name in ["a", "b", "c"] { console(name, ["> ", "> ", "> "]) }
    console("d", ["login: "])
    result = typeonce("a b c d", ":only b c d\n:only b c\nprivate\n:back\nshared\n:quit\nlate\n")
    expect result.stdout.contains("{parted}\n[0/4] (no prompt) :only b c\n")
    expect result.stdout.contains("[only b c] > private\n")
    expect Exec.stdin_of(0) == "shared\r" and Exec.stdin_of(each(1, 2)) == "private\r"
    expect Exec.stdin_of(3) == ""
  })
}

test "nothing goes to the one quick console while most are silent, until they're waited for" {
  on_machine(() => {
    for name in ["a", "b"] { console(name, ["> ", "{pause(15s)}done\n> ", "> "]) }
    console("c", ["> ", "Retry? "])
    hasty = typeonce("a b c", "build\nnext\n")
    expect hasty.exit_code == 1 and hasty.stdout.contains("Too many consoles are silent")
    expect Exec.stdin_of(each(0, 1, 2)) == "build\r"

    _ = typeonce("a b c", "build\n:wait\nnext\n")
    expect Exec.stdin_of(3) == "build\rnext\r" and Exec.stdin_of(5) == "build\r"
  })
}

test "a console that answers after the report misses the next line, and gets it by catching up" {
  on_machine(() => {
    console("a", ["> ", "done\n> ", "> "])
    console("b", ["> ", "{pause(10100ms)}done\n> ", "> "])
    console("c", ["> ", "{pause(1s)}> ", "{pause(1s)}> "])
    result = typeonce("a b c", "build\nnext\n:catchup\n")
    expect result.stdout.contains("set aside, at \">\", 1 line behind: b\n  | done\n")
    expect result.exit_code == 0 and Exec.stdin_of(1) == "build\rnext\r"
  })
}

test "an unusual prompt can be accepted, for one line" {
  on_machine(() => {
    console("a", [each("Press Enter", "Press Enter\n\n"), ""])
    result = typeonce("a", ":accept a\n\nagain\n")
    expect result.stdout.contains("[1/1] Press Enter \n")
    expect result.exit_code == 1 and Exec.stdin_of(0) == "\r"
  })
}

test "a silent console can be interrupted" {
  on_machine(() => {
    play("a", [:read_until("\u{3}"), :stdout("^C\n> "), :read_to_end])
    expect typeonce("a", ":interrupt #1\n").exit_code == 0
  })
}

test "with --strict, a different reply is enough to be set aside" {
  on_machine(() => {
    for name in ["a", "b"] {
      console(name, ["pid {name}{name}\n> ", "saved {name}\n> ", "> "])
    }

    console("c", ["> ", "the disk is full\n> ", "> "])
    expect typeonce("c a b", "save\nrestart\n").exit_code == 0
    expect typeonce("--strict c a b", "save\nrestart\n").exit_code == 1
    expect Exec.stdin_of(3) == "save\r" and Exec.stdin_of(each(4, 5)) == "save\rrestart\r"
    expect typeonce("--strict c a b", "save\nrestart\n:catchup\n").exit_code == 0
  })
}

test "consoles that print their own name and a list of them all have said the same thing" {
  on_machine(() => {
    for name in ["a", "b", "c"] { console(name, ["> ", "I am {name}\nmembers: a b c\n> "]) }
    result = typeonce("--strict a b c", "status\n")
    expect result.stdout.ends_with("#1 (3) at \">\": a b c\n  | I am \{name}\n  | members: a b c\n")
    expect result.exit_code == 0
  })
}

test "with --strict, a tie goes to the first console's reply, even if that names it" {
  on_machine(() => {
    for name in ["a", "b"] { console(name, ["> ", "members: a b\n> ", "> "]) }
    for name in ["c", "d"] { console(name, ["> ", "no members\n> ", "> "]) }
    _ = typeonce("--strict a b c d", "status\nnext\n")
    expect Exec.stdin_of(0) == "status\rnext\r" and Exec.stdin_of(2) == "status\r"
  })
}

test "the reply to the last missed line isn't compared, even while --strict awaits another's" {
  on_machine(() => {
    console("a", ["> ", "working"])
    console("b", ["> ", "saved\n> ", "> "])
    console("c", ["> ", "the disk is full\n> ", "> "])
    result = typeonce("--strict a b c", ":hold b c\nsave\n:catchup\nnext\n")
    expect Exec.stdin_of(0) == "save\r" and Exec.stdin_of(each(1, 2)) == "save\rnext\r"
    expect not result.stdout.contains("still set aside")
  })
}

// Asks before it deletes this many records, and then takes an answer and one more line.
fn purging_console(name: Str, record_count: Int, delay: Duration = 0s) {
  warning = "{pause(delay)}This deletes {record_count} records.\nSure? "
  console(name, ["{name}> ", warning, "done\n{name}> ", "ok on {name}\n{name}> "])
}

fn stop_message(name: Str, line: Str) -> Text {
  reason = "its reply differs from those that \"{line}\" was typed for"
  "{name} is still set aside: {reason}. Use :catchup to go on, or :only.\n"
}

test "catching up doesn't answer a warning that differs, until it has been shown" {
  on_machine(() => {
    for name in ["aa", "bb"] { purging_console(name, 0) }
    purging_console("cc", 9000)
    arguments = "{each("", "--strict")} aa bb cc"
    script = ":hold bb cc\npurge\ny\nnote\n:catchup\n"
    stopped = typeonce(arguments, script)
    expect Exec.stdin_of(each(0, 1)) == "purge\ry\rnote\r" and Exec.stdin_of(2) == "purge\r"
    expect stopped.exit_code == 1 and stopped.stdout.count("This deletes 9000 records.") == 1
    expect stopped.stdout.ends_with(
      stop_message("cc", "y")
        + "Never sent to cc:\n  \"y\" at \"Sure?\"\n  \"note\" at \"\{name}>\"\n"
    )

    expect typeonce(arguments, "{script}:catchup\n").exit_code == 0
    expect Exec.stdin_of(each(3, 4, 5)) == "purge\ry\rnote\r"
  })
}

test "catching up stops after an error at the usual prompt, but only if a line follows" {
  on_machine(() => {
    for name in ["aa", "bb", "cc"] {
      reply = if name == "cc" { "error: disk full" } else { "saved {name}" }
      console(name, ["{name}> ", "{reply}\n{name}> ", "ok on {name}\n{name}> "])
    }

    stopped = typeonce("aa bb cc", ":hold cc\nsave\nrestart\n:catchup\n")
    expect Exec.stdin_of(2) == "save\r" and stopped.exit_code == 1
    expect stopped.stdout.contains(stop_message("cc", "restart"))
    expect typeonce("aa bb cc", ":hold cc\nsave\n:catchup\n").exit_code == 0
  })
}

test "catching up answers a warning that any console had when it got that answer" {
  on_machine(() => {
    for name in ["aa", "bb"] { purging_console(name, 0) }
    for name in ["cc", "dd"] { purging_console(name, 9000) }
    expect typeonce("aa bb cc dd", ":hold dd\npurge\ny\n:catchup\n").exit_code == 0
    expect Exec.stdin_of(each(0..4)) == "purge\ry\r"
  })
}

// Takes this many plain lines, asks about the next, and then takes an answer and one more.
fn dropping_consoles(plain_count: Size) {
  for name in ["aa", "bb", "cc"] {
    ok = "ok on {name}\n{name}> "
    console(name, ["{name}> "] + List.filled(plain_count, ok) + ["Sure? ", "done\n{name}> ", ok])
  }
}

test "under :expect, a script's next command doesn't answer a question" {
  on_machine(() => {
    dropping_consoles(1)
    result = typeonce("aa bb cc", ":expect \{name}>\nnote\ndrop\nyank\nmore\n")
    expect Exec.stdin_of(each(0, 1, 2)) == "note\rdrop\r" and result.exit_code == 1
    expect result.stderr
      == "typeonce: not sent: it's for \"\{name}>\", and the prompt is \"Sure?\"\n"
    expect not result.stdout.contains("Never sent")
  })
}

test ":expect lasts until the next, and has no effect on commands or catching up" {
  on_machine(() => {
    dropping_consoles(0)
    script = ":expect \{name}>\n:hold cc\ndrop\n:expect Sure?\ny\n:catchup\n:expect\nnote\n"
    expect typeonce("aa bb cc", script).exit_code == 0
    expect Exec.stdin_of(each(0, 1, 2)) == "drop\ry\rnote\r"
  })
}

test "an expected prompt may spell out a name, if the line is for that console alone" {
  on_machine(() => {
    dropping_consoles(1)
    result = typeonce("aa bb cc", ":expect aa>\n:only aa\nnote\n:catchup\ndrop\n")
    expect Exec.stdin_of(0) == "note\r" and Exec.stdin_of(each(1, 2)) == ""
    expect result.stderr.contains(`it's for "aa>", and the prompt is "{name}>"`)
  })
}

const trio: List<Text> = ["aa", "bb", "cc"]

// Each console is ready for its lines, and prints a counter and a time. The third has more records.
fn counting_consoles(lines: [[Str]], names: [Text] = trio) {
  for who, name in names {
    (time, record_count) = [(5, 0), (40, 0), (312, 9000)][who]
    var outputs: List<Text> = ["In [1]: "], count = 1, is_asking = false
    for line in lines[who] {
      if is_asking {
        outputs.push("done\nIn [{count}]: ")
        is_asking = false
      } else if line == "purge" {
        count += 1
        outputs.push("{record_count} records in {time} ms\nSure? ")
        is_asking = true
      } else {
        count += 1
        outputs.push("ok in {time} ms\nIn [{count}]: ")
      }
    }

    console(name, outputs)
  }
}

// Runs a script on counting consoles, which have to receive just the lines between these commas.
fn expect_counted(options: Str, script: [Str], had: [Str], names: [Text] = trio) -> CommandResult {
  lines = had.map(each => each.split_text(", "))
  counting_consoles(lines.map(each => each[..]), names)
  result = typeonce("{options} {names.join(" ")}", script.join("\n"))
  for who, each in lines {
    expect Exec.stdin_of(who) == each.map(line => "{line}\r").join("")
  }

  result
}

test ":expect takes any number at its hole" {
  on_machine(() => {
    script = [`:expect In [{n}]:`, "one", "two", "purge", "yank"]
    result = expect_counted("", script, ["one, two, purge"; 3])
    expect result.exit_code == 1
    expect result.stderr
      == "typeonce: not sent: it's for \"In [\{n}]:\", and the prompt is \"Sure?\"\n"
  })
}

const both_rules = `--ignore 'In [{n}]:' --ignore 'in {n} ms'`

test "a console catches up through a counter and a time that are ignored" {
  on_machine(() => {
    names: List<Text> = each(trio, ["1", "2", "3"])
    last = names[2]
    script = ":only {last}|fix|:back|one|two|:catchup|three \{n}|:show {last}".split_text("|")
    had = [`one, two, three {n}`, `one, two, three {n}`, `fix, one, two, three {n}`]
    result = expect_counted("{both_rules} {each("", "--strict")}", script, had, names)
    expect result.exit_code == 0
    expect result.stdout.ends_with("""
      [3/3] In [\{n}]: three \{n}
      #1 (3) at "In [\{n}]:": {names.join(" ")}
        | ok in \{n} ms
      [3/3] In [\{n}]: :show {last}
      {last}:
        | ok in 312 ms
        | In [5]:

      """)
  })
}

test "a number that no rule ignores still stops catching up" {
  on_machine(() => {
    script = [":hold cc", "purge", "y", ":catchup"]
    result = expect_counted(both_rules, script, ["purge, y", "purge, y", "purge"])
    expect result.exit_code == 1 and result.stdout.contains("  | 9000 records in \{n} ms\n")
  })
}

fn consoles_at_ports() {
  for who, address in ["127.0.0.1:7001> ", "127.0.0.1:7002> ", "10.0.0.9:7003> "] {
    console(trio[who], [address, address])
  }
}

test "a port that's ignored sets no console aside, but another host does" {
  on_machine(() => {
    consoles_at_ports()
    result = typeonce(`--ignore '127.0.0.1:{n}>' aa bb cc`, "note\n")
    expect Exec.stdin_of(each(0, 1)) == "note\r" and Exec.stdin_of(2) == ""
    expect result.exit_code == 1 and result.stdout.contains(`set aside, at "10.0.0.9:7003>": cc`)
  })
}

test ":expect compares a number that's ignored" {
  on_machine(() => {
    expect expect_counted(both_rules, [":expect In [1]:", "one", "two"], ["one"; 3]).exit_code == 1
  })
}

test "an ignored number is like another in the same place, and like nothing else" {
  on_machine(() => {
    for who, version in ["v1.2.3", "v10.20.30", "v1.2", `v{n}.{n}.{n}`] {
      console("c{who}", ["> ", "app\n{version}\n> "])
    }

    expect typeonce(`--ignore '{n}.{n}' c0 c1 c2 c3`, "version\n").stdout.ends_with("""
      #1 (2) at ">": c0 c1
        | app
        | v\{n}.\{n}.\{n}
      #2 (1) at ">": c2
          app
        - v\{n}.\{n}.\{n}
        + v\{n}.\{n}
      #3 (1) at ">": c3
          app
        - v\{n}.\{n}.\{n}
        + v\{n}.\{n}.\{n}

      """)
  })
}

test "a rule may start with a dash, and holds for silent and dead consoles too" {
  on_machine(() => {
    for name in ["1", "2"] { console("a{name}", ["-{name}0"]) }
    for name in ["3", "4"] { console("a{name}", ["-{name}0"], exit_code: 0) }
    expect typeonce(`--ignore '-{n}' a1 a2 a3 a4`, "").stdout.starts_with("""
      #1 (2) silent after "-\{n}": a1 a2
      #2 (2) dead, exit code 0: a3 a4
        | -\{n}
      """)
  })
}

test "rules that are added later hold for lines that were missed before" {
  on_machine(() => {
    stuck = `:only cc|fix|:back|one|two|:catchup|:ignore In [{n}]:`
    had = ["one, two", "one, two", "fix, one"]
    result = expect_counted("", "{stuck}|:catchup".split_text("|"), had)
    expect result.exit_code == 1 and result.stdout.contains(`[catch up cc] In [{n}]: one`)
    expect result.stdout.ends_with(
      stop_message("cc", "two") + "Never sent to cc:\n  \"two\" at \"In [\{n}]:\"\n"
    )
  })
}

test "two rules that are added later let a stuck console catch up" {
  on_machine(() => {
    script = `:only cc|fix|:back|one|two|:catchup|:ignore In [{n}]:|:ignore in {n} ms|:catchup`
    had = ["one, two", "one, two", "fix, one, two"]
    expect expect_counted("", script.split_text("|"), had).exit_code == 0
  })
}

test "a new rule puts no console back in step, until :catchup" {
  on_machine(() => {
    consoles_at_ports()

    // The name 1 is a word of the first console's prompt.
    consoles = each("aa bb cc", "-- 1=aa 2=bb 3=cc")
    script = each(":ignore 127.0.0.1:\{n}>\nnote\n", "note\n:ignore 127.0.0.1:\{n}>\n")
    expect typeonce(consoles, script).exit_code == 1
    expect Exec.stdin_of(0) == "note\r" and Exec.stdin_of(each(1, 2)) == ""
    expect typeonce(consoles, "{script}:catchup\n").exit_code == 1
    expect Exec.stdin_of(each(3, 4)) == "note\r" and Exec.stdin_of(5) == ""
  })
}

test "when the rules end, a console whose prompt differs is set aside" {
  on_machine(() => {
    script = [":only cc", "fix", ":catchup", ":ignore", "one"]
    result = expect_counted(both_rules, script, ["one", "one", "fix"])
    expect result.exit_code == 1 and result.stdout.contains(`set aside, at "In [2]:": cc`)
    expect result.stdout.ends_with("Never sent to cc:\n  \"one\" at \"In [1]:\"\n")
  })
}

test "when the rules end, a reply that was seen only with a number ignored is shown afresh" {
  on_machine(() => {
    script = ["purge", ":hold cc", "y", ":ignore", ":catchup"]
    had = ["purge, y", "purge, y", "purge"]
    result = expect_counted(`--ignore '{n} records in {n} ms'`, script, had)
    expect result.exit_code == 1 and result.stdout.contains("  | 9000 records in 312 ms\n")
  })
}

test "a reply counts as shown while its rule lasts, or if it was seen in full" {
  on_machine(() => {
    rule = `:ignore {n} records in {n} ms`
    script = each(
      "{rule}|purge|:hold cc|y|:catchup",
      "purge|{rule}|:hold cc|y|:ignore|:catchup",
      "{rule}|purge|:hold cc|y|:ignore|:catchup|:catchup",
    )

    expect expect_counted("", script.split_text("|"), ["purge, y"; 3]).exit_code == 0
  })
}

test "when the rules end, a missed line needs a prompt that one of its takers really printed" {
  on_machine(() => {
    // The line is sent at In [1]: and In [2]:, and cc is then at In [2]: or In [3]:.
    (fixes, had) = each(("fix", "fix, one"), ("fix|fix", "fix, fix"))
    script = ":only bb|fix|:catchup|:only cc|{fixes}|:back|one|:ignore|:catchup|:catchup"
    _ = expect_counted(both_rules, script.split_text("|"), ["one", "fix, one", had])
  })
}

test "a wrong :ignore ends a script" {
  on_machine(() => {
    result = expect_counted("", ["one", `:ignore v1{n}`, "two"], ["one"; 3])
    expect result.exit_code == 1 and result.stderr.starts_with("typeonce: no rule added: it has")
  })
}

fn rows(first: Int, last: Int, margin: Str = "") -> Text {
  var text = ""
  for number in first..=last { text.add("{margin}row {number}\n") }
  text
}

// Each console is ready for these lines. Only cc has a bad row in `odd`, hangs, or asks.
fn listing_consoles(lines: [Str]) {
  for name in trio {
    prompt = "{name}> "
    outputs: List<Text> = [prompt] + lines.map(line => match line {
      "odd" if name == "cc" => rows(1, 10).replace("row 7", "bad 7") + prompt
      "odd" => rows(1, 10) + prompt
      "hang" if name == "cc" => rows(1, 30)
      "ask" if name == "cc" => "Sure? "
      "hang" | "ask" => prompt
      else => rows(1, line.trim_prefix("list ").to_int() else panic("it's a listing")) + prompt
    })

    console(name, outputs)
  }
}

const all_agree = "#1 (3) at \"\{name}>\": aa bb cc\n"

test "--lines gives the start of a reply, and says how many lines are left" {
  on_machine(() => {
    listing_consoles(["list 10"])
    result = typeonce("--lines 3 aa bb cc", "list 10\n")
    expect result.exit_code == 0
    expect result.stdout.ends_with(
      "list 10\n{all_agree}{rows(1, 3, "  | ")}  (7 more lines: see :show)\n"
    )
  })
}

test "--lines adds no note to a reply that fits, and doesn't cut :show" {
  on_machine(() => {
    listing_consoles(["list 3", "list 4"])
    three = "{all_agree}{rows(1, 3, "  | ")}"
    expect typeonce("--lines 3 aa bb cc", "list 3\nlist 4\n:show bb\n").stdout
      == "{all_agree}[3/3] \{name}> list 3\n{three}"
        + "[3/3] \{name}> list 4\n{three}  (1 more line: see :show)\n"
        + "[3/3] \{name}> :show bb\nbb:\n{rows(1, 4, "  | ")}  | bb>\n"
  })
}

test "--lines cuts differences too, and counts their dots as a line" {
  on_machine(() => {
    listing_consoles(["odd"])
    result = typeonce("--lines 4 aa bb cc", "odd\n")
    expect result.exit_code == 0
    expect result.stdout.ends_with("""
      [3/3] \{name}> odd
      #1 (2) at "\{name}>": aa bb
        | row 1
        | row 2
        | row 3
        | row 4
        (6 more lines: see :show)
      #2 (1) at "\{name}>": cc
          ...
          row 6
        - row 7
        + bad 7
        (2 more lines: see :show)

      """)
  })
}

test "--strict sees a difference beyond --lines, and the lines never sent are all listed" {
  on_machine(() => {
    listing_consoles(["odd", "list 1", "list 2"])
    result = typeonce("--lines 1 --strict aa bb cc", "odd\nlist 1\nlist 2\n")
    expect result.exit_code == 1 and Exec.stdin_of(2) == "odd\r"
    expect result.stdout.ends_with("""
      #2 (1) set aside, at "\{name}>", 2 lines behind: cc
      Never sent to cc:
        "list 1" at "\{name}>"
        "list 2" at "\{name}>"

      """)
  })
}

test "--lines leaves the last 20 lines of a silent console as they are" {
  on_machine(() => {
    listing_consoles(["hang"])
    result = typeonce("--lines 3 --timeout 1s aa bb cc", "hang\n")
    expect result.exit_code == 1
    expect result.stdout.ends_with(
      "#2 (1) silent: cc\n  (10 earlier lines: see :show)\n{rows(11, 30, "  | ")}"
    )
  })
}

test "a reply that --lines cut stops catching up, which shows it whole and can then go on" {
  on_machine(() => {
    listing_consoles(["odd", "list 1"])
    arguments = "--lines {each(1, 4, 6)} aa bb cc"
    script = "{each("odd\n:hold cc", ":hold cc\nodd", ":hold bb cc\nodd")}\nlist 1\n:catchup\n"
    stopped = typeonce(arguments, script)
    expect stopped.exit_code == 1 and Exec.stdin_of(2) == "odd\r"
    (_, some(stop)) = stopped.stdout.cut_text(":catchup\n") else panic("it's echoed")
    expect rows(1, 10).replace("row 7", "bad 7").lines().all(row => stop.contains(" {row}\n"))
    expect stop.contains(stop_message("cc", "list 1"))

    expect typeonce(arguments, "{script}:catchup\n").exit_code == 0
    expect Exec.stdin_of(5) == "odd\rlist 1\r"
  })
}

test "a reply that's the same as a #1 which was cut hasn't been shown" {
  on_machine(() => {
    console("aa", ["> ", "> "])
    for (name, prompt) in [("bb", "Sure? "), ("cc", "> ")] {
      console(name, ["> ", "checked\nthe disk is full\n{prompt}", "> "])
    }

    (limit, had) = each((1, "check\r"), (2, "check\rsave\r"))
    result = typeonce("--lines {limit} aa bb cc", ":only bb cc\ncheck\n:back\nsave\n:catchup\n")
    expect result.stdout.contains(": cc\n  (the same reply as #1)\n")
    expect Exec.stdin_of(2) == had and result.stdout.count("the disk is full") == 1
  })
}

test "catching up goes through long replies that are alike, and --lines cuts them" {
  on_machine(() => {
    listing_consoles(["list 10", "list 9"])
    result = typeonce("--lines 3 aa bb cc", ":hold cc\nlist 10\nlist 9\n:catchup\n")
    expect result.exit_code == 0 and not result.stdout.contains("row 4")
  })
}

test "a missed line doesn't answer the question that its console was asking at the time" {
  on_machine(() => {
    listing_consoles(["ask", "list 1"])
    result = typeonce("aa bb cc", "ask\nlist 1\n:catchup\n")
    expect result.exit_code == 1 and Exec.stdin_of(2) == "ask\r"
    expect result.stdout.contains("at \"Sure?\", 1 line behind: cc\ncc is still set aside")
  })
}

// Outlasts one wait of a second, and not two.
const halt = pause(1.5s)

// Answers its first line with this, and its second with `ok`.
fn working_console(name: Str, reply: Str) {
  console(name, ["{name}> ", "{reply}{name}> ", "ok\n{name}> "])
}

test "after :wait, an error at the start of a slow reply is shown" {
  on_machine(() => {
    for name in trio {
      verdict = if name == "cc" { "ERROR" } else { "fine" }
      working_console(name, "{verdict}\n{rows(1, 25)}{halt}done\n")
    }

    (option, standing, exit_code) = each(("", "", 0), ("--strict", "set aside, ", 1))
    result = typeonce("--timeout 1s --lines 2 {option} aa bb cc", "backup\n:wait\n")
    expect result.exit_code == exit_code
    expect result.stdout.ends_with("""
      :wait
      #1 (2) at "\{name}>": aa bb
        | fine
        | row 1
        (25 more lines: see :show)
      #2 (1) {standing}at "\{name}>": cc
        - fine
        + ERROR
        (2 more lines: see :show)

      """)
  })
}

test "after :wait, replies that paused at different lines are in one group" {
  on_machine(() => {
    working_console("aa", "table 1\ntable 2\ntable 3\ntable 4\n")
    working_console("bb", "table 1\n{halt}table 2\ntable 3\ntable 4\n")
    working_console("cc", "table 1\ntable 2\ntable 3\n{halt}table 4\n")
    result = typeonce("--timeout 1s aa bb cc", "migrate\n:wait\n")
    expect result.exit_code == 0
    expect result.stdout.ends_with(
      ":wait\n{all_agree}  | table 1\n  | table 2\n  | table 3\n  | table 4\n"
    )
  })
}

table Passage | text: Text {
  fine        | "fine\n"
  error       | "ERROR\n"
  own         | "on NAME\n"
  long        | rows(1, 22)
}

type Passages = List<Passage> where it.size <= 3

// A reply, the byte at which it halts, and for how many waits.
data Halting { own: Passages?, at: Size, wait_count: WaitCount }
type WaitCount = Int where 0 <= it <= 2

fn last_report(output: Str) -> Text {
  lines = output.lines()
  start = lines.find_last_where(line => line.starts_with("#1 ")) else panic("there's a report")
  lines[start..].join("\n")
}

test "the report that finds slow replies finished is the one they'd have had in time" (
  common: Passages,
  haltings: [Halting; 3],
  is_limited: Bool,
  is_private: Bool,
) {
  set_time_limit(120s)
  arguments = "--timeout 1s {if is_limited { "--lines 2" } else { "" }} aa bb cc"
  line = if is_private { ":only aa bb cc\nwork\n" } else { "work\n" }
  on_machine(() => {
    reports = [false, true].map(is_slow => {
      var most = 0
      for who, name in trio {
        halting = haltings[who]
        text = (halting.own else common).map(each => each.text).join("").replace("NAME", name)
        at = halting.at % (text.size + 1)
        wait_count = if is_slow { halting.wait_count } else { 0 }
        most = max(most, wait_count)
        delay = if wait_count == 0 { 0s } else { 1s * wait_count + 400ms }
        console(name, ["> ", "{text[..at]}{pause(delay)}{text[at..]}> "])
      }

      last_report(typeonce(arguments, line + ":wait\n".repeat(most)).stdout)
    })

    expect reports[1] == reports[0]
  })
}

test "a slow reply is repeated once, and only for the consoles whose last line that was" {
  on_machine(() => {
    working_console("aa", "one\ntwo\n")
    working_console("bb", "one\n{halt}two\n")
    working_console("cc", "one\ntwo\n")
    before = each(":hold cc\nwork\n:only aa\nnext", ":only cc\nwork\n:only bb\nwork")
    stdout = typeonce("--timeout 1s aa bb cc", "{before}\n:wait\n:status\n").stdout
    (_, some(waited)) = stdout.cut_text(":wait\n") else panic("it's echoed")
    expect waited.contains(": bb\n  | one\n  | two\n")
    expect waited.lines().count(line => line.starts_with("  ") and not line.starts_with("  \""))
      == 2
  })
}

test "a reply that was shown in full stays shown, though it's repeated with a number ignored" {
  on_machine(() => {
    working_console("aa", "0 records\n")
    working_console("bb", "{halt}0 records\n")
    working_console("cc", "9000 records\n")
    script = "work\n:ignore \{n} records\n:wait\n:hold cc\nnext\n:ignore\n:catchup\n"
    result = typeonce("--timeout 1s aa bb cc", script)
    expect result.stdout.contains("{all_agree}  | \{n} records\n")
    expect Exec.stdin_of(2) == "work\rnext\r" and result.exit_code == 0
  })
}

test "there's a last report for a slow reply whose prompt had come, but not yet stood still" {
  on_machine(() => {
    working_console("aa", "ERROR\n{rows(1, 25)}{halt}")
    result = typeonce("--timeout 1600ms --lines 1 aa", "backup\n")
    expect result.stdout.contains(`silent after "{name}>"`) and result.exit_code == 0
    expect result.stdout.ends_with("  | ERROR\n  (25 more lines: see :show)\n")
  })
}

test "slow replies that catching up would pass are reported first, so no pause splits the next" {
  on_machine(() => {
    for name in ["aa", "dd"] { working_console(name, "one\ntwo\nthree\n") }
    working_console("bb", "one\n{halt}two\nthree\n")
    working_console("cc", "one\ntwo\n{halt}three\n")
    process = at_terminal("--timeout 1s aa bb cc dd")
    for line in ["work\rnext", ":catchup"] { enter(process, "{line}\r", 5s) }
    expect Exec.stdin_of(each(0..4)) == "work\rnext\r"
    screen = process.terminal_output().replace("\r", "")
    expect screen.contains("1 line behind: bb cc\n  | one\n  | two\n  | three\n")
    expect last_report(screen).starts_with("#1 (2) at \"\{name}>\": bb cc\n  | ok\n#2 ")
  })
}

// Starts the program on a terminal, and gives the consoles time to show their prompts.
fn at_terminal(arguments: Str) -> HostProcess {
  process = start_command("-c \{name} {arguments}", has_terminal: true)
  _ = tasks.sleep(1s)
  process
}

fn enter(process: HostProcess, keys: Str, wait: Duration = 2s) {
  process.type_text(keys)
  _ = tasks.sleep(wait)
}

test "pasted lines go on until the prompt changes, and don't answer a question nobody saw" {
  on_machine(() => {
    for name in ["a", "b"] { console(name, ["> ", "> ", "Sure? ", "> "]) }
    process = at_terminal("a b")
    enter(process, "one\rtwo\rthree\rfour\r")
    expect Exec.stdin_of(0) == "one\rtwo\r"
    expect process.terminal_output().contains(`typed before the prompt "Sure?" appeared`)
    expect process.terminal_output().ends_with("[2/2] Sure? ")

    enter(process, "y\r:quit\r")
    expect process.wait_for_exit(5s) == 0 and Exec.stdin_of(1) == "one\rtwo\ry\r"
  })
}

test "a paste goes on through a counter that's ignored, and stops at a question" {
  on_machine(() => {
    counting_consoles([["one", "two", "purge"][..]; 3])
    process = at_terminal("{both_rules} aa bb cc")
    enter(process, "one\rtwo\rpurge\ry\r")
    expect Exec.stdin_of(each(0, 1, 2)) == "one\rtwo\rpurge\r"
  })
}

test "a paste goes on past a new rule, and not past the end of one that it needs" {
  on_machine(() => {
    counting_consoles([["one", "two", "purge"][..]; 3])
    process = at_terminal("aa bb cc")
    (rest, had, prompt) = each(("purge\ry", "purge\r", "Sure?"), (":ignore\rpurge", "", "In [3]:"))
    enter(process, ":ignore In [\{n}]:\rone\rtwo\r{rest}\r")
    expect process.terminal_output().contains("typed before the prompt \"{prompt}\"")
    expect Exec.stdin_of(each(0, 1, 2)) == "one\rtwo\r{had}"
  })
}

test "a paste goes on past a rule that overlaps a number which is ignored already" {
  on_machine(() => {
    console("a", ["7001[1]> ", "7001[2]> ", "7001[3]> "])
    process = at_terminal(`--ignore '{n}[' a`)
    enter(process, ":ignore \{n}[\{n}]\rone\rtwo\r")
    expect Exec.stdin_of(0) == "one\rtwo\r"
  })
}

test "a pasted :catchup passes a reply that was shown before the rule that's pasted with it" {
  on_machine(() => {
    counting_consoles([["one"][..], ["one"][..], ["fix", "one"][..]])
    process = at_terminal("aa bb cc")
    for line in [":only cc", "fix", ":back", "one"] { enter(process, "{line}\r") }
    enter(process, ":ignore In [\{n}]:\r:catchup\r")
    expect Exec.stdin_of(2) == "fix\rone\r"
  })
}

test ":expect sees an ignored number that changes while a line is being typed" {
  on_machine(() => {
    console("a", ["[1]> "])
    console("b", ["[1]> {idling}\r[2]> "])
    process = at_terminal(`--ignore '[{n}]' a b`)
    enter(process, ":expect [1]>\r", 10s)
    enter(process, "drop\r")
    expect process.terminal_output().contains(`not sent: it's for "[1]>"`)
    expect Exec.stdin_of(each(0, 1)) == ""
  })
}

test "a line that was begun early is shown at the new prompt, and refused whole" {
  on_machine(() => {
    console("a", ["> ", "Sure? ", "> "])
    process = at_terminal("a")
    enter(process, each("wipe\rappl", "wipe\rrefused\rdropped\rappl", "wipe\r:status\rappl"))
    expect process.terminal_output().ends_with("[1/1] Sure? appl")

    enter(process, "y\r")
    expect process.terminal_output().ends_with("\"Sure?\" appeared\r\n[1/1] Sure? ")
    enter(process, "n\r")
    expect Exec.stdin_of(0) == "wipe\rn\r"
  })
}

test "once an early line is erased or given up, the next is for the new prompt" {
  on_machine(() => {
    console("a", ["> ", "Sure? ", "> "])
    process = at_terminal("a")
    enter(process, "wipe\ryé")
    enter(process, each("\u{7f}\u{7f}", "\u{15}", "\u{17}", "\u{3}"))
    enter(process, "n\r")
    expect Exec.stdin_of(0) == "wipe\rn\r"
  })
}

test "a prompt that's shown with a pasted command counts as displayed" {
  on_machine(() => {
    console("a", ["> ", "Sure? {idling}\ntoo late\n> "])
    console("b", ["> "])
    process = at_terminal("a b")
    enter(process, ":hold b\r")
    enter(process, "wipe\r:interrupt b\r")
    expect process.terminal_output().ends_with("[1/2] Sure? :interrupt b\r\n")

    // This answers the question on the screen, which is gone when the command ends.
    (early, late) = each(("y\r", ""), ("y", "\r"))
    enter(process, early, 20s)
    enter(process, late)
    expect Exec.stdin_of(0) == "wipe\r"
    expect process.terminal_output().contains(`typed before the prompt ">" appeared`)
  })
}

test "the end of the input doesn't send the start of a line" {
  on_machine(() => {
    console("a", ["> ", "> ", "> "])
    process = at_terminal("a")
    enter(process, "one\rdrop al")
    if each(false, true) { process.close_input() } else { enter(process, "\u{4}") }
    enter(process, "")
    expect Exec.stdin_of(0) == "one\r"
  })
}

test "at a terminal, a line has to meet :expect as well as the rules there, and the session goes on" {
  on_machine(() => {
    dropping_consoles(0)
    process = at_terminal("aa bb cc")
    enter(process, ":expect \{name}>\r:hold cc\rdrop\r:expect Sure?\rearly\r")
    expect process.terminal_output().contains(`typed before the prompt "Sure?" appeared`)
    for line in ["y", "y", ":expect", "note", ":catchup", ":quit"] { enter(process, "{line}\r") }
    expect process.terminal_output().contains(`it's for "Sure?", and the prompt is "{name}>"`)
    expect process.wait_for_exit(5s) == 0 and Exec.stdin_of(each(0, 1, 2)) == "drop\ry\rnote\r"
  })
}

test "a refusal doesn't show a password that was typed into an :expect" {
  on_machine(() => {
    console("a", ["> ", "Password: "])
    process = at_terminal("a")
    for keys in ["login\r:expect ", "hunter2\r", "hunter2\r"] { enter(process, keys) }
    expect process.terminal_output().contains(`it's for "(hidden)", and the prompt is "Password:"`)
    for keys in [":expect >\r", "hunter2\r"] { enter(process, keys) }
    expect process.terminal_output().contains(`it's for ">", and the prompt is "Password:"`)
    expect Exec.stdin_of(0) == "login\r" and not process.terminal_output().contains("hunt")
  })
}

test "a line that a terminal may have cut is refused" {
  on_machine(() => {
    console("a", ["> ", "> "])
    process = at_terminal("a")
    enter(process, "{"x".repeat(4095)}\r")
    enter(process, "{"y".repeat(4094)}\r")
    expect Exec.stdin_of(0) == "{"y".repeat(4094)}\r"
  })
}

test "a console that's redrawing its prompt at Enter still gets the line" {
  on_machine(() => {
    console("a", ["> {idling}\nnew mail\n> "])
    process = at_terminal("a")
    enter(process, "", 4100ms)
    enter(process, "save\r")
    expect Exec.stdin_of(0) == "save\r"
  })
}

test "a line that was begun before the first prompt is refused" {
  on_machine(() => {
    console("a", ["{pause(2s)}> "])
    process = at_terminal("a")
    enter(process, "sa")
    enter(process, "ve\r")
    expect process.terminal_output().contains(`typed before the prompt ">" appeared`)
    expect Exec.stdin_of(0) == ""
  })
}

test "a console that moves on while a line is being typed doesn't get it" {
  on_machine(() => {
    console("a", ["> ", "> "])
    console("b", ["> {idling}\nidle too long\nlogin: "])
    console("c", ["> {idling}\nnew mail\n> ", "> "])
    process = at_terminal("a b c")
    enter(process, "secret pl", 10s)
    enter(process, "an\r")
    expect Exec.stdin_of(each(0, 2)) == "secret plan\r" and Exec.stdin_of(1) == ""
    expect process.terminal_output().contains("| new mail")
  })
}

test "if they all move on, the line is refused and isn't owed to anyone" {
  on_machine(() => {
    expiring_console("a")
    process = at_terminal("a")
    enter(process, "", 10s)
    enter(process, "drop\r")
    expect process.terminal_output().contains(`it was typed for ">", which has gone`)
    enter(process, ":quit\r")
    expect process.wait_for_exit(5s) == 0 and Exec.stdin_of(0) == ""
  })
}

test "a console that crashes after the last report is reported, and isn't a success" {
  on_machine(() => {
    console("a", ["> ", "saving\n> "])
    console("b", ["> ", "saving\n> {idling}\nout of memory\n"], exit_code: 7)
    process = at_terminal("a b")
    enter(process, "save\r", 10s)
    if each(false, true) { process.close_input() } else { enter(process, ":quit\r") }
    expect process.wait_for_exit(5s) == 1
    expect process.terminal_output().contains("dead, exit code 7: b")
    expect process.terminal_output().contains("| out of memory")
  })
}

test "a private line doesn't go to a console that has moved on" {
  on_machine(() => {
    console("a", ["> ", "> "])
    expiring_console("b")
    process = at_terminal("a b")
    enter(process, each(":only b\r", ":only a b\r"), 10s)
    enter(process, "drop\r")
    expect Exec.stdin_of(1) == ""
    expect process.terminal_output().contains(`set aside, at "login:": b`)
  })
}

test "a missed line doesn't go to a console that has moved on since the last report" {
  on_machine(() => {
    console("a", ["> ", "> "])
    expiring_console("b")
    process = at_terminal("a b")
    enter(process, ":hold b\rdrop\r", 10s)
    enter(process, ":catchup\r")
    expect Exec.stdin_of(0) == "drop\r" and Exec.stdin_of(1) == ""
    expect not process.terminal_output().contains("[catch up")
  })
}

const no_prompt = "typeonce: not sent: there's no prompt to send it to"
const parted = "The consoles of :only aren't all at one prompt. Use :wait, or :only with fewer."

test "a private line is refused while one of its consoles is silent, and goes after :wait" {
  on_machine(() => {
    for name in trio {
      delays = [0s, if name == "bb" { 1.5s } else { 0s }, 0.6s, 0s]
      console(name, delays.map(delay => "{pause(delay)}{name}> "))
    }

    hasty = typeonce("--timeout 1s aa bb cc", ":only aa bb\nslow\nnap\nsave\n:catchup\n")
    expect Exec.stdin_of(each(0, 1)) == "slow\r" and Exec.stdin_of(2) == ""
    expect hasty.stdout.ends_with("{parted}\n[0/3] (no prompt) nap\n")
    expect hasty.stderr == "{no_prompt}\n" and hasty.exit_code == 1

    patient = typeonce("--timeout 1s aa bb cc", ":only aa bb\nslow\n:wait\nnap\nsave\n:catchup\n")
    expect Exec.stdin_of(each(3, 4)) == "slow\rnap\rsave\r" and patient.exit_code == 0
  })
}

test "a private line is refused while its consoles ask different things, and the session goes on" {
  on_machine(() => {
    for name in ["aa", "cc"] { console(name, ["{name}> ", "{name}> "]) }
    console("bb", ["bb> ", "Sure? ", "ok\nbb> "])
    process = at_terminal("aa bb cc")
    for line in [":only aa bb", "ask", "note", ":only bb", "y", ":catchup aa bb", ":quit"] {
      enter(process, "{line}\r")
    }

    expect Exec.stdin_of(0) == "ask\r" and Exec.stdin_of(1) == "ask\ry\r" and Exec.stdin_of(2) == ""
    expect process.terminal_output().contains(no_prompt) and process.wait_for_exit(5s) == 0
  })
}

// Sends `reload`, after which these fall silent, and three seconds later `change`.
fn change_after_reload(silent: [Str], has_terminal: Bool) -> HostProcess {
  for name in trio {
    if silent.has(name) {
      console(name, ["{name}> ", "{name}> {pause(1s)}\nreloading\n"])
    } else {
      console(name, ["{name}> ", "{name}> ", "ok\n{name}> "])
    }
  }

  process = start_command("-c \{name} aa bb cc", has_terminal: has_terminal)
  end = if has_terminal { "\r" } else { "\n" }
  enter(process, "", 1s)
  enter(process, "reload{end}", 3s)
  enter(process, "change{end}")
  process
}

test "a line is refused if most consoles have fallen silent since the last report" {
  on_machine(() => {
    has_terminal = each(false, true)
    process = change_after_reload(["bb", "cc"], has_terminal)
    expect Exec.stdin_of(each(0, 1, 2)) == "reload\r"
    expect (process.stdout() + process.stderr()).contains(no_prompt)
    expect process.stdout().contains("#1 (2) silent: bb cc")
    expect (process.exit_code() is none) == has_terminal
    if has_terminal { enter(process, ":quit\r") }
    expect process.wait_for_exit(5s) == 1
    expect not process.stdout().contains("set aside")
      and not process.stdout().contains("Never sent")
  })
}

test "a line goes without the one console that has fallen silent since the last report" {
  on_machine(() => {
    process = change_after_reload(["cc"], has_terminal: false)
    process.close_input()
    expect process.wait_for_exit(5s) == 1
    expect Exec.stdin_of(each(0, 1)) == "reload\rchange\r" and Exec.stdin_of(2) == "reload\r"
    expect process.stdout().contains("set aside, silent, 1 line behind: cc")
    expect process.stdout().ends_with("Never sent to cc:\n  \"change\" at \"\{name}>\"\n")
  })
}

test "an accepted prompt is gone once the console prints anything more" {
  on_machine(() => {
    more = each("\nErase all? ", "\nerasing", ".")
    console("a", ["Press Enter{pause(20s)}{more}"])
    process = at_terminal("a")
    enter(process, "", 10s)
    enter(process, ":accept a\r", 20s)
    expect process.terminal_output().ends_with("[1/1] Press Enter ")

    enter(process, "\r")
    expect process.terminal_output().contains(`it was typed for "Press Enter", which has gone`)
    expect Exec.stdin_of(0) == ""
  })
}

test "Ctrl-C stops a catch-up, which can go on later without repeating a line" {
  on_machine(() => {
    console("a", ["> ", "done\n> ", "> "])
    console("b", ["> ", "{pause(5s)}done\n> ", "> "])
    process = at_terminal("a b")
    enter(process, ":hold b\rone\rtwo\r:catchup\rthree\r")
    process.signal(:int)
    enter(process, "", 10s)
    expect Exec.stdin_of(0) == "one\rtwo\r" and Exec.stdin_of(1) == "one\r"

    enter(process, ":catchup\r:quit\r")
    expect process.wait_for_exit(5s) == 0 and Exec.stdin_of(1) == "one\rtwo\r"
  })
}

test "catching up doesn't answer a warning that came after the last report" {
  on_machine(() => {
    for name in ["aa", "bb"] { purging_console(name, 0) }
    purging_console("cc", 9000, delay: 4s)
    process = at_terminal("--timeout 1s aa bb cc")
    enter(process, "purge\r", 1200ms)
    expect process.terminal_output().contains("silent: cc")
    enter(process, "y\r", 5s)
    enter(process, ":catchup\r")
    expect Exec.stdin_of(2) == "purge\r"
    expect process.terminal_output()
      .replace("\r", "")
      .contains(
        "  | This deletes 9000 records.\n#2 (2) at \"\{name}>\": aa bb\n{stop_message("cc", "y")}"
      )

    enter(process, ":catchup\r")
    expect Exec.stdin_of(2) == "purge\ry\r"
  })
}

test "a like reply that no report has shown stops nothing, and isn't taken as part of the next" {
  on_machine(() => {
    for name in ["aa", "bb"] { purging_console(name, 0) }
    purging_console("cc", 0, delay: 4s)
    process = at_terminal("--timeout 1s aa bb cc")
    enter(process, "purge\r", 1200ms)
    enter(process, "y\r", 500ms)
    enter(process, "note\r", 5s)
    expect process.terminal_output().count("This deletes") == 1
    enter(process, ":catchup\r")
    expect Exec.stdin_of(2) == "purge\ry\rnote\r"
  })
}

test "a warning that comes just after a round of catching up is reported before the stop" {
  on_machine(() => {
    purging_console("aa", 0)
    purging_console("cc", 9000, delay: 900ms)
    result = typeonce("--timeout 1s aa cc", ":hold cc\npurge\ny\n:catchup\n")
    (before, some(_)) = result.stdout.cut_text(stop_message("cc", "y")) else panic("it stops")
    expect before.contains("at \"Sure?\", 1 line behind: cc\n  | This deletes 9000 records.\n")
    expect Exec.stdin_of(1) == "purge\r"
  })
}

// The odd microsecond keeps a command from coming at the very moment that a report is printed.
table Move    | keys: Str              | pause: Duration {
  linger      | ""                     | 2_000_001us
  look        | ":status\r"            | 700_001us
  catch_up    | ":catchup\r"           | 700_001us
  paste_twice | ":catchup\r:catchup\r" | 1_500_001us
  wait        | ":wait\r"              | 1001us
}

type Moves = List<Move> where it.size <= 10
type Seconds = Int where 0 <= it <= 5

test "a warning is answered only by a :catchup that's entered with it and its prompt on the screen" (
  moves: Moves,
  before_warning: Seconds,
  before_prompt: Seconds,
  is_long: Bool,
  is_beyond_limit: Bool,
) {
  sim.set_max_delay(0ms)
  set_time_limit(120s)
  on_machine(() => {
    for name in ["aa", "bb"] { purging_console(name, 0) }
    start = if is_beyond_limit { "counting\n" } else { "" }
    listing = "one of them\n".repeat(if is_long { 30 } else { 0 })
    warning = "{pause(1s * before_warning)}{start}This deletes 9000 records.\n{listing}"
    console("cc", ["cc> ", "{warning}{pause(1s * before_prompt)}Sure? ", "cc> "])

    limit = if is_beyond_limit { "--lines 1" } else { "" }
    process = at_terminal("--timeout 1s {limit} aa bb cc")
    for line in [":hold cc", "purge", "y"] { enter(process, "{line}\r") }
    expect Exec.stdin_of(0) == "purge\ry\r"
    var is_meant = false
    for move in [Move.catch_up] + moves {
      screen = process.terminal_output()
      is_shown = screen.contains("9000") and screen.contains(`at "Sure?", 1 line behind: cc`)
      if is_shown and move is :catch_up | :paste_twice { is_meant = true }
      enter(process, move.keys, move.pause)
    }

    enter(process, "", 60s)
    expect Exec.stdin_of(2) == if is_meant { "purge\ry\r" } else { "purge\r" }

    // It never stops at a reply without showing it.
    (before, stop) = process.terminal_output().cut_text("its reply differs")
    expect stop is none or before.contains("9000")
  })
}

// The fake has one set of modes for all the consoles' terminals.
fn set_console_echo(is_on: Bool) {
  var modes = TerminalModes {}
  modes.set([:echo], is_on)
  Exec.terminal = modes
}

test "a paste's later lines are no further tries at a password" {
  on_machine(() => {
    console("a", ["Password: ", "wrong\nPassword: ", "wrong\nPassword: ", "> "])
    set_console_echo(false)
    process = at_terminal("a")
    for piece in each("one\rtwo\rthree\r", "one\r|two\r|three\r", "one\rtw|o\r").split('|') {
      enter(process, piece, 5ms)
    }

    enter(process, "", 5s)
    expect Exec.stdin_of(0) == "one\r"
    enter(process, "again\r")
    expect Exec.stdin_of(0) == "one\ragain\r"
  })
}

const slow_rejection = "{pause(3s)}wrong\nPassword: "

test "lines that are typed ahead after a wrong password are no further tries" {
  on_machine(() => {
    console("a", ["Password: "] + List.filled(3, slow_rejection))
    set_console_echo(false)
    process = at_terminal("a")
    for keys in ["mistyped\r", "show\r", "save\r"] { enter(process, keys, 1s) }
    enter(process, "", 10s)
    expect Exec.stdin_of(0) == "mistyped\r"
    expect process.terminal_output().contains(`typed before the prompt "Password:" appeared`)

    enter(process, "hunter2\r")
    expect Exec.stdin_of(0) == "mistyped\rhunter2\r"
  })
}

// The odd microsecond keeps a line from coming at the very moment that a prompt is printed.
table Gap | time: Duration {
  pasted  | 7001us
  lagging | 53_001us
  typed   | 1_009_001us
  waited  | 5s
}

type Gaps = List<Gap> where it.size <= 12

test "each try at a password is the first line that's entered after it was asked for" (gaps: Gaps) {
  // Otherwise printing a prompt takes 2 ms, and no program could tell which side a key came on.
  sim.set_max_delay(0ms)
  on_machine(() => {
    console("a", ["Password: "] + List.filled(gaps.size, slow_rejection))
    set_console_echo(false)
    process = at_terminal("a")
    var tries = "", answered_count = 0
    for number, gap in gaps {
      screen = process.terminal_output()
      asked_count = screen.count("[1/1] Password: ")
      if screen.ends_with("[1/1] Password: ") and asked_count > answered_count {
        tries.add("line{number}\r")
        answered_count = asked_count
      }

      enter(process, "line{number}\r", gap.time)
    }

    enter(process, "", 60s)
    expect Exec.stdin_of(0) == tries
  })
}

test "a password stays hidden if its prompt comes back with echo on" {
  on_machine(() => {
    for name in ["a", "b"] { console(name, ["PIN: ", "> "]) }
    set_console_echo(false)
    process = at_terminal("a b")
    set_console_echo(true)
    enter(process, ":hold b\rhunt")
    enter(process, "er2\r:show b\r:catchup\r")
    expect Exec.stdin_of(each(0, 1)) == "hunter2\r"
    expect not process.terminal_output().contains("hunt")
  })
}

test "a password from a pipe isn't shown either" {
  on_machine(() => {
    for name in ["a", "b", "c"] { console(name, ["PIN: ", "> "]) }
    set_console_echo(false)
    result = typeonce("a b c", ":hold b c\nhunter2\n:show b\n:catchup b\n")
    expect Exec.stdin_of(each(0, 1)) == "hunter2\r"
    expect result.stdout.ends_with("Never sent to c:\n  \"(hidden)\" at \"PIN:\"\n")
    expect not (result.stdout + result.stderr).contains("hunt")
  })
}

test "a password that's read key by key isn't shown, in :show or among the lines never sent" {
  on_machine(() => {
    prompt = each("Password:", "Enter PASSPHRASE for key:")
    for name in ["aa", "bb", "cc"] { console(name, ["{name}> ", "{prompt} ", "\ndone\n{name}> "]) }
    set_console_echo(true)
    script = ":hold cc\nlogin\nhunter2\n:show cc\n"
    owed = typeonce("aa bb cc", script)
    expect owed.stdout.ends_with("  \"(hidden)\" at \"{prompt}\"\n")

    result = typeonce("aa bb cc", "{script}:catchup\n")
    expect result.exit_code == 0 and Exec.stdin_of(each(3, 4, 5)) == "login\rhunter2\r"
    expect result.stdout.contains("  missed \"(hidden)\" at \"{prompt}\"\n")
    expect not (owed.stdout + owed.stderr + result.stdout + result.stderr).contains("hunt")
  })
}

table PromptWord | text: Str     | asks_for_secret: Bool {
  password       | "password"    | true
  passphrase     | "passphrase"  | true
  in_a_word      | "mypasswords" | true
  split          | "pass word"   | false
  short          | "passwd"      | false
  colon          | "key:"        | false
  own_name       | `{name}`      | false
}

type PromptWords = List<PromptWord> where it.size <= 4

test "a line is hidden everywhere if it's typed at a password prompt, and only then" (
  words: PromptWords,
  capitals: [Bool; 7],
  is_echo_off: Bool,
) {
  set_time_limit(120s)
  var text = ""
  for at, char in words.map(word => word.text).join(" ").char_list() {
    if capitals[at % 7] { text.add("{char}".upper_ascii()) } else { text.push_char(char) }
  }

  ending = each(":", " :", "?", ">")
  prompt = pattern.Pattern.parse("Enter {text}{ending}")
  is_secret = is_echo_off or (ending.ends_with(":") and words.any(word => word.asks_for_secret))
  lines = [":hold bb cc", "hunter2", ":show bb", ":catchup bb", ":quit"]
  on_machine(() => {
    for name in ["aa", "bb", "cc"] { console(name, ["{prompt.fill(name)} ", "\n> "]) }
    set_console_echo(not is_echo_off)
    printed = if each(false, true) {
      result = typeonce("aa bb cc", lines.join("\n"))
      result.stdout + result.stderr
    } else {
      process = at_terminal("aa bb cc")
      for line in lines { enter(process, "{line}\r") }
      process.terminal_output()
    }

    expect Exec.stdin_of(0) == "hunter2\r" and Exec.stdin_of(1) == "hunter2\r"
    expect printed.contains("Never sent to cc") and printed.contains("hunt") == not is_secret
  })
}

test "a signal to end hangs up on the consoles, and lists what they missed" {
  on_machine(() => {
    for name in ["a", "b"] { console(name, ["> ", "> "]) }
    process = at_terminal("a b")
    enter(process, ":hold b\rsave\r")
    enter(process, each("", "slow\r"))
    process.signal(:term)
    expect process.wait_for_exit(5s) == 143 and Exec.signals.has(:hup)
    expect process.terminal_output().contains("Never sent to b:")
  })
}

table Hostile | text: Str {
  escape      | "\u{1b}"
  clear       | "\u{1b}[2J"
  clipboard   | "\u{1b}]52;c;eA==\u{7}"
  bell        | "\u{7}"
  back        | "\u{8}"
  shift       | "\u{e}"
  delete      | "\u{7f}"
  wide_csi    | "\u{9b}"
  reversed    | "\u{202e}"
  start       | "\r"
  heading     | "\n#1 (1) dead: z\n"
  letter      | "x"
}

test "no report, prompt or list passes on a console's control characters or headings" (
  pieces: List<Hostile>,
) {
  noise = pieces.map(piece => piece.text).join("")

  reply = "{noise}\n"

  // The reset at its end closes any sequence that the noise leaves open.
  last_line = "{noise}\n{noise.replace("\n", "")}\u{1b}[m"
  on_machine(() => {
    console("a", ["{reply}{last_line}-", "{reply}more\n{last_line}-"])
    console("b", ["{reply}{last_line}-", "{reply}{reply}{last_line}-"])
    console("c", [last_line], exit_code: 0)
    input = ":accept a b\n:hold b\nsave\n:show a b c\n:catchup\n:accept a b\n:only b\nprivate\n"
    result = typeonce("-p never a b c", input)
    expect Exec.stdin_of(0) == "save\r" and Exec.stdin_of(1) == "save\rprivate\r"
    expect result.stdout.contains("Never sent to c:")
    expect (result.stdout + result.stderr).char_list()
      .all(char => { char == '\n' or not char.is_unsafe_to_print() })

    for report in reports_in(result.stdout) {
      expect report.map(((name, _)) => copy name) == ["a", "b", "c"]
    }
  })
}

// A plain model of the whole program. Each console goes through a list of states, moving on by one
// for each line or Ctrl-C that it's sent, and then stays at its usual prompt.
table State | reply: Str    | last_line: Str | exit_code: Int? {
  usual     | ""            | "NAME>"        | none
  question  | ""            | "Sure, NAME?"  | none
  other     | ""            | "Retry?"       | none
  unlike    | "disk full\n" | "NAME>"        | none
  warning   | "NAME too\n"  | "Sure, NAME?"  | none
  silent    | ""            | "working"      | none
  slow      | ""            | "thinking"     | none
  dead      | "crash\n"     | ""             | 1
  done      | "bye\n"       | ""             | 0
}

// A slow console outlasts one wait that times out, and shows its usual prompt during the next.
const model_timeout = 1h
const nap = 90m

type Who = Int where 0 <= it < 3

type Step =
  | share
  | share_twice
  | hold(Who)
  | alone(Who)
  | without(Who)
  | skip(Who)
  | catch_up(Who)
  | catch_up_all
  | wait
  | accept(Who)
  | interrupt(Who)

// What's done about `:expect` before a step.
type Expecting = as_before | prompt_of(Who) | nothing

// What's done about `:ignore` before a step.
type Ruling = as_before | counter | time | end

// The rules in force. The counter in a prompt, and the time in a reply, are each 1 or 2.
data Ignoring { counter: Bool = false, time: Bool = false }

fn Ignoring.blur(self, printed: Str) -> Text {
  var text = copy printed
  for number in [1, 2] {
    if @counter { text = text.replace("[{number}]", `[{n}]`) }
    if @time { text = text.replace("{number} ms", `{n} ms`) }
  }

  text
}

// A missed line, and the prompts and last replies of the consoles that got it when it was typed.
data Owed { text: Text, prompts: List<Text>, replies: List<Text> }

type Number = Int where 1 <= it <= 2
data Numbers { counter: Number, time: Number }

data Pretend {
  name: Text,
  states: List<State>,
  // What it prints with each state, if it has any numbers.
  numbers: List<Numbers> = [],
  ignoring: Ignoring = Ignoring {},
  // Under --lines 1 it prints each reply twice, so that none fits, whole or as differences.
  is_limited: Bool = false,
  // The keys of each line, and of each Ctrl-C.
  received: List<Text> = [],
  owed: List<Owed> = [],
  reply: Text = "",
  last_line: Text = "",
  is_asking: Bool = false,
  is_aside: Bool = false,
  // With --strict, whether its reply to a shared line has yet to be compared.
  is_on_trial: Bool = false,
  // Whether its reply and prompt had been reported before the `:catchup` that's under way.
  is_read: Bool = false,
  reported_size: Size = 0,
  // Whether a report ignored a number in its reply.
  is_blurred: Bool = false,
  // Whether the rules have ended since then, or a report cut its reply.
  is_unseen: Bool = false,
  // The first word of its last line, which no other line has.
  last_word: Text = "",
  // Whether the last report called it silent, with no line since.
  is_slow: Bool = false,
  // Whether a report has given its prompt, with nothing printed since.
  is_reported: Bool = false,
}

fn Pretend.state(self) -> State { @states.get(@received.size) else :usual }
fn Pretend.is_dead(self) -> Bool { @state().exit_code is not none }
fn Pretend.is_silent(self) -> Bool { not @is_asking and not @is_dead() }
fn Pretend.is_napping(self) -> Bool { @state() is :slow and not @is_asking }
fn Pretend.prompt(self) -> Text { @ignoring.blur(@last_line) }
fn Pretend.answer(self) -> Text { @ignoring.blur(@reply) }
fn Pretend.asks(self, prompt: Str) -> Bool { @is_asking and @prompt() == prompt }

fn Pretend.is_at_missed_prompt(self) -> Bool {
  @owed.first() is some(line) and line.prompts.any(prompt => @asks(@ignoring.blur(prompt)))
}

fn Pretend.can_catch_up(self) -> Bool {
  @is_at_missed_prompt()
    and (@is_read or @owed[0].replies.any(reply => @ignoring.blur(reply) == @answer()))
}

// Its reply and its last line, once it has been sent this many things.
fn Pretend.output(self, at: Int) -> (Text, Text) {
  state = @states.get(at) else :usual
  times = if @is_limited { 2 } else { 1 }
  numbers = @numbers.get(at) else return (state.reply.repeat(times), state.last_line)
  counter = if state.exit_code is none { "[{numbers.counter}] " } else { "" }
  ("{state.reply}{numbers.time} ms\n".repeat(times), "{counter}{state.last_line}")
}

fn Pretend.forget_reports(edit self) {
  @reported_size = 0
  @is_blurred = false
  @is_unseen = false
}

fn Pretend.print(edit self) {
  state = @state()
  (reply, last_line) = @output(@received.size)
  @reply.add(reply)
  @last_line = last_line
  @is_reported = false
  @is_asking = state is :usual | :question | :other | :unlike | :warning
}

fn Pretend.take_line(edit self, text: Str) {
  @received.push("{text}\r")
  @last_word = text.cut(' ').0
  @is_slow = false
  @reply = ""
  @is_read = false
  @forget_reports()
  @print()
}

fn Pretend.take_ctrl_c(edit self) {
  @received.push("\u{3}")
  @reply.add("{@last_line}\n")
  @print()
}

fn Pretend.wake(edit self) {
  @reply.add("{@last_line}\n")
  @last_line = State.usual.last_line
  @is_asking = true
}

fn Pretend.set_aside(edit self) {
  @is_aside = true
  @is_on_trial = false
}

// What the heading of its group says.
fn Pretend.status(self) -> Text {
  aside = if @is_aside and not @is_dead() { "set aside, " } else { "" }
  behind = if @owed.is_empty() { "" } else { ", {@owed.size.with_noun("line", "lines")} behind" }
  activity = if @state().exit_code is some(code) {
    "dead, exit code {code}"
  } else {
    "{if @is_asking { "at" } else { "silent after" }} \"{@prompt()}\""
  }

  "{aside}{activity}{behind}".replace("NAME", pattern.hole)
}

fn Pretend.script(self) -> List<ScriptStep> {
  var steps = List<ScriptStep>()
  for at in 0..=@received.size {
    state = @states.get(at) else :usual
    (reply, last_line) = @output(at)
    steps.push(:stdout("{reply}{last_line}".replace("NAME", @name)))
    if state is :slow { steps.append([:sleep(nap), :stdout("\n{@name}>")]) }
    if @received.get(at) is some(keys) { steps.push(:read_until(keys.last_bytes(1))) }
  }

  if not @is_dead() { steps.push(:read_to_end) }
  steps
}

const max_steps = 20
const everyone: List<Int> = [0, 1, 2]

data Model {
  consoles: List<Pretend>,
  is_strict: Bool,
  agreed: Text? = none,
  agreed_as: List<Text> = [],
  can_share: Bool = false,
  input: Text = "",
  // For each report, each console's name and status.
  reports: List<List<(Text, Text)>> = [],
  // What's said each time that catching up stops at a reply.
  stops: List<Text> = [],
  expected: Text? = none,
  // The refusal that has ended the script.
  refusal: Text? = none,
}

fn Model.votes(self, prompt: Str) -> Int {
  @consoles.count(each => not each.is_aside and each.asks(prompt))
}

// Returns whether there's a prompt to type for.
fn Model.regroup(edit self) -> Bool {
  prompts = @consoles.filter(each => each.is_asking).map(each => each.prompt())
  winner = prompts.min_by(prompt => {
    (-@votes(prompt), @agreed != prompt, -prompts.count(each => each == prompt))
  }) else return false

  silent_count = @consoles.count(each => not each.is_aside and each.is_silent())
  if @votes(winner) == 0 or @votes(winner) < silent_count { return false }

  @agreed = winner
  for edit each in @consoles {
    if each.is_asking and not each.asks(winner) { each.set_aside() }
  }

  in_step = @consoles.filter(each => each.is_asking and not each.is_aside)
  @agreed_as = in_step.map(each => copy each.last_line)
  true
}

fn Model.compare_replies(edit self) {
  replies = @consoles.filter(each => each.is_on_trial and each.is_asking).map(each => each.answer())
  commonest = replies.min_by(reply => -replies.count(each => each == reply))
  for edit each in @consoles {
    is_unlike = each.is_silent() or (each.is_asking and commonest != each.answer())
    if each.is_on_trial and is_unlike { each.set_aside() }
    each.is_on_trial = false
  }
}

fn Model.report(edit self, in_full: [Int] = []) {
  @can_share = @regroup()
  if @can_share { @compare_replies() }
  @reports.push(@consoles.map(each => (copy each.name, each.status())))
  finished = @consoles.filter(each => each.is_slow and not each.is_silent())
  for who, edit each in @consoles {
    // A slow reply is given from its start. If it has been shown already, it stays so.
    is_shown = each.is_reported and not each.is_unseen
    if not is_shown and finished.any(other => other.last_word == each.last_word) {
      each.forget_reports()
    }

    each.is_slow = each.is_silent()
    each.is_reported = each.is_asking
    news = copy each.reply[each.reported_size..]
    if each.ignoring.blur(news) != news { each.is_blurred = true }
    if each.is_limited and news.count("\n") > 1 and not in_full.has(who) { each.is_unseen = true }
    each.reported_size = each.reply.size
  }
}

// A report gives all of a reply that stops one of these, if it no longer counts as shown.
fn Model.report_stops(edit self, targets: [Int]) {
  stopped = targets.filter(who => {
    @consoles[who].is_at_missed_prompt() and not @consoles[who].can_catch_up()
  })

  for who in stopped {
    if @consoles[who].is_unseen { @consoles[who].forget_reports() }
  }

  @report(in_full: stopped)
}

// Waits for consoles that have just been sent something. If one stays silent, earlier naps end.
fn Model.wait_for(edit self, busy: [Int]) {
  if not busy.any(who => @consoles[who].is_silent()) { return }
  for who, edit each in @consoles {
    if each.is_napping() and not busy.has(who) { each.wake() }
  }
}

// Returns whether `:expect` refuses a line at this prompt.
fn Model.refuses(edit self, prompt: Str) -> Bool {
  expected = @expected else return false
  if expected == prompt { return false }
  message = "typeonce: not sent: it's for \"{expected}\", and the prompt is \"{prompt}\"\n"
  @refusal = message.replace("NAME", pattern.hole)
  true
}

fn Model.share(edit self) {
  if not @can_share or @refusal is not none { return }
  prompt = @agreed else panic("there is a prompt")
  word = "line{@input.size}"
  @input.add("{word} \{name}\n")
  if @refuses(prompt) { return }
  ready = @consoles.filter(each => not each.is_aside and each.asks(prompt))
  prompts = ready.map(each => copy each.last_line)
  replies = ready.map(each => copy each.reply)
  var takers = List<Int>()
  for who, edit each in @consoles {
    text = "{word} {each.name}"
    if each.is_aside or not each.asks(prompt) {
      each.set_aside()
      each.owed.push(Owed { text, prompts, replies })
    } else {
      each.take_line(text)
      each.is_on_trial = @is_strict
      takers.push(who)
    }
  }

  @wait_for(takers)
  @report()
}

// Of the consoles that can take their next line, those that are owed most go first.
fn Model.catch_up(edit self, targets: [Int]) {
  // Every step ends with a report, so each prompt that's showing has been in one.
  for edit each in @consoles { each.is_read = each.is_asking and not each.is_unseen }
  if not targets.any(who => @consoles[who].can_catch_up()) {
    @rejoin(targets)
    @report_stops(targets)
  }

  loop {
    able = targets.filter(who => @consoles[who].can_catch_up())
    most = able.map(who => @consoles[who].owed.size).max() else break
    round = able.filter(who => @consoles[who].owed.size == most)
    for who in round {
      line = @consoles[who].owed.remove(0)
      @consoles[who].take_line(line.text)
    }

    @wait_for(round)
    @rejoin(targets)
    @report_stops(targets)
  }

  for who in targets {
    each = @consoles[who]
    if each.owed.first() is some(line) and each.is_at_missed_prompt() {
      @stops.push(stop_message(each.name, "{line.text.cut(' ').0} \{name}"))
    }
  }
}

fn Model.rejoin(edit self, targets: [Int]) {
  is_free = @agreed is none or @consoles.all(each => each.is_aside or each.is_dead())
  for who in targets {
    edit each = @consoles[who]
    if each.owed.is_empty() and each.is_asking and (is_free or @agreed == each.prompt()) {
      each.is_aside = false
    }
  }
}

fn Model.command(edit self, verb: Str, who: Who) { @input.add(":{verb} {@consoles[who].name}\n") }

fn Model.type_privately(edit self, chosen: [Int]) {
  live = chosen.filter(who => not @consoles[who].is_dead())
  first = live.first() else return
  if not live.all(who => @consoles[who].asks(@consoles[first].prompt())) { return }
  @input.add(":only {chosen.map(who => copy @consoles[who].name).join(" ")}\n")
  for who in chosen { @consoles[who].set_aside() }
  @report()
  word = "private{@input.size}"
  @input.add("{word}\n")
  if @refuses(@consoles[first].last_line) { return }
  for who in live { @consoles[who].take_line(word) }
  @wait_for(live)
  @report()
  @input.add(":back\n")
  @report()
}

// Adds the step to the input, unless anything but `:expect` would refuse it, and so end the script.
// A napping console's script can't take keys, so it's neither accepted nor interrupted.
fn Model.take_step(edit self, step: Step) {
  match step {
    :share => @share()
    :share_twice => for _ in 0..2 { @share() }
    :hold(who) => {
      @command("hold", who)
      @consoles[who].set_aside()
      @report()
    }
    :alone(who) => @type_privately([who])
    :without(who) => @type_privately(everyone.filter(other => other != who))
    :skip(who) => if not @consoles[who].owed.is_empty() {
      @command("skip", who)
      _ = @consoles[who].owed.remove(0)
      @report()
    }
    :catch_up(who) => {
      @command("catchup", who)
      @catch_up([who])
    }
    :catch_up_all => {
      @input.add(":catchup\n")
      @catch_up(everyone.filter(who => @consoles[who].is_aside))
    }
    :wait => {
      @input.add(":wait\n")
      for edit each in @consoles {
        if each.is_napping() { each.wake() }
      }

      @report()
    }
    :accept(who) => if not @consoles[who].is_napping() {
      @command("accept", who)
      @consoles[who].is_asking = not @consoles[who].is_dead()
      @report()
    }
    :interrupt(who) => if not @consoles[who].is_napping() {
      @command("interrupt", who)
      if not @consoles[who].is_dead() { @consoles[who].take_ctrl_c() }
      @wait_for([who])
      @report()
    }
  }
}

fn Model.set_expectation(edit self, expecting: Expecting) {
  match expecting {
    :as_before => {}
    :prompt_of(who) => if @consoles[who].is_asking {
      @expected = @consoles[who].last_line
      @input.add(":expect {@consoles[who].last_line.replace("NAME", pattern.hole)}\n")
    }
    :nothing => {
      @expected = none
      @input.add(":expect\n")
    }
  }
}

fn Model.change_rules(edit self, ruling: Ruling) {
  before = @consoles[0].ignoring
  (text, ignoring) = match ruling {
    :as_before => return
    :counter => (`[{n}]`, Ignoring { ..before, counter: true })
    :time => (`{n} ms`, Ignoring { ..before, time: true })
    :end => ("", Ignoring {})
  }

  @input.add(":ignore {text}\n")
  for edit each in @consoles {
    each.ignoring = ignoring
    if ruling is :end and each.is_blurred { each.is_unseen = true }
  }

  prompts = @agreed_as.map(prompt => ignoring.blur(prompt))
  if Set.of(prompts).size == 1 { @agreed = prompts[0] }
  @report()
}

fn Model.exit_code(self) -> Int {
  is_success = @consoles.all(each => {
    (each.is_asking and not each.is_aside) or (each.state() is :done and each.owed.is_empty())
  })

  if is_success and @refusal is none { 0 } else { 1 }
}

// For each report, the names in its headings, each with the status that's given there.
fn reports_in(output: Str) -> List<List<(Text, Text)>> {
  var reports = List<List<(Text, Text)>>()
  for line in output.lines() {
    if not line.starts_with("#") { continue }
    if line.starts_with("#1 ") { reports.push([]) }
    (_, some(rest)) = line.cut_text(") ") else panic("a heading has a count")
    (status, some(names)) = rest.cut_last(':') else panic("a heading has names")
    for name in names.words() { reports[reports.size - 1].push((name, status)) }
  }

  reports.map(report => report.sorted())
}

fn expect_as_modeled(
  paths: [List<State>],
  steps: [Step],
  is_strict: Bool,
  expectings: [Expecting] = [],
  numbers: [List<Numbers>] = [],
  rulings: [Ruling] = [],
  is_limited: Bool = false,
) {
  var model = Model { consoles: [], is_strict }
  for who, name in ["a", "b", "c"] {
    model.consoles.push(Pretend {
      name,
      states: paths[who],
      numbers: numbers.get(who) else [],
      is_limited,
    })
  }

  for edit each in model.consoles { each.print() }
  model.report()
  for at, step in steps {
    if expectings.get(at) is some(expecting) { model.set_expectation(expecting) }
    if rulings.get(at) is some(ruling) { model.change_rules(ruling) }
    model.take_step(step)
    if model.refusal is not none { break }
  }

  on_machine(() => {
    for each in model.consoles {
      play(each.name, each.script(), code: each.state().exit_code else 0)
    }

    strict = if is_strict { "--strict" } else { "" }
    limit = if is_limited { "--lines 1" } else { "" }
    result = typeonce("--timeout {model_timeout} {strict} {limit} a b c", model.input)
    expect result.stderr == (model.refusal else "")
    for who, each in model.consoles { expect Exec.stdin_of(who) == each.received.join("") }
    expect reports_in(result.stdout) == model.reports and not result.stdout.has(pattern.number_mark)
    expect result.stdout.lines()
        .filter(line => line.contains("its reply differs"))
        .map(line => "{line}\n")
      == model.stops
    expect result.exit_code == model.exit_code()
  })
}

type Steps = List<Step> where it.size <= max_steps

// A console follows the common path, apart from the places where it strays.
data Strays { at: List<(Place, State)> }
type Place = Int where 0 <= it < 8

test "each console receives just what the model says, and is in one group of each report" (
  asks_at: [Bool; 8],
  strays: [Strays; 3],
  steps: Steps,
) {
  set_time_limit(120s)
  paths = strays.map(own => {
    var states = asks_at.map(asks => if asks { State.question } else { State.usual })
    for (place, state) in own.at.first_items(2) { states[place] = state }
    states
  })

  expect_as_modeled(paths, steps, is_strict: each(false, true))
}

// Drawn sessions seldom have several consoles stray at once.
test "the model holds when every console strays at the first line" (
  first: [State; 3],
  second: [State; 3],
  steps: Steps,
) {
  set_time_limit(120s)
  paths = everyone.map(who => copy [State.usual, first[who], second[who]][..])
  opening: List<Step> = [:share]
  expect_as_modeled(paths, opening + steps, is_strict: each(false, true))
}

// The replies that a console can give on its way to each of these prompts.
const replies_by_prompt = [[State.usual, State.unlike], [State.question, State.warning]]

// Drawn sessions seldom leave a console several lines behind, with the right prompts ahead of it.
test "the model holds when consoles catch up through replies that differ" (
  asks_at: [Bool; 5],
  is_odd_at: [[Bool; 5]; 3],
  steps: Steps,
) {
  set_time_limit(120s)
  paths = is_odd_at.map(is_odd => {
    List.filled_by(5, at => replies_by_prompt[Int(asks_at[at])][Int(is_odd[at])])
  })

  opening: List<Step> = [:hold(2), :share_twice, :hold(each(1, 2)), :share_twice, :catch_up_all]
  expect_as_modeled(paths, opening + steps, is_strict: each(false, true))
}

test "the model holds under :expect, up to the first line that's for another prompt" (
  paths: [[State; 4]; 3],
  steps: Steps,
  expectings: [Expecting; max_steps],
) {
  set_time_limit(120s)
  opened = paths.map(path => [State.usual] + path[..])
  expect_as_modeled(opened, [Step.share] + steps, is_strict: false, expectings: expectings)
}

test "the model holds when consoles print numbers, and the rules come and go" (
  common: [State; 5],
  numbers: [[Numbers; 8]; 3],
  steps: Steps,
  rulings: [Ruling; max_steps],
) {
  set_time_limit(120s)
  path = [State.usual] + common[..]
  expect_as_modeled(
    [path, path, path],
    steps,
    is_strict: each(false, true),
    numbers: numbers[..].map(own => copy own[..]),
    rulings: rulings,
  )
}

// Drawn sessions seldom change the rules between missing a line and catching up with it.
test "the model holds when lines are missed under some rules, and caught up under others" (
  numbers: [[Numbers; 6]; 3],
  drawn: [Ruling; 10],
) {
  set_time_limit(120s)
  both: List<Ruling> = [:counter, :time, :as_before, :as_before, :as_before]
  rulings: List<Ruling> = if each(false, true) { both + drawn[5..] } else { drawn[..] }
  missing: List<Step> = [:wait, :wait, :hold(2), :share_twice, :share, :wait]
  expect_as_modeled(
    [[], [], []],
    missing + List.filled(4, Step.catch_up_all),
    is_strict: each(false, true),
    numbers: numbers[..].map(own => copy own[..]),
    rulings: rulings,
  )
}

test "the model holds under --lines, where replies may differ only in what's left out" (
  common: [State; 3],
  times: [[Number; 8]; 3],
  steps: Steps,
  rulings: [Ruling; max_steps],
) {
  set_time_limit(120s)
  path = List.filled(3, State.usual) + common[..]
  opening: List<Step> = [:share, :hold(2), :share, :catch_up_all]
  expect_as_modeled(
    [path, path, path],
    opening + steps,
    is_strict: each(false, true),
    numbers: times[..].map(own => own.map(time => Numbers { counter: 1, time })),
    rulings: List.filled(opening.size, Ruling.as_before) + rulings[..],
    is_limited: true,
  )
}

test "the exit code and the last report say how the consoles stand at the end" (late: [State; 3]) {
  ends = late.map(state => if state is :slow { State.silent } else { state })
  var model = Model { consoles: [], is_strict: false, agreed: State.usual.last_line }
  for who, state in ends {
    model.consoles.push(Pretend { name: "c{who}", states: [state] })
  }

  for edit each in model.consoles { each.print() }
  model.report()

  on_machine(() => {
    process = at_terminal(drifting_consoles(ends).join(" "))
    enter(process, "", 10s)
    enter(process, ":quit\r")
    expect process.wait_for_exit(5s) == model.exit_code()
    expect reports_in(process.terminal_output().replace("[3/3] \{name}> ", "")).last()
      == model.reports.last()
  })
}

const late_states = [State.usual, State.question, State.silent, State.dead]

// Starts consoles that give their usual prompt, and five seconds later go into these states.
fn drifting_consoles(states: [State]) -> List<Text> {
  names = List.filled_by(states.size, who => "c{who}")
  for who, name in names {
    state = states[who]
    output = "NAME>{idling}\n{state.reply}{state.last_line}".replace("NAME", name)
    console(name, [output], exit_code: state.exit_code)
  }

  names
}

test "a private line reaches every live console of :only or none, whenever they part" {
  set_time_limit(120s)
  states = [each(late_states), each(late_states), each(late_states)]
  is_reported = each(false, true)
  live = states.filter(state => state is not :dead)
  shown = if is_reported { live.first() else :silent } else { State.usual }
  is_sent = shown is not :silent and not live.is_empty() and live.all(state => state == shown)
  on_machine(() => {
    process = at_terminal(drifting_consoles(states[..] + [State.usual]).join(" "))
    enter(process, ":only c0 c1 c2\r", 10s)
    if is_reported { enter(process, ":status\r") }
    enter(process, "note\r", 15s)
    for who, state in states {
      expect Exec.stdin_of(who) == if is_sent and state is not :dead { "note\r" } else { "" }
    }

    screen = process.terminal_output()
    is_parted = Set.of(live).size > 1
    expect Exec.stdin_of(3) == "" and not screen.contains("behind")
    expect screen.contains("not sent") != is_sent and screen.contains(parted) == is_parted
    if is_parted and is_reported { expect screen.contains(no_prompt) }
  })
}

test "a shared line goes to those that still show its prompt, unless more in step are silent" {
  set_time_limit(120s)
  states = [each(late_states), each(late_states), each(late_states)]
  showing_count = states.count(state => state is :usual)
  is_sent = showing_count > 0 and showing_count >= states.count(state => state is :silent)
  on_machine(() => {
    // The last console is set aside, so it counts for neither side.
    process = at_terminal(drifting_consoles(states[..] + [each(State.usual, :silent)]).join(" "))
    enter(process, ":hold c3\r", 10s)
    enter(process, "change\r", 15s)
    for who, state in states {
      expect Exec.stdin_of(who) == if is_sent and state is :usual { "change\r" } else { "" }
    }

    screen = process.terminal_output()
    expect Exec.stdin_of(3) == ""
    expect screen.contains("not sent") != is_sent and screen.contains("behind") == is_sent
    for (name, status) in reports_in(screen).last() else [] {
      if not is_sent and name != "c3" { expect not status.contains("set aside, silent") }
    }
  })
}
