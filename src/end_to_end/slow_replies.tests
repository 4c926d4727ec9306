// Replies that outlast --timeout.
import server/scenarios
import ../main { on_machine }
import ./admin { all_agree, at_terminal, enter, typeonce }
import ./consoles { console, pause, rows, trio }

with scenarios

// Outlasts one wait of a second, and not two.
const halt = pause(1.5s)

// Answers its first line with this, and its second with `ok`.
fn working_console(name: Str, reply: Str) {
  console(name, ["{name}> ", "{reply}{name}> ", "ok\n{name}> "])
}

test "after :wait, an error at the start of a slow reply is shown" {
  on_machine(() => {
    for name in trio {
      verdict = if name == "cc" { "ERROR" } else { "fine" }
      working_console(name, "{verdict}\n{rows(1, 25)}{halt}done\n")
    }

    (option, standing, exit_code) = each(("", "", 0), ("--strict", "set aside, ", 1))
    result = typeonce("--timeout 1s --lines 2 {option} aa bb cc", "backup\n:wait\n")
    expect result.exit_code == exit_code
    expect result.stdout.ends_with("""
      :wait
      #1 (2) at "\{name}>": aa bb
        | fine
        | row 1
        (25 more lines: see :show)
      #2 (1) {standing}at "\{name}>": cc
        - fine
        + ERROR
        (2 more lines: see :show)

      """)
  })
}

test "after :wait, replies that paused at different lines are in one group" {
  on_machine(() => {
    working_console("aa", "table 1\ntable 2\ntable 3\ntable 4\n")
    working_console("bb", "table 1\n{halt}table 2\ntable 3\ntable 4\n")
    working_console("cc", "table 1\ntable 2\ntable 3\n{halt}table 4\n")
    result = typeonce("--timeout 1s aa bb cc", "migrate\n:wait\n")
    expect result.exit_code == 0
    expect result.stdout.ends_with(
      ":wait\n{all_agree}  | table 1\n  | table 2\n  | table 3\n  | table 4\n"
    )
  })
}

table Passage | text: Text {
  fine        | "fine\n"
  error       | "ERROR\n"
  own         | "on NAME\n"
  long        | rows(1, 22)
}

type Passages = List<Passage> where it.size <= 3

// A reply, the byte at which it halts, and for how many waits.
data Halting { own: Passages?, at: Size, wait_count: WaitCount }
type WaitCount = Int where 0 <= it <= 2

fn last_report(output: Str) -> Text {
  lines = output.lines()
  start = lines.find_last_where(line => line.starts_with("#1 ")) else panic("there's a report")
  lines[start..].join("\n")
}

test "the report that finds slow replies finished is the one they'd have had in time" (
  common: Passages,
  haltings: [Halting; 3],
  is_limited: Bool,
  is_private: Bool,
) {
  set_time_limit(120s)
  arguments = "--timeout 1s {if is_limited { "--lines 2" } else { "" }} aa bb cc"
  line = if is_private { ":only aa bb cc\nwork\n" } else { "work\n" }
  on_machine(() => {
    reports = [false, true].map(is_slow => {
      var most = 0
      for who, name in trio {
        halting = haltings[who]
        text = (halting.own else common).map(each => each.text).join("").replace("NAME", name)
        at = halting.at % (text.size + 1)
        wait_count = if is_slow { halting.wait_count } else { 0 }
        most = max(most, wait_count)
        delay = if wait_count == 0 { 0s } else { 1s * wait_count + 400ms }
        console(name, ["> ", "{text[..at]}{pause(delay)}{text[at..]}> "])
      }

      last_report(typeonce(arguments, line + ":wait\n".repeat(most)).stdout)
    })

    expect reports[1] == reports[0]
  })
}

test "a slow reply is repeated once, and only for the consoles whose last line that was" {
  on_machine(() => {
    working_console("aa", "one\ntwo\n")
    working_console("bb", "one\n{halt}two\n")
    working_console("cc", "one\ntwo\n")
    before = each(":hold cc\nwork\n:only aa\nnext", ":only cc\nwork\n:only bb\nwork")
    stdout = typeonce("--timeout 1s aa bb cc", "{before}\n:wait\n:status\n").stdout
    (_, some(waited)) = stdout.cut_text(":wait\n") else panic("it's echoed")
    expect waited.contains(": bb\n  | one\n  | two\n")
    expect waited.lines().count(line => line.starts_with("  ") and not line.starts_with("  \""))
      == 2
  })
}

test "a reply that was shown in full stays shown, though it's repeated with a number ignored" {
  on_machine(() => {
    working_console("aa", "0 records\n")
    working_console("bb", "{halt}0 records\n")
    working_console("cc", "9000 records\n")
    script = "work\n:ignore \{n} records\n:wait\n:hold cc\nnext\n:ignore\n:catchup\n"
    result = typeonce("--timeout 1s aa bb cc", script)
    expect result.stdout.contains("{all_agree}  | \{n} records\n")
    expect Exec.stdin_of(2) == "work\rnext\r" and result.exit_code == 0
  })
}

test "there's a last report for a slow reply whose prompt had come, but not yet stood still" {
  on_machine(() => {
    working_console("aa", "ERROR\n{rows(1, 25)}{halt}")
    result = typeonce("--timeout 1600ms --lines 1 aa", "backup\n")
    expect result.stdout.contains(`silent after "{name}>"`) and result.exit_code == 0
    expect result.stdout.ends_with("  | ERROR\n  (25 more lines: see :show)\n")
  })
}

test "slow replies that catching up would pass are reported first, so no pause splits the next" {
  on_machine(() => {
    for name in ["aa", "dd"] { working_console(name, "one\ntwo\nthree\n") }
    working_console("bb", "one\n{halt}two\nthree\n")
    working_console("cc", "one\ntwo\n{halt}three\n")
    process = at_terminal("--timeout 1s aa bb cc dd")
    for line in ["work\rnext", ":catchup"] { enter(process, "{line}\r", 5s) }
    expect Exec.stdin_of(each(0..4)) == "work\rnext\r"
    screen = process.terminal_output().replace("\r", "")
    expect screen.contains("1 line behind: bb cc\n  | one\n  | two\n  | three\n")
    expect last_report(screen).starts_with("#1 (2) at \"\{name}>\": bb cc\n  | ok\n#2 ")
  })
}
