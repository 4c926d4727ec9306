// Numbers that are ignored, by --ignore or `:ignore`.
import server/scenarios
import ../main { on_machine }
import ./admin { at_terminal, enter, expect_counted, stop_message, typeonce }
import ./consoles { both_rules, console, counting_consoles, trio }

with scenarios

test "a console catches up through a counter and a time that are ignored" {
  on_machine(() => {
    names: List<Text> = each(trio, ["1", "2", "3"])
    last = names[2]
    script = ":only {last}|fix|:back|one|two|:catchup|three \{n}|:show {last}".split_text("|")
    had = [`one, two, three {n}`, `one, two, three {n}`, `fix, one, two, three {n}`]
    result = expect_counted("{both_rules} {each("", "--strict")}", script, had, names)
    expect result.exit_code == 0
    expect result.stdout.ends_with("""
      [3/3] In [\{n}]: three \{n}
      #1 (3) at "In [\{n}]:": {names.join(" ")}
        | ok in \{n} ms
      [3/3] In [\{n}]: :show {last}
      {last}:
        | ok in 312 ms
        | In [5]:

      """)
  })
}

test "a number that no rule ignores still stops catching up" {
  on_machine(() => {
    script = [":hold cc", "purge", "y", ":catchup"]
    result = expect_counted(both_rules, script, ["purge, y", "purge, y", "purge"])
    expect result.exit_code == 1 and result.stdout.contains("  | 9000 records in \{n} ms\n")
  })
}

fn consoles_at_ports() {
  for who, address in ["127.0.0.1:7001> ", "127.0.0.1:7002> ", "10.0.0.9:7003> "] {
    console(trio[who], [address, address])
  }
}

test "a port that's ignored sets no console aside, but another host does" {
  on_machine(() => {
    consoles_at_ports()
    result = typeonce(`--ignore '127.0.0.1:{n}>' aa bb cc`, "note\n")
    expect Exec.stdin_of(each(0, 1)) == "note\r" and Exec.stdin_of(2) == ""
    expect result.exit_code == 1 and result.stdout.contains(`set aside, at "10.0.0.9:7003>": cc`)
  })
}

test "an ignored number is like another in the same place, and like nothing else" {
  on_machine(() => {
    for who, version in ["v1.2.3", "v10.20.30", "v1.2", `v{n}.{n}.{n}`] {
      console("c{who}", ["> ", "app\n{version}\n> "])
    }

    expect typeonce(`--ignore '{n}.{n}' c0 c1 c2 c3`, "version\n").stdout.ends_with("""
      #1 (2) at ">": c0 c1
        | app
        | v\{n}.\{n}.\{n}
      #2 (1) at ">": c2
          app
        - v\{n}.\{n}.\{n}
        + v\{n}.\{n}
      #3 (1) at ">": c3
          app
        - v\{n}.\{n}.\{n}
        + v\{n}.\{n}.\{n}

      """)
  })
}

test "a rule may start with a dash, and holds for silent and dead consoles too" {
  on_machine(() => {
    for name in ["1", "2"] { console("a{name}", ["-{name}0"]) }
    for name in ["3", "4"] { console("a{name}", ["-{name}0"], exit_code: 0) }
    expect typeonce(`--ignore '-{n}' a1 a2 a3 a4`, "").stdout.starts_with("""
      #1 (2) silent after "-\{n}": a1 a2
      #2 (2) dead, exit code 0: a3 a4
        | -\{n}
      """)
  })
}

test "rules that are added later hold for lines that were missed before" {
  on_machine(() => {
    stuck = `:only cc|fix|:back|one|two|:catchup|:ignore In [{n}]:`
    had = ["one, two", "one, two", "fix, one"]
    result = expect_counted("", "{stuck}|:catchup".split_text("|"), had)
    expect result.exit_code == 1 and result.stdout.contains(`[catch up cc] In [{n}]: one`)
    expect result.stdout.ends_with(
      stop_message("cc", "two") + "Never sent to cc:\n  \"two\" at \"In [\{n}]:\"\n"
    )
  })
}

test "two rules that are added later let a stuck console catch up" {
  on_machine(() => {
    script = `:only cc|fix|:back|one|two|:catchup|:ignore In [{n}]:|:ignore in {n} ms|:catchup`
    had = ["one, two", "one, two", "fix, one, two"]
    expect expect_counted("", script.split_text("|"), had).exit_code == 0
  })
}

test "a new rule puts no console back in step, until :catchup" {
  on_machine(() => {
    consoles_at_ports()

    // The name 1 is a word of the first console's prompt.
    consoles = each("aa bb cc", "-- 1=aa 2=bb 3=cc")
    script = each(":ignore 127.0.0.1:\{n}>\nnote\n", "note\n:ignore 127.0.0.1:\{n}>\n")
    expect typeonce(consoles, script).exit_code == 1
    expect Exec.stdin_of(0) == "note\r" and Exec.stdin_of(each(1, 2)) == ""
    expect typeonce(consoles, "{script}:catchup\n").exit_code == 1
    expect Exec.stdin_of(each(3, 4)) == "note\r" and Exec.stdin_of(5) == ""
  })
}

test "when the rules end, a console whose prompt differs is set aside" {
  on_machine(() => {
    script = [":only cc", "fix", ":catchup", ":ignore", "one"]
    result = expect_counted(both_rules, script, ["one", "one", "fix"])
    expect result.exit_code == 1 and result.stdout.contains(`set aside, at "In [2]:": cc`)
    expect result.stdout.ends_with("Never sent to cc:\n  \"one\" at \"In [1]:\"\n")
  })
}

test "when the rules end, a reply that was seen only with a number ignored is shown afresh" {
  on_machine(() => {
    script = ["purge", ":hold cc", "y", ":ignore", ":catchup"]
    had = ["purge, y", "purge, y", "purge"]
    result = expect_counted(`--ignore '{n} records in {n} ms'`, script, had)
    expect result.exit_code == 1 and result.stdout.contains("  | 9000 records in 312 ms\n")
  })
}

test "a reply counts as shown while its rule lasts, or if it was seen in full" {
  on_machine(() => {
    rule = `:ignore {n} records in {n} ms`
    script = each(
      "{rule}|purge|:hold cc|y|:catchup",
      "purge|{rule}|:hold cc|y|:ignore|:catchup",
      "{rule}|purge|:hold cc|y|:ignore|:catchup|:catchup",
    )

    expect expect_counted("", script.split_text("|"), ["purge, y"; 3]).exit_code == 0
  })
}

test "when the rules end, a missed line needs a prompt that one of its takers really printed" {
  on_machine(() => {
    // The line is sent at In [1]: and In [2]:, and cc is then at In [2]: or In [3]:.
    (fixes, had) = each(("fix", "fix, one"), ("fix|fix", "fix, fix"))
    script = ":only bb|fix|:catchup|:only cc|{fixes}|:back|one|:ignore|:catchup|:catchup"
    _ = expect_counted(both_rules, script.split_text("|"), ["one", "fix, one", had])
  })
}

test "a wrong :ignore ends a script" {
  on_machine(() => {
    result = expect_counted("", ["one", `:ignore v1{n}`, "two"], ["one"; 3])
    expect result.exit_code == 1 and result.stderr.starts_with("typeonce: no rule added: it has")
  })
}

test "a paste goes on through a counter that's ignored, and stops at a question" {
  on_machine(() => {
    counting_consoles([["one", "two", "purge"][..]; 3])
    process = at_terminal("{both_rules} aa bb cc")
    enter(process, "one\rtwo\rpurge\ry\r")
    expect Exec.stdin_of(each(0, 1, 2)) == "one\rtwo\rpurge\r"
  })
}

test "a paste goes on past a new rule, and not past the end of one that it needs" {
  on_machine(() => {
    counting_consoles([["one", "two", "purge"][..]; 3])
    process = at_terminal("aa bb cc")
    (rest, had, prompt) = each(("purge\ry", "purge\r", "Sure?"), (":ignore\rpurge", "", "In [3]:"))
    enter(process, ":ignore In [\{n}]:\rone\rtwo\r{rest}\r")
    expect process.terminal_output().contains("typed before the prompt \"{prompt}\"")
    expect Exec.stdin_of(each(0, 1, 2)) == "one\rtwo\r{had}"
  })
}

test "a paste goes on past a rule that overlaps a number which is ignored already" {
  on_machine(() => {
    console("a", ["7001[1]> ", "7001[2]> ", "7001[3]> "])
    process = at_terminal(`--ignore '{n}[' a`)
    enter(process, ":ignore \{n}[\{n}]\rone\rtwo\r")
    expect Exec.stdin_of(0) == "one\rtwo\r"
  })
}

test "a pasted :catchup passes a reply that was shown before the rule that's pasted with it" {
  on_machine(() => {
    counting_consoles([["one"][..], ["one"][..], ["fix", "one"][..]])
    process = at_terminal("aa bb cc")
    for line in [":only cc", "fix", ":back", "one"] { enter(process, "{line}\r") }
    enter(process, ":ignore In [\{n}]:\r:catchup\r")
    expect Exec.stdin_of(2) == "fix\rone\r"
  })
}
