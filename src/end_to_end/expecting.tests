// Refusing lines at any prompt but the one that `:expect` gave.
import server/scenarios
import ../main { on_machine }
import ./admin { at_terminal, enter, expect_counted, typeonce }
import ./consoles { both_rules, console, dropping_consoles, idling }

with scenarios

test "under :expect, a script's next command doesn't answer a question" {
  on_machine(() => {
    dropping_consoles(1)
    result = typeonce("aa bb cc", ":expect \{name}>\nnote\ndrop\nyank\nmore\n")
    expect Exec.stdin_of(each(0, 1, 2)) == "note\rdrop\r" and result.exit_code == 1
    expect result.stderr
      == "typeonce: not sent: it's for \"\{name}>\", and the prompt is \"Sure?\"\n"
    expect not result.stdout.contains("Never sent")
  })
}

test ":expect lasts until the next, and has no effect on commands or catching up" {
  on_machine(() => {
    dropping_consoles(0)
    script = ":expect \{name}>\n:hold cc\ndrop\n:expect Sure?\ny\n:catchup\n:expect\nnote\n"
    expect typeonce("aa bb cc", script).exit_code == 0
    expect Exec.stdin_of(each(0, 1, 2)) == "drop\ry\rnote\r"
  })
}

test "an expected prompt may spell out a name, if the line is for that console alone" {
  on_machine(() => {
    dropping_consoles(1)
    result = typeonce("aa bb cc", ":expect aa>\n:only aa\nnote\n:catchup\ndrop\n")
    expect Exec.stdin_of(0) == "note\r" and Exec.stdin_of(each(1, 2)) == ""
    expect result.stderr.contains(`it's for "aa>", and the prompt is "{name}>"`)
  })
}

test ":expect takes any number at its hole" {
  on_machine(() => {
    script = [`:expect In [{n}]:`, "one", "two", "purge", "yank"]
    result = expect_counted("", script, ["one, two, purge"; 3])
    expect result.exit_code == 1
    expect result.stderr
      == "typeonce: not sent: it's for \"In [\{n}]:\", and the prompt is \"Sure?\"\n"
  })
}

test ":expect compares a number that's ignored" {
  on_machine(() => {
    expect expect_counted(both_rules, [":expect In [1]:", "one", "two"], ["one"; 3]).exit_code == 1
  })
}

test ":expect sees an ignored number that changes while a line is being typed" {
  on_machine(() => {
    console("a", ["[1]> "])
    console("b", ["[1]> {idling}\r[2]> "])
    process = at_terminal(`--ignore '[{n}]' a b`)
    enter(process, ":expect [1]>\r", 10s)
    enter(process, "drop\r")
    expect process.terminal_output().contains(`not sent: it's for "[1]>"`)
    expect Exec.stdin_of(each(0, 1)) == ""
  })
}

test "at a terminal, a line has to meet :expect as well as the rules there, and the session goes on" {
  on_machine(() => {
    dropping_consoles(0)
    process = at_terminal("aa bb cc")
    enter(process, ":expect \{name}>\r:hold cc\rdrop\r:expect Sure?\rearly\r")
    expect process.terminal_output().contains(`typed before the prompt "Sure?" appeared`)
    for line in ["y", "y", ":expect", "note", ":catchup", ":quit"] { enter(process, "{line}\r") }
    expect process.terminal_output().contains(`it's for "Sure?", and the prompt is "{name}>"`)
    expect process.wait_for_exit(5s) == 0 and Exec.stdin_of(each(0, 1, 2)) == "drop\ry\rnote\r"
  })
}
