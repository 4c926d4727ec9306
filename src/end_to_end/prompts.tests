// Telling a prompt from a pause, and what's done about consoles that show none.
import server/scenarios
import ../main { on_machine }
import ./admin { at_terminal, enter, typeonce }
import ./consoles { console, pause, play }

with scenarios

test "a prompt has to end in the right way, and stand still" {
  on_machine(() => {
    console("a", ["Loading:{pause(100ms)} done\n> "])
    expect typeonce("a", "").stdout == "#1 (1) at \">\": a\n  | Loading: done\n"
    expect typeonce("--settle 50ms a", "").stdout == "#1 (1) at \"Loading:\": a\n"
    expect typeonce("--settle 50ms --timeout 80ms -p Load a", "").stdout.contains("silent after")
    expect typeonce("-p ready a", "").stdout.starts_with("#1 (1) silent after \">\": a\n")
  })
}

test "a pause after 50% is a prompt, unless -p rules that out" {
  on_machine(() => {
    console("a", ["50%{pause(5s)}\r100%\n> "])
    expect typeonce("a", "").stdout == "#1 (1) at \"50%\": a\n"
    expect typeonce("-p '>' a", "").stdout == "#1 (1) at \">\": a\n  | 100%\n"
  })
}

test "nothing goes to the one quick console while most are silent, until they're waited for" {
  on_machine(() => {
    for name in ["a", "b"] { console(name, ["> ", "{pause(15s)}done\n> ", "> "]) }
    console("c", ["> ", "Retry? "])
    hasty = typeonce("a b c", "build\nnext\n")
    expect hasty.exit_code == 1 and hasty.stdout.contains("Too many consoles are silent")
    expect Exec.stdin_of(each(0, 1, 2)) == "build\r"

    _ = typeonce("a b c", "build\n:wait\nnext\n")
    expect Exec.stdin_of(3) == "build\rnext\r" and Exec.stdin_of(5) == "build\r"
  })
}

test "an unusual prompt can be accepted, for one line" {
  on_machine(() => {
    console("a", [each("Press Enter", "Press Enter\n\n"), ""])
    result = typeonce("a", ":accept a\n\nagain\n")
    expect result.stdout.contains("[1/1] Press Enter \n")
    expect result.exit_code == 1 and Exec.stdin_of(0) == "\r"
  })
}

test "an accepted prompt is gone once the console prints anything more" {
  on_machine(() => {
    more = each("\nErase all? ", "\nerasing", ".")
    console("a", ["Press Enter{pause(20s)}{more}"])
    process = at_terminal("a")
    enter(process, "", 10s)
    enter(process, ":accept a\r", 20s)
    expect process.terminal_output().ends_with("[1/1] Press Enter ")

    enter(process, "\r")
    expect process.terminal_output().contains(`it was typed for "Press Enter", which has gone`)
    expect Exec.stdin_of(0) == ""
  })
}

test "a silent console can be interrupted" {
  on_machine(() => {
    play("a", [:read_until("\u{3}"), :stdout("^C\n> "), :read_to_end])
    expect typeonce("a", ":interrupt #1\n").exit_code == 0
  })
}
