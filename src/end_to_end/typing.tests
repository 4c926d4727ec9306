// Typing ahead, pasting and editing at a terminal.
import server/scenarios
import ../main { on_machine }
import ./admin { at_terminal, enter }
import ./consoles { console, idling, pause }

with scenarios

test "pasted lines go on until the prompt changes, and don't answer a question nobody saw" {
  on_machine(() => {
    for name in ["a", "b"] { console(name, ["> ", "> ", "Sure? ", "> "]) }
    process = at_terminal("a b")
    enter(process, "one\rtwo\rthree\rfour\r")
    expect Exec.stdin_of(0) == "one\rtwo\r"
    expect process.terminal_output().contains(`typed before the prompt "Sure?" appeared`)
    expect process.terminal_output().ends_with("[2/2] Sure? ")

    enter(process, "y\r:quit\r")
    expect process.wait_for_exit(5s) == 0 and Exec.stdin_of(1) == "one\rtwo\ry\r"
  })
}

test "a line that was begun early is shown at the new prompt, and refused whole" {
  on_machine(() => {
    console("a", ["> ", "Sure? ", "> "])
    process = at_terminal("a")
    enter(process, each("wipe\rappl", "wipe\rrefused\rdropped\rappl", "wipe\r:status\rappl"))
    expect process.terminal_output().ends_with("[1/1] Sure? appl")

    enter(process, "y\r")
    expect process.terminal_output().ends_with("\"Sure?\" appeared\r\n[1/1] Sure? ")
    enter(process, "n\r")
    expect Exec.stdin_of(0) == "wipe\rn\r"
  })
}

test "once an early line is erased or given up, the next is for the new prompt" {
  on_machine(() => {
    console("a", ["> ", "Sure? ", "> "])
    process = at_terminal("a")
    enter(process, "wipe\ryé")
    enter(process, each("\u{7f}\u{7f}", "\u{15}", "\u{17}", "\u{3}"))
    enter(process, "n\r")
    expect Exec.stdin_of(0) == "wipe\rn\r"
  })
}

test "a prompt that's shown with a pasted command counts as displayed" {
  on_machine(() => {
    console("a", ["> ", "Sure? {idling}\ntoo late\n> "])
    console("b", ["> "])
    process = at_terminal("a b")
    enter(process, ":hold b\r")
    enter(process, "wipe\r:interrupt b\r")
    expect process.terminal_output().ends_with("[1/2] Sure? :interrupt b\r\n")

    // This answers the question on the screen, which is gone when the command ends.
    (early, late) = each(("y\r", ""), ("y", "\r"))
    enter(process, early, 20s)
    enter(process, late)
    expect Exec.stdin_of(0) == "wipe\r"
    expect process.terminal_output().contains(`typed before the prompt ">" appeared`)
  })
}

test "a line that was begun before the first prompt is refused" {
  on_machine(() => {
    console("a", ["{pause(2s)}> "])
    process = at_terminal("a")
    enter(process, "sa")
    enter(process, "ve\r")
    expect process.terminal_output().contains(`typed before the prompt ">" appeared`)
    expect Exec.stdin_of(0) == ""
  })
}

test "the end of the input doesn't send the start of a line" {
  on_machine(() => {
    console("a", ["> ", "> ", "> "])
    process = at_terminal("a")
    enter(process, "one\rdrop al")
    if each(false, true) { process.close_input() } else { enter(process, "\u{4}") }
    enter(process, "")
    expect Exec.stdin_of(0) == "one\r"
  })
}

test "a line that a terminal may have cut is refused" {
  on_machine(() => {
    console("a", ["> ", "> "])
    process = at_terminal("a")
    enter(process, "{"x".repeat(4095)}\r")
    enter(process, "{"y".repeat(4094)}\r")
    expect Exec.stdin_of(0) == "{"y".repeat(4094)}\r"
  })
}
