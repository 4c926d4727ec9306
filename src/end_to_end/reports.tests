// What a report says, and what --strict makes of the replies.
import server/scenarios
import ../main { on_machine }
import ./admin { reports_in, typeonce }
import ./consoles { console }

with scenarios

test "a reply is reported once" {
  on_machine(() => {
    console("a", ["> ", "saved\n> "])
    expect typeonce("a", "save\n:status\n").stdout.count("| saved") == 1
  })
}

test "consoles that print their own name and a list of them all have said the same thing" {
  on_machine(() => {
    for name in ["a", "b", "c"] { console(name, ["> ", "I am {name}\nmembers: a b c\n> "]) }
    result = typeonce("--strict a b c", "status\n")
    expect result.stdout.ends_with("#1 (3) at \">\": a b c\n  | I am \{name}\n  | members: a b c\n")
    expect result.exit_code == 0
  })
}

test "with --strict, a different reply is enough to be set aside" {
  on_machine(() => {
    for name in ["a", "b"] {
      console(name, ["pid {name}{name}\n> ", "saved {name}\n> ", "> "])
    }

    console("c", ["> ", "the disk is full\n> ", "> "])
    expect typeonce("c a b", "save\nrestart\n").exit_code == 0
    expect typeonce("--strict c a b", "save\nrestart\n").exit_code == 1
    expect Exec.stdin_of(3) == "save\r" and Exec.stdin_of(each(4, 5)) == "save\rrestart\r"
    expect typeonce("--strict c a b", "save\nrestart\n:catchup\n").exit_code == 0
  })
}

test "with --strict, a tie goes to the first console's reply, even if that names it" {
  on_machine(() => {
    for name in ["a", "b"] { console(name, ["> ", "members: a b\n> ", "> "]) }
    for name in ["c", "d"] { console(name, ["> ", "no members\n> ", "> "]) }
    _ = typeonce("--strict a b c d", "status\nnext\n")
    expect Exec.stdin_of(0) == "status\rnext\r" and Exec.stdin_of(2) == "status\r"
  })
}

test "the reply to the last missed line isn't compared, even while --strict awaits another's" {
  on_machine(() => {
    console("a", ["> ", "working"])
    console("b", ["> ", "saved\n> ", "> "])
    console("c", ["> ", "the disk is full\n> ", "> "])
    result = typeonce("--strict a b c", ":hold b c\nsave\n:catchup\nnext\n")
    expect Exec.stdin_of(0) == "save\r" and Exec.stdin_of(each(1, 2)) == "save\rnext\r"
    expect not result.stdout.contains("still set aside")
  })
}

table Hostile | text: Str {
  escape      | "\u{1b}"
  clear       | "\u{1b}[2J"
  clipboard   | "\u{1b}]52;c;eA==\u{7}"
  bell        | "\u{7}"
  back        | "\u{8}"
  shift       | "\u{e}"
  delete      | "\u{7f}"
  wide_csi    | "\u{9b}"
  reversed    | "\u{202e}"
  start       | "\r"
  heading     | "\n#1 (1) dead: z\n"
  letter      | "x"
}

test "no report, prompt or list passes on a console's control characters or headings" (
  pieces: List<Hostile>,
) {
  noise = pieces.map(piece => piece.text).join("")

  reply = "{noise}\n"

  // The reset at its end closes any sequence that the noise leaves open.
  last_printed = "{noise}\n{noise.replace("\n", "")}\u{1b}[m"
  on_machine(() => {
    console("a", ["{reply}{last_printed}-", "{reply}more\n{last_printed}-"])
    console("b", ["{reply}{last_printed}-", "{reply}{reply}{last_printed}-"])
    console("c", [last_printed], exit_code: 0)
    input = ":accept a b\n:hold b\nsave\n:show a b c\n:catchup\n:accept a b\n:only b\nprivate\n"
    result = typeonce("-p never a b c", input)
    expect Exec.stdin_of(0) == "save\r" and Exec.stdin_of(1) == "save\rprivate\r"
    expect result.stdout.contains("Never sent to c:")
    expect (result.stdout + result.stderr).char_list()
      .all(char => { char == '\n' or not char.is_unsafe_to_print() })

    for report in reports_in(result.stdout) {
      expect report.map(((name, _)) => copy name) == ["a", "b", "c"]
    }
  })
}
