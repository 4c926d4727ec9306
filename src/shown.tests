import ./screen { Screen }

// One console, whose editions come from a real screen.
data Watched { screen: Screen, shown: ShownReplies }

fn watched(output: Str) -> Watched {
  var screen = Screen.new()
  screen.push(output)
  Watched { screen, shown: ShownReplies.new(["a"]) }
}

fn Watched.at(self, prompt: Text?) -> Position {
  Position { name: "a", edition: @screen.edition, prompt }
}

fn Watched.report(edit self, number: Size, prompt: Text?, coverage: Coverage = Coverage {}) {
  @shown.note_report(@at(prompt), number, coverage, Rules {})
}

fn Watched.was_shown(self, prompt: Text, by_report: Size) -> Bool {
  @shown.was_shown(@at(prompt), by_report, Rules {})
}

test "a reply counts as shown from the first report that leaves it whole, with its prompt" {
  var console = watched("warning\n")
  console.report(1, none)
  console.screen.push("Sure? ")
  expect not console.was_shown("Sure?", 1)

  for number in [2, 3] { console.report(number, "Sure?") }
  console.screen.push("\rSure? ")
  expect console.was_shown("Sure?", 2)
  expect not console.was_shown("Sure?", 1) and not console.was_shown("Really?", 2)

  if each(false, true) {
    console.screen.push("\rmore to it\nSure? ")
  } else {
    _ = console.screen.start_reply("y")
  }

  expect not console.was_shown("Sure?", 3)
}

test "the end of the rules leaves a reply shown if none of it was masked" {
  var console = watched("9000 records\nSure? ")
  console.report(1, "Sure?")
  console.report(2, "Sure?", Coverage { is_shortened: true, is_masked: true })
  console.shown.note_rules_ended()
  expect console.was_shown("Sure?", 1)
}

test "a reply that was shortened, or masked by rules that have ended, isn't shown until repeated" {
  var console = watched("9000 records\nSure? ")
  console.report(1, "Sure?", each(Coverage { is_shortened: true }, Coverage { is_masked: true }))
  console.shown.note_rules_ended()
  console.report(2, "Sure?")
  expect not console.was_shown("Sure?", 2)

  console.shown.note_repeat("a")
  console.report(3, "Sure?")
  console.shown.note_rules_ended()
  expect console.was_shown("Sure?", 3)
}

test "what was left out of one reply doesn't count against the next" {
  var console = watched("9000 records\nSure? ")
  console.report(1, "Sure?", Coverage { is_shortened: true, is_masked: true })
  console.shown.note_line_sent("a")
  console.report(2, ">")
  console.shown.note_rules_ended()
  expect console.was_shown(">", 2)
}
