// The consoles are a, b, c and so on. An empty prompt stands for a silent one.
fn fleet_at(prompts: [Str]) -> Fleet {
  names: List<Text> = ["a", "b", "c", "d"]
  var fleet = Fleet.new(names[..prompts.size])
  fleet.show(prompts)
  fleet
}

fn Fleet.show(edit self, prompts: [Str]) {
  for index, prompt in prompts {
    @observe(index, if prompt == "" { :no_prompt } else { :prompt(prompt) })
  }
}

fn Fleet.aside(self) -> List<Size> { @select(console => console.is_aside) }

fn line(text: Str, prompt: Str) -> Line {
  Line { text: Pattern.parse(text), prompt: Pattern.parse(prompt) }
}

fn text_of(take offer: Delivery?) -> Text? {
  delivery = try take offer
  delivery.open().1
}

fn Fleet.share(edit self, text: Str, prompt: Str, among: [Size]? = none) -> Text {
  everyone = @select(_ => true)
  listed(@broadcast(line(text, prompt), among else everyone))
}

fn listed(take result: List<Delivery?>?) -> Text {
  offers = take result else return "refused"
  var sent = List<Text>()
  for offer in take offers {
    if take offer is some(delivery) {
      (name, keys) = delivery.open()
      sent.push("{name}: {keys}")
    }
  }

  sent.join(", ")
}

test "a line goes to the consoles that show its prompt, each with its own name" {
  var fleet = fleet_at(["a>", "b>", "Sure?", ""])
  expect fleet.share(`rename {name}`, `{name}>`) == "a: rename a, b: rename b"
  expect fleet.aside() == [2, 3]
}

test "a prompt is good for one line" {
  var fleet = fleet_at([">"])
  expect fleet.share("one", ">") == "a: one"
  expect fleet.share("two", ">") == "refused"
  expect fleet.lines.size == 1 and fleet.aside() == []
}

test "a console that was set aside stays so, even at the right prompt" {
  var fleet = fleet_at([">", ">", "Sure?"])
  expect fleet.regroup() == Pattern.parse(">")
  fleet.show([">", ">", ">"])
  expect fleet.share("go", ">") == "a: go, b: go"
}

test "a console that wasn't counted doesn't get the line" {
  var fleet = fleet_at([">", ">"])
  expect fleet.share("go", ">", among: [1]) == "b: go"
  expect fleet.aside() == [0]
}

test "a tie goes to the last prompt, or else to the first console's" {
  var fleet = fleet_at([">", ">"])
  _ = fleet.regroup()
  fleet.show(["Sure?", ">"])
  expect fleet.regroup() == Pattern.parse(">")

  fleet = fleet_at(["Sure?", ">"])
  expect fleet.regroup() == Pattern.parse("Sure?")
}

test "a quick console doesn't lead slow ones" {
  var fleet = fleet_at(["Retry?", "", ""])
  expect fleet.regroup() is none and fleet.aside() == []
  fleet.show(["Retry?", ">", ">"])
  expect fleet.regroup() == Pattern.parse(">") and fleet.aside() == [0]
}

test "only a whole, single line can be typed" {
  expect is_one_line("é".repeat(2047) + "x") and is_one_line("")
  expect not is_one_line(each("a\rb", "a\nb", "a\tb", "a\u{3}", "a\u{7f}"))
  expect not is_one_line("x".repeat(4096))
}

test "every control character is refused, and no other that's near them" {
  for code in 0..0x100 {
    char = Char.of(u32(code)) else panic("these are characters")
    expect is_one_line("a{char}b") == (0x20 <= code < 0x7f or code >= 0xa0)
  }
}

fn Fleet.catch_up_after(edit self, index: Size, text: Str, was_shown: Bool) -> Text? {
  clearance = try @grant_clearance(index, Reply { text, edition: 0, was_shown })
  text_of(@catch_up(clearance, 0))
}

// Shows a prompt on the last console, and returns the missed line that it then gets.
fn Fleet.catch_up_at(edit self, prompt: Str) -> Text? {
  last = @consoles.size - 1
  @observe(last, :prompt(prompt))
  @catch_up_after(last, "", was_shown: true)
}

// Console b has missed a command, the answer to its question, and another command.
fn fleet_with_straggler() -> Fleet {
  var fleet = fleet_at([">", ""])
  for (text, prompt) in [(`drop {name}`, ">"), ("y", "Sure?"), ("save", ">")] {
    fleet.show([prompt])
    _ = fleet.share(text, prompt)
  }

  fleet.show([">"])
  _ = fleet.regroup()
  fleet
}

test "catching up sends each missed line once, in order, at its own prompt" {
  var fleet = fleet_with_straggler()
  expect fleet.catch_up_at("Sure?") is none
  expect fleet.catch_up_at(">") == "drop b"
  expect fleet.catch_up_at(">") is none
  expect fleet.catch_up_at("Sure?") == "y"
  expect fleet.catch_up_at(">") == "save"
  expect fleet.catch_up_at(">") is none
}

test "a missed line follows a reply that was shown, or one like those that it was typed for" {
  var fleet = fleet_at([">", ">"])
  _ = fleet.share("go", ">", among: [0])
  fleet.keep_replies([Sample { name: "a", text: "saved a" }])
  expect fleet.catch_up_after(1, "disk full", was_shown: false) is none
  (text, was_shown) = each(("disk full", true), ("saved b", false))
  expect fleet.catch_up_after(1, text, was_shown) == "go"
}

test "a clearance is good for one line, while the reply and the prompt stay as they were" {
  var fleet = fleet_at([">", ">"])
  for text in ["one", "two"] {
    fleet.show([">"])
    _ = fleet.share(text, ">", among: [0])
  }

  clearance = fleet.grant_clearance(1, Reply { text: "", edition: 7, was_shown: true })
    else panic("it's shown")
  expect text_of(fleet.catch_up(clearance, 8)) is none
  fleet.show([">", "Sure?"])
  expect text_of(fleet.catch_up(clearance, 7)) is none
  for sent in [some("one"), none] {
    fleet.show([">", ">"])
    expect text_of(fleet.catch_up(clearance, 7)) == sent
  }
}

test "a skipped line is never sent" {
  var fleet = fleet_with_straggler()
  _ = fleet.catch_up_at(">")
  expect fleet.skip(1) == line("y", "Sure?")
  expect fleet.catch_up_at(">") == "save"
  expect fleet.skip(1) is none
}

test "a console rejoins only when it has had every line and agrees again" {
  var fleet = fleet_with_straggler()
  fleet.show([">", ">"])
  fleet.rejoin([1])
  expect fleet.aside() == [1]

  for prompt in [">", "Sure?", ">"] { _ = fleet.catch_up_at(prompt) }
  fleet.show([">", "Disk full?"])
  fleet.rejoin([1])
  expect fleet.aside() == [1]

  fleet.show([">", ">"])
  fleet.rejoin([1])
  expect fleet.aside() == []
}

test "a console can lead once the others are dead" {
  var fleet = fleet_at([">", "Sure?"])
  _ = fleet.regroup()
  fleet.observe(0, :dead(:exited(1)))
  fleet.rejoin([1])
  expect fleet.regroup() == Pattern.parse("Sure?")
}

test "a line for one console is sent only if it's set aside, and isn't owed to the others" {
  var fleet = fleet_at([">", ">"])
  fleet.set_aside(1)
  expect listed(fleet.send_private(line("fix", ">"), [0], [0])) == "refused"
  expect listed(fleet.send_private(line("fix", "Sure?"), [1], [1])) == "refused"
  expect listed(fleet.send_private(line("fix", ">"), [1], [1])) == "b: fix"
  expect fleet.missed(0).is_empty()
}

fn counter_rules() -> Rules { Rules { all: [ignore.Rule.parse(`[{n}]`)] } }

test "a tie still goes to the last prompt after a change of rules" {
  var fleet = fleet_at(["[1]", "[1]"])
  _ = fleet.regroup()
  fleet.set_rules(counter_rules())
  fleet.show(["Sure?", "[1]"])
  if each(false, true) { fleet.set_rules(Rules {}) }
  _ = fleet.regroup()
  expect fleet.aside() == [0]
}

test "a console rejoins by the rules in force, even while those in step are silent" {
  var fleet = fleet_at(["[1]", "[2]"])
  _ = fleet.regroup()
  fleet.show([""])
  fleet.set_rules(counter_rules())
  has_ended = each(false, true)
  if has_ended { fleet.set_rules(Rules {}) }
  fleet.rejoin([1])
  expect fleet.consoles[1].is_aside == has_ended
}

test "a rule that leaves a missed line's prompt alone doesn't let another stand for it" {
  var fleet = fleet_at(["a>", "a>"])
  missed = Line { ..line("go", `{name}>`), printed: fleet.prompts([0]) }
  for offer in take (fleet.broadcast(missed, [0]) else []) { _ = text_of(offer) }
  fleet.set_rules(counter_rules())
  expect fleet.catch_up_at("a>") is none and fleet.catch_up_at("b>") == "go"
}

test "replies that were masked ahead of time are masked again when the rules change" {
  var fleet = fleet_at([">", ">"])
  _ = fleet.share("go", ">", among: [0])
  fleet.keep_replies([Sample { name: "a", text: "[1] 5 ms" }])
  reply = Reply { text: "[2] 5 ms", edition: 0, was_shown: false }
  for (typed, is_like) in [(`{n} ms`, false), (`[{n}]`, true), (`{n} ms`, false)] {
    fleet.set_rules(Rules { all: [ignore.Rule.parse(typed)] })
    for _ in 0..2 {
      expect (fleet.grant_clearance(1, reply) is not none) == is_like
    }
  }
}
