// The consoles are a, b, c and so on. An empty prompt stands for a silent one.
fn fleet_at(prompts: [Str]) -> Fleet {
  names: List<Text> = ["a", "b", "c", "d"]
  var fleet = Fleet.new(names[..prompts.size])
  fleet.show(prompts)
  fleet
}

fn Fleet.show(edit self, prompts: [Str]) {
  for index, prompt in prompts {
    @observe(index, if prompt == "" { :no_prompt } else { :prompt(prompt) })
  }
}

fn Fleet.aside(self) -> List<Size> { @select(console => console.is_aside) }

fn line(text: Str, prompt: Str) -> Line {
  Line { text: Pattern.parse(text), prompt: Pattern.parse(prompt) }
}

fn Fleet.share(edit self, text: Str, prompt: Str) -> Text {
  deliveries = @broadcast(line(text, prompt), @select(_ => true)) else return "refused"
  var sent = List<Text>()
  for each in deliveries {
    if each is some(delivery) { sent.push("{delivery.name}: {delivery.text}") }
  }

  sent.join(", ")
}

test "a line goes to the consoles that show its prompt, each with its own name" {
  var fleet = fleet_at(["a>", "b>", "Sure?", ""])
  expect fleet.share(`rename {name}`, `{name}>`) == "a: rename a, b: rename b"
  expect fleet.aside() == [2, 3]
}

test "a prompt is good for one line" {
  var fleet = fleet_at([">"])
  expect fleet.share("one", ">") == "a: one"
  expect fleet.share("two", ">") == "refused"
  expect fleet.lines.size == 1 and fleet.aside() == []
}

test "a console that was set aside stays so, even at the right prompt" {
  var fleet = fleet_at([">", ">", "Sure?"])
  expect fleet.regroup() == Pattern.parse(">")
  fleet.show([">", ">", ">"])
  expect fleet.share("go", ">") == "a: go, b: go"
}

test "a console that wasn't counted doesn't get the line" {
  var fleet = fleet_at([">", ">"])
  _ = fleet.broadcast(line("go", ">"), [1])
  expect fleet.aside() == [0]
}

test "a tie goes to the last prompt, or else to the first console's" {
  var fleet = fleet_at([">", ">"])
  _ = fleet.regroup()
  fleet.show(["Sure?", ">"])
  expect fleet.regroup() == Pattern.parse(">")

  fleet = fleet_at(["Sure?", ">"])
  expect fleet.regroup() == Pattern.parse("Sure?")
}

test "a quick console doesn't lead slow ones" {
  var fleet = fleet_at(["Retry?", "", ""])
  expect fleet.regroup() is none and fleet.aside() == []
  fleet.show(["Retry?", ">", ">"])
  expect fleet.regroup() == Pattern.parse(">") and fleet.aside() == [0]
}

test "only a whole, single line can be typed" {
  expect is_one_line("é".repeat(2047) + "x") and is_one_line("")
  expect not is_one_line(each("a\rb", "a\nb", "a\tb", "a\u{3}", "a\u{7f}"))
  expect not is_one_line("x".repeat(4096))
}
