// Tells the program's own commands, which start with a colon, from lines for the consoles.
import ./ignore { Rule }
import ./pattern { Pattern }
import ./template { Template }

type Operands = none_taken | optional | required

pub table Verb | operands: Operands | summary: Str {
  status       | :none_taken        | "show the groups again, with anything new"
  show         | :required          | "show these consoles' last replies in full, and what they've missed"
  hold         | :required          | "set these consoles aside"
  only         | :required          | "set these consoles aside, and type to them alone"
  back         | :none_taken        | "type to the consoles that are in step again"
  catchup      | :optional          | "send the lines that they missed, and put them back in step"
  skip         | :required          | "give up on the oldest line that each of these has missed"
  wait         | :none_taken        | "give the silent consoles more time"
  accept       | :required          | "take the last thing that these silent consoles printed as a prompt"
  interrupt    | :required          | "press Ctrl-C on these consoles"
  help         | :none_taken        | "show this list"
  quit         | :none_taken        | "hang up on every console, and exit"
}

// `:expect` and `:ignore` aren't Verbs, since they take a text and no consoles.
pub type Typed = line(Pattern) | command(Verb, List<Text>) | expectation(Template?) | rule(Rule?)

// Why something that was typed wasn't carried out.
pub data Refusal { message: Text }

pub fn parse(typed: [u8]) -> Typed {
  text = typed.utf8() else fail Refusal { message: "not sent: the line isn't UTF-8" }
  rest = text.strip_prefix(":") else return :line(Pattern.parse(text))
  if rest.starts_with(":") { return :line(Pattern.parse(rest)) }

  words: List<Text> = rest.words().map(word => copy word)
  if words.first() == "expect" {
    prompt = rest.trim().trim_prefix("expect").trim()
    return :expectation(if prompt.is_empty() { none } else { Template.parse(prompt) })
  }

  if words.first() == "ignore" {
    wanted = rest.trim().trim_prefix("ignore").trim()
    if wanted.is_empty() { return :rule(none) }
    rule = Rule.parse(wanted) catch e { fail Refusal { message: "no rule added: it {e.reason}" } }
    return :rule(rule)
  }

  // The word isn't repeated, since it may be a password that starts with a colon.
  verb = Verb.from_name(words.first() else "")
    else fail Refusal { message: "no such command: try :help, or type :: to send a colon" }

  operands = copy words[1..]
  is_valid = match verb.operands {
    :none_taken => operands.is_empty()
    :optional => true
    :required => not operands.is_empty()
  }

  if not is_valid { fail Refusal { message: "usage: {verb.usage()}" } }
  :command(verb, operands)
}

fn Verb.usage(self) -> Text {
  match @operands {
    :none_taken => ":{@name}"
    :optional => ":{@name} [WHO...]"
    :required => ":{@name} WHO..."
  }
}

pub fn help() -> Text {
  var out = "A line goes to the consoles at the prompt, with {pattern.hole} as each one's name.\n"
  out.add(help_line(":expect [PROMPT]", "refuse lines at any other prompt, until the next :expect"))
  out.add(help_line(":ignore [TEXT]", "ignore the numbers in this text, or end all such rules"))
  for verb in Verb.all { out.add(help_line(verb.usage(), verb.summary)) }
  out.add("WHO is a console's name, or a group from the last report, such as #2.\n")
  out + `In PROMPT and TEXT, {n} is a number, as in "In [{n}]:". Only digits can be ignored.` + "\n"
}

fn help_line(usage: Str, summary: Str) -> Text { "  {usage.pad_end(20)}{summary}\n" }

// Finds the consoles that the operands name, each once and in the order of `names`. With
// `is_secret`, a refusal doesn't repeat an operand, since it may be a password.
pub fn resolve(
  operands: [Text],
  names: [Text],
  groups: [List<Size>],
  is_secret: Bool = false,
) -> List<Size> {
  var chosen = Set<Size>()
  for operand in operands {
    if operand.strip_prefix("#") is some(digits)
        and digits.parse_digits(10) is some(number)
        and 1 <= number <= groups.size {
      chosen.extend(groups[number - 1])
    } else {
      index = names.find(operand) else {
        shown = if is_secret { "that" } else { operand }
        fail Refusal { message: "there's no console or group called {shown}" }
      }

      chosen.add(index)
    }
  }

  chosen.keys().sorted()
}
