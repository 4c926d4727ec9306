// The rules that say which numbers don't matter. Prompts and replies are masked before they're
// compared or reported, which puts the same mark in place of each of those numbers.
import ./pattern { Sample, number_mark, numerals }
import ./template { Template }

pub type Rule { template: Template }

// The reason doesn't repeat the rule, which may have had a password typed into it.
pub data BadRule { reason: Text }

pub fn Rule.parse(typed: Str) -> Rule {
  parsed = Template.parse(typed)
  number = pattern.number_hole
  parts = parsed.parts.map(part => part.text())
  if parts.size == 1 { fail BadRule { reason: "has no {number}" } }
  if parts.all(part => part.bytes.all(byte => byte == ' ')) {
    fail BadRule { reason: "has nothing but {number} and spaces" }
  }

  for index in 1..parts.size {
    is_touched = parts[index - 1].bytes.last()?.is_digit() == true
      or parts[index].bytes.first()?.is_digit() == true
      or (parts[index].is_empty() and index < parts.size - 1)
    if is_touched {
      fail BadRule { reason: "has a {number} that touches a digit or another {number}" }
    }
  }

  Rule { template: parsed }
}

// The ways to find the rule in lines that each end with LF, as the text between its numbers.
fn Rule.forms(self, name: Str) -> List<List<Text>> {
  pieces = @template.pieces(name)
  if pieces.any(piece => piece.has('\n')) { return [] }

  // A line's last spaces aren't kept, so a rule's last spaces also fit the end of a line.
  last = pieces[pieces.size - 1]
  if not last.ends_with(" ") { return [pieces] }
  [pieces, pieces[..pieces.size - 1] + ["{last.trim_end()}\n"]]
}

// The rules that are in force.
pub data Rules { all: List<Rule> = [] }

// What's left of a text without its numbers.
spec fn wording(text: [u8]) -> [u8] {
  text.filter(byte => byte is not '0'..='9' and byte != number_mark)
}

// Marks the ignored numbers in what the console with this name printed.
pub fn Rules.mask(self, name: Str, text: Str) -> Text {
  claim if @all.is_empty() { result == text }

  // Whatever the rules are, only digits are ignored.
  claim wording(result) == wording(text)

  if @all.is_empty() { return text }
  is_ignored = find_ignored(@all.flat_map(rule => rule.forms(name)), "{text}\n")
  var masked = List<u8>(), is_skipping = false
  for at, byte in text.bytes {
    invariant wording(masked) == wording(text.bytes[..at])

    if not numerals.has(byte) {
      is_skipping = false
      masked.push(byte)
    } else if is_ignored[at] {
      is_skipping = true
      masked.push(number_mark)
    } else if not is_skipping {
      masked.push(byte)
    }
  }

  masked.into_text() else panic("only ASCII was changed")
}

pub fn Rules.mask_sample(self, sample: Sample) -> Sample {
  Sample { name: sample.name, text: @mask(sample.name, sample.text) }
}

pub fn Rules.mask_all(self, samples: [Sample]) -> List<Sample> {
  samples.map(sample => @mask_sample(sample))
}

// Whether they differ in nothing but the consoles' own names and ignored numbers.
pub spec fn Rules.are_alike(self, one: Sample, other: Sample) -> Bool {
  pattern.are_alike(@mask_sample(one), @mask_sample(other))
}

// Says of each byte whether an ignored number starts there. Every form is tried at every number.
fn find_ignored(forms: [List<Text>], lines: [u8]) -> List<Bool> {
  var is_ignored = List.filled(lines.size, false), at = 0
  while lines[at..].find_in(numerals) is some(gap) {
    at += gap
    for pieces in forms {
      var place = at - pieces[0].size
      if place < 0 or template.end_of_match(pieces, lines, place) is none { continue }
      for piece in pieces[..pieces.size - 1] {
        is_ignored[place + piece.size] = true
        place = lines.skip(place + piece.size, numerals)
      }
    }

    at = lines.skip(at, numerals)
  }

  is_ignored
}
