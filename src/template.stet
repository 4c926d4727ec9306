// Text with holes for numbers, as well as for a console's name, such as `{name} [{n}]>`.
import ./pattern { Pattern, Sample, number_hole, numerals }

// What's between the numbers. A template without numbers has one part.
pub data Template { parts: List<Pattern> } where parts.size > 0

// Reads typed text, in which `{n}` is a number and `\{n}` is those three characters.
pub fn Template.parse(typed: Str) -> Template {
  Template { parts: pattern.split_at_holes(typed, number_hole).map(part => Pattern.parse(part)) }
}

// The text between the numbers, on the console with this name.
pub fn Template.pieces(self, name: Str) -> List<Text> { @parts.map(part => part.fill(name)) }

// Whether this is all of what the console printed.
pub fn Template.matches(self, sample: Sample) -> Bool {
  // Without a number, it's an exact comparison.
  claim if @parts.size == 1 { result == @parts[0].reads_as(sample.name, sample.text) }

  end_of_match(@pieces(sample.name), sample.text, 0) == sample.text.size
}

Template is Shown {
  fn text(self) -> Text { @pieces(pattern.hole).join(number_hole) }
}

// Reads the pieces from `start` on, with a number between each and the next.
pub fn end_of_match(pieces: [Text], text: [u8], start: Size) -> Size? {
  var at = start
  for index, piece in pieces {
    if index > 0 { at = try end_of_number(text, at) }
    if not text[at..].starts_with(piece) { return none }
    at += piece.size
  }

  at
}

// A number is a whole run of digits, so none starts in the middle of one.
fn end_of_number(text: [u8], start: Size) -> Size? {
  if start > 0 and numerals.has(text[start - 1]) { return none }
  end = text.skip(start, numerals)
  if end > start { end } else { none }
}
