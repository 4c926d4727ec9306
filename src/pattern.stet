// Text with holes for a console's name. Typed lines, prompts and replies are all patterns, so that
// `db1>` on db1 and `db2>` on db2 count as the same prompt.

// How the holes for a name and for a number are typed and shown.
pub const hole = `{name}`
pub const number_hole = `{n}`

// What stands for an ignored number. It's a control character, so no console's text can have it.
pub const number_mark: u8 = 1

// The bytes that a number is made of, whether it's ignored or not.
pub const numerals = ascii_set("0123456789\u{1}")

// The text between the holes. A pattern without holes has one piece.
pub data Pattern { pieces: List<Text> }

// What one console has printed.
pub data Sample { name: Text, text: Text }

pub fn Pattern.literal(text: Str) -> Pattern { Pattern { pieces: [text] } }

// Reads a typed line, in which `{name}` is a hole and `\{name}` is those six characters.
pub fn Pattern.parse(typed: Str) -> Pattern { Pattern { pieces: split_at_holes(typed, hole) } }

// A backslash before a hole makes it plain text.
pub fn split_at_holes(typed: Str, spelling: Str) -> List<Text> {
  claim result.size > 0

  var pieces = List<Text>(), piece = ""
  parts = typed.split_text(spelling)
  for index, part in parts {
    if index == parts.size - 1 {
      piece.add(part)
    } else if part.strip_suffix("\\") is some(before) {
      piece.add("{before}{spelling}")
    } else {
      pieces.push(piece + part)
      piece = ""
    }
  }

  pieces.push(piece)
  pieces
}

// Whether `text` is this pattern with `name` in every hole.
pub spec fn Pattern.reads_as(self, name: Str, text: Str) -> Bool { @pieces.join(name) == text }

pub fn Pattern.fill(self, name: Str) -> Text {
  claim @reads_as(name, result)

  @pieces.join(name)
}

pub fn Pattern.matches(self, sample: Sample) -> Bool { @fill(sample.name) == sample.text }

Pattern is Shown {
  fn text(self) -> Text { spell_numbers(@fill(hole)) }
}

pub fn spell_numbers(masked: Str) -> Text { masked.replace("{Char(number_mark)}", number_hole) }

// Makes a hole wherever the name is a whole word, so db1 isn't found in db10.
pub fn generalize(sample: Sample) -> Pattern {
  // Nothing is lost.
  claim result.reads_as(sample.name, sample.text)

  var pieces = List<Text>(), piece = "", at = 0
  parts = sample.text.split_text(sample.name)
  proof parts_rejoin_text(sample.text, sample.name)
  for index, part in parts[..parts.size - 1] {
    invariant (pieces + [piece]).join(sample.name) == (parts[..index] + [""]).join(sample.name)

    piece.add(part)
    start = at + part.size
    at = start + sample.name.size
    if is_in_word(sample.text, start - 1) or is_in_word(sample.text, at) {
      piece.add(sample.name)
    } else {
      pieces.push(replace(edit piece, ""))
    }
  }

  pieces.push(piece + parts[parts.size - 1])
  Pattern { pieces }
}

// Joining what a text was split into gives it back.
proof fn parts_rejoin_text(text: [u8], separator: [u8]) {
  claim text.text_parts(separator).join(separator) == text
}

fn is_in_word(text: Str, at: Int) -> Bool {
  text.get(at) is some(byte) and (byte.is_letter() or numerals.has(byte))
}

// Puts `name` back in those holes where the other console printed it too, and not its own. Returns
// none if the other console said something else.
fn Pattern.shared_with(self, name: Str, other: Sample) -> Pattern? {
  var are_own = List<Bool>(), rest = try other.text.strip_prefix(@pieces[0])
  for piece in @pieces[1..] {
    after_own = rest.strip_prefix(other.name)?.strip_prefix(piece)
    after_name = rest.strip_prefix(name)?.strip_prefix(piece)

    // If both fit, one name starts the other, and it's the longer that was printed.
    is_own = after_own is not none and (after_name is none or other.name.size > name.size)
    rest = try if is_own { after_own } else { after_name }
    are_own.push(is_own)
  }

  if not rest.is_empty() { return none }
  var pieces: List<Text> = [@pieces[0]]
  for at, piece in @pieces[1..] {
    if are_own[at] { pieces.push(piece) } else { pieces[pieces.size - 1].add("{name}{piece}") }
  }

  Pattern { pieces }
}

// Returns the patterns that might describe the samples, starting with the one that matches most.
// A name isn't always a hole: every console may print "the primary is db1", db1 among them. So
// each text is also tried with just the holes that it shares with another, and as it stands. Ties
// go to earlier samples, and then to patterns with more holes.
pub fn ranked(samples: [Sample]) -> List<Pattern> {
  var candidates = Set<Pattern>()
  for sample in samples {
    general = generalize(sample)
    candidates.add(general)
    for other in samples {
      if other.name != sample.name and general.shared_with(sample.name, other) is some(shared) {
        candidates.add(shared)
        break
      }
    }

    candidates.add(Pattern.literal(sample.text))
  }

  var counted = candidates.map(pattern => (samples.count(each => pattern.matches(each)), pattern))
  counted.sort_by(((count, _)) => -count)
  counted.map(((_, pattern)) => pattern)
}

// Describes each sample by the commonest pattern that matches it.
pub fn describe(samples: [Sample]) -> List<Pattern> {
  // Nothing is lost: each console printed exactly its pattern, with its own name in the holes.
  claim result.size == samples.size
  claim every i in 0..samples.size { result[i].reads_as(samples[i].name, samples[i].text) }

  patterns = ranked(samples)
  samples.map(sample => {
    patterns.first_where(pattern => pattern.matches(sample)) else Pattern.literal(sample.text)
  })
}

// Whether one pattern describes both.
pub spec fn are_alike(one: Sample, other: Sample) -> Bool {
  any both: Pattern {
    both.reads_as(one.name, one.text) and both.reads_as(other.name, other.text)
  }
}
