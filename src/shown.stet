// Decides whether a console's last reply has been shown, which lets catching up go past it. It has
// been once reports have given all of it, and then its prompt.
import ./ignore { Rules }

// Where a console stands: the edition of its last reply, and its prompt as it printed that, if it
// has one.
pub data Position { name: Text, edition: Size, prompt: Text? }

// How a report gave the part of a reply that was new.
pub data Coverage {
  // Whether it left out some lines.
  is_shortened: Bool = false,
  // Whether it left out an ignored number.
  is_masked: Bool = false,
}

// The first report by which all of this edition had been shown, and the prompt after it, unmasked.
data Sighting { report: Size, edition: Size, prompt: Text }

// What the reports have given of one console's last reply.
data Record {
  // Whether something that matters was left out, so that only giving it from the start will do.
  needs_repeating: Bool = false,
  is_masked: Bool = false,
  sighting: Sighting? = none,
}

pub type ShownReplies { records: Map<Text, Record> }

pub fn ShownReplies.new(names: [Text]) -> ShownReplies {
  ShownReplies { records: Map.of(names, name => (name, Record {})) }
}

// Whether the reports up to this one had shown the reply, with its prompt. A prompt that has
// changed only by an ignored number was shown as early as the one before it.
pub fn ShownReplies.was_shown(self, now: Position, by_report: Size, rules: Rules) -> Bool {
  prompt = now.prompt else return false
  seen = @records[now.name].sighting else return false
  seen.report <= by_report
    and seen.edition == now.edition
    and rules.mask(now.name, seen.prompt) == rules.mask(now.name, prompt)
}

pub fn ShownReplies.note_report(
  edit self,
  now: Position,
  report: Size,
  coverage: Coverage,
  rules: Rules,
) {
  // A reply that has been shown stays so, however it's cut or masked when it's repeated.
  if @was_shown(now, report, rules) { return }

  edit record = @records[now.name]
  if coverage.is_shortened { record.needs_repeating = true }
  if coverage.is_masked { record.is_masked = true }
  if now.prompt is some(prompt) and not record.needs_repeating {
    record.sighting = Sighting { report, edition: now.edition, prompt }
  }
}

// The next report will give this console's reply from the start.
pub fn ShownReplies.note_repeat(edit self, name: Str) { @records[name].needs_repeating = false }

// This console has been sent a line, so it starts on another reply.
pub fn ShownReplies.note_line_sent(edit self, name: Str) { @records[name] = Record {} }

// The numbers that were ignored matter again, so a reply that had any hasn't been shown.
pub fn ShownReplies.note_rules_ended(edit self) {
  for _, edit record in @records {
    if record.is_masked { record = Record { needs_repeating: true } }
  }
}
