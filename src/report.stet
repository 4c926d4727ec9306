// Writes the groups out: one copy of the commonest reply, and how the others differ from it.
import diff
import ./fleet { Ending, Fleet, Line }
import ./groups { Group, Likeness, Standing, View }
import ./ignore { Rules }
import ./pattern

// A console without a prompt may be printing without end, so only this much of it is shown.
const max_silent_lines = 20
const max_heading_bytes = 200

// How many lines of a reply, or of its differences, are given under a heading.
pub type LineLimit = Int where it >= 1, "has to be 1 or more"

// `sorted` is the grouping of `views`.
pub fn render(views: [View], sorted: [Group], limit: LineLimit? = none) -> Text {
  var out = ""
  for index, group in sorted {
    names = group.members.map(member => views[member].name).join(" ")
    out.add("#{index + 1} ({group.members.size}) {status(group.likeness)}: {names}\n")
    if group.likeness.standing.is_cut {
      out.add("  (the start of the reply was too long to keep, and wasn't compared)\n")
    }

    reply = group.likeness.reply.text()
    if is_shortened(group.likeness.standing, reply) {
      out.add(last_lines(reply))
    } else if index == 0 or sorted[0].likeness.standing.activity is :silent {
      // An unfinished reply is nothing to compare with.
      out.add(first_lines(quote(reply), limit))
    } else if group.likeness.standing.has_news {
      changes = pattern.spell_numbers(differences(sorted[0].likeness, group.likeness))
      out.add(first_lines(changes, limit))
    }
  }

  out
}

// A note that stands for a reply is a single line, so no limit cuts it.
fn first_lines(take text: Text, limit: LineLimit?) -> Text {
  count = limit else return text
  lines = text.lines()
  left_out = lines.size - count
  if left_out <= 0 { return text }

  // `with_noun` would put commas in the number.
  noun = if left_out == 1 { "line" } else { "lines" }
  "{lines[..count].join("\n")}\n  ({left_out} more {noun}: see :show)\n"
}

// Whether a report shows only the end of this reply.
pub fn is_shortened(standing: Standing, reply: Str) -> Bool {
  standing.activity is :silent and reply.count("\n") > max_silent_lines
}

// Every line of a console's has a margin, so that none can pass for a heading.
pub fn quote(reply: Str) -> Text {
  var out = ""
  for line in reply.lines() { out.add(margined("|", line)) }
  out
}

fn last_lines(reply: Str) -> Text {
  lines = reply.lines()
  left_out = (lines.size - max_silent_lines).with_noun("earlier line", "earlier lines")
  var out = "  ({left_out}: see :show)\n"
  for line in lines.last_items(max_silent_lines) { out.add(margined("|", line)) }
  out
}

// What's shown in place of a password.
pub const hidden = "(hidden)"

pub fn line_text(line: Line) -> Text {
  claim if line.is_secret { result == hidden }

  if line.is_secret { hidden } else { line.text.text() }
}

pub fn describe_line(line: Line, rules: Rules) -> Text {
  "\"{line_text(line)}\" at \"{line.prompt_under(rules)}\""
}

// The lines that are still owed at the end, so that the change can be finished by hand.
pub fn unsent(fleet: Fleet) -> Text {
  var out = ""
  for next, consoles in fleet.consoles.group_by(console => console.next) {
    if next == fleet.lines.size { continue }
    out.add("Never sent to {consoles.map(console => copy console.name).join(" ")}:\n")
    for line in fleet.lines[next..] { out.add("  {describe_line(line, fleet.rules)}\n") }
  }

  out
}

fn margined(mark: Str, line: Str) -> Text { "  {mark} {line}".trim_end() + "\n" }

fn status(likeness: Likeness) -> Text {
  standing = likeness.standing
  last_line = likeness.last_line.text()
  var parts = List<Text>()
  if standing.is_aside and standing.activity is not :dead(_) { parts.push("set aside") }
  parts.push(match standing.activity {
    :asking => "at \"{last_line}\""
    :silent if last_line.is_empty() => "silent"
    :silent if last_line.size > max_heading_bytes =>
      "silent after \"...{last_line.last_bytes(max_heading_bytes)}\""
    :silent => "silent after \"{last_line}\""
    :dead(ending) => "dead, {describe_ending(ending)}"
  })

  if standing.missed_count > 0 {
    parts.push("{standing.missed_count.with_noun("line", "lines")} behind")
  }

  parts.join(", ")
}

fn describe_ending(ending: Ending) -> Text {
  match ending {
    :exited(code) => "exit code {code}"
    :killed(signal) => "killed by signal {signal}"
    :failed(reason) => reason
  }
}

// A reply that shares no line with the commonest one is clearer in full.
fn differences(commonest: Likeness, other: Likeness) -> Text {
  // Numbers are spelled out last, so that an ignored one differs from the very characters.
  before = commonest.reply.fill(pattern.hole)
  after = other.reply.fill(pattern.hole)
  if commonest.reply == other.reply {
    return if after.is_empty() { "" } else { "  (the same reply as #1)\n" }
  }

  if after.is_empty() { return "  (no reply)\n" }
  rows = diff.lines(before, after, 1)
  if not rows.any(row => row.kind is :same) { return quote(after) }

  var out = ""
  for row in rows {
    line = row.text.utf8() else panic("a row of two texts is text")
    out.add(if row.kind is :collapsed { "    ...\n" } else { margined(row.kind.mark(), line) })
  }

  out
}
