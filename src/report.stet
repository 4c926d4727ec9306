// Writes the groups out: one copy of the commonest reply, and how the others differ from it.
import diff
import ./fleet { Death, Fleet, Line }
import ./groups { Group, Likeness, Standing, View }
import ./ignore { Rules }
import ./pattern

// A console without a prompt may be printing without end, so only this much of it is shown.
const max_silent_lines = 20
const max_heading_bytes = 200

// How many lines of a reply, or of its differences, are given under a heading.
pub type LineLimit = Int where it >= 1, "has to be 1 or more"

// `shortened` has the consoles whose replies can't be read in full from the text.
pub data Report { text: Text, shortened: List<Size> }

// What's under a group's heading when there's no limit.
data Body {
  text: Text,
  // How many of the first lines of #1 it takes to fill in what this leaves out as the same.
  borrowed_count: Size = 0,
  // Whether it's only the end of a silent console's reply.
  is_tail: Bool = false,
}

// `sorted` is the grouping of `views`. The limit gives way for the consoles that are `in_full`.
pub fn render(views: [View], sorted: [Group], limit: LineLimit?, in_full: [Size]) -> Report {
  bodies = List.filled_by(sorted.size, index => body_of(sorted, index))
  counts = line_counts(sorted, bodies, limit, in_full)
  var out = "", shortened = List<Size>()
  for index, group in sorted {
    names = group.members.map(member => views[member].name).join(" ")
    out.add("#{index + 1} ({group.members.size}) {status(group.likeness)}: {names}\n")
    if group.likeness.standing.has_lost_start {
      out.add("  (the start of the reply was too long to keep, and wasn't compared)\n")
    }

    body = bodies[index]
    is_limited = counts[index] < body.text.count("\n")
    if is_limited { out.add(first_lines(body.text, counts[index])) } else { out.add(body.text) }
    if is_limited or body.is_tail or body.borrowed_count > counts[0] {
      shortened.extend(group.members)
    }
  }

  Report { text: out, shortened }
}

fn body_of(sorted: [Group], index: Size) -> Body {
  likeness = sorted[index].likeness
  reply = likeness.reply.text()
  if likeness.standing.activity is :silent and reply.count("\n") > max_silent_lines {
    Body { text: last_lines(reply), is_tail: true }
  } else if index == 0 or sorted[0].likeness.standing.activity is :silent {
    // An unfinished reply is nothing to compare with.
    Body { text: quote(reply) }
  } else if likeness.standing.has_news {
    body = differences(sorted[0].likeness, likeness)
    Body { ..body, text: pattern.spell_numbers(body.text) }
  } else {
    Body { text: "" }
  }
}

// How many lines to give of each body. A note such as (no reply) is one line, so it always stays.
fn line_counts(sorted: [Group], bodies: [Body], limit: LineLimit?, in_full: [Size]) -> List<Size> {
  var counts: List<Size> = bodies.map(body => body.text.count("\n"))
  most = limit else return counts
  for index, body in bodies {
    if sorted[index].members.any(member => in_full.has(member)) {
      counts[0] = max(counts[0], body.borrowed_count)
    } else if not body.is_tail {
      counts[index] = min(counts[index], most)
    }
  }

  counts
}

// Every line of a console's has a margin, so that none can pass for a heading.
pub fn quote(reply: Str) -> Text {
  var out = ""
  for line in reply.lines() { out.add(margined("|", line)) }
  out
}

fn first_lines(body: Str, count: Size) -> Text {
  lines = body.lines()
  left_out = lines.size - count

  // `with_noun` would put commas in the number.
  noun = if left_out == 1 { "line" } else { "lines" }
  "{lines[..count].join("\n")}\n  ({left_out} more {noun}: see :show)\n"
}

fn last_lines(reply: Str) -> Text {
  lines = reply.lines()
  left_out = (lines.size - max_silent_lines).with_noun("earlier line", "earlier lines")
  var out = "  ({left_out}: see :show)\n"
  for line in lines.last_items(max_silent_lines) { out.add(margined("|", line)) }
  out
}

// What's shown in place of a password.
pub const hidden = "(hidden)"

pub fn line_text(line: Line) -> Text {
  claim if line.is_secret { result == hidden }

  if line.is_secret { hidden } else { line.text.text() }
}

pub fn describe_line(line: Line, rules: Rules) -> Text {
  "\"{line_text(line)}\" at \"{line.prompt_under(rules)}\""
}

// The lines that are still owed at the end, so that the change can be finished by hand.
pub fn unsent(fleet: Fleet) -> Text {
  var out = ""
  for next, consoles in fleet.consoles.group_by(console => console.next) {
    if next == fleet.lines.size { continue }
    out.add("Never sent to {consoles.map(console => copy console.name).join(" ")}:\n")
    for line in fleet.lines[next..] { out.add("  {describe_line(line, fleet.rules)}\n") }
  }

  out
}

fn margined(mark: Str, line: Str) -> Text { "  {mark} {line}".trim_end() + "\n" }

fn status(likeness: Likeness) -> Text {
  standing = likeness.standing
  last_printed = likeness.last_printed.text()
  var parts = List<Text>()
  if standing.is_aside and standing.activity is not :dead(_) { parts.push("set aside") }
  parts.push(match standing.activity {
    :asking => "at \"{last_printed}\""
    :silent if last_printed.is_empty() => "silent"
    :silent if last_printed.size > max_heading_bytes =>
      "silent after \"...{last_printed.last_bytes(max_heading_bytes)}\""
    :silent => "silent after \"{last_printed}\""
    :dead(death) => "dead, {describe_death(death)}"
  })

  if standing.missed_count > 0 {
    parts.push("{standing.missed_count.with_noun("line", "lines")} behind")
  }

  parts.join(", ")
}

fn describe_death(death: Death) -> Text {
  match death {
    :exited(code) => "exit code {code}"
    :killed(signal) => "killed by signal {signal}"
    :failed(reason) => reason
  }
}

// A reply that shares no line with the commonest one is clearer in full.
fn differences(commonest: Likeness, other: Likeness) -> Body {
  // Numbers are spelled out last, so that an ignored one differs from the very characters.
  before = commonest.reply.fill(pattern.hole)
  after = other.reply.fill(pattern.hole)
  if commonest.reply == other.reply {
    text = if after.is_empty() { "" } else { "  (the same reply as #1)\n" }
    return Body { text, borrowed_count: before.count("\n") }
  }

  if after.is_empty() { return Body { text: "  (no reply)\n" } }
  rows = diff.lines(before, after, 1)
  if not rows.any(row => row.kind is :same) { return Body { text: quote(after) } }

  var body = Body { text: "" }
  for row in rows {
    text = row.text.utf8() else panic("a row of two texts is text")
    if row.kind is :collapsed {
      body.text.add("    ...\n")
      body.borrowed_count = row.old_line - 1 + text.count("\n")
    } else {
      body.text.add(margined(row.kind.mark(), text))
    }
  }

  body
}
