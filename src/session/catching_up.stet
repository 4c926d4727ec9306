// Sends the lines that consoles have missed, and says where that stops.
part of session

// The consoles that are furthest behind go first, so that they all come to take a line together.
// `last_report` is the last one before the command was given.
fn Session.catch_up(edit self, chosen: [Size], last_report: Size) {
  // Each missed line follows a fresh look at its console.
  claim before Fleet.catch_up(_, clearance, _) { is_fresh(clearance.index) }
  claim before Session.deliver(_, _) {
    is_undelayed() and after Fleet.grant_clearance returned _ { Session.observe returned _ }
  }

  // If consoles were named, here or by `:only`, no other is caught up or put back in step.
  claim before Fleet.catch_up(_, clearance, _) { (old self).is_target(chosen, clearance.index) }
  claim before Fleet.rejoin(_, among) {
    every index in among { (old self).is_target(chosen, index) }
  }

  aside = @fleet.select(console => console.is_aside)
  targets: List<Size> = if chosen.is_empty() { @focus else aside } else { chosen }
  @focus = none

  // --strict doesn't judge the replies that catching up brings.
  @uncompared = @uncompared.filter(index => not aside.has(index))
  @refresh(targets)
  if @next_to_catch_up(targets, last_report).is_empty() {
    @fleet.rejoin(targets)
    @report_stops(targets, last_report)
  }

  loop {
    clearances = @next_to_catch_up(targets, last_report)
    round: List<Size> = clearances.map(clearance => clearance.index)
    first = round.first() else break

    // The rest of a slow reply would otherwise be grouped with the reply to the next line.
    if round.any(index => @has_late_lines(index)) { @report_stops(targets, last_report) }
    line = @fleet.missed(first)[0]
    prompt = line.prompt_under(@fleet.rules)
    io.write_stdout("[catch up {@names(round).join(" ")}] {prompt} {report.line_text(line)}\n")

    // That write may have been slow, and so may comparing the replies.
    @refresh(round)
    var deliveries = List<Delivery>()
    for clearance in clearances {
      edition = @terminals.edition(@name(clearance.index))
      add_offer(edit deliveries, @fleet.catch_up(clearance, edition))
    }

    @wait_after(@deliver(deliveries))
    @fleet.rejoin(targets)
    @report_stops(targets, last_report)
    @refresh(round)
  }

  // A reply may have come since the last report.
  if not @unseen_stops(targets, last_report).is_empty() { @report_stops(targets, last_report) }
  for index in targets {
    console = @fleet.consoles[index]
    if console.is_aside and console.showing is not :dead(_) {
      io.write_stdout("{console.name} is still set aside: {@why_not_caught_up(index)}.\n")
    }
  }
}

spec fn Session.is_target(self, chosen: [Size], index: Size) -> Bool {
  if chosen.size > 0 {
    chosen.has(index)
  } else {
    if @focus is some(focus) { focus.has(index) }
  }
}

fn Session.next_to_catch_up(edit self, targets: [Size], last_report: Size) -> List<Clearance> {
  claim every clearance in result { targets.has(clearance.index) }

  able = targets.filter_map(index => @seek_clearance(index, last_report))
  oldest = able.map(clearance => @fleet.consoles[clearance.index].next).min()
  able.filter(clearance => @fleet.consoles[clearance.index].next == oldest)
}

fn Session.seek_clearance(edit self, index: Size, last_report: Size) -> Clearance? {
  screen = @terminals.screen(@name(index))
  was_shown = @shown.was_shown(@position(index), last_report, @fleet.rules)
  @fleet.grant_clearance(index, Reply {
    text: screen.last_reply(),
    edition: screen.edition,
    was_shown,
  })
}

// The consoles that are stopped by a reply which no report has yet shown whole, with its prompt.
fn Session.unseen_stops(edit self, targets: [Size], last_report: Size) -> List<Size> {
  targets.filter(index => {
    @fleet.is_at_missed_prompt(index)
      and not @shown.was_shown(@position(index), @input.last_report, @fleet.rules)
      and @seek_clearance(index, last_report) is none
  })
}

// Reports, with all of each such reply, even if some of it came while its console was silent.
fn Session.report_stops(edit self, targets: [Size], last_report: Size) {
  stopped = @unseen_stops(targets, last_report)
  @repeat_replies(stopped)
  @regroup_and_report(in_full: stopped)
}

fn Session.has_late_lines(self, index: Size) -> Bool {
  name = @name(index)
  @terminals.has_finished_late(name) and not @terminals.screen(name).news().is_empty()
}

fn Session.why_not_caught_up(self, index: Size) -> Text {
  line = @fleet.missed(index).first() else return "it isn't at the others' prompt"
  if not @fleet.is_at_missed_prompt(index) {
    return "its next line is {@describe(line)}. Use :only to get it there, or :skip"
  }

  typed = report.line_text(line)
  "its reply differs from those that \"{typed}\" was typed for. Use :catchup to go on, or :only"
}
