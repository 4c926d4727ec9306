// Sends the lines that consoles have missed, and says where that stops.
part of session

// One `:catchup`: the consoles that it's for, and how many reports had been printed when it was
// given. It only goes past a reply that one of those showed.
data CatchUp { targets: List<Size>, reports_before: Size }

// The consoles that are furthest behind go first, so that they all come to take a line together.
fn Session.catch_up(edit self, chosen: [Size], reports_before: Size) {
  // Each missed line follows a fresh look at its console.
  claim before Fleet.catch_up(_, clearance, _) { is_fresh(clearance.index) }
  claim before Session.deliver(_, _) {
    is_undelayed() and after Fleet.grant_clearance returned _ { Session.observe returned _ }
  }

  // If consoles were named, here or by `:only`, no other is caught up or put back in step.
  claim before Fleet.catch_up(_, clearance, _) { (old self).is_target(chosen, clearance.index) }
  claim before Fleet.rejoin(_, among) {
    every index in among { (old self).is_target(chosen, index) }
  }

  aside = @fleet.select(console => console.is_aside)
  targets: List<Size> = if chosen.is_empty() { @focus else aside } else { chosen }
  request = CatchUp { targets, reports_before }
  @focus = none

  // --strict doesn't judge the replies that catching up brings.
  @uncompared = @uncompared.filter(index => not aside.has(index))
  @refresh(targets)
  if @next_to_catch_up(request).is_empty() {
    @fleet.rejoin(targets)
    @report_stops(request)
  }

  loop {
    clearances = @next_to_catch_up(request)
    round: List<Size> = clearances.map(clearance => clearance.index)
    first = round.first() else break

    // The rest of a slow reply would otherwise be grouped with the reply to the next line.
    if round.any(index => @has_late_lines(index)) { @report_stops(request) }
    line = @fleet.missed(first)[0]
    prompt = line.prompt_under(@fleet.rules)
    io.write_stdout("[catch up {@names(round).join(" ")}] {prompt} {report.line_text(line)}\n")

    // That write may have been slow, and so may comparing the replies.
    @refresh(round)
    var deliveries = List<Delivery>()
    for clearance in clearances {
      edition = @terminals.edition(@name(clearance.index))
      add_offer(edit deliveries, @fleet.catch_up(clearance, edition))
    }

    @wait_after(@deliver(deliveries))
    @fleet.rejoin(targets)
    @report_stops(request)
    @refresh(round)
  }

  // A reply may have come since the last report.
  if not @unseen_stops(request).is_empty() { @report_stops(request) }
  @explain_stops(targets)
}

spec fn Session.is_target(self, chosen: [Size], index: Size) -> Bool {
  if chosen.size > 0 {
    chosen.has(index)
  } else {
    if @focus is some(focus) { focus.has(index) }
  }
}

fn Session.next_to_catch_up(edit self, request: CatchUp) -> List<Clearance> {
  claim every clearance in result { request.targets.has(clearance.index) }

  able = request.targets.filter_map(index => @seek_clearance(index, request))
  oldest = able.map(clearance => @fleet.consoles[clearance.index].next).min()
  able.filter(clearance => @fleet.consoles[clearance.index].next == oldest)
}

fn Session.seek_clearance(edit self, index: Size, request: CatchUp) -> Clearance? {
  screen = @terminals.screen(@name(index))
  was_shown = @shown.was_shown(@position(index), request.reports_before, @fleet.rules)
  reply = Reply { text: screen.last_reply(), edition: screen.edition, was_shown }
  @fleet.grant_clearance(index, reply)
}

// The consoles that are stopped by a reply which no report has yet shown whole, with its prompt,
// even since the `:catchup` was given.
fn Session.unseen_stops(edit self, request: CatchUp) -> List<Size> {
  request.targets.filter(index => {
    @fleet.is_at_missed_prompt(index)
      and not @shown.was_shown(@position(index), @input.report_count, @fleet.rules)
      and @seek_clearance(index, request) is none
  })
}

// Reports, with all of each such reply, even if some of it came while its console was silent.
fn Session.report_stops(edit self, request: CatchUp) {
  stopped = @unseen_stops(request)
  @repeat_replies(stopped)
  @regroup_and_report(in_full: stopped)
}

fn Session.has_late_lines(self, index: Size) -> Bool {
  name = @name(index)
  @terminals.has_finished_late(name) and not @terminals.screen(name).news().is_empty()
}

fn Session.explain_stops(self, targets: [Size]) {
  for index in targets {
    console = @fleet.consoles[index]
    if console.is_aside and console.showing is not :dead(_) {
      io.write_stdout("{console.name} is still set aside: {@why_not_caught_up(index)}.\n")
    }
  }
}

fn Session.why_not_caught_up(self, index: Size) -> Text {
  line = @fleet.missed(index).first() else return "it isn't at the others' prompt"
  if not @fleet.is_at_missed_prompt(index) {
    return "its next line is {@describe(line)}. Use :only to get it there, or :skip"
  }

  typed = report.line_text(line)
  "its reply differs from those that \"{typed}\" was typed for. Use :catchup to go on, or :only"
}
