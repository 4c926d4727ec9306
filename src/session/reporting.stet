// Prints the groups, and notes what that has shown.
part of session

// Shows the groups as they stand. --lines doesn't cut the replies of `in_full`.
fn Session.report(edit self, in_full: [Size]) {
  // A report sets no console aside, and doesn't change the prompt that the next line is for.
  claim identical(@fleet, old @fleet) and @aim == old @aim

  @repeat_late_replies()
  views = @everyone().map(index => @view(index))
  sorted = groups.group(views)
  @groups = sorted.map(group => copy group.members)
  rendered = report.render(views, sorted, @settings.line_limit, in_full)
  @input.note_report()
  for index, view in views {
    coverage = Coverage {
      is_shortened: rendered.shortened.has(index),
      is_masked: view.reply.has(pattern.number_mark),
    }

    @shown.note_report(@position(index), @input.report_count, coverage, @fleet.rules)
    @terminals.mark_reported(view.name)
  }

  io.write_stdout(rendered.text)
  if @aim is none and not @is_everyone_dead() { io.write_stdout("{@advice()}\n") }
}

fn Session.view(self, index: Size) -> View {
  console = @fleet.consoles[index]
  screen = @terminals.screen(console.name)
  standing = Standing {
    activity: match console.showing {
      :prompt(_) => :asking
      :no_prompt => :silent
      :dead(death) => :dead(death)
    },
    is_aside: console.is_aside,
    missed_count: @fleet.missed(index).size,
    has_news: screen.has_news,
    has_lost_start: screen.has_lost_news,
  }

  last_printed = if console.showing is :prompt(text) { copy text } else { screen.unfinished_line() }
  View {
    name: console.name,
    standing,
    reply: @fleet.rules.mask(console.name, screen.news()),
    last_printed: @fleet.rules.mask(console.name, last_printed),
  }
}

// Once a slow reply has finished, all the replies to that line are grouped and given whole, so that
// it doesn't matter where they paused.
fn Session.repeat_late_replies(edit self) {
  late = @fleet.consoles.filter(console => @terminals.has_finished_late(console.name))
  repeated = @fleet.select(console => late.any(other => other.last_sent == console.last_sent))
  @repeat_replies(repeated)
}

// Has the next report give these consoles' replies from the start.
fn Session.repeat_replies(edit self, consoles: [Size]) {
  for name in @names(consoles) {
    @terminals.repeat_reply(name)
    @shown.note_repeat(name)
  }
}

fn Session.position(self, index: Size) -> Position {
  console = @fleet.consoles[index]
  edition = @terminals.edition(console.name)
  Position { name: console.name, edition, prompt: console.prompt()?.text }
}

// What to do when there's no prompt to type for.
fn Session.advice(self) -> Str {
  audience = @focus else @in_step()
  if @focus is not none and audience.any(index => @fleet.consoles[index].showing is :prompt(_)) {
    "The consoles of :only aren't all at one prompt. Use :wait, or :only with fewer."
  } else if audience.any(index => @fleet.consoles[index].showing is :no_prompt) {
    "Too many consoles are silent to go on. Use :wait, :accept, :interrupt or :hold."
  } else if @focus is not none {
    "These consoles are dead. Use :back."
  } else {
    "No console is in step. Use :catchup or :only."
  }
}
