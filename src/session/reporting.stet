// Prints the groups, and notes what that has shown.
part of session

// Shows the groups as they stand. --lines doesn't cut the replies of `in_full`.
fn Session.report(edit self, in_full: [Size]) {
  // A report sets no console aside, and doesn't change the prompt that the next line is for.
  claim identical(@fleet, old @fleet) and @aim == old @aim

  @repeat_late_replies()
  views = @everyone().map(index => @view(index))
  sorted = groups.group(views)
  @groups = sorted.map(group => copy group.members)
  rendered = report.render(views, sorted, @settings.line_limit, in_full)
  @input.note_report()
  for index, view in views { @mark_reported(index, view, rendered.shortened.has(index)) }
  io.write_stdout(rendered.text)
  if @aim is none and not @is_everyone_dead() { io.write_stdout("{@advice()}\n") }
}

fn Session.view(self, index: Size) -> View {
  console = @fleet.consoles[index]
  screen = @terminals.screen(console.name)
  standing = Standing {
    activity: match console.showing {
      :prompt(_) => :asking
      :no_prompt => :silent
      :dead(death) => :dead(death)
    },
    is_aside: console.is_aside,
    missed_count: @fleet.missed(index).size,
    has_news: screen.has_news,
    is_cut: screen.is_cut,
  }

  last_printed = if console.showing is :prompt(text) { copy text } else { screen.unfinished_line() }
  View {
    name: console.name,
    standing,
    reply: @fleet.rules.mask(console.name, screen.news()),
    last_printed: @fleet.rules.mask(console.name, last_printed),
  }
}

// Once a slow reply has finished, all the replies to that line are grouped and given whole, so that
// it doesn't matter where they paused.
fn Session.repeat_late_replies(edit self) {
  late = @fleet.consoles.filter(console => @terminals.has_finished_late(console.name))
  for console in @fleet.consoles {
    if late.any(other => other.last_sent == console.last_sent) {
      @terminals.repeat_reply(console.name)
    }
  }
}

fn Session.mark_reported(edit self, index: Size, view: View, is_shortened: Bool) {
  // A prompt that has changed only by an ignored number was shown as early as the one before it.
  is_known = @was_shown(index, @input.last_report)
  prompt = if is_known { none } else { @fleet.consoles[index].prompt() }

  // A reply that has been shown stays so, however it's cut or masked when it's repeated.
  @terminals.mark_reported(
    view.name,
    @input.last_report,
    prompt?.text,
    is_shortened and not is_known,
  )
  if view.reply.has(pattern.number_mark) and not is_known { @terminals.mark_masked(view.name) }
}

fn Session.was_shown(self, index: Size, last_report: Size) -> Bool {
  console = @fleet.consoles[index]
  :prompt(text) = console.showing else return false
  seen = @terminals.screen(console.name).shown_with(last_report) else return false
  @fleet.rules.mask(console.name, seen) == @fleet.rules.mask(console.name, text)
}

// What to do when there's no prompt to type for.
fn Session.advice(self) -> Str {
  audience = @focus else @in_step()
  if @focus is not none and audience.any(index => @fleet.consoles[index].showing is :prompt(_)) {
    "The consoles of :only aren't all at one prompt. Use :wait, or :only with fewer."
  } else if audience.any(index => @fleet.consoles[index].showing is :no_prompt) {
    "Too many consoles are silent to go on. Use :wait, :accept, :interrupt or :hold."
  } else if @focus is not none {
    "These consoles are dead. Use :back."
  } else {
    "No console is in step. Use :catchup or :only."
  }
}
