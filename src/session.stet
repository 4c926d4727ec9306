// The loop: report on the consoles, read a line, send it, and wait for their prompts.
import io
import printf
import sockets { SignalQueue }
import tasks
import ./command { Refusal, Verb }
import ./fleet { Clearance, Delivery, Fleet, Line, Reply }
import ./groups { Standing, View }
import ./ignore { Rule, Rules }
import ./input { Entry, Input, Prompt }
import ./keys
import ./pattern { Pattern, Sample }
import ./report { LineLimit }
import ./template { Template }
import ./terminals { Launch, PromptRule, Terminals }

part session/catching_up, session/sending, session/typing, session/waiting

pub data Settings {
  launches: List<Launch>,
  rule: PromptRule,
  timeout: Duration,
  is_strict: Bool,
  line_limit: LineLimit?,
}

// The prompt that the administrator was last shown, the consoles that were counted at it, and what
// each of them had really printed.
data Aim { prompt: Pattern, consoles: List<Size>, printed: List<Sample>, is_secret: Bool }

// The prompt that `:expect` gave. It's a secret if it may be a password, typed there by mistake.
data Expectation { prompt: Template, is_secret: Bool }

type Session {
  interrupts: read SignalQueue,
  settings: Settings,
  fleet: Fleet,
  terminals: Terminals,
  input: Input,
  aim: Aim? = none,
  // The consoles that are being handled individually, after `:only`.
  focus: List<Size>? = none,
  expected: Expectation? = none,
  // The members of each group in the last report.
  groups: List<List<Size>> = [],
  // With --strict, the consoles whose replies to the last shared line have yet to be compared.
  uncompared: List<Size> = [],
  has_quit: Bool = false,
}

// Returns whether every console had every line, and ended in step with the others.
pub fn run(settings: Settings, rules: Rules, interrupts: SignalQueue) -> Bool {
  claim if succeeds and result { last Session.is_in_step returned true }

  // However the session ends, the lines that are still owed are listed.
  claim report.unsent called

  var session = Session {
    interrupts,
    settings,
    fleet: Fleet.new(settings.launches.map(launch => launch.name), rules),
    terminals: Terminals.open(settings.launches, settings.rule),
    input: Input.new(),
  }

  is_finished = session.converse() catch e {
    session.close() catch _ {}  // The first failure is the one to report.
    fail e
  }

  session.close()
  is_finished and session.is_in_step()
}

// Hangs up, and lists the lines that are still owed. If the output is lost, they go with the
// errors.
fn Session.close(edit self) {
  @terminals.close()
  unsent = report.unsent(@fleet)
  if unsent.is_empty() { return }
  print_at_end(unsent) catch e {
    io.print_error(unsent.trim_end())
    fail e
  }
}

fn print_at_end(text: Str) {
  if tasks.is_canceled() { as_cleanup(() => io.write_stdout(text)) } else { io.write_stdout(text) }
}

// Returns false if it stopped before the end of the input.
fn Session.converse(edit self) -> Bool {
  // The session is judged by a look at the consoles that follows all waiting for the input.
  claim if succeeds and result {
    after Session.read_line returned _ { Session.refresh returned _ }
  }

  @wait_for(@names(@everyone()), @settings.timeout) catch Interrupted(_) {}
  @report()
  while not @has_quit and not (@input.is_terminal and @is_everyone_dead()) {
    is_done = @take_turn() catch Interrupted(_) {
      if not @recover() { return false }
      io.write_stdout("\n")
      @report()
      continue
    }

    if not is_done and not @recover() { return false }
  }

  @take_last_look() catch Interrupted(_) { return false }
  true
}

// A console may have died, or asked something else, since the last report.
fn Session.take_last_look(edit self) {
  @refresh(@everyone())
  if @terminals.has_news() { @report() } else { _ = @fleet.regroup() }
}

// After a line has gone wrong, those that follow it can't be trusted. So a script has to stop, and
// a person has to type them again. Returns whether to go on.
fn Session.recover(edit self) -> Bool {
  if not @input.is_terminal or tasks.is_canceled() { return false }
  dropped = @input.drop_typed_ahead()
  if dropped > 0 {
    io.print_error("typeonce: dropped {dropped.with_noun("line", "lines")} typed ahead")
  }

  true
}

fn Session.is_in_step(self) -> Bool {
  // The program never reports success while a console is owed a line.
  claim if result {
    every console in @fleet.consoles { console.next == @fleet.lines.size }
  }

  @fleet.consoles.all(console => match console.showing {
    :prompt(_) => not console.is_aside
    :no_prompt => false
    :dead(ending) => ending == :exited(0) and console.next == @fleet.lines.size
  })
}

// Reads a line and carries it out. Returns false if it was refused.
fn Session.take_turn(edit self) -> Bool {
  entry = @read_line() else {
    @has_quit = true
    return true
  }

  @obey(entry) catch Refusal(refusal) {
    io.print_error("typeonce: {refusal.message}")
    return false
  }

  true
}

fn Session.obey(edit self, entry: Entry) {
  claim before Session.change_rules(_, _) { last command.parse(_) returned :rule(_) }

  if @input.is_terminal and entry.bytes.size >= fleet.max_line_bytes {
    fail Refusal { message: "not sent: the line is so long that your terminal may have cut it" }
  }

  match command.parse(entry.bytes) {
    :line(text) => @send(text, entry)
    :command(verb, operands) => {
      chosen = command.resolve(operands, @names(@everyone()), @groups, is_secret: @hides(entry))
      @run_command(verb, chosen, entry.last_report)
    }
    :expectation(prompt) => @expected = prompt.map(text => @expectation(text, entry))
    :rule(rule) => @change_rules(rule)
  }
}

// Adds the rule, or ends them all if there's none.
fn Session.change_rules(edit self, rule: Rule?) {
  // It sends no line, gives up none, and puts no console back in step.
  claim Terminals.send never called and Fleet.skip never called and Fleet.rejoin never called

  if rule is some(added) {
    @fleet.set_rules(Rules { all: @fleet.rules.all + [added] })
  } else {
    @fleet.set_rules(Rules {})
    @terminals.end_masking()
  }

  @refresh(@everyone())
  @report()
}

// A script's `:expect` is no password, and nor is a prompt that's known to have been displayed.
fn Session.expectation(self, prompt: Template, entry: Entry) -> Expectation {
  text = prompt.text()
  is_known = @aim?.prompt.text() == text or @fleet.lines.any(line => line.prompt.text() == text)
  Expectation { prompt, is_secret: @input.is_terminal and @hides(entry) and not is_known }
}

fn Session.run_command(edit self, verb: Verb, chosen: [Size], last_report: Size) {
  claim before Session.catch_up(_, named, _) { verb is :catchup and named == chosen }
  claim before Fleet.skip(_, index) { verb is :skip and chosen.has(index) }
  claim Fleet.skip.calls.size <= chosen.size
  claim before Terminals.interrupt(_, _) { verb is :interrupt }

  match verb {
    :status => {}
    :hold => for index in chosen { @fleet.set_aside(index) }
    :only => {
      for index in chosen { @fleet.set_aside(index) }
      @focus = copy chosen
    }
    :back => @focus = none
    :skip => @skip(chosen)
    :wait => @wait_for(@names(@everyone()), @settings.timeout)
    :accept => for name in @names(chosen) { @terminals.accept(name) }
    :interrupt => {
      for name in @names(chosen) { @terminals.interrupt(name) }
      @wait_for(@names(chosen), @settings.timeout)
    }
    :catchup => return @catch_up(chosen, last_report)
    :show => return @show(chosen)
    :help => return io.write_stdout(command.help())
    :quit => {
      @has_quit = true
      return
    }
  }

  @refresh(@everyone())
  @report()
}

fn Session.describe(self, line: Line) -> Text { report.describe_line(line, @fleet.rules) }

fn Session.was_shown(self, index: Size, last_report: Size) -> Bool {
  console = @fleet.consoles[index]
  :prompt(text) = console.showing else return false
  seen = @terminals.screen(console.name).shown_with(last_report) else return false
  @fleet.rules.mask(console.name, seen) == @fleet.rules.mask(console.name, text)
}

fn Session.skip(edit self, chosen: [Size]) {
  if chosen.first_where(index => @fleet.missed(index).is_empty()) is some(index) {
    fail Refusal { message: "nothing skipped: {@name(index)} hasn't missed a line" }
  }

  for index in chosen {
    line = @fleet.skip(index) else panic("each has missed a line")
    io.write_stdout("{@name(index)} won't get {@describe(line)}.\n")
  }
}

fn Session.show(self, chosen: [Size]) {
  for index in chosen {
    screen = @terminals.screen(@name(index))
    io.write_stdout("{@name(index)}:\n{report.quote(screen.reply + screen.unfinished_line())}")
    for line in @fleet.missed(index) { io.write_stdout("  missed {@describe(line)}\n") }
  }
}

fn Session.name(self, index: Size) -> Text { @fleet.consoles[index].name }

fn Session.names(self, consoles: [Size]) -> List<Text> { consoles.map(index => @name(index)) }

fn Session.everyone(self) -> List<Size> { @fleet.select(_ => true) }

fn Session.in_step(self) -> List<Size> { @fleet.select(console => not console.is_aside) }

// Shows the groups, and takes aim for the next line. --lines doesn't cut the replies of `in_full`.
fn Session.report(edit self, in_full: [Size] = []) {
  @aim = @take_aim()
  @repeat_late_replies()
  views = @everyone().map(index => @view(index))
  sorted = groups.group(views)
  @groups = sorted.map(group => copy group.members)
  rendered = report.render(views, sorted, @settings.line_limit, in_full)
  @input.note_report()
  for index, view in views { @mark_reported(index, view, rendered.shortened.has(index)) }
  io.write_stdout(rendered.text)
  if @aim is none and not @is_everyone_dead() { io.write_stdout("{@advice()}\n") }
}

// Once a slow reply has finished, all the replies to that line are grouped and given whole, so that
// it doesn't matter where they paused.
fn Session.repeat_late_replies(edit self) {
  late = @fleet.consoles.filter(console => @terminals.has_finished_late(console.name))
  for console in @fleet.consoles {
    if late.any(other => other.last_line == console.last_line) {
      @terminals.repeat_reply(console.name)
    }
  }
}

fn Session.mark_reported(edit self, index: Size, view: View, is_shortened: Bool) {
  // A prompt that has changed only by an ignored number was shown as early as the one before it.
  is_known = @was_shown(index, @input.last_report)
  prompt = if is_known { none } else { @fleet.consoles[index].prompt() }

  // A reply that has been shown stays so, however it's cut or masked when it's repeated.
  @terminals.mark_reported(
    view.name,
    @input.last_report,
    prompt?.text,
    is_shortened and not is_known,
  )
  if view.reply.has(pattern.number_mark) and not is_known { @terminals.mark_masked(view.name) }
}

fn Session.is_everyone_dead(self) -> Bool {
  @fleet.consoles.all(console => console.showing is :dead(_))
}

// What to do when there's no prompt to type for.
fn Session.advice(self) -> Str {
  audience = @focus else @in_step()
  if @focus is not none and audience.any(index => @fleet.consoles[index].showing is :prompt(_)) {
    "The consoles of :only aren't all at one prompt. Use :wait, or :only with fewer."
  } else if audience.any(index => @fleet.consoles[index].showing is :no_prompt) {
    "Too many consoles are silent to go on. Use :wait, :accept, :interrupt or :hold."
  } else if @focus is not none {
    "These consoles are dead. Use :back."
  } else {
    "No console is in step. Use :catchup or :only."
  }
}

fn Session.take_aim(edit self) -> Aim? {
  agreed = @fleet.regroup()
  if agreed is not none { @hold_unlike_replies() }
  if @focus is some(focus) {
    prompt = try @fleet.commonest_prompt(focus)
    live = focus.filter(index => @fleet.consoles[index].showing is not :dead(_))
    if not live.all(index => @fleet.consoles[index].shows(prompt, @fleet.rules)) { return none }
    return @aim_at(prompt, live)
  }

  prompt = try agreed
  @aim_at(prompt, @fleet.select(console => console.is_ready_for(prompt, @fleet.rules)))
}

// A silent console is held too, since its reply can't be compared yet.
fn Session.hold_unlike_replies(edit self) {
  in_step = @uncompared.filter(index => {
    console = @fleet.consoles[index]
    not console.is_aside and console.showing is not :dead(_)
  })

  @uncompared.clear()
  answered = in_step.filter(index => @fleet.consoles[index].showing is :prompt(_))
  replies = @names(answered).map(name => {
    Sample { name, text: @fleet.rules.mask(name, @terminals.screen(name).reply) }
  })

  ranked = pattern.ranked(replies)
  for index in in_step {
    is_alike = answered.find(index) is some(at) and ranked[0].matches(replies[at])
    if not is_alike { @fleet.set_aside(index) }
  }
}

fn Session.aim_at(self, prompt: Pattern, consoles: [Size]) -> Aim {
  is_secret = @names(consoles).any(name => @terminals.wants_secret(name))
  Aim { prompt, consoles, printed: @fleet.prompts(consoles), is_secret }
}

fn Session.view(self, index: Size) -> View {
  console = @fleet.consoles[index]
  screen = @terminals.screen(console.name)
  standing = Standing {
    activity: match console.showing {
      :prompt(_) => :asking
      :no_prompt => :silent
      :dead(ending) => :dead(ending)
    },
    is_aside: console.is_aside,
    missed_count: @fleet.missed(index).size,
    has_news: screen.has_news,
    is_cut: screen.is_cut,
  }

  last_line = if console.showing is :prompt(text) { copy text } else { screen.unfinished_line() }
  View {
    name: console.name,
    standing,
    reply: @fleet.rules.mask(console.name, screen.news()),
    last_line: @fleet.rules.mask(console.name, last_line),
  }
}
