// The loop: report on the consoles, read a line, send it, and wait for their prompts.
import io
import printf
import sockets { SignalQueue }
import tasks
import ./command { Refusal, Verb }
import ./fleet { Clearance, Delivery, Fleet, Line, Reply }
import ./groups { Standing, View }
import ./ignore { Rule, Rules }
import ./input { Entry, Input, Prompt }
import ./keys
import ./pattern { Pattern, Sample }
import ./report { LineLimit }
import ./template { Template }
import ./terminals { Launch, PromptRule, Terminals }

part session/typing, session/waiting

const no_prompt = "not sent: there's no prompt to send it to"

pub data Settings {
  launches: List<Launch>,
  rule: PromptRule,
  timeout: Duration,
  is_strict: Bool,
  line_limit: LineLimit?,
}

// The prompt that the administrator was last shown, the consoles that were counted at it, and what
// each of them had really printed.
data Aim { prompt: Pattern, consoles: List<Size>, printed: List<Sample>, is_secret: Bool }

// The prompt that `:expect` gave. It's a secret if it may be a password, typed there by mistake.
data Expectation { prompt: Template, is_secret: Bool }

type Session {
  interrupts: read SignalQueue,
  settings: Settings,
  fleet: Fleet,
  terminals: Terminals,
  input: Input,
  aim: Aim? = none,
  // The consoles that are being handled individually, after `:only`.
  focus: List<Size>? = none,
  expected: Expectation? = none,
  // The members of each group in the last report.
  groups: List<List<Size>> = [],
  // With --strict, the consoles whose replies to the last shared line have yet to be compared.
  uncompared: List<Size> = [],
  has_quit: Bool = false,
}

// Returns whether every console had every line, and ended in step with the others.
pub fn run(settings: Settings, rules: Rules, interrupts: SignalQueue) -> Bool {
  claim if succeeds and result { last Session.is_in_step returned true }

  // However the session ends, the lines that are still owed are listed.
  claim report.unsent called

  var session = Session {
    interrupts,
    settings,
    fleet: Fleet.new(settings.launches.map(launch => launch.name), rules),
    terminals: Terminals.open(settings.launches, settings.rule),
    input: Input.new(),
  }

  is_finished = session.converse() catch e {
    session.close() catch _ {}  // The first failure is the one to report.
    fail e
  }

  session.close()
  is_finished and session.is_in_step()
}

// Hangs up, and lists the lines that are still owed. If the output is lost, they go with the
// errors.
fn Session.close(edit self) {
  @terminals.close()
  unsent = report.unsent(@fleet)
  if unsent.is_empty() { return }
  print_at_end(unsent) catch e {
    io.print_error(unsent.trim_end())
    fail e
  }
}

fn print_at_end(text: Str) {
  if tasks.is_canceled() { as_cleanup(() => io.write_stdout(text)) } else { io.write_stdout(text) }
}

// Returns false if it stopped before the end of the input.
fn Session.converse(edit self) -> Bool {
  // The session is judged by a look at the consoles that follows all waiting for the input.
  claim if succeeds and result {
    after Session.read_line returned _ { Session.refresh returned _ }
  }

  @wait_for(@names(@everyone()), @settings.timeout) catch Interrupted(_) {}
  @report()
  while not @has_quit and not (@input.is_terminal and @is_everyone_dead()) {
    is_done = @take_turn() catch Interrupted(_) {
      if not @recover() { return false }
      io.write_stdout("\n")
      @report()
      continue
    }

    if not is_done and not @recover() { return false }
  }

  @take_last_look() catch Interrupted(_) { return false }
  true
}

// A console may have died, or asked something else, since the last report.
fn Session.take_last_look(edit self) {
  @refresh(@everyone())
  if @terminals.has_news() { @report() } else { _ = @fleet.regroup() }
}

// After a line has gone wrong, those that follow it can't be trusted. So a script has to stop, and
// a person has to type them again. Returns whether to go on.
fn Session.recover(edit self) -> Bool {
  if not @input.is_terminal or tasks.is_canceled() { return false }
  dropped = @input.drop_typed_ahead()
  if dropped > 0 {
    io.print_error("typeonce: dropped {dropped.with_noun("line", "lines")} typed ahead")
  }

  true
}

fn Session.is_in_step(self) -> Bool {
  // The program never reports success while a console is owed a line.
  claim if result {
    every console in @fleet.consoles { console.next == @fleet.lines.size }
  }

  @fleet.consoles.all(console => match console.showing {
    :prompt(_) => not console.is_aside
    :no_prompt => false
    :dead(ending) => ending == :exited(0) and console.next == @fleet.lines.size
  })
}

// Reads a line and carries it out. Returns false if it was refused.
fn Session.take_turn(edit self) -> Bool {
  entry = @read_line() else {
    @has_quit = true
    return true
  }

  @obey(entry) catch Refusal(refusal) {
    io.print_error("typeonce: {refusal.message}")
    return false
  }

  true
}

fn Session.obey(edit self, entry: Entry) {
  claim before Session.change_rules(_, _) { last command.parse(_) returned :rule(_) }

  if @input.is_terminal and entry.bytes.size >= fleet.max_line_bytes {
    fail Refusal { message: "not sent: the line is so long that your terminal may have cut it" }
  }

  match command.parse(entry.bytes) {
    :line(text) => @send(text, entry)
    :command(verb, operands) => {
      chosen = command.resolve(operands, @names(@everyone()), @groups, is_secret: @hides(entry))
      @run_command(verb, chosen, entry.last_report)
    }
    :expectation(prompt) => @expected = prompt.map(text => @expectation(text, entry))
    :rule(rule) => @change_rules(rule)
  }
}

// Adds the rule, or ends them all if there's none.
fn Session.change_rules(edit self, rule: Rule?) {
  // It sends no line, gives up none, and puts no console back in step.
  claim Terminals.send never called and Fleet.skip never called and Fleet.rejoin never called

  if rule is some(added) {
    @fleet.set_rules(Rules { all: @fleet.rules.all + [added] })
  } else {
    @fleet.set_rules(Rules {})
    @terminals.end_masking()
  }

  @refresh(@everyone())
  @report()
}

// A script's `:expect` is no password, and nor is a prompt that's known to have been displayed.
fn Session.expectation(self, prompt: Template, entry: Entry) -> Expectation {
  text = prompt.text()
  is_known = @aim?.prompt.text() == text or @fleet.lines.any(line => line.prompt.text() == text)
  Expectation { prompt, is_secret: @input.is_terminal and @hides(entry) and not is_known }
}

fn Session.run_command(edit self, verb: Verb, chosen: [Size], last_report: Size) {
  claim before Session.catch_up(_, named, _) { verb is :catchup and named == chosen }
  claim before Fleet.skip(_, index) { verb is :skip and chosen.has(index) }
  claim Fleet.skip.calls.size <= chosen.size
  claim before Terminals.interrupt(_, _) { verb is :interrupt }

  match verb {
    :status => {}
    :hold => for index in chosen { @fleet.set_aside(index) }
    :only => {
      for index in chosen { @fleet.set_aside(index) }
      @focus = copy chosen
    }
    :back => @focus = none
    :skip => @skip(chosen)
    :wait => @wait_for(@names(@everyone()), @settings.timeout)
    :accept => for name in @names(chosen) { @terminals.accept(name) }
    :interrupt => {
      for name in @names(chosen) { @terminals.interrupt(name) }
      @wait_for(@names(chosen), @settings.timeout)
    }
    :catchup => return @catch_up(chosen, last_report)
    :show => return @show(chosen)
    :help => return io.write_stdout(command.help())
    :quit => {
      @has_quit = true
      return
    }
  }

  @refresh(@everyone())
  @report()
}

// Whether `line` is what was typed, for the prompt that's displayed, and this console was counted
// there. At a terminal, it also has to have been begun at that prompt.
spec fn Session.is_meant(self, text: Pattern, entry: Entry, line: Line, index: Size) -> Bool {
  @aim is some(aim)
    and aim.consoles.has(index)
    and line.text == text
    and line.prompt == aim.prompt
    and (not @input.is_terminal or @was_begun_for(entry, line.prompt, @fleet.consoles[index].name))
}

spec fn Session.was_begun_for(self, entry: Entry, prompt: Pattern, name: Str) -> Bool {
  entry.prompt is some(begun)
    and (begun.text == prompt
      or (@fleet.rules.all.size > 0
        and prompt.reads_as(name, @fleet.rules.mask(name, begun.text.fill(name)))))
}

// Whether the line was begun at this prompt, or at one that newer rules make the same.
fn Session.was_begun_at(self, entry: Entry, aim: Aim) -> Bool {
  begun = entry.prompt?.text else return false
  begun == aim.prompt or aim.consoles.all(index => {
    name = @fleet.consoles[index].name
    displayed = begun.fill(name)
    masked = @fleet.rules.mask(name, displayed)
    masked != displayed and masked == aim.prompt.fill(name)
  })
}

// Whether this console, if it could take the line, printed the prompt that `:expect` gave, if any.
spec fn Session.is_expected(self, seen: Fleet, line: Line, index: Size) -> Bool {
  console = seen.consoles[index]
  if @expected is some(expected) and console.shows(line.prompt, seen.rules) {
    console.prompt() is some(printed) and expected.prompt.matches(printed)
  }
}

fn Session.send(edit self, text: Pattern, entry: Entry) {
  // A line, shared or private, is offered only to consoles that it's meant for, after a fresh look.
  claim before Fleet.broadcast(_, line, among) {
    old @focus is none and every index in among {
      (old self).is_meant(text, entry, line, index) and is_fresh(index)
    }
  }

  // Nothing that depends on the length of a reply comes between that look and the line.
  claim before Session.deliver(_, _) { is_undelayed() }

  // No console that was counted is left out of a shared line.
  claim before Fleet.broadcast(_, _, among) { old @aim is some(aim) and among == aim.consoles }

  // A private line is for all the consoles of `:only`.
  claim before Fleet.send_private(_, line, among, audience) {
    old @focus == audience and every index in among {
      (old self).is_meant(text, entry, line, index) and is_fresh(index)
    }
  }

  // Under `:expect`, a line is offered only for that prompt.
  claim before Fleet.broadcast(seen, line, among) {
    every index in among { (old self).is_expected(seen, line, index) }
  }

  claim before Fleet.send_private(seen, line, among, _) {
    every index in among { (old self).is_expected(seen, line, index) }
  }

  // A shared line that was begun or ended at a password prompt is kept as a secret.
  claim before Fleet.broadcast(_, line, _) {
    line.is_secret == (entry.prompt?.is_secret == true or (old @aim)?.is_secret == true)
  }

  aim = @aim else fail Refusal { message: no_prompt }
  @check_expected(aim.prompt, aim.printed)

  // A script sees no prompts, so its lines are otherwise for the one that the consoles agree on.
  if @input.is_terminal and not @was_begun_at(entry, aim) {
    fail Refusal { message: "not sent: it was typed before the prompt \"{aim.prompt}\" appeared" }
  }

  if not @fleet.consoles.all(console => fleet.is_one_line(text.fill(console.name))) {
    limit = fleet.max_line_bytes
    fail Refusal { message: "not sent: the line has a control character or is over {limit} bytes" }
  }

  is_secret = @hides(entry)

  // A console may have moved on while the line was being typed.
  @refresh(aim.consoles)

  // That may have changed just a number that's ignored, which still matters to `:expect`.
  staying = aim.consoles.filter(index => @fleet.consoles[index].shows(aim.prompt, @fleet.rules))
  @check_expected(aim.prompt, @fleet.prompts(staying))

  takers = staying.filter(index => not @fleet.consoles[index].is_aside)
  printed = @fleet.prompts(takers)
  line = Line { text, prompt: aim.prompt, printed, is_secret }
  deliveries = @address(line, aim.consoles)
  if deliveries.is_empty() {
    deliveries.drop_empty()
    @report()
    if not staying.is_empty() { fail Refusal { message: no_prompt } }
    fail Refusal { message: "not sent: it was typed for \"{aim.prompt}\", which has gone" }
  }

  if @focus is none and @settings.is_strict { @uncompared = @in_step() }
  answered = @deliver(deliveries)

  // The line is on its way, so there's now time for the replies that catching up will need.
  live_count = @fleet.consoles.count(console => console.showing is not :dead(_))
  if @focus is none and answered.size < live_count { @fleet.keep_replies(answered) }
  @wait_after(answered)
  @report()
}

// Refuses a line unless `:expect` allows each of these, which are displayed as `prompt`.
fn Session.check_expected(self, prompt: Pattern, printed: [Sample]) {
  expected = @expected else return
  if printed.all(each => expected.prompt.matches(each)) { return }
  wanted = if expected.is_secret { report.hidden } else { expected.prompt.text() }
  fail Refusal { message: "not sent: it's for \"{wanted}\", and the prompt is \"{prompt}\"" }
}

fn Session.address(edit self, line: Line, among: [Size]) -> List<Delivery> {
  proved require @fleet.are_takers_prompts(line, among)

  offers = if @focus is some(focus) {
    @fleet.send_private(line, among, focus) else []
  } else {
    @fleet.broadcast(line, among) else []
  }

  var deliveries = List<Delivery>()
  for offer in take offers { add_offer(edit deliveries, offer) }
  deliveries
}

fn add_offer(edit deliveries: List<Delivery>, take offer: Delivery?) {
  if take offer is some(delivery) { deliveries.push(delivery) }
}

// Types the lines, and returns the replies that they follow.
fn Session.deliver(edit self, take deliveries: List<Delivery>) -> List<Sample> {
  // The lines aren't left in a queue while the caller goes on to slower work.
  claim Terminals.screen never called
  claim after Terminals.send returned _ { Terminals.poll called }

  var answered = List<Sample>()
  for delivery in take deliveries { answered.push(@terminals.send(delivery)) }
  @terminals.flush()
  answered
}

// Waits for the next prompts of the consoles whose replies these were.
fn Session.wait_after(edit self, take answered: List<Sample>) {
  names: List<Text> = answered.map(reply => reply.name)
  @wait_for(names, @settings.timeout)
}

// The consoles that are furthest behind go first, so that they all come to take a line together.
// `last_report` is the last one before the command was given.
fn Session.catch_up(edit self, chosen: [Size], last_report: Size) {
  // Each missed line follows a fresh look at its console.
  claim before Fleet.catch_up(_, cleared, _) { is_fresh(cleared.index) }
  claim before Session.deliver(_, _) {
    is_undelayed() and after Fleet.clear returned _ { Session.observe returned _ }
  }

  // If consoles were named, here or by `:only`, no other is caught up or put back in step.
  claim before Fleet.catch_up(_, cleared, _) { (old self).is_target(chosen, cleared.index) }
  claim before Fleet.rejoin(_, among) {
    every index in among { (old self).is_target(chosen, index) }
  }

  aside = @fleet.select(console => console.is_aside)
  targets: List<Size> = if chosen.is_empty() { @focus else aside } else { chosen }
  @focus = none

  // --strict doesn't judge the replies that catching up brings.
  @uncompared = @uncompared.filter(index => not aside.has(index))
  @refresh(targets)
  if @next_to_catch_up(targets, last_report).is_empty() {
    @fleet.rejoin(targets)
    @report_stops(targets, last_report)
  }

  loop {
    clearances = @next_to_catch_up(targets, last_report)
    round: List<Size> = clearances.map(cleared => cleared.index)
    first = round.first() else break

    // The rest of a slow reply would otherwise be grouped with the reply to the next line.
    if round.any(index => @has_late_lines(index)) { @report_stops(targets, last_report) }
    line = @fleet.missed(first)[0]
    prompt = line.prompt_under(@fleet.rules)
    io.write_stdout("[catch up {@names(round).join(" ")}] {prompt} {report.line_text(line)}\n")

    // That write may have been slow, and so may comparing the replies.
    @refresh(round)
    var deliveries = List<Delivery>()
    for cleared in clearances {
      edition = @terminals.edition(@name(cleared.index))
      add_offer(edit deliveries, @fleet.catch_up(cleared, edition))
    }

    @wait_after(@deliver(deliveries))
    @fleet.rejoin(targets)
    @report_stops(targets, last_report)
    @refresh(round)
  }

  // A reply may have come since the last report.
  if not @unseen_stops(targets, last_report).is_empty() { @report_stops(targets, last_report) }
  for index in targets {
    console = @fleet.consoles[index]
    if console.is_aside and console.showing is not :dead(_) {
      io.write_stdout("{console.name} is still set aside: {@why_not_caught_up(index)}.\n")
    }
  }
}

fn Session.has_late_lines(self, index: Size) -> Bool {
  name = @name(index)
  @terminals.has_finished_late(name) and not @terminals.screen(name).news().is_empty()
}

fn Session.why_not_caught_up(self, index: Size) -> Text {
  line = @fleet.missed(index).first() else return "it isn't at the others' prompt"
  if not @fleet.is_at_missed_prompt(index) {
    return "its next line is {@describe(line)}. Use :only to get it there, or :skip"
  }

  typed = report.line_text(line)
  "its reply differs from those that \"{typed}\" was typed for. Use :catchup to go on, or :only"
}

fn Session.describe(self, line: Line) -> Text { report.describe_line(line, @fleet.rules) }

fn Session.clear(edit self, index: Size, last_report: Size) -> Clearance? {
  screen = @terminals.screen(@name(index))
  was_shown = @was_shown(index, last_report)
  @fleet.clear(index, Reply { text: screen.last_reply(), edition: screen.edition, was_shown })
}

fn Session.was_shown(self, index: Size, last_report: Size) -> Bool {
  console = @fleet.consoles[index]
  :prompt(text) = console.showing else return false
  seen = @terminals.screen(console.name).shown_with(last_report) else return false
  @fleet.rules.mask(console.name, seen) == @fleet.rules.mask(console.name, text)
}

// The consoles that are stopped by a reply which no report has yet shown whole, with its prompt.
fn Session.unseen_stops(edit self, targets: [Size], last_report: Size) -> List<Size> {
  targets.filter(index => {
    @fleet.is_at_missed_prompt(index)
      and not @was_shown(index, @input.last_report)
      and @clear(index, last_report) is none
  })
}

// Reports, with all of each such reply, even if some of it came while its console was silent.
fn Session.report_stops(edit self, targets: [Size], last_report: Size) {
  stopped = @unseen_stops(targets, last_report)
  for name in @names(stopped) { @terminals.repeat_reply(name) }
  @report(in_full: stopped)
}

spec fn Session.is_target(self, chosen: [Size], index: Size) -> Bool {
  if chosen.size > 0 {
    chosen.has(index)
  } else {
    if @focus is some(focus) { focus.has(index) }
  }
}

fn Session.next_to_catch_up(edit self, targets: [Size], last_report: Size) -> List<Clearance> {
  claim every cleared in result { targets.has(cleared.index) }

  able = targets.filter_map(index => @clear(index, last_report))
  oldest = able.map(cleared => @fleet.consoles[cleared.index].next).min()
  able.filter(cleared => @fleet.consoles[cleared.index].next == oldest)
}

fn Session.skip(edit self, chosen: [Size]) {
  if chosen.first_where(index => @fleet.missed(index).is_empty()) is some(index) {
    fail Refusal { message: "nothing skipped: {@name(index)} hasn't missed a line" }
  }

  for index in chosen {
    line = @fleet.skip(index) else panic("each has missed a line")
    io.write_stdout("{@name(index)} won't get {@describe(line)}.\n")
  }
}

fn Session.show(self, chosen: [Size]) {
  for index in chosen {
    screen = @terminals.screen(@name(index))
    io.write_stdout("{@name(index)}:\n{report.quote(screen.reply + screen.unfinished_line())}")
    for line in @fleet.missed(index) { io.write_stdout("  missed {@describe(line)}\n") }
  }
}

fn Session.name(self, index: Size) -> Text { @fleet.consoles[index].name }

fn Session.names(self, consoles: [Size]) -> List<Text> { consoles.map(index => @name(index)) }

fn Session.everyone(self) -> List<Size> { @fleet.select(_ => true) }

fn Session.in_step(self) -> List<Size> { @fleet.select(console => not console.is_aside) }

// Shows the groups, and takes aim for the next line. --lines doesn't cut the replies of `in_full`.
fn Session.report(edit self, in_full: [Size] = []) {
  @aim = @take_aim()
  @repeat_late_replies()
  views = @everyone().map(index => @view(index))
  sorted = groups.group(views)
  @groups = sorted.map(group => copy group.members)
  rendered = report.render(views, sorted, @settings.line_limit, in_full)
  @input.note_report()
  for index, view in views { @mark_reported(index, view, rendered.shortened.has(index)) }
  io.write_stdout(rendered.text)
  if @aim is none and not @is_everyone_dead() { io.write_stdout("{@advice()}\n") }
}

// Once a slow reply has finished, all the replies to that line are grouped and given whole, so that
// it doesn't matter where they paused.
fn Session.repeat_late_replies(edit self) {
  late = @fleet.consoles.filter(console => @terminals.has_finished_late(console.name))
  for console in @fleet.consoles {
    if late.any(other => other.last_line == console.last_line) {
      @terminals.repeat_reply(console.name)
    }
  }
}

fn Session.mark_reported(edit self, index: Size, view: View, is_shortened: Bool) {
  // A prompt that has changed only by an ignored number was shown as early as the one before it.
  is_known = @was_shown(index, @input.last_report)
  prompt = if is_known { none } else { @fleet.consoles[index].prompt() }

  // A reply that has been shown stays so, however it's cut or masked when it's repeated.
  @terminals.mark_reported(
    view.name,
    @input.last_report,
    prompt?.text,
    is_shortened and not is_known,
  )
  if view.reply.has(pattern.number_mark) and not is_known { @terminals.mark_masked(view.name) }
}

fn Session.is_everyone_dead(self) -> Bool {
  @fleet.consoles.all(console => console.showing is :dead(_))
}

// What to do when there's no prompt to type for.
fn Session.advice(self) -> Str {
  audience = @focus else @in_step()
  if @focus is not none and audience.any(index => @fleet.consoles[index].showing is :prompt(_)) {
    "The consoles of :only aren't all at one prompt. Use :wait, or :only with fewer."
  } else if audience.any(index => @fleet.consoles[index].showing is :no_prompt) {
    "Too many consoles are silent to go on. Use :wait, :accept, :interrupt or :hold."
  } else if @focus is not none {
    "These consoles are dead. Use :back."
  } else {
    "No console is in step. Use :catchup or :only."
  }
}

fn Session.take_aim(edit self) -> Aim? {
  agreed = @fleet.regroup()
  if agreed is not none { @hold_unlike_replies() }
  if @focus is some(focus) {
    prompt = try @fleet.commonest_prompt(focus)
    live = focus.filter(index => @fleet.consoles[index].showing is not :dead(_))
    if not live.all(index => @fleet.consoles[index].shows(prompt, @fleet.rules)) { return none }
    return @aim_at(prompt, live)
  }

  prompt = try agreed
  @aim_at(prompt, @fleet.select(console => console.is_ready_for(prompt, @fleet.rules)))
}

// A silent console is held too, since its reply can't be compared yet.
fn Session.hold_unlike_replies(edit self) {
  in_step = @uncompared.filter(index => {
    console = @fleet.consoles[index]
    not console.is_aside and console.showing is not :dead(_)
  })

  @uncompared.clear()
  answered = in_step.filter(index => @fleet.consoles[index].showing is :prompt(_))
  replies = @names(answered).map(name => {
    Sample { name, text: @fleet.rules.mask(name, @terminals.screen(name).reply) }
  })

  ranked = pattern.ranked(replies)
  for index in in_step {
    is_alike = answered.find(index) is some(at) and ranked[0].matches(replies[at])
    if not is_alike { @fleet.set_aside(index) }
  }
}

fn Session.aim_at(self, prompt: Pattern, consoles: [Size]) -> Aim {
  is_secret = @names(consoles).any(name => @terminals.wants_secret(name))
  Aim { prompt, consoles, printed: @fleet.prompts(consoles), is_secret }
}

fn Session.view(self, index: Size) -> View {
  console = @fleet.consoles[index]
  screen = @terminals.screen(console.name)
  standing = Standing {
    activity: match console.showing {
      :prompt(_) => :asking
      :no_prompt => :silent
      :dead(ending) => :dead(ending)
    },
    is_aside: console.is_aside,
    missed_count: @fleet.missed(index).size,
    has_news: screen.has_news,
    is_cut: screen.is_cut,
  }

  last_line = if console.showing is :prompt(text) { copy text } else { screen.unfinished_line() }
  View {
    name: console.name,
    standing,
    reply: @fleet.rules.mask(console.name, screen.news()),
    last_line: @fleet.rules.mask(console.name, last_line),
  }
}
