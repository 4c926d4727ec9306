// Sends a typed line, shared or private, or refuses it.
part of session

const no_prompt = "not sent: there's no prompt to send it to"

fn Session.send(edit self, text: Pattern, entry: Entry) {
  // A line, shared or private, is offered only to consoles that it's meant for, after a fresh look.
  claim before Fleet.broadcast(_, line, among) {
    old @focus is none and every index in among {
      (old self).is_meant(text, entry, line, index) and is_fresh(index)
    }
  }

  // Nothing that depends on the length of a reply comes between that look and the line.
  claim before Session.deliver(_, _) { is_undelayed() }

  // No console that was counted is left out of a shared line.
  claim before Fleet.broadcast(_, _, among) { old @aim is some(aim) and among == aim.consoles }

  // A private line is for all the consoles of `:only`.
  claim before Fleet.send_private(_, line, among, audience) {
    old @focus == audience and every index in among {
      (old self).is_meant(text, entry, line, index) and is_fresh(index)
    }
  }

  // Under `:expect`, a line is offered only for that prompt.
  claim before Fleet.broadcast(seen, line, among) {
    every index in among { (old self).is_expected(seen, line, index) }
  }

  claim before Fleet.send_private(seen, line, among, _) {
    every index in among { (old self).is_expected(seen, line, index) }
  }

  // A shared line that was begun or ended at a password prompt is kept as a secret.
  claim before Fleet.broadcast(_, line, _) {
    line.is_secret == (entry.prompt?.is_secret == true or (old @aim)?.is_secret == true)
  }

  aim = @aim else fail Refusal { message: no_prompt }
  @check_typed(text, entry, aim)
  is_secret = @hides(entry)

  // A console may have moved on while the line was being typed.
  @refresh(aim.consoles)

  // That may have changed just a number that's ignored, which still matters to `:expect`.
  staying = aim.consoles.filter(index => @fleet.consoles[index].shows(aim.prompt, @fleet.rules))
  @check_expected(aim.prompt, @fleet.prompts(staying))

  takers = staying.filter(index => not @fleet.consoles[index].is_aside)
  line = Line { text, prompt: aim.prompt, printed: @fleet.prompts(takers), is_secret }
  is_sent = if @focus is some(focus) {
    @send_private(line, aim.consoles, focus)
  } else {
    @send_shared(line, aim.consoles)
  }

  @regroup_and_report()
  if not is_sent { fail refusal_after_look(aim.prompt, staying) }
}

// Returns whether the line was sent.
fn Session.send_shared(edit self, line: Line, among: [Size]) -> Bool {
  proved require @fleet.are_takers_prompts(line, among)

  // What's kept for catching up is what the consoles handed over as they got this line.
  claim before Fleet.keep_replies(_, replies) {
    Fleet.broadcast.calls.size == 1 and last Session.deliver returned handed and handed == replies
  }

  offers = @fleet.broadcast(line, among) else return false
  if @settings.is_strict { @uncompared = @in_step() }
  answered = @deliver(deliveries_in(offers))

  // The line is on its way, so there's now time for the replies that catching up will need.
  live_count = @fleet.consoles.count(console => console.showing is not :dead(_))
  if answered.size < live_count { @fleet.keep_replies(answered) }
  @wait_after(answered)
  true
}

// Returns whether the line was sent.
fn Session.send_private(edit self, line: Line, among: [Size], audience: [Size]) -> Bool {
  if audience.all(index => @fleet.consoles[index].showing is :dead(_)) { return false }
  offers = @fleet.send_private(line, among, audience) else return false
  @wait_after(@deliver(deliveries_in(offers)))
  true
}

// Refuses a line for what's known before the consoles are looked at again.
fn Session.check_typed(self, text: Pattern, entry: Entry, aim: Aim) {
  @check_expected(aim.prompt, aim.printed)

  // A script sees no prompts, so its lines are otherwise for the one that the consoles agree on.
  if @input.is_terminal and not @was_begun_at(entry, aim) {
    fail Refusal { message: "not sent: it was typed before the prompt \"{aim.prompt}\" appeared" }
  }

  if not @fleet.consoles.all(console => fleet.is_one_line(text.fill(console.name))) {
    limit = fleet.max_line_bytes
    fail Refusal { message: "not sent: the line has a control character or is over {limit} bytes" }
  }
}

// Why the fleet turned a line down, when these consoles still showed its prompt.
fn refusal_after_look(prompt: Pattern, staying: [Size]) -> Refusal {
  if not staying.is_empty() { return Refusal { message: no_prompt } }
  Refusal { message: "not sent: it was typed for \"{prompt}\", which has gone" }
}

// Refuses a line unless `:expect` allows each of these, which are displayed as `prompt`.
fn Session.check_expected(self, prompt: Pattern, printed: [Sample]) {
  expected = @expected else return
  if printed.all(each => expected.prompt.matches(each)) { return }
  wanted = if expected.is_secret { report.hidden } else { expected.prompt.text() }
  fail Refusal { message: "not sent: it's for \"{wanted}\", and the prompt is \"{prompt}\"" }
}

// Whether the line was begun at this prompt, or at one that newer rules make the same.
fn Session.was_begun_at(self, entry: Entry, aim: Aim) -> Bool {
  begun = entry.prompt?.text else return false
  begun == aim.prompt or aim.consoles.all(index => {
    name = @fleet.consoles[index].name
    displayed = begun.fill(name)
    masked = @fleet.rules.mask(name, displayed)
    masked != displayed and masked == aim.prompt.fill(name)
  })
}

fn deliveries_in(take offers: List<Delivery?>) -> List<Delivery> {
  var deliveries = List<Delivery>()
  for offer in take offers { add_offer(edit deliveries, offer) }
  deliveries
}

fn add_offer(edit deliveries: List<Delivery>, take offer: Delivery?) {
  if take offer is some(delivery) { deliveries.push(delivery) }
}

// Types the lines, and returns the replies that they follow.
fn Session.deliver(edit self, take deliveries: List<Delivery>) -> List<Sample> {
  // The lines aren't left in a queue while the caller goes on to slower work.
  claim Terminals.screen never called
  claim after Terminals.send returned _ { Terminals.poll called }

  claim every reply in result {
    any Terminals.send returned handed { handed == reply }
  }

  var answered = List<Sample>()
  for delivery in take deliveries { answered.push(@terminals.send(delivery)) }
  @terminals.flush()
  for reply in answered { @shown.note_line_sent(reply.name) }
  answered
}

// Waits for the next prompts of the consoles whose replies these were.
fn Session.wait_after(edit self, take answered: List<Sample>) {
  names: List<Text> = answered.map(reply => reply.name)
  @wait_for(names, @settings.timeout)
}

// Whether `line` is what was typed, for the prompt that's displayed, and this console was counted
// there. At a terminal, it also has to have been begun at that prompt.
spec fn Session.is_meant(self, text: Pattern, entry: Entry, line: Line, index: Size) -> Bool {
  @aim is some(aim)
    and aim.consoles.has(index)
    and line.text == text
    and line.prompt == aim.prompt
    and (not @input.is_terminal or @was_begun_for(entry, line.prompt, @fleet.consoles[index].name))
}

spec fn Session.was_begun_for(self, entry: Entry, prompt: Pattern, name: Str) -> Bool {
  entry.prompt is some(begun)
    and (begun.text == prompt
      or (@fleet.rules.all.size > 0
        and prompt.reads_as(name, @fleet.rules.mask(name, begun.text.fill(name)))))
}

// Whether this console, if it could take the line, printed the prompt that `:expect` gave, if any.
spec fn Session.is_expected(self, seen: Fleet, line: Line, index: Size) -> Bool {
  console = seen.consoles[index]
  if @expected is some(expected) and console.shows(line.prompt, seen.rules) {
    console.prompt() is some(printed) and expected.prompt.matches(printed)
  }
}
