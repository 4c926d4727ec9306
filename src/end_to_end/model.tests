// A plain model of the whole program, which shares none of its logic. It writes a script, and works
// out what each console should receive and what each report should say. Each console goes through
// a list of states, moving on by one for each line or Ctrl-C that it's sent, and then stays at its
// usual prompt.
import exec { ScriptStep }
import ../pattern
import ./admin { stop_message }
import ./consoles { State }

// A slow console outlasts one wait that times out, and shows its usual prompt during the next.
pub const model_timeout = 1h
const nap = 90m

type Who = Int where 0 <= it < 3

pub type Step =
  | share
  | share_twice
  | hold(Who)
  | alone(Who)
  | without(Who)
  | skip(Who)
  | catch_up(Who)
  | catch_up_all
  | wait
  | accept(Who)
  | interrupt(Who)

// What's done about `:expect` before a step.
pub type Expecting = as_before | prompt_of(Who) | nothing

// What's done about `:ignore` before a step.
pub type Ruling = as_before | counter | time | end

// The rules in force. The counter in a prompt, and the time in a reply, are each 1 or 2.
pub data Ignoring { counter: Bool = false, time: Bool = false }

fn Ignoring.blur(self, printed: Str) -> Text {
  var text = copy printed
  for number in [1, 2] {
    if @counter { text = text.replace("[{number}]", `[{n}]`) }
    if @time { text = text.replace("{number} ms", `{n} ms`) }
  }

  text
}

// A missed line, and the prompts and last replies of the consoles that got it when it was typed.
pub data Owed { text: Text, prompts: List<Text>, replies: List<Text> }

pub type Number = Int where 1 <= it <= 2
pub data Numbers { counter: Number, time: Number }

pub data Pretend {
  name: Text,
  states: List<State>,
  // What it prints with each state, if it has any numbers.
  numbers: List<Numbers> = [],
  ignoring: Ignoring = Ignoring {},
  // Under --lines 1 it prints each reply twice, so that none fits, whole or as differences.
  is_limited: Bool = false,
  // The keys of each line, and of each Ctrl-C.
  received: List<Text> = [],
  owed: List<Owed> = [],
  reply: Text = "",
  last_printed: Text = "",
  is_asking: Bool = false,
  is_aside: Bool = false,
  // With --strict, whether its reply to a shared line has yet to be compared.
  is_on_trial: Bool = false,
  // Whether its reply and prompt had been reported before the `:catchup` that's under way.
  is_read: Bool = false,
  reported_size: Size = 0,
  // Whether a report ignored a number in its reply.
  is_blurred: Bool = false,
  // Whether the rules have ended since then, or a report cut its reply.
  is_unseen: Bool = false,
  // The first word of the last line that it was sent, which no other line has.
  last_sent_word: Text = "",
  // Whether the last report called it silent, with no line since.
  is_slow: Bool = false,
  // Whether a report has given its prompt, with nothing printed since.
  is_reported: Bool = false,
}

pub fn Pretend.state(self) -> State { @states.get(@received.size) else :usual }
fn Pretend.is_dead(self) -> Bool { @state().exit_code is not none }
fn Pretend.is_silent(self) -> Bool { not @is_asking and not @is_dead() }
fn Pretend.is_napping(self) -> Bool { @state() is :slow and not @is_asking }
fn Pretend.prompt(self) -> Text { @ignoring.blur(@last_printed) }
fn Pretend.answer(self) -> Text { @ignoring.blur(@reply) }
fn Pretend.asks(self, prompt: Str) -> Bool { @is_asking and @prompt() == prompt }

fn Pretend.is_at_missed_prompt(self) -> Bool {
  @owed.first() is some(line) and line.prompts.any(prompt => @asks(@ignoring.blur(prompt)))
}

fn Pretend.can_catch_up(self) -> Bool {
  @is_at_missed_prompt()
    and (@is_read or @owed[0].replies.any(reply => @ignoring.blur(reply) == @answer()))
}

// Its reply and its last line, once it has been sent this many things.
fn Pretend.output(self, at: Int) -> (Text, Text) {
  state = @states.get(at) else :usual
  times = if @is_limited { 2 } else { 1 }
  numbers = @numbers.get(at) else return (state.reply.repeat(times), state.last_printed)
  counter = if state.exit_code is none { "[{numbers.counter}] " } else { "" }
  ("{state.reply}{numbers.time} ms\n".repeat(times), "{counter}{state.last_printed}")
}

fn Pretend.forget_reports(edit self) {
  @reported_size = 0
  @is_blurred = false
  @is_unseen = false
}

pub fn Pretend.print(edit self) {
  state = @state()
  (reply, last_printed) = @output(@received.size)
  @reply.add(reply)
  @last_printed = last_printed
  @is_reported = false
  @is_asking = state is :usual | :question | :other | :unlike | :warning
}

fn Pretend.take_line(edit self, text: Str) {
  @received.push("{text}\r")
  @last_sent_word = text.cut(' ').0
  @is_slow = false
  @reply = ""
  @is_read = false
  @forget_reports()
  @print()
}

fn Pretend.take_ctrl_c(edit self) {
  @received.push("\u{3}")
  @reply.add("{@last_printed}\n")
  @print()
}

fn Pretend.wake(edit self) {
  @reply.add("{@last_printed}\n")
  @last_printed = State.usual.last_printed
  @is_asking = true
}

fn Pretend.set_aside(edit self) {
  @is_aside = true
  @is_on_trial = false
}

// What the heading of its group says.
fn Pretend.status(self) -> Text {
  aside = if @is_aside and not @is_dead() { "set aside, " } else { "" }
  behind = if @owed.is_empty() { "" } else { ", {@owed.size.with_noun("line", "lines")} behind" }
  activity = if @state().exit_code is some(code) {
    "dead, exit code {code}"
  } else {
    "{if @is_asking { "at" } else { "silent after" }} \"{@prompt()}\""
  }

  "{aside}{activity}{behind}".replace("NAME", pattern.hole)
}

pub fn Pretend.script(self) -> List<ScriptStep> {
  var steps = List<ScriptStep>()
  for at in 0..=@received.size {
    state = @states.get(at) else :usual
    (reply, last_printed) = @output(at)
    steps.push(:stdout("{reply}{last_printed}".replace("NAME", @name)))
    if state is :slow { steps.append([:sleep(nap), :stdout("\n{@name}>")]) }
    if @received.get(at) is some(keys) { steps.push(:read_until(keys.last_bytes(1))) }
  }

  if not @is_dead() { steps.push(:read_to_end) }
  steps
}

pub const max_steps = 20
pub const everyone: List<Int> = [0, 1, 2]

pub data Model {
  consoles: List<Pretend>,
  is_strict: Bool,
  agreed: Text? = none,
  agreed_as: List<Text> = [],
  can_share: Bool = false,
  input: Text = "",
  // For each report, each console's name and status.
  reports: List<List<(Text, Text)>> = [],
  // What's said each time that catching up stops at a reply.
  stops: List<Text> = [],
  expected: Text? = none,
  // The refusal that has ended the script.
  refusal: Text? = none,
}

fn Model.votes(self, prompt: Str) -> Int {
  @consoles.count(each => not each.is_aside and each.asks(prompt))
}

// Returns whether there's a prompt to type for.
fn Model.regroup(edit self) -> Bool {
  prompts = @consoles.filter(each => each.is_asking).map(each => each.prompt())
  winner = prompts.min_by(prompt => {
    (-@votes(prompt), @agreed != prompt, -prompts.count(each => each == prompt))
  }) else return false

  silent_count = @consoles.count(each => not each.is_aside and each.is_silent())
  if @votes(winner) == 0 or @votes(winner) < silent_count { return false }

  @agreed = winner
  for edit each in @consoles {
    if each.is_asking and not each.asks(winner) { each.set_aside() }
  }

  in_step = @consoles.filter(each => each.is_asking and not each.is_aside)
  @agreed_as = in_step.map(each => copy each.last_printed)
  true
}

fn Model.compare_replies(edit self) {
  replies = @consoles.filter(each => each.is_on_trial and each.is_asking).map(each => each.answer())
  commonest = replies.min_by(reply => -replies.count(each => each == reply))
  for edit each in @consoles {
    is_unlike = each.is_silent() or (each.is_asking and commonest != each.answer())
    if each.is_on_trial and is_unlike { each.set_aside() }
    each.is_on_trial = false
  }
}

pub fn Model.report(edit self, in_full: [Int] = []) {
  @can_share = @regroup()
  if @can_share { @compare_replies() }
  @reports.push(@consoles.map(each => (copy each.name, each.status())))
  finished = @consoles.filter(each => each.is_slow and not each.is_silent())
  for who, edit each in @consoles {
    // A slow reply is given from its start. If it has been shown already, it stays so.
    is_shown = each.is_reported and not each.is_unseen
    if not is_shown and finished.any(other => other.last_sent_word == each.last_sent_word) {
      each.forget_reports()
    }

    each.is_slow = each.is_silent()
    each.is_reported = each.is_asking
    news = copy each.reply[each.reported_size..]
    if each.ignoring.blur(news) != news { each.is_blurred = true }
    if each.is_limited and news.count("\n") > 1 and not in_full.has(who) { each.is_unseen = true }
    each.reported_size = each.reply.size
  }
}

// A report gives all of a reply that stops one of these, if it no longer counts as shown.
fn Model.report_stops(edit self, targets: [Int]) {
  stopped = targets.filter(who => {
    @consoles[who].is_at_missed_prompt() and not @consoles[who].can_catch_up()
  })

  for who in stopped {
    if @consoles[who].is_unseen { @consoles[who].forget_reports() }
  }

  @report(in_full: stopped)
}

// Waits for consoles that have just been sent something. If one stays silent, earlier naps end.
fn Model.wait_for(edit self, busy: [Int]) {
  if not busy.any(who => @consoles[who].is_silent()) { return }
  for who, edit each in @consoles {
    if each.is_napping() and not busy.has(who) { each.wake() }
  }
}

// Returns whether `:expect` refuses a line at this prompt.
fn Model.refuses(edit self, prompt: Str) -> Bool {
  expected = @expected else return false
  if expected == prompt { return false }
  message = "typeonce: not sent: it's for \"{expected}\", and the prompt is \"{prompt}\"\n"
  @refusal = message.replace("NAME", pattern.hole)
  true
}

fn Model.share(edit self) {
  if not @can_share or @refusal is not none { return }
  prompt = @agreed else panic("there is a prompt")
  word = "line{@input.size}"
  @input.add("{word} \{name}\n")
  if @refuses(prompt) { return }
  ready = @consoles.filter(each => not each.is_aside and each.asks(prompt))
  prompts = ready.map(each => copy each.last_printed)
  replies = ready.map(each => copy each.reply)
  var takers = List<Int>()
  for who, edit each in @consoles {
    text = "{word} {each.name}"
    if each.is_aside or not each.asks(prompt) {
      each.set_aside()
      each.owed.push(Owed { text, prompts, replies })
    } else {
      each.take_line(text)
      each.is_on_trial = @is_strict
      takers.push(who)
    }
  }

  @wait_for(takers)
  @report()
}

// Of the consoles that can take their next line, those that are owed most go first.
fn Model.catch_up(edit self, targets: [Int]) {
  // Every step ends with a report, so each prompt that's showing has been in one.
  for edit each in @consoles { each.is_read = each.is_asking and not each.is_unseen }
  if not targets.any(who => @consoles[who].can_catch_up()) {
    @rejoin(targets)
    @report_stops(targets)
  }

  loop {
    able = targets.filter(who => @consoles[who].can_catch_up())
    most = able.map(who => @consoles[who].owed.size).max() else break
    round = able.filter(who => @consoles[who].owed.size == most)
    for who in round {
      line = @consoles[who].owed.remove(0)
      @consoles[who].take_line(line.text)
    }

    @wait_for(round)
    @rejoin(targets)
    @report_stops(targets)
  }

  for who in targets {
    each = @consoles[who]
    if each.owed.first() is some(line) and each.is_at_missed_prompt() {
      @stops.push(stop_message(each.name, "{line.text.cut(' ').0} \{name}"))
    }
  }
}

fn Model.rejoin(edit self, targets: [Int]) {
  is_free = @agreed is none or @consoles.all(each => each.is_aside or each.is_dead())
  for who in targets {
    edit each = @consoles[who]
    if each.owed.is_empty() and each.is_asking and (is_free or @agreed == each.prompt()) {
      each.is_aside = false
    }
  }
}

fn Model.command(edit self, verb: Str, who: Who) { @input.add(":{verb} {@consoles[who].name}\n") }

fn Model.type_privately(edit self, chosen: [Int]) {
  live = chosen.filter(who => not @consoles[who].is_dead())
  first = live.first() else return
  if not live.all(who => @consoles[who].asks(@consoles[first].prompt())) { return }
  @input.add(":only {chosen.map(who => copy @consoles[who].name).join(" ")}\n")
  for who in chosen { @consoles[who].set_aside() }
  @report()
  word = "private{@input.size}"
  @input.add("{word}\n")
  if @refuses(@consoles[first].last_printed) { return }
  for who in live { @consoles[who].take_line(word) }
  @wait_for(live)
  @report()
  @input.add(":back\n")
  @report()
}

// Adds the step to the input, unless anything but `:expect` would refuse it, and so end the script.
// A napping console's script can't take keys, so it's neither accepted nor interrupted.
pub fn Model.take_step(edit self, step: Step) {
  match step {
    :share => @share()
    :share_twice => for _ in 0..2 { @share() }
    :hold(who) => {
      @command("hold", who)
      @consoles[who].set_aside()
      @report()
    }
    :alone(who) => @type_privately([who])
    :without(who) => @type_privately(everyone.filter(other => other != who))
    :skip(who) => if not @consoles[who].owed.is_empty() {
      @command("skip", who)
      _ = @consoles[who].owed.remove(0)
      @report()
    }
    :catch_up(who) => {
      @command("catchup", who)
      @catch_up([who])
    }
    :catch_up_all => {
      @input.add(":catchup\n")
      @catch_up(everyone.filter(who => @consoles[who].is_aside))
    }
    :wait => {
      @input.add(":wait\n")
      for edit each in @consoles {
        if each.is_napping() { each.wake() }
      }

      @report()
    }
    :accept(who) => if not @consoles[who].is_napping() {
      @command("accept", who)
      @consoles[who].is_asking = not @consoles[who].is_dead()
      @report()
    }
    :interrupt(who) => if not @consoles[who].is_napping() {
      @command("interrupt", who)
      if not @consoles[who].is_dead() { @consoles[who].take_ctrl_c() }
      @wait_for([who])
      @report()
    }
  }
}

pub fn Model.set_expectation(edit self, expecting: Expecting) {
  match expecting {
    :as_before => {}
    :prompt_of(who) => if @consoles[who].is_asking {
      @expected = @consoles[who].last_printed
      @input.add(":expect {@consoles[who].last_printed.replace("NAME", pattern.hole)}\n")
    }
    :nothing => {
      @expected = none
      @input.add(":expect\n")
    }
  }
}

pub fn Model.change_rules(edit self, ruling: Ruling) {
  before = @consoles[0].ignoring
  (text, ignoring) = match ruling {
    :as_before => return
    :counter => (`[{n}]`, Ignoring { ..before, counter: true })
    :time => (`{n} ms`, Ignoring { ..before, time: true })
    :end => ("", Ignoring {})
  }

  @input.add(":ignore {text}\n")
  for edit each in @consoles {
    each.ignoring = ignoring
    if ruling is :end and each.is_blurred { each.is_unseen = true }
  }

  prompts = @agreed_as.map(prompt => ignoring.blur(prompt))
  if Set.of(prompts).size == 1 { @agreed = prompts[0] }
  @report()
}

pub fn Model.exit_code(self) -> Int {
  is_success = @consoles.all(each => {
    (each.is_asking and not each.is_aside) or (each.state() is :done and each.owed.is_empty())
  })

  if is_success and @refusal is none { 0 } else { 1 }
}
