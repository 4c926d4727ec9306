// Decides which console gets which line. Nothing can be typed at a console without a `Delivery`,
// and only this module can make one.
import ./ignore { Rules }
import ./pattern { Pattern, Sample }
import ./typed_for { TypedFor }

// Linux silently cuts a longer line short.
pub const max_line_bytes = 4095

// How a console ended.
pub type Death = exited(Int) | killed(Int) | failed(Text)
pub type Showing = prompt(Text) | no_prompt | dead(Death)

// A typed line, and the prompt that it was typed for.
pub data Line {
  text: Pattern,
  prompt: Pattern,
  // That prompt as each console that got the line then had printed it, in case the rules change.
  printed: List<Sample> = [],
  is_secret: Bool = false,
}

// Whether the prompt still describes what these consoles printed, under these rules.
fn still_describes(prompt: Pattern, printed: [Sample], rules: Rules) -> Bool {
  printed.all(each => prompt.matches(rules.mask_sample(each)))
}

// The line's prompt, as it's reported under these rules.
pub fn Line.prompt_under(self, rules: Rules) -> Pattern {
  if still_describes(@prompt, @printed, rules) { return @prompt }
  pattern.ranked(rules.mask_all(@printed))[0]
}

// A console's last reply, and whether a report had shown it, with its prompt, before `:catchup`.
// Its edition changes whenever its text does.
pub data Reply { text: Str, edition: Size, was_shown: Bool }

// All that decides whether a missed line may follow a console's reply, in a form that's quick to
// compare. The prompt is masked.
data Situation { next: Size, prompt: Text?, edition: Size, rules: Rules }

// That a console may have its next missed line, while its situation lasts. Only the fleet makes
// one.
pub type Clearance { pub readonly index: Size, situation: Situation }

// The keys for one console, which is known by its name. The line already counts as sent, so this
// can be neither copied nor dropped.
pub unique type Delivery { pub readonly name: Text, pub readonly text: Text }
  where is_one_line(text) must finish

// Returns the console's name and the line, for the caller to type.
pub fn Delivery.open(take self) -> (Text, Text) {
  Delivery { name, text } = take self
  (name, text)
}

// Tells one line from another. Shared and private lines are numbered apart.
pub type LineId = shared(Size) | private(Size)

// One of the consoles.
pub type Member {
  pub readonly name: Text,
  pub readonly showing: Showing = :no_prompt,
  pub readonly is_aside: Bool = false,
  // The number of the first shared line that it hasn't had.
  pub readonly next: Size = 0,
  pub readonly last_sent: LineId? = none,
  // The numbers of the shared lines that it was sent, in order, and of those that were skipped.
  sent: ProofOnly<List<Size>> = proof_only([]),
  skipped: ProofOnly<List<Size>> = proof_only([]),
}
  // No line is sent twice, or after a later one.
  claim every i in 0..@sent.size {
    @sent[i] < @next and every j in 0..i { @sent[j] < @sent[i] }
  }

  // No line is left out unless it was skipped.
  claim every number in 0..@next { @sent.has(number) or @skipped.has(number) }

pub type Fleet {
  pub readonly consoles: List<Member>,
  // The shared lines, in the order in which they were typed.
  pub readonly lines: List<Line> = [],
  pub readonly rules: Rules,
  private_count: Size = 0,
  // The prompt that the consoles last agreed on.
  agreed: Pattern? = none,
  // That prompt as each console in step had printed it.
  agreed_as: List<Sample> = [],
  // The replies that a line was typed for, if another console may catch up with it.
  typed_for: TypedFor = TypedFor.new(),
  // How many lines had been typed when the rules last changed, or 0 if they never have.
  rules_since: ProofOnly<Size> = proof_only(0),
}
  // Every prompt that's kept with a later line is the one that it was typed for.
  claim every number, line in @lines {
    if number >= @rules_since { keeps_own_prompt(line, @rules) }
  }

  // A console that has missed a line is set aside, so no later line can overtake that one.
  claim every console in @consoles {
    console.next <= @lines.size and (console.is_aside or console.next == @lines.size)
  }

  // The consoles keep their names and places, and only `broadcast` touches the shared lines.
  claim every method {
    @consoles.size == old @consoles.size
      and every i, before in old @consoles { @consoles[i].name == before.name }
  }

  claim every method except [broadcast] { @lines == old @lines }
  claim every method except [set_rules] {
    @rules == old @rules and @rules_since == old @rules_since
  }

  // Only `keep_replies` says which replies a line was typed for.
  claim every method except [keep_replies] {
    every number: Size {
      @typed_for.replies(number) == (old @typed_for).replies(number)
    }
  }

  // Only `skip` gives up on a line.
  claim every method except [skip] {
    every i, before in old @consoles { @consoles[i].skipped == before.skipped }
  }

  // Only these two count a line as sent, and they say when.
  claim every method except [broadcast, catch_up] {
    every i, before in old @consoles { @consoles[i].sent == before.sent }
  }

  // Only `rejoin` puts a console back in step.
  claim every method except [rejoin] {
    every i, before in old @consoles { @consoles[i].is_aside or not before.is_aside }
  }

  // Only these change the prompt that a console has to show in order to rejoin.
  claim every method except [regroup, set_rules] { @agreed == old @agreed }

  // Only `observe` can say that a console shows a prompt.
  claim every method except [observe] {
    every i, before in old @consoles {
      @consoles[i].showing == before.showing or @consoles[i].showing is :no_prompt
    }
  }

// Whether a terminal passes this on as it is. A control character could end the line early, or
// edit it. That goes for those beyond ASCII too, since some programs end a line at U+0085.
pub fn is_one_line(text: Str) -> Bool {
  text.size <= max_line_bytes
    and text.chars.all(char => char is not '\0'..='\u{1f}' | '\u{7f}'..='\u{9f}')
}

spec fn is_showing(console: Member, prompt: Pattern, rules: Rules) -> Bool {
  console.showing is :prompt(shown)
    and prompt.reads_as(console.name, rules.mask(console.name, shown))
}

// Whether all the prompts that are kept with the line are its own, under these rules.
spec fn keeps_own_prompt(line: Line, rules: Rules) -> Bool {
  every each in line.printed {
    line.prompt.reads_as(each.name, rules.mask(each.name, each.text))
  }
}

// Whether the console shows the line's prompt, or one like a prompt that the line was sent at.
spec fn asks_for(console: Member, line: Line, rules: Rules) -> Bool {
  (line.printed.is_empty() and is_showing(console, line.prompt, rules))
    or (console.prompt() is some(own) and any other in line.printed { rules.are_alike(own, other) })
}

// Whether `delivery` gives `line` to this console, with its own name.
spec fn delivers(delivery: Delivery, line: Line, console: Member) -> Bool {
  delivery.name == console.name and line.text.reads_as(console.name, delivery.text)
}

pub fn Member.prompt(self) -> Sample? {
  :prompt(text) = @showing else return none
  Sample { name: @name, text }
}

pub fn Member.shows(self, prompt: Pattern, rules: Rules) -> Bool {
  claim result == is_showing(self, prompt, rules)

  @showing is :prompt(shown) and prompt.fill(@name) == rules.mask(@name, shown)
}

// Whether it shows the prompt of a line that it missed. If the rules have changed that prompt, it
// has to be like what one of the line's takers printed.
fn Member.is_at(self, line: Line, rules: Rules) -> Bool {
  claim if result { asks_for(self, line, rules) }

  // Unless the rules have changed the line's prompt, no other will do.
  claim if keeps_own_prompt(line, rules) { result == is_showing(self, line.prompt, rules) }

  if still_describes(line.prompt, line.printed, rules) { return @shows(line.prompt, rules) }
  @prompt() is some(own) and typed_for.is_like_any(own, line.printed, rules)
}

pub fn Member.is_ready_for(self, prompt: Pattern, rules: Rules) -> Bool {
  not @is_aside and @shows(prompt, rules)
}

// A prompt is good for one line, so the console shows none until it's next observed.
fn Member.answer(edit self, line: Line, id: LineId) -> Delivery {
  @showing = :no_prompt
  @last_sent = id

  // allow(slow-guard): a line is short, and this is the last check before it's typed.
  Delivery { name: @name, text: line.text.fill(@name) }
}

// Every shared line is sent through here, whether on time or late.
fn Member.take_next(edit self, lines: [Line]) -> Delivery {
  require @next < lines.size
  spec before = old self
  claim delivers(result, lines[before.next], before) and @showing is :no_prompt
  claim @next == before.next + 1 and @sent == before.sent + [before.next]
  claim @name == before.name and @is_aside == before.is_aside and @skipped == before.skipped

  delivery = @answer(lines[@next], :shared(@next))
  self = Member { ..self, next: @next + 1, sent: proof_only(@sent + [@next]) }
  delivery
}

pub fn Fleet.new(names: [Text], rules: Rules = Rules {}) -> Fleet {
  claim result.rules_since == 0
  claim every number: Size { result.typed_for.replies(number).is_empty() }

  Fleet { consoles: names.map(name => Member { name }), rules }
}

pub fn Fleet.observe(edit self, index: Size, take showing: Showing) {
  @consoles[index].showing = showing
}

pub fn Fleet.set_rules(edit self, take rules: Rules) {
  // No console is given a line, loses one that it missed, or is put back in step.
  claim identical(@consoles, old @consoles) and @rules == old rules

  @rules = rules
  @rules_since = proof_only(@lines.size)
  if @agreed is some(agreed) and not still_describes(agreed, @agreed_as, @rules) {
    // As in choosing a prompt, every console helps to tell a name from text that they all print.
    candidates = pattern.ranked(@rules.mask_all(@agreed_as + @prompts(@select(_ => true))))
    if candidates.first_where(each => still_describes(each, @agreed_as, @rules)) is some(same) {
      @agreed = same
    }
  }
}

pub fn Fleet.set_aside(edit self, index: Size) {
  require index < @consoles.size
  claim every i, before in old @consoles {
    @consoles[i].is_aside == (before.is_aside or i == index)
  }

  @consoles[index].is_aside = true
}

// Whether this is the only console that may have changed.
spec fn Fleet.differs_only_at(self, before: Fleet, index: Size) -> Bool {
  @consoles.size == before.consoles.size
    and every i in 0..@consoles.size { i == index or identical(@consoles[i], before.consoles[i]) }
}

// The indexes of the consoles that pass the test.
pub fn Fleet.select(self, test: fn(Member) -> Bool) -> List<Size> {
  var indexes = List<Size>()
  for index, console in @consoles {
    if test(console) { indexes.push(index) }
  }

  indexes
}

// The prompts that these consoles show, as they printed them.
pub fn Fleet.prompts(self, among: [Size]) -> List<Sample> {
  claim every sample in result {
    any i in among { i < @consoles.size and @consoles[i].prompt() == sample }
  }

  among.filter_map(index => @consoles[index].prompt())
}

// The prompt that most of these consoles show. A tie goes to the one that was last agreed on.
pub fn Fleet.commonest_prompt(self, among: [Size]) -> Pattern? {
  var candidates = pattern.ranked(@rules.mask_all(@prompts(@select(_ => true))))
  if @agreed is some(agreed) { candidates.insert(0, agreed) }

  best = try candidates.min_by(prompt => -@count_showing(prompt, among))
  if @count_showing(best, among) > 0 { best } else { none }
}

fn Fleet.count_showing(self, prompt: Pattern, among: [Size]) -> Int {
  among.count(index => @consoles[index].shows(prompt, @rules))
}

fn Fleet.could_silent_outvote(self, prompt: Pattern) -> Bool {
  claim result == are_mostly_silent(@consoles, prompt, @rules)

  silent_count = @consoles.count(console => not console.is_aside and console.showing is :no_prompt)
  silent_count > @consoles.count(console => console.is_ready_for(prompt, @rules))
}

// Chooses the prompt for the next shared line, and sets aside the consoles that ask something else.
// There's none while the silent consoles could still outvote it, or else one console that failed
// quickly would lead all those that are still at work.
pub fn Fleet.regroup(edit self) -> Pattern? {
  claim @consoles.size == old @consoles.size
  claim if result is some(prompt) {
    every i in 0..@consoles.size {
      @consoles[i].is_aside
        == ((old @consoles)[i].is_aside
          or (@consoles[i].showing is :prompt(_) and not is_showing(@consoles[i], prompt, @rules)))
    }
  }

  claim if result is none { @consoles == old @consoles }
  claim @agreed == (result else old @agreed)

  in_step = @select(console => not console.is_aside)
  prompt = try @commonest_prompt(in_step)
  if @could_silent_outvote(prompt) { return none }

  for edit console in @consoles {
    if console.showing is :prompt(_) and not console.shows(prompt, @rules) {
      console.is_aside = true
    }
  }

  @agreed = prompt
  @agreed_as = @prompts(@select(console => not console.is_aside))
  prompt
}

// Gives a shared line to those of `among` that are in step and show its prompt, and sets the rest
// aside. The result has an item for each console. If nobody can take the line, or too many are
// silent, it's forgotten, and the result is none.
pub fn Fleet.broadcast(edit self, line: Line, among: [Size]) -> List<Delivery?>? {
  // Catching up trusts the prompts that are kept with the line.
  proved require @are_takers_prompts(line, among)

  spec before = old @consoles

  // No line goes while more of the consoles in step are silent than show its prompt.
  claim (result is not none)
    == (not are_mostly_silent(before, line.prompt, @rules) and any i in among {
      i < before.size and is_due(before[i], i, line, among, @rules)
    })

  claim if result is none { identical(self, old self) }
  claim if result is some(deliveries) {
    @lines == old @lines + [line]
      and deliveries.size == before.size == @consoles.size
      and every i in 0..before.size {
        if deliveries[i] is some(delivery) {
          is_due(before[i], i, line, among, @rules)
            and delivers(delivery, line, before[i])
            and not @consoles[i].is_aside
            and @consoles[i].showing is :no_prompt
            and @consoles[i].sent == before[i].sent + [before[i].next]
        } else {
          not is_due(before[i], i, line, among, @rules)
            and @consoles[i].next == before[i].next
            and @consoles[i].sent == before[i].sent
        }
      }
  }

  if not among.any(index => @consoles[index].is_ready_for(line.prompt, @rules)) { return none }
  if @could_silent_outvote(line.prompt) { return none }

  var deliveries = List<Delivery?>()
  @lines.push(line)
  for index in 0..@consoles.size {
    edit console = @consoles[index]
    is_taker = among.has(index) and console.is_ready_for(line.prompt, @rules)
    delivery: Delivery? = if is_taker { console.take_next(@lines) } else { none }
    if delivery is none { console.is_aside = true }
    deliveries.push(delivery)
  }

  deliveries
}

spec fn are_mostly_silent(consoles: [Member], prompt: Pattern, rules: Rules) -> Bool {
  consoles.count(each => not each.is_aside and each.showing is :no_prompt)
    > consoles.count(each => not each.is_aside and is_showing(each, prompt, rules))
}

spec fn is_due(console: Member, index: Int, line: Line, among: [Size], rules: Rules) -> Bool {
  not console.is_aside
    and is_showing(console, line.prompt, rules)
    and any each in among { each == index }
}

// Whether each prompt that's kept with the line was printed by a console that's due to get it.
pub spec fn Fleet.are_takers_prompts(self, line: Line, among: [Size]) -> Bool {
  every kept in line.printed {
    any i in among {
      i < @consoles.size
        and is_due(@consoles[i], i, line, among, @rules)
        and @consoles[i].prompt() == kept
    }
  }
}

// The shared lines that a console has yet to get, oldest first.
pub fn Fleet.missed(self, index: Size) -> [Line] { @lines[@consoles[index].next..] }

pub fn Fleet.is_at_missed_prompt(self, index: Size) -> Bool {
  @missed(index).first() is some(line) and @consoles[index].is_at(line, @rules)
}

// Notes the last replies of the consoles that have just got the newest shared line.
pub fn Fleet.keep_replies(edit self, replies: [Sample]) {
  require @lines.size > 0
  claim every number: Size {
    @typed_for.replies(number)
      == if number == @lines.size - 1 { replies } else { (old @typed_for).replies(number) }
  }

  @typed_for.keep(@lines.size - 1, replies)
}

fn Member.situation(self, edition: Size, rules: Rules) -> Situation {
  prompt = @prompt().map(own => rules.mask(own.name, own.text))
  Situation { next: @next, prompt, edition, rules }
}

// Decides whether the oldest line that a console missed may follow this reply of its. That takes
// as long as the replies are, so it's done before the last look at the console.
pub fn Fleet.grant_clearance(edit self, index: Size, reply: Reply) -> Clearance? {
  require index < @consoles.size
  spec console = (old @consoles)[index]
  spec own = Sample { name: console.name, text: reply.text }
  claim identical(@consoles, old @consoles)
  claim if result is some(clearance) {
    clearance.index == index and clearance.situation == console.situation(reply.edition, @rules)
  }

  claim (result is not none)
    == (@is_at_missed_prompt(index)
      and (reply.was_shown or (old @typed_for).would_match(console.next, own, @rules)))

  // No line follows a reply that wasn't shown, unless it was typed for a reply like that.
  claim if result is not none and not reply.was_shown {
    any other in @typed_for.replies(console.next) { @rules.are_alike(own, other) }
  }

  if not @is_at_missed_prompt(index) { return none }
  if not reply.was_shown {
    sample = Sample { name: @consoles[index].name, text: reply.text }
    awaited: List<Size> = @consoles.map(member => member.next)
    if not @typed_for.has_like(@consoles[index].next, sample, @rules, awaited) { return none }
  }

  Clearance { index, situation: @consoles[index].situation(reply.edition, @rules) }
}

// Gives a console the oldest line that it missed, if it shows that line's prompt, and nothing that
// its clearance went by has changed. `edition` is that of its last reply now.
pub fn Fleet.catch_up(edit self, clearance: Clearance, edition: Size) -> Delivery? {
  require clearance.index < @consoles.size
  spec before = (old @consoles)[clearance.index]
  claim @differs_only_at(old self, clearance.index)
  claim (result is not none)
    == (before.next < @lines.size
      and before.is_at(@lines[before.next], @rules)
      and clearance.situation == before.situation(edition, @rules))
  claim if result is some(delivery) {
    delivers(delivery, @lines[before.next], before)
      and @consoles[clearance.index].sent == before.sent + [before.next]
      and @consoles[clearance.index].next == before.next + 1
  } else {
    identical(@consoles[clearance.index], before)
  }

  claim if result is not none { asks_for(before, @lines[before.next], @rules) }

  // A line goes only to the prompt that it was typed for, unless the rules have changed since.
  claim if result is not none and before.next >= @rules_since {
    is_showing(before, @lines[before.next].prompt, @rules)
  }

  if not @is_at_missed_prompt(clearance.index) { return none }
  edit console = @consoles[clearance.index]
  if console.situation(edition, @rules) != clearance.situation { return none }
  console.take_next(@lines)
}

// Gives up on the oldest line that a console missed, and returns it.
pub fn Fleet.skip(edit self, index: Size) -> Line? {
  require index < @consoles.size
  spec before = (old @consoles)[index]
  claim @differs_only_at(old self, index)
  claim result == @lines.get(before.next)
  claim if result is none {
    identical(self, old self)
  } else {
    @consoles[index].next == before.next + 1
      and @consoles[index].skipped == before.skipped + [before.next]
  }

  line = copy try @missed(index).first()
  edit console = @consoles[index]
  spec skipped = console.skipped + [console.next]
  console = Member { ..console, next: console.next + 1, skipped: proof_only(skipped) }
  line
}

// Puts back in step those of these consoles that have missed nothing and show the agreed prompt.
// If nobody is left to agree with, any prompt will do.
pub fn Fleet.rejoin(edit self, among: [Size]) {
  claim every i, before in old @consoles {
    @consoles[i].is_aside
      == (before.is_aside and not (among.has(i) and (old self).may_rejoin(before)))
  }

  is_led = @consoles.any(console => not console.is_aside and console.showing is not :dead(_))
  for index in among {
    edit console = @consoles[index]
    agrees = if is_led and @agreed is some(prompt) {
      console.shows(prompt, @rules)
    } else {
      console.showing is :prompt(_)
    }

    if agrees and console.next == @lines.size { console.is_aside = false }
  }
}

spec fn Fleet.may_rejoin(self, console: Member) -> Bool {
  is_alone = every other in @consoles { other.is_aside or other.showing is :dead(_) }
  console.next == @lines.size
    and console.showing is :prompt(_)
    and (is_alone or if @agreed is some(prompt) { is_showing(console, prompt, @rules) })
}

// Gives a line to every live console of `audience`, or else to none. Each has to be one of `among`,
// be set aside and show the line's prompt. The result has an item for each console. Nobody else is
// owed that line.
pub fn Fleet.send_private(
  edit self,
  line: Line,
  among: [Size],
  audience: [Size],
) -> List<Delivery?>? {
  require every i in audience { i < @consoles.size }
  spec before = old @consoles
  claim (result is not none) == every i in audience {
    before[i].showing is :dead(_)
      or (among.has(i) and before[i].is_aside and is_showing(before[i], line.prompt, @rules))
  }

  claim if result is none { identical(self, old self) }
  claim every i in 0..before.size { @consoles[i].next == before[i].next }
  claim if result is some(deliveries) {
    deliveries.size == before.size and every i in 0..before.size {
      is_live_member = audience.has(i) and before[i].showing is not :dead(_)
      if deliveries[i] is some(delivery) {
        is_live_member
          and delivers(delivery, line, before[i])
          and @consoles[i].showing is :no_prompt
      } else {
        not is_live_member and identical(@consoles[i], before[i])
      }
    }
  }

  can_all_take = audience.all(index => {
    console = @consoles[index]
    console.showing is :dead(_)
      or (among.has(index) and console.is_aside and console.shows(line.prompt, @rules))
  })

  if not can_all_take { return none }
  id = LineId.private(@private_count)
  @private_count += 1
  var deliveries = List<Delivery?>()
  for index in 0..@consoles.size {
    edit console = @consoles[index]
    is_taker = audience.has(index) and console.showing is not :dead(_)
    deliveries.push(if is_taker { console.answer(line, id) } else { none })
  }

  deliveries
}
