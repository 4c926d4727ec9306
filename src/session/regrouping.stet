// Chooses the prompt for the next line, and sets aside the consoles that have stopped agreeing.
part of session

// The prompt that the administrator was last shown, the consoles that were counted at it, and what
// each of them had really printed.
data Aim { prompt: Pattern, consoles: List<Size>, printed: List<Sample>, is_secret: Bool }

// The administrator has to see each change of prompt, and who was set aside, so a report follows.
fn Session.regroup_and_report(edit self, in_full: [Size] = []) {
  agreed = @fleet.regroup()
  if agreed is not none { @hold_unlike_replies() }
  @aim = @next_aim(agreed)
  @report(in_full)
}

// Aims at the one prompt of the consoles of `:only`, or else at the one that's agreed on.
fn Session.next_aim(self, agreed: Pattern?) -> Aim? {
  if @focus is some(focus) {
    prompt = try @fleet.commonest_prompt(focus)
    live = focus.filter(index => @fleet.consoles[index].showing is not :dead(_))
    if not live.all(index => @fleet.consoles[index].shows(prompt, @fleet.rules)) { return none }
    return @aim_at(prompt, live)
  }

  prompt = try agreed
  @aim_at(prompt, @fleet.select(console => console.is_ready_for(prompt, @fleet.rules)))
}

fn Session.aim_at(self, prompt: Pattern, consoles: [Size]) -> Aim {
  is_secret = @names(consoles).any(name => @terminals.wants_secret(name))
  Aim { prompt, consoles, printed: @fleet.prompts(consoles), is_secret }
}

// Applies --strict. A silent console is held too, since its reply can't be compared yet.
fn Session.hold_unlike_replies(edit self) {
  in_step = @uncompared.filter(index => {
    console = @fleet.consoles[index]
    not console.is_aside and console.showing is not :dead(_)
  })

  @uncompared.clear()
  answered = in_step.filter(index => @fleet.consoles[index].showing is :prompt(_))
  replies = @names(answered).map(name => {
    Sample { name, text: @fleet.rules.mask(name, @terminals.screen(name).reply) }
  })

  ranked = pattern.ranked(replies)
  for index in in_step {
    is_alike = answered.find(index) is some(at) and ranked[0].matches(replies[at])
    if not is_alike { @fleet.set_aside(index) }
  }
}
