// Waits for the consoles or for the input, and tells the fleet what the consoles show.
part of session

// Ctrl-C was pressed, or the program was told to end.
data Interrupted {}

// Whether this console was among the last to be refreshed, with nothing printed since then.
// Printing may block for any length of time.
spec fn is_fresh(index: Size) -> Bool {
  (last Session.refresh(_, seen) returned _ and seen.has(index))
    and after io.write_stdout returned _ { Session.observe returned _ }
}

// Whether no reply has been read since the consoles were last looked at. Work on replies takes as
// long as they are, and a console may move on in that time.
spec fn is_undelayed() -> Bool {
  after Terminals.screen returned _ { Session.observe returned _ }
}

// Looks at the consoles again. Any of these that's redrawing its prompt gets a moment to finish.
fn Session.refresh(edit self, consoles: [Size]) {
  // The terminals are read, and then the fleet is told what they show.
  claim if succeeds {
    Terminals.poll called and after Terminals.poll returned _ { Session.observe returned _ }
  }

  @wait_for(@names(consoles), @settings.prompt_style.settle * 2)
}

// Waits for these consoles' prompts, and then looks at what every console shows.
fn Session.wait_for(edit self, names: [Text], limit: Duration) {
  if @input.is_key_by_key() {
    @with_keyboard(false, (edit session) => session.wait_reading_keys(names, limit))
  } else {
    interrupts = @interrupts
    (_, signal) = tasks.race(() => @terminals.wait_for(names, limit), () => interrupts.next())
    if signal is not none { @input.interrupt() }
  }

  @stop_if_interrupted()
  @observe()
}

fn Session.wait_reading_keys(edit self, names: [Text], limit: Duration) {
  deadline = Clock.monotonic() + limit
  while @listen((edit terminals) => terminals.wait_for(names, deadline - Clock.monotonic())) {}
}

fn Session.wait_for_input(edit self) { _ = @listen((edit terminals) => terminals.keep_reading()) }

// Does the work until it ends or some input comes. Returns whether some came.
fn Session.listen(edit self, work: fn(edit Terminals)) -> Bool {
  interrupts = @interrupts
  (_, result, signal) =
    tasks.race(() => work(edit @terminals), () => input.read(), () => interrupts.next())
  @input.add(result)
  if signal is not none { @input.interrupt() }
  @stop_if_interrupted()
  result is :ok(_)
}

fn Session.stop_if_interrupted(edit self) {
  if @input.take_interrupt() or tasks.is_canceled() {
    @observe()
    fail Interrupted {}
  }
}

fn Session.observe(edit self) {
  claim every console in @fleet.consoles { console.showing == @terminals.showing(console.name) }

  for index in 0..@fleet.consoles.size { @fleet.observe(index, @terminals.showing(@name(index))) }
}
