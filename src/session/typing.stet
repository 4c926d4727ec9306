// Displays the prompt, and reads the administrator's next line, key by key where it has to be.
part of session

fn Session.read_line(edit self) -> Entry? {
  @input.collect_typed_ahead()
  if @input.is_terminal and @input.is_waiting() and @needs_keyboard() {
    has_asked = @with_keyboard(@is_secret(), (edit session) => session.ask_key_by_key())
    if has_asked { return @input.next() }
  }

  if @input.is_terminal and @input.is_waiting() { return @ask() }

  // Nobody saw this line typed at a prompt, so show it there.
  while @input.is_waiting() { @wait_for_input() }
  if @input.is_terminal and @input.displayed != @prompt() { @change_displayed() }
  entry = try @input.next()
  io.write_stdout("{@prompt_text()}{@echo_of(entry)}\n")

  // A password prompt that comes back is a new question, and a wrong answer may lock an account.
  if @input.is_terminal and @is_secret() { Entry { ..entry, prompt: none } } else { entry }
}

// What has been typed so far stays with the old prompt, and what's begun from now on is for the
// new.
fn Session.change_displayed(edit self) {
  @with_keyboard(false, (edit session) => session.input.collect_typed_ahead())
  @stop_if_interrupted()
  @input.note_displayed(@prompt())
}

fn Session.needs_keyboard(self) -> Bool {
  @input.displayed != @prompt() or @input.is_mid_line() or @is_secret()
}

fn Session.ask(edit self) -> Entry? {
  @input.note_displayed(@prompt())
  io.write_stdout(@prompt_text())
  while @input.is_waiting() and not @input.is_mid_line() { @wait_for_input() }
  if @input.is_waiting() {
    // After Ctrl-D, the terminal can't erase what it has echoed.
    @with_keyboard(false, (edit session) => session.edit_line(shown: session.echo_so_far()))
  } else if @input.has_ended {
    io.write_stdout("\n")
  }

  @input.next()
}

// Asks for a password, or for the rest of a line. Returns false if there's neither to ask for.
fn Session.ask_key_by_key(edit self) -> Bool {
  @input.collect_typed_ahead()
  @stop_if_interrupted()
  if not @input.is_waiting() or not (@is_secret() or @input.is_mid_line()) { return false }

  @input.note_displayed(@prompt())
  keys.show(@prompt_text())
  @edit_line(shown: "")
  true
}

// Reads and echoes keys until the line ends. `shown` is as much of it as is on the screen already.
fn Session.edit_line(edit self, take shown: Text) {
  var on_screen = shown
  loop {
    wanted = @echo_so_far()
    keys.show(keys.redraw(on_screen, wanted))
    if not @input.is_waiting() { break }
    on_screen = wanted
    @wait_for_input()
  }

  // Keys that have come by now weren't edited by the terminal, so they can't be left to it.
  @input.collect_typed_ahead()

  // A paste's later lines are no further tries at a password, even if it came in pieces.
  if @is_secret() { @input.drop_lines_after_next() }
  keys.show("\r\n")
  @stop_if_interrupted()
}

fn Session.echo_so_far(self) -> Text {
  if not @is_secret() and @input.peek() is some(entry) { @echo_of(entry) } else { "" }
}

fn Session.with_keyboard<R: Plain, E>(
  edit self,
  is_secret: Bool,
  work: fn(edit Session) -> R fails E,
) -> R {
  @input.take_keyboard(is_secret)

  // A shell resets the terminal while the program is stopped.
  result = sockets.receive_signals([:cont], resumes => {
    tasks.cancel_when(
      () => work(edit self),
      () => {
        while resumes.next() is not none { _ = Terminal.set_input_mode(:raw) }
      },
    )
  }) catch e {
    @input.release_keyboard()
    fail e
  }

  @input.release_keyboard()
  result
}

fn Session.is_secret(self) -> Bool { @aim is some(aim) and aim.is_secret }

// Whether the line was begun or ended at a password prompt.
fn Session.hides(self, entry: Entry) -> Bool { entry.is_secret() or @is_secret() }

fn Session.echo_of(self, entry: Entry) -> Text {
  if @hides(entry) { report.hidden } else { printf.replace_control_chars(entry.bytes.utf8_lossy()) }
}

fn Session.prompt(self) -> Prompt? {
  @aim.map(aim => Prompt { text: aim.prompt, is_secret: aim.is_secret })
}

fn Session.prompt_text(self) -> Text {
  aim = @aim else return "[0/{@fleet.consoles.size}] (no prompt) "
  if @focus is not none {
    return "[only {@names(aim.consoles).join(" ")}] {aim.prompt} "
  }

  "[{aim.consoles.size}/{@fleet.consoles.size}] {aim.prompt} "
}
