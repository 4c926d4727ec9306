// Splits standard input into lines, and remembers which prompt each was typed for.
//
// A terminal keeps an unfinished line to itself, and edits it. That's left to it while the prompt
// stays the same. Before another is displayed, the keyboard has to be taken, which makes the
// terminal hand over any line that was begun. Ctrl-D does that too. The rest of that line is then
// read key by key.
import tasks
import ./keys { Key, Keyboard }
import ./pattern { Pattern }

// Long enough for the next piece of a paste to arrive.
const paste_gap = 20ms

// Long enough to read what has come already.
const glance = 1ms

const byte_order_mark = "\u{feff}"

pub data Prompt { text: Pattern, is_secret: Bool }

// `prompt` is the one that was displayed when the line was begun, and `reports_before` is how many
// reports had been printed when it was entered.
pub data Entry { bytes: List<u8>, prompt: Prompt?, reports_before: Size = 0 }

pub fn Entry.is_secret(self) -> Bool { @prompt is some(prompt) and prompt.is_secret }

pub type Input {
  pub readonly is_terminal: Bool,
  pub readonly has_ended: Bool = false,
  pub readonly displayed: Prompt? = none,
  // Reports are numbered from 1, so this is also the number of the latest.
  pub readonly report_count: Size = 0,
  entries: Deque<Entry> = Deque(),
  unfinished: Entry? = none,
  keyboard: Keyboard? = none,
  is_interrupted: Bool = false,
}

pub data Unreadable { reason: Text }

pub fn Input.new() -> Input { Input { is_terminal: Terminal.is_terminal(:input) } }

// Waits for more input. Nothing is lost if it's canceled.
pub fn read() -> Stdin.read { Stdin.read(1 << 16) }

// Takes what `read` returned.
pub fn Input.add(edit self, outcome: Stdin.read) {
  // At a terminal, it takes a key to end a line.
  claim if @is_terminal and outcome is not :ok(_) { @entries == old @entries }

  match outcome {
    :ok(bytes) => if edit @keyboard is some(keyboard) {
      pressed = keyboard.decode(bytes)
      for key in pressed { @press(key) }
    } else {
      for byte in bytes {
        if byte == '\n' { @finish_line() } else { @extend_line([byte]) }
      }
    }
    :closed => {
      if @unfinished is not none and not @is_terminal { @finish_line() }
      @unfinished = none
      @has_ended = true
    }
    :timed_out | :canceled => {}
    :failed(cause) => fail Unreadable { reason: "{cause}" }
    :malformed => fail Unreadable { reason: "the read broke off" }
  }
}

fn Input.press(edit self, key: Key) {
  match key {
    :text(bytes) => @extend_line(bytes)
    :erase(extent) => if edit @unfinished is some(line) {
      keys.erase(edit line.bytes, extent)
      if line.bytes.is_empty() { @unfinished = none }
    }
    :enter => @finish_line()
    :end_of_input => if @unfinished is none { @has_ended = true }
    :interrupt => @interrupt()
  }
}

fn Input.take_line(edit self) -> Entry {
  @unfinished.take() else Entry { bytes: [], prompt: @displayed }
}

fn Input.extend_line(edit self, bytes: [u8]) {
  var line = @take_line()
  line.bytes.extend(bytes)
  @unfinished = line
}

fn Input.finish_line(edit self) {
  line = @take_line()
  bytes = line.bytes.strip_prefix(byte_order_mark) else line.bytes
  typed = bytes.strip_suffix("\r") else bytes
  @entries.push_back(Entry { ..line, bytes: typed, reports_before: @report_count })
}

pub fn Input.is_waiting(self) -> Bool { @entries.is_empty() and not @has_ended }

// A script's line counts as entered when its turn comes.
pub fn Input.next(edit self) -> Entry? {
  entry = try @entries.pop_front()
  if @is_terminal { entry } else { Entry { ..entry, reports_before: @report_count } }
}

// The next line, as far as it has been read.
pub fn Input.peek(self) -> Entry? { @entries.first() else @unfinished }

// Whether the terminal has handed over the start of a line, which it can then no longer erase.
pub fn Input.is_mid_line(self) -> Bool { @is_terminal and @unfinished is not none }

// Whether what's typed next can't be left to the terminal, which would mis-edit it or show a
// password.
pub fn Input.is_key_by_key(self) -> Bool {
  @is_mid_line() or (@is_terminal and @displayed?.is_secret == true)
}

// Reads what has been typed at the terminal so far. Call it before displaying a new prompt, so that
// those lines aren't taken for answers to a question that nobody has seen.
pub fn Input.collect_typed_ahead(edit self, gap: Duration = paste_gap) {
  if @is_key_by_key() and @keyboard is none { return }
  while @is_terminal and not @has_ended {
    result = tasks.limit_waits(gap, () => read())
    @add(result)
    if result is not :ok(_) { return }
  }
}

pub fn Input.note_displayed(edit self, take prompt: Prompt?) { @displayed = prompt }

// Call it just before printing a report, which the lines that have been entered by now didn't see.
pub fn Input.note_report(edit self) {
  @collect_typed_ahead(glance)
  @report_count += 1
}

// Returns how many lines that was. An unfinished one is kept, or its end would pass for a line.
pub fn Input.drop_typed_ahead(edit self) -> Size {
  @collect_typed_ahead()
  count = @entries.size
  @entries.clear()
  count
}

pub fn Input.drop_lines_after_next(edit self) {
  while @entries.size > 1 { @entries.pop_back() }
}

// Ctrl-C gives up the unfinished line, as it does any part that the terminal has.
pub fn Input.interrupt(edit self) {
  @unfinished = none
  @is_interrupted = true
}

pub fn Input.take_interrupt(edit self) -> Bool { replace(edit @is_interrupted, false) }

// Until `release_keyboard`, nothing is echoed, and a printed line has to end with CR LF.
pub fn Input.take_keyboard(edit self, is_secret: Bool) {
  if Terminal.set_input_mode(:raw) is :failed(cause) { fail Unreadable { reason: "{cause}" } }
  @keyboard = Keyboard.new(is_secret)
  if is_secret { keys.show(keys.mark_pastes) }
}

pub fn Input.release_keyboard(edit self) {
  if @keyboard.take() is some(keyboard) and keyboard.is_secret {
    as_cleanup(() => keys.show(keys.unmark_pastes))
  }

  if Terminal.set_input_mode(:normal) is :failed(cause) { fail Unreadable { reason: "{cause}" } }
}
