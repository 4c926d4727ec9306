// Splits standard input into lines, and remembers which prompt each was typed for.
import system
import tasks
import terminal
import ./pattern { Pattern }

// Long enough for the next piece of a paste to arrive.
const paste_gap = 20ms

// `prompt` is the one that was last displayed when the line arrived.
pub data Entry { bytes: List<u8>, prompt: Pattern? }

pub type Input {
  pub readonly is_terminal: Bool,
  pub readonly has_ended: Bool = false,
  entries: Deque<Entry> = Deque(),
  partial: List<u8> = [],
  displayed: Pattern? = none,
}

pub data Unreadable { reason: Text }

pub fn Input.new() -> Input { Input { is_terminal: Terminal.is_terminal(:input) } }

// Waits for more input. Nothing is lost if it's canceled.
pub fn read() -> Stdin.read { Stdin.read(1 << 16) }

// Takes what `read` returned.
pub fn Input.add(edit self, result: Stdin.read) {
  match result {
    :ok(bytes) => for byte in bytes {
      if byte == '\n' { @finish_line() } else { @partial.push(byte) }
    }
    :closed => {
      if not @partial.is_empty() { @finish_line() }
      @has_ended = true
    }
    :timed_out | :canceled => {}
    :failed(cause) => fail Unreadable { reason: "{cause}" }
    :malformed => fail Unreadable { reason: "the read broke off" }
  }
}

fn Input.finish_line(edit self) {
  @entries.push_back(Entry { bytes: @partial.strip_suffix("\r") else @partial, prompt: @displayed })
  @partial.clear()
}

pub fn Input.is_waiting(self) -> Bool { @entries.is_empty() and not @has_ended }

pub fn Input.next(edit self) -> Entry? { @entries.pop_front() }

// Reads what has been typed at the terminal so far. Call it before displaying a new prompt, so that
// those lines aren't taken for answers to a question that nobody has seen.
pub fn Input.collect_typed_ahead(edit self) {
  while @is_terminal and not @has_ended {
    result = tasks.limit_waits(paste_gap, () => read())
    @add(result)
    if result is not :ok(_) { return }
  }
}

pub fn Input.note_displayed(edit self, take prompt: Pattern?) { @displayed = prompt }

// Returns how many lines that was.
pub fn Input.drop_typed_ahead(edit self) -> Size {
  @collect_typed_ahead()
  count = @entries.size
  @entries.clear()
  @partial.clear()
  count
}

// Reads one line from the terminal without showing it. Returns none after a key such as Ctrl-C, or
// a paste of several lines.
pub fn Input.read_secret(edit self, prompt_text: Str) -> Entry? {
  typed = terminal.read_secret(system.unquoted_line(prompt_text)) catch e {
    if e is system.FsError(:too_large) { return none }
    fail Unreadable { reason: "{e}" }
  }

  Entry { bytes: try typed, prompt: @displayed }
}
