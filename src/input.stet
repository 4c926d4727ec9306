// Splits standard input into lines.

pub type Input {
  lines: Deque<List<u8>> = Deque(),
  partial: List<u8> = [],
  pub readonly has_ended: Bool = false,
}

pub data Unreadable { reason: Text }

pub fn Input.new() -> Input { Input {} }

// Waits for more input. Nothing is lost if it's canceled.
pub fn read() -> Stdin.read { Stdin.read(1 << 16) }

// Takes what `read` returned.
pub fn Input.add(edit self, result: Stdin.read) {
  match result {
    :ok(bytes) => for byte in bytes {
      if byte == '\n' { @finish_line() } else { @partial.push(byte) }
    }
    :closed => {
      if not @partial.is_empty() { @finish_line() }
      @has_ended = true
    }
    :timed_out | :canceled => {}
    :failed(cause) => fail Unreadable { reason: "{cause}" }
    :malformed => fail Unreadable { reason: "the read broke off" }
  }
}

fn Input.finish_line(edit self) {
  @lines.push_back(copy (@partial.strip_suffix("\r") else @partial))
  @partial.clear()
}

pub fn Input.next(edit self) -> List<u8>? { @lines.pop_front() }
