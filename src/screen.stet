// Turns a console's output into the lines that a person would see. It follows the cursor within a
// line, drops other escape sequences, and spells out whatever isn't safe to print.

// The console's terminal is this wide, so that its program doesn't wrap a line as it echoes it.
pub const columns = 4500

// A console may print without end. Beyond these sizes, a line is broken and a reply's start is
// lost.
const max_line_chars = 1 << 20
const max_reply_bytes = 8 << 20

const escape_char = '\u{1b}'
const bell = '\u{7}'
const backspace = '\u{8}'

// How far the output has got into an escape sequence.
type Escape = outside | started | intermediate | control(count: Size) | string

// What was typed. The console may echo a line with or without its prompt, and Ctrl-C as ^C.
type Echo = line(prompt: Text, typed: Text) | interrupt

pub type Screen {
  // The finished lines since something was last typed, and any from before that weren't reported.
  pub readonly reply: Text = "",
  pub readonly has_news: Bool = false,
  // Whether lines were dropped for their size before they had been reported.
  pub readonly has_lost_news: Bool = false,
  // Whether any were dropped, reported or not.
  has_lost_start: Bool = false,
  // Goes up whenever the last reply changes.
  pub readonly edition: Size = 0,
  reported_bytes: Size = 0,
  // How much of `reply` is from before something was last typed.
  earlier_bytes: Size = 0,
  line: List<Char> = [],
  cursor: Size = 0,
  escape: Escape = :outside,
  partial_char: List<u8> = [],
  echo: Echo? = none,
}
  // Whatever the console prints, nothing is kept that could control a terminal.
  claim is_harmless(@reply)
  claim every char in @line { not is_control(char) }

  // The last reply never changes within an edition.
  claim every method {
    @edition > old @edition
      or (@edition == old @edition
        and @reply == old @reply
        and @earlier_bytes == old @earlier_bytes)
  }

// ASCII's control characters apart from the tab, and the 32 that follow them in Unicode.
spec fn is_control(char: Char) -> Bool {
  (Int(char) < 0x20 and char != '\t') or 0x7f <= Int(char) < 0xa0
}

// Whether this has none of those, except to end a line. In UTF-8, the later 32 are C2 80 to C2 9F.
spec fn is_harmless(text: [u8]) -> Bool {
  every at in 0..text.size {
    (text[at] >= 0x20 or text[at] is '\t' | '\n')
      and text[at] != 0x7f
      and (text[at] != 0xc2 or (at + 1 < text.size and text[at + 1] >= 0xa0))
  }
}

pub fn Screen.new() -> Screen { Screen {} }

// Takes the next piece of output, which may end anywhere.
pub fn Screen.push(edit self, chunk: [u8]) {
  bytes = concat([@partial_char, chunk])
  whole = bytes.trim_partial_char()
  @partial_char = copy bytes[whole.size..]
  @has_news = true

  var at = 0
  while at < whole.size {
    if whole.decode_char(at) is some((char, size)) {
      @push_char(char)
      at += size
    } else {
      @write_text("\\x{Int(whole[at]).hex(2)}")
      at += 1
    }
  }
}

// The line that the cursor is on, unless that's only an echo.
pub fn Screen.unfinished_line(self) -> Text {
  claim is_harmless(result)

  var text = ""
  for char in @line {
    invariant is_harmless(text)

    text.push_char(char)
  }

  shown = text.trim_end()
  if @echo is some(echo) and echo.explains(shown) { "" } else { shown }
}

// The finished lines since the last `mark_reported`.
pub fn Screen.news(self) -> Str {
  claim is_harmless(result)

  @reply[@reported_bytes..]
}

// The finished lines since something was last typed.
pub fn Screen.last_reply(self) -> Str { @reply[@earlier_bytes..] }

// A report has given the news, or as much of it as it had room for.
pub fn Screen.mark_reported(edit self) {
  @reported_bytes = @reply.size
  @has_news = false
  @has_lost_news = false
}

// Makes all of the reply news again.
pub fn Screen.repeat_reply(edit self) {
  @reported_bytes = 0
  @has_lost_news = @has_lost_start
  @has_news = true
}

// Forgets the prompt that `typed` answers, so that it can't be taken for the next one. Hands over
// the last reply, which may be too long to copy while a line is waiting.
pub fn Screen.start_reply(edit self, typed: Str) -> Text {
  claim result == (old self).last_reply()

  @echo = :line(@unfinished_line(), typed.trim())
  unreported = copy @news()
  var answered = replace(edit @reply, unreported)
  answered.replace_range(0, @earlier_bytes, "")
  @edition += 1
  @reported_bytes = 0
  @earlier_bytes = @reply.size
  @has_lost_start = @has_lost_news
  @clear_line()
  @has_news = true
  answered
}

// Keeps what Ctrl-C cuts off, and its echo, from becoming part of the next prompt.
pub fn Screen.start_interrupt(edit self) {
  @end_line()
  @echo = :interrupt
}

// Finishes the last line, for output that won't.
pub fn Screen.end_line(edit self) {
  if not @line.is_empty() { @finish_line() }
  @has_news = true
}

fn Echo.explains(self, line: Str) -> Bool {
  :line(prompt, typed) = self else return false
  line.trim().strip_suffix(typed) is some(before)
    and (before.is_empty() or (not typed.is_empty() and before.trim() == prompt.trim()))
}

fn Screen.push_char(edit self, char: Char) {
  // As on a terminal, these act even inside a sequence. So a broken one hides at most one line.
  if char == escape_char {
    @escape = :started
    return
  }

  if char == '\n' {
    @escape = :outside
    @finish_line()
    return
  }

  match @escape {
    :outside => @push_plain(char)
    :started => @escape = match char {
      '[' => :control(0)
      ']' | 'P' | 'X' | '^' | '_' => :string
      ' '..='/' => :intermediate
      else => :outside
    }
    :intermediate => if char is not ' '..='/' { @escape = :outside }
    :control(count) => if char.to_digit(10) is some(digit) {
      @escape = :control(min(count * 10 + Int(digit), columns))
    } else if char is not ' '..='?' {
      @escape = :outside
      @run_control(char, count)
    }
    :string => if char == bell { @escape = :outside }
  }
}

fn Screen.push_plain(edit self, char: Char) {
  if char == '\r' {
    @cursor = 0
  } else if char == backspace {
    @cursor = max(@cursor - 1, 0)
  } else if char == '\t' or not char.is_unsafe_to_print() {
    @write(char)
  } else if char != bell and char != '\0' {
    @write_text("\\u\{{Int(char).hex(2)}}")
  }
}

fn Screen.run_control(edit self, command: Char, count: Size) {
  steps = max(count, 1)
  match command {
    'C' => @cursor = max(@cursor, min(@cursor + steps, columns))
    'D' => @cursor = max(@cursor - steps, 0)
    'G' => @cursor = steps - 1
    'J' | 'K' => match count {
      0 => @line.truncate(@cursor)
      1 => for at in 0..min(@cursor + 1, @line.size) { @line[at] = ' ' }
      else => @line.clear()
    }
    else => {}
  }
}

fn Screen.write_text(edit self, text: Str) {
  proved require every byte in text.bytes { 0x20 <= byte < 0x7f }

  for char in text.chars { @write(char) }
}

fn Screen.write(edit self, char: Char) {
  proved require not is_control(char)

  if @cursor >= max_line_chars { @finish_line() }
  if @cursor >= @line.size { @line.grow_to(@cursor + 1, ' ') }
  @line[@cursor] = char
  @cursor += 1
  if @echo is some(:interrupt) and @line == ['^', 'C'] { @clear_line() }
}

fn Screen.clear_line(edit self) {
  @line.clear()
  @cursor = 0
}

fn Screen.finish_line(edit self) {
  text = @unfinished_line()
  is_echo = @echo is not none and text.is_empty()
  if not is_echo {
    @reply.add("{text}\n")
    @edition += 1
  }

  @echo = none
  @clear_line()

  if @reply.size > max_reply_bytes {
    half = @reply.size / 2
    end = half + @reply.bytes[half..].find_or_end('\n') + 1
    if end > @reported_bytes { @has_lost_news = true }
    @has_lost_start = true
    @drop_reply_before(end)
  }
}

fn Screen.drop_reply_before(edit self, end: Size) {
  @reply = copy @reply[end..]
  @edition += 1
  @reported_bytes = max(@reported_bytes - end, 0)
  @earlier_bytes = max(@earlier_bytes - end, 0)
}
