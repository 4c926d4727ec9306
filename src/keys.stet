// Reads the administrator's terminal key by key, and does the echoing that it then leaves out.
import io
import terminal
import extra/tui

// These tell a terminal whether to mark where a paste starts and ends.
pub const mark_pastes = "\u{1b}[?2004h"
pub const unmark_pastes = "\u{1b}[?2004l"

pub type Extent = char | word | line
pub type Key = text(List<u8>) | erase(Extent) | enter | end_of_input | interrupt

pub type Keyboard { pub readonly is_secret: Bool, parser: tui.InputParser }

pub fn Keyboard.new(is_secret: Bool) -> Keyboard {
  Keyboard { is_secret, parser: tui.InputParser.new(Size.largest()) }
}

// Takes the next bytes from the terminal, which may end anywhere.
pub fn Keyboard.decode(edit self, bytes: [u8]) -> List<Key> {
  var keys = List<Key>()
  @parser.push(bytes)
  while @parser.next_without_alt() is some(event) {
    if event is :paste(text) {
      keys.append(pasted_keys(text))
    } else if key_of(@parser.last_bytes(), @is_secret) is some(key) {
      keys.push(key)
    }
  }

  keys
}

fn key_of(bytes: [u8], is_secret: Bool) -> Key? {
  match try bytes.first() {
    '\r' | '\n' => :enter
    0x7f | 0x08 => :erase(:char)  // Backspace
    0x17 => :erase(:word)  // Ctrl-W
    0x15 => :erase(:line)  // Ctrl-U
    0x03 | 0x1a | 0x1c => :interrupt  // Ctrl-C, Ctrl-Z and Ctrl-\
    0x04 => if is_secret { :interrupt } else { :end_of_input }  // Ctrl-D
    0x1b if is_secret => none  // Nobody could see that an arrow key had spoiled a password.
    else => :text(bytes)
  }
}

// Pastes are only marked at a password prompt, where one of several lines is surely a mistake.
fn pasted_keys(text: Str) -> List<Key> {
  lines = text.replace("\r", "\n")
  (line, rest) = lines.cut('\n')
  after = rest else return [:text(line.bytes)]
  if after.bytes.all(byte => byte == '\n') { [:text(line.bytes), :enter] } else { [:interrupt] }
}

pub fn erase(edit line: List<u8>, extent: Extent) {
  kept = match extent {
    :char => line.find_last_where(byte => not is_continuation(byte)) else 0
    :word => if line.trim_end().find_last(' ') is some(space) { space + 1 } else { 0 }
    :line => 0
  }

  line.truncate(kept)
}

// Whether this is one of the later bytes of a character in UTF-8.
fn is_continuation(byte: u8) -> Bool { byte is 0x80..=0xbf }

// What to print so that a line that ends with `shown` ends with `wanted` instead.
pub fn redraw(shown: Str, wanted: Str) -> Text {
  var kept = copy shown
  while not wanted.starts_with(kept) { _ = kept.pop() }
  "\u{8} \u{8}".repeat(tui.display_width(shown.trim_prefix(kept))) + wanted.trim_prefix(kept)
}

// Prints on the terminal, even if the output goes elsewhere.
pub fn show(text: Str) {
  terminal.take_over_output(() => io.write_stdout(text)) catch terminal.NoTerminal(_) {
    io.write_stdout(text)
  }
}
