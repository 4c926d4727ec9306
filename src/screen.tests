fn Screen.text(self) -> Text { "{@news()}{@unfinished_line()}" }

fn shown(output: [u8]) -> Text {
  var screen = Screen.new()
  screen.push(output)
  screen.text()
}

fn reply_to(typed: Str, output: Str) -> Text {
  var screen = Screen.new()
  screen.push("welcome\r\napp> ")
  screen.mark_reported()
  _ = screen.start_reply(typed)
  screen.push(output)
  screen.text()
}

test "the cursor moves within a line" {
  expect shown("one\r\ntwo\tthree  \r\napp> ") == "one\ntwo\tthree\napp>"
  expect shown("10%\r100%\r\u{1b}[Kdone") == "done"
  expect shown("naïf\u{8}\u{8}ve") == "nave"
  expect shown("abc\u{1b}[2Dx\u{1b}[3Cy\u{1b}[1Gz") == "zxc  y"
  expect shown("abc\u{1b}[2D\u{1b}[1K") == "  c"
  expect shown("abc\u{1b}[2K\rx") == "x"
}

test "colors, titles and modes are dropped" {
  expect shown("\u{1b}[?2004h\u{1b}]0;title\u{7}\u{1b}[1;32mapp\u{1b}(B\u{1b}[m> ") == "app>"
  expect shown("\u{1b}]0;title\u{1b}\\app>") == "app>"
  expect shown("\u{1b}]never ended\napp>") == "\napp>"
}

test "what can't be printed is spelled out, so that it still counts as a difference" {
  expect shown(['a', 0xff, 'b', 0x01]) == `a\xffb\u{01}`
  expect shown("\u{202e}\u{9b}") == `\u{202e}\u{9b}`
}

test "an echo isn't part of the reply" {
  expect reply_to("show", "show\r\nshow\r\napp> ") == "show\napp>"
  expect reply_to("show", "\rapp> show\r\nok\r\napp> ") == "ok\napp>"
  expect reply_to("show", "nothing to show\r\napp> ") == "nothing to show\napp>"
  expect reply_to(" word ", " word \r\napp> ") == "app>"
  expect reply_to("", "\r\napp> ") == "app>"
  expect reply_to("", "app> ") == "app>"
}

test "neither the old prompt nor an echo is taken for a new prompt" {
  expect reply_to("show", "") == ""
  expect reply_to("ready?", "ready?") == ""
}

test "the prompt after Ctrl-C stands by itself" {
  var screen = Screen.new()
  screen.push("working...")
  screen.start_interrupt()
  screen.push(each("^Capp> ", "^C\r\napp> ", "app> "))
  expect screen.text() == "working...\napp>"
}

test "lines that weren't reported are kept when the next one is typed" {
  var screen = Screen.new()
  screen.push("old\n")
  screen.mark_reported()
  screen.push("disk is full\napp> ")
  _ = screen.start_reply("show")
  screen.push("show\nok\n")
  expect screen.news() == "disk is full\nok\n"
}

test "a line hands over the last reply, and every change to that is a new edition" {
  var screen = Screen.new()
  screen.push("unreported\napp> ")
  expect screen.start_reply("one") == "unreported\n"
  edition = screen.edition
  screen.push("one\napp> \rapp> ")
  expect screen.edition == edition
  screen.push("\rwarning\napp> ")
  expect screen.edition > edition and screen.start_reply("two") == "warning\n"
}

test "endless output takes limited memory, and the loss is noted" {
  var screen = Screen.new()
  chunk = "x".repeat(1 << 16)
  for _ in 0..140 { screen.push(chunk) }
  screen.push("\napp> ")
  expect screen.has_lost_news and screen.reply.size <= max_reply_bytes
  expect screen.unfinished_line() == "app>"

  // It's noted again if that reply is repeated, and not for the next.
  screen.mark_reported()
  is_next = each(false, true)
  if is_next { _ = screen.start_reply("show") }
  screen.repeat_reply()
  expect screen.has_lost_news != is_next
}

table Piece | text: Str {
  escape    | "\u{1b}"
  bracket   | "["
  title     | "]"
  digit     | "9"
  forward   | "C"
  erase     | "K"
  wide      | "é€😀"
  back      | "\u{8}"
  start     | "\r"
  end       | "\n"
  reversed  | "\u{202e}"
}

test "any output is safe to print, however it's split" (output: List<(Piece, u8?)>) {
  var whole = List<u8>(), screen = Screen.new()
  for (piece, byte) in output {
    whole.extend(piece.text)
    if byte is some(extra) { whole.push(extra) }
  }

  whole.push('.')
  for byte in whole { screen.push([byte]) }
  expect screen.text() == shown(whole)
  expect screen.text().char_list().all(char => char is '\n' | '\t' or not char.is_unsafe_to_print())
}
