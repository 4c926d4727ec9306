// The keys are the same whether the bytes come together or one by one.
fn decode(typed: Str, is_secret: Bool = false) -> List<Key> {
  var together = Keyboard.new(is_secret), apart = Keyboard.new(is_secret)
  keys = together.decode(typed)
  expect typed.bytes.flat_map(byte => apart.decode([byte])) == keys
  keys
}

fn text(typed: Str) -> Key { :text(typed.bytes) }

fn erased(typed: Str, extent: Extent) -> Text {
  var line = copy typed.bytes
  erase(edit line, extent)
  line.utf8_lossy()
}

test "keys mean what they do at a terminal" {
  expect decode("aé\t\r\n") == [text("a"), text("é"), text("\t"), :enter, :enter]
  expect decode("\u{7f}\u{8}\u{17}\u{15}")
    == [:erase(:char), :erase(:char), :erase(:word), :erase(:line)]
  expect decode("\u{3}\u{4}\u{1b}[A") == [:interrupt, :end_of_input, text("\u{1b}[A")]
}

test "a password ignores arrow keys, and Ctrl-D only gives it up" {
  expect decode("a\u{1b}[D\u{1b}OAb", is_secret: true) == [text("a"), text("b")]
  expect decode(each("\u{3}", "\u{4}", "\u{1a}", "\u{1c}"), is_secret: true) == [:interrupt]
}

test "a pasted password has to be one line" {
  expect decode("\u{1b}[200~pw\u{1b}[201~", is_secret: true) == [text("pw")]
  expect decode("\u{1b}[200~pw\r\n\u{1b}[201~", is_secret: true) == [text("pw"), :enter]
  expect decode("\u{1b}[200~pw\rmore\u{1b}[201~", is_secret: true) == [:interrupt]
}

test "erasing takes a whole character, word or line" {
  expect erased("café", :char) == "caf"
  expect erased("set log-level  ", :word) == "set "
  expect erased("set", :word) == "" and erased("set level", :line) == ""
  expect erased("", each(Extent.all)) == ""
}

test "a redraw rubs out only what has changed" {
  expect redraw("sa", "save") == "ve"
  expect redraw("savx", "save") == "\u{8} \u{8}e"
  expect redraw("a字", "a") == "\u{8} \u{8}\u{8} \u{8}"
}
