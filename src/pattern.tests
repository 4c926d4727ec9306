fn described(printed: [(Str, Str)]) -> List<Text> {
  describe(printed.map(((name, text)) => Sample { name, text })).map(pattern => pattern.text())
}

test "a typed line gets the console's name in each hole" {
  expect Pattern.parse(`copy {name}.cfg to {name}`).fill("db1") == "copy db1.cfg to db1"
  expect Pattern.parse("").fill("db1") == ""
  expect Pattern.parse(`{nam} {} a\b\`).fill("db1") == `{nam} {} a\b\`
}

test "a backslash keeps a hole from being filled" {
  expect Pattern.parse(`format \{name} for {name}`).fill("db1") == `format {name} for db1`
}

test "texts that differ only by their own names are alike" {
  expect described([("db1", "db1> "), ("db2", "db2> ")]) == [`{name}> `, `{name}> `]
}

test "a name inside a longer word isn't a hole" {
  expect described([("db1", "db1 db10 xdb1 db1db1 db1")]) == [`{name} db10 xdb1 db1db1 {name}`]
}

test "a name that everyone prints isn't a hole" {
  expect described([("a", "peers: a b"), ("b", "peers: a b")]) == ["peers: a b", "peers: a b"]
  expect described([("a", "a follows a"), ("b", "b follows a")])
    == [`{name} follows a`, `{name} follows a`]
}

test "a console that prints another's name, or a hole, is unlike the rest" {
  samples = [("a", "I am a"), ("b", "I am b"), ("c", "I am a"), ("d", `I am {name}`)]
  patterns = describe(samples.map(((name, text)) => Sample { name, text }))
  expect patterns[0] == patterns[1]
  expect patterns[2] != patterns[0] and patterns[3] != patterns[0]
}

test "generalizing loses nothing" (name: Text, parts: List<Text>) {
  sample = Sample { name, text: parts.join(name) }
  expect generalize(sample).matches(sample)
}

// The consoles' names start and end one another, to make the holes hard to find.
pub const names: List<Text> = ["db", "db-1", "db1", "old-db"]

pub table Word | text: Str {
  own          | `{name}`
  first        | "db"
  second       | "db-1"
  third        | "db1"
  fourth       | "old-db"
  plain        | "up"
}

test "consoles that print one text, with their own names in it, all get one pattern" (
  words: List<Word>,
  has_odd_one: Bool,
) {
  printed = Pattern.parse(words.map(word => word.text).join(" "))
  alike = names[..each(2, 3, 4)].map(name => Sample { name, text: printed.fill(name) })
  odd: List<Sample> = if has_odd_one { [Sample { name: "odd", text: "error" }] } else { [] }
  patterns = describe(odd + alike)
  expect Set.of(patterns[odd.size..]).size == 1
}

test "a name that touches an ignored number is inside a word" {
  expect described([("db", "db\u{1} db")]) == [`db{n} {name}`]
}
