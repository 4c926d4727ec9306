fn described(printed: [(Str, Str)]) -> List<Text> {
  describe(printed.map(((name, text)) => Sample { name, text })).map(pattern => pattern.text())
}

test "a typed line gets the console's name in each hole" {
  expect Pattern.parse(`copy {name}.cfg to {name}`).fill("db1") == "copy db1.cfg to db1"
  expect Pattern.parse("").fill("db1") == ""
  expect Pattern.parse(`{nam} {} a\b\`).fill("db1") == `{nam} {} a\b\`
}

test "a backslash keeps a hole from being filled" {
  expect Pattern.parse(`format \{name} for {name}`).fill("db1") == `format {name} for db1`
}

test "texts that differ only by their own names are alike" {
  expect described([("db1", "db1> "), ("db2", "db2> ")]) == [`{name}> `, `{name}> `]
}

test "a name inside a longer word isn't a hole" {
  expect described([("db1", "db1 db10 xdb1 db1db1 db1")]) == [`{name} db10 xdb1 db1db1 {name}`]
}

test "a name that everyone prints isn't a hole" {
  expect described([("a", "peers: a b"), ("b", "peers: a b")]) == ["peers: a b", "peers: a b"]
  expect described([("a", "a follows a"), ("b", "b follows a")])
    == [`{name} follows a`, `{name} follows a`]
}

test "a console that prints another's name, or a hole, is unlike the rest" {
  samples = [("a", "I am a"), ("b", "I am b"), ("c", "I am a"), ("d", `I am {name}`)]
  patterns = describe(samples.map(((name, text)) => Sample { name, text }))
  expect patterns[0] == patterns[1]
  expect patterns[2] != patterns[0] and patterns[3] != patterns[0]
}

test "generalizing loses nothing" (name: Text, parts: List<Text>) {
  sample = Sample { name, text: parts.join(name) }
  expect generalize(sample).matches(sample)
}

// The consoles' names start and end one another, to make the holes hard to find.
const names: List<Text> = ["db", "db-1", "db1", "old-db"]

table Word | text: Str {
  own      | `{name}`
  first    | "db"
  second   | "db-1"
  third    | "db1"
  fourth   | "old-db"
  plain    | "up"
}

test "consoles that print one text, with their own names in it, all get one pattern" (
  words: List<Word>,
  has_odd_one: Bool,
) {
  printed = Pattern.parse(words.map(word => word.text).join(" "))
  alike = names[..each(2, 3, 4)].map(name => Sample { name, text: printed.fill(name) })
  odd: List<Sample> = if has_odd_one { [Sample { name: "odd", text: "error" }] } else { [] }
  patterns = describe(odd + alike)
  expect Set.of(patterns[odd.size..]).size == 1
}

test "a text is like another that has its own name in the same places, whatever others it names" (
  words: List<Word>,
) {
  printed = Pattern.parse(words.map(word => word.text).join(" "))
  samples = names.map(name => Sample { name, text: printed.fill(name) })
  others = Chorus.of(samples[..each(1, 2, 3)])
  expect others.has_like(samples[3])
  expect not others.has_like(Sample { ..samples[3], text: "{samples[3].text}!" })
}

test "a text is like none if it would have a group to itself" {
  others = Chorus.of(["a", "b", "c"].map(name => Sample { name, text: "this deletes a" }))
  expect others.has_like(Sample { name: "d", text: "this deletes a" })
  expect not others.has_like(Sample { name: "d", text: "this deletes d" })
  expect not Chorus.of([]).has_like(Sample { name: "d", text: "" })
}

test "a chorus or a bundle gives back the samples that it was made of" (texts: [List<Word>; 4]) {
  samples = List.filled_by(4, at => {
    printed = Pattern.parse(texts[at].first_items(2).map(word => word.text).join(" "))
    Sample { name: names[at], text: printed.fill(names[at]) }
  })

  kept = each(Chorus.of(samples).samples(), Bundle.of(samples).samples())
  expect kept.size == 4 and Set.of(kept) == Set.of(samples)
}

test "a name that touches an ignored number is inside a word" {
  expect described([("db", "db\u{1} db")]) == [`db{n} {name}`]
}
