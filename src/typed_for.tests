import ./pattern { Word, names }

test "a text is like another that has its own name in the same places, whatever others it names" (
  words: List<Word>,
) {
  printed = Pattern.parse(words.map(word => word.text).join(" "))
  samples = names.map(name => Sample { name, text: printed.fill(name) })
  others = Chorus.grouped(samples[..each(1, 2, 3)])
  expect others.has_like(samples[3])
  expect not others.has_like(Sample { ..samples[3], text: "{samples[3].text}!" })
}

test "a text is like none if it would have a group to itself" {
  others = Chorus.grouped(["a", "b", "c"].map(name => Sample { name, text: "this deletes a" }))
  expect others.has_like(Sample { name: "d", text: "this deletes a" })
  expect not others.has_like(Sample { name: "d", text: "this deletes d" })
  expect not Chorus.grouped([]).has_like(Sample { name: "d", text: "" })
}

test "a chorus gives back the samples that it was made of, either way" (texts: [List<Word>; 4]) {
  samples = List.filled_by(4, at => {
    printed = Pattern.parse(texts[at].first_items(2).map(word => word.text).join(" "))
    Sample { name: names[at], text: printed.fill(names[at]) }
  })

  kept = each(Chorus.grouped(samples).samples(), Chorus.of(samples).samples())
  expect kept.size == 4 and Set.of(kept) == Set.of(samples)
}
