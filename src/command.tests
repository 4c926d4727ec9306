test "only a single colon at the start makes a command" {
  expect parse(":only  a #2 ") == :command(:only, ["a", "#2"])
  expect parse(" :quit") == :line(Pattern.literal(" :quit"))
  expect parse("::quit") == :line(Pattern.literal(":quit"))
  expect parse("") == :line(Pattern.literal(""))
}

test ":expect takes the rest of the line, without the spaces around it" {
  expect parse(`:expect   {name}:  go on? `) == :expectation(Template.parse(`{name}:  go on?`))
  expect parse(":expect expect>") == :expectation(Template.parse("expect>"))
  expect parse(each(":expect", ":expect  ")) == :expectation(none)
  expect parse("::expect >") == :line(Pattern.literal(":expect >"))
  expect parse(":expect>") fails Refusal { .. }
}

test "a mistyped command isn't sent to the consoles" {
  expect parse(each(":", ":qiut", ":quit now", ":only")) fails Refusal { .. }
  expect parse([0xff]) fails Refusal { .. }
}

test "consoles are chosen by name or by group, each once" {
  names: List<Text> = ["a", "b", "c"]
  groups: List<List<Size>> = [[0, 2], [1]]
  expect resolve(["c", "#1"], names, groups) == [0, 2]
  expect resolve([each("d", "#0", "#3", "#")], names, groups) fails Refusal { .. }
}

test ":ignore takes the rest of the line, without the spaces around it" {
  expect parse(`:ignore   ignore  {n} ms `) == :rule(Rule.parse(`ignore  {n} ms`))
  expect parse(each(":ignore", ":ignore  ")) == :rule(none)
  expect parse(`::ignore v{n}`) == :line(Pattern.literal(`:ignore v{n}`))
  expect parse(":ignore hunter") fails Refusal { message: `no rule added: it has no {n}` }
}
