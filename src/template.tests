fn fits(typed: Str, text: Str) -> Bool {
  Template.parse(typed).matches(Sample { name: "db1", text })
}

test "a number's hole takes any whole run of the digits 0 to 9" {
  expect fits(`{name} [{n}]>`, each("db1 [0]>", "db1 [007]>", "db1 [{"9".repeat(40)}]>"))
  expect not fits(`[{n}]>`, each("[]>", "[-1]>", "[1.5]>", "[1 ]>", "[٣]>", `[{n}]>`))
  expect not fits(each(`db1{n}`, `db{n}2`, `db{n}{n}`, `{name}{n}`), "db12")
}

test "a template has to fit all of the text" {
  expect not fits(`[{n}]>`, each(" [1]>", "[1]>>", "[1]", ""))
  expect fits("", "") and fits(`{n}`, "12")
}

test "a backslash keeps a number's hole as text" {
  expect fits(`\{n} \{name} {n}`, `{n} {name} 5`)
  expect not fits(`\{n}>`, "5>")
}
