// An ignored number is given as #.
fn masked(rules: [Str], text: Str, name: Str = "aa") -> Text {
  Rules { all: rules.map(rule => Rule.parse(rule)) }.mask(name, text).replace("\u{1}", "#")
}

test "a rule needs a number with something beside it, other than a digit" {
  expect Rule.parse(each("", "ms", `v\{n}`, `{name}`, `{N}`)) fails BadRule { reason: `has no {n}` }
  expect Rule.parse(each(`{n}`, `{n} {n}`, ` {n} `)) fails BadRule {
    reason: `has nothing but {n} and spaces`,
  }

  expect Rule.parse(each(`v{n}{n}`, `{n}{n}v`, `v1{n}`, `v{n}0`, `{n}.{n}5 s`)) fails BadRule {
    reason: `has a {n} that touches a digit or another {n}`,
  }

  _ = Rule.parse(each(`{name} {n}`, `{name}{n}`, `\{n}{n}`, `1 {n}`, `{n}.{n}`))
}

test "a rule is found anywhere in a line, overlapping or not, and capitals count" {
  expect masked([`{n}.{n}`], "v1.22.333 4.\n.5 6.7") == "v#.#.# 4.\n.5 #.#"
  expect masked([`,{n},`], "a,1,2,3b") == "a,#,#,3b"
  expect masked([`in {n} ms`], "é 9 in 5 ms, In 6 ms, in 7 s") == "é 9 in # ms, In 6 ms, in 7 s"
  expect masked([`\{n} {n}`], `{n} 1 2`) == `{n} # 2`
}

test "one rule's literal digits may be another's number" {
  rules = each([`:80 {n}s`, `:{n}`], [`:{n}`, `:80 {n}s`])
  expect masked(rules, ":80 1s :81 2s") == ":# #s :# 2s"
}

test "a rule's name is the console's own, and its number may be that too" {
  expect masked([`{name}:{n}`], "aa:1 bb:2") == "aa:# bb:2"
  expect masked([`[{n}]`], "[7] 7", name: "7") == "[#] 7"
  expect masked([`{name}{n}`], "db12", name: "db1") == "db12"
}

test "a rule doesn't span lines, and its last spaces fit the end of one" {
  expect masked(["a\n\{n}", "\{n}\n"], "a\n1\n") == "a\n1\n"
  expect masked([`[{n}]: `], "[1]:\n[2]:x [3]: [4]:") == "[#]:\n[2]:x [#]: [#]:"
}

table Token | text: Str {
  number    | `{n}`
  own_name  | `{name}`
  one       | "1"
  two       | "2"
  dot       | "."
  letter    | "a"
  space     | " "
}

// A plain model. Tries the tokens at one place, and returns the places of their numbers' digits.
fn digits_at(tokens: [Token], name: Str, line: Str, start: Int) -> List<Int>? {
  var at = start, places = List<Int>()
  for token in tokens {
    if token is :number {
      if not line.get(at)?.is_digit() == true or line.get(at - 1)?.is_digit() == true {
        return none
      }

      while line.get(at)?.is_digit() == true {
        places.push(at)
        at += 1
      }
    } else {
      for byte in (if token is :own_name { name } else { token.text }).bytes {
        if (line.get(at) else ' ') != byte { return none }
        at += 1
      }
    }
  }

  places
}

fn plainly_masked(rules: [List<Token>], name: Str, line: Str) -> Text {
  var ignored = Set<Int>(), out = ""
  for tokens in rules {
    for start in 0..line.size { ignored.extend(digits_at(tokens, name, line, start) else []) }
  }

  for at in 0..line.size {
    if not ignored.has(at) {
      out.add(line[at..at + 1])
    } else if not ignored.has(at - 1) {
      out.add("#")
    }
  }

  out
}

type Tokens = List<Token> where it.size <= 2
type Few = List<(Tokens, Tokens)> where it.size <= 3

test "masking ignores just the numbers that a plain search finds" (
  sides: Few,
  lines: [List<Token>; 2],
) {
  name = each("a", "1", "a2")
  var drawn = List<List<Token>>(), rules = List<Text>()
  for (before, after) in sides {
    tokens = before + [Token.number] + after
    typed = tokens.map(token => token.text).join("")
    _ = Rule.parse(typed) catch _ { continue }
    drawn.push(tokens)
    rules.push(typed)
  }

  // Each line also has the rules themselves, so that they're often found.
  printed: List<Text> = lines[..].map(line => {
    tokens = line + drawn.flat_map(rule => rule + line.first_items(1))
    text = tokens.map(token => token.text).join("").replace(`{n}`, "21").replace(`{name}`, name)
    copy text.trim_end()
  })

  expect masked(rules.map(rule => rule[..]), printed.join("\n"), name)
    == printed.map(line => plainly_masked(drawn, name, line)).join("\n")
}
