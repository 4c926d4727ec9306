import ./pattern { Pattern }

fn view(name: Str, reply: Str, last_printed: Str = ">", standing: Standing = Standing {}) -> View {
  View { name, standing, reply, last_printed }
}

fn report_on(views: [View], limit: LineLimit? = none) -> Text {
  render(views, groups.group(views), limit, []).text.trim_end()
}

test "the commonest reply is shown once, and the others by their differences" {
  expect report_on([
    view("a", "host a\none\ntwo\nthree\nlevel 9\n", "a>"),
    view("b", "host b\none\ntwo\nthree\nlevel 1\n", "b>"),
    view("c", "host c\none\ntwo\nthree\nlevel 1\n", "c>"),
    view("d", "#1 no such command\n", "d>"),
    view("e", "", "e>"),
  ]) == """
    #1 (2) at "\{name}>": b c
      | host \{name}
      | one
      | two
      | three
      | level 1
    #2 (1) at "\{name}>": a
        ...
        three
      - level 1
      + level 9
    #3 (1) at "\{name}>": d
      | #1 no such command
    #4 (1) at "\{name}>": e
      (no reply)
    """
}

test "consoles that are set aside, silent or dead have groups too" {
  idle = Standing { is_aside: true, missed_count: 2, has_news: false }
  expect report_on([
    view("a", "", "Retry?", idle),
    view("b", "", "Retry?", idle),
    view("c", "ok\n", "Sure?", Standing { is_aside: true }),
    view("d", "ok\n"),
    view("e", "", "working...", Standing { activity: :silent }),
    view("f", "y\n", "", Standing { activity: :dead(:killed(9)), has_lost_start: true }),
  ]) == """
    #1 (1) at ">": d
      | ok
    #2 (1) silent after "working...": e
      (no reply)
    #3 (1) dead, killed by signal 9: f
      (the start of the reply was too long to keep, and wasn't compared)
      | y
    #4 (1) set aside, at "Sure?": c
      (the same reply as #1)
    #5 (2) set aside, at "Retry?", 2 lines behind: a b
    """
}

test "only a console without a prompt has its output shortened" {
  reply = "first\n" + "y\n".repeat(20)
  expect report_on([view("a", reply)]).contains("first")
  expect report_on([view("a", reply, "", Standing { activity: :silent })])
    == "#1 (1) silent: a\n  (1 earlier line: see :show)" + "\n  | y".repeat(20)
}

test "a reply isn't compared with an unfinished one" {
  silent = Standing { activity: :silent }
  expect report_on([
    view("a", "x\n", "", silent),
    view("b", "x\n", "", silent),
    view("c", "x\ny\n"),
  ]) == "#1 (2) silent: a b\n  | x\n#2 (1) at \">\": c\n  | x\n  | y"
}

test "an endless line doesn't swamp a heading" {
  expect report_on([view("a", "", "y".repeat(999), Standing { activity: :silent })])
    == "#1 (1) silent after \"...{"y".repeat(200)}\": a"
}

table Reply | text: Str {
  empty     | ""
  plain     | "ok\n"
  own_name  | "I am NAME\n"
  heading   | "#9 (1) silent: c0\n"
}

test "each console is named in one heading, with all that are like it" (
  consoles: List<(Reply, Bool)>,
) {
  views = List.filled_by(consoles.size, i => {
    (reply, is_dead) = consoles[i]
    standing = Standing { activity: if is_dead { :dead(:exited(1)) } else { :silent } }
    view("n{i}", reply.text.replace("NAME", "n{i}"), "", standing)
  })

  text = report_on(views)
  headings = text.lines().filter(line => line.starts_with("#"))
  expect headings.size == Set.of(consoles).size
  for each in views {
    expect headings.count(line => line.split(' ').has(each.name)) == 1
  }
}

table ReplyLine | text: Str {
  lower         | "ok"
  upper         | "OK"
  blank         | ""
  indented      | " ok"
  own_name      | "NAME"
  hole          | `{name}`
}

test "two replies are shown as alike only if they are, and no added line is left out" (
  first: List<ReplyLine>,
  second: List<ReplyLine>,
) {
  text = report_on([("a", first), ("b", second)].map(((name, lines)) => {
    reply = lines.map(line => "{line.text}\n").join("").replace("NAME", name)
    view(name, reply, ">", Standing { is_aside: name == "b" })
  }))

  (_, some(rest)) = text.cut_text(": b") else panic("b has a heading")
  expect rest.contains("the same reply") == (first == second and not first.is_empty())
  for line in second {
    if line is :lower | :upper | :indented and not first.has(line) {
      expect rest.lines().any(row => row == "  + {line.text}" or row == "  | {line.text}")
    }
  }
}

test "a reply that prints a hole isn't the same as one with the console's name" {
  expect not report_on([view("a", "a\n"), view("b", "\{name}\n")]).contains("the same reply")
}

test "a limit doesn't count the notes, and leaves a silent console's last lines alone" {
  silent = Standing { activity: :silent }
  views = [
    view("a", "(x)\n(y)\n", ">", Standing { has_lost_start: true }),
    view("b", "(x)\n(y)\n"),
    view("c", ""),
    view("d", "z\n".repeat(20), "", silent),
    view("e", "z\n".repeat(21), "", silent),
  ]

  expect report_on(views, 1) == """
    #1 (1) at ">": a
      (the start of the reply was too long to keep, and wasn't compared)
      | (x)
      (1 more line: see :show)
    #2 (1) at ">": b
      (the same reply as #1)
    #3 (1) at ">": c
      (no reply)
    #4 (1) silent: d
      | z
      (19 more lines: see :show)
    #5 (1) silent: e
      (1 earlier line: see :show){"\n  | z".repeat(20)}
    """
}

test "the count of lines that were left out has no commas" {
  expect report_on([view("a", "\n".repeat(1002))], 2).ends_with("|\n  (1000 more lines: see :show)")
}

type FewLines = Int where 1 <= it <= 8

test "a limit gives the first of each group's lines, and says exactly how many more there are" (
  consoles: List<(List<ReplyLine>, Bool)>,
  limit: FewLines,
) {
  views = List.filled_by(consoles.size, i => {
    (lines, has_lost_start) = consoles[i]
    reply = lines.map(line => "{line.text}\n").join("").replace("NAME", "n{i}")
    view("n{i}", reply, ">", Standing { has_lost_start })
  })

  // The last # stands for a heading that ends the last group.
  var expected = List<Text>(), count = 0
  sorted = groups.group(views)
  whole = render(views, sorted, none, []).text
  for line in whole.lines() + ["#"] {
    if line.starts_with("#") {
      if count == limit + 1 { expected.push("  (1 more line: see :show)") }
      if count > limit + 1 { expected.push("  ({count - limit} more lines: see :show)") }
      count = 0
    } else if not line.starts_with("  (") {
      count += 1
    }

    if count <= limit and line != "#" { expected.push(line) }
  }

  expect render(views, sorted, limit, []).text == expected.map(line => "{line}\n").join("")
}

test "a reply is shortened if its differences are cut, or the lines of #1 that they rely on" {
  views = [
    view("a", "1\n2\n3\n4\n5\n6\n"),
    view("b", "1\n2\n3\n4\n5\n6\n", "Sure?"),
    view("c", "x\n2\n3\n4\n5\n6\n"),
    view("d", "1\n2\n3\n4\n5\nx\n"),
    view("e", "x\n"),
    view("f", ""),
  ]

  sorted = groups.group(views)
  expect render(views, sorted, 3, []).shortened == [0, 1, 2, 3]
  expect render(views, sorted, each(4, 5), []).shortened == [0, 1, 2]
  expect render(views, sorted, 6, []).shortened == []
  expect render(views, sorted, 1, [2]).shortened == [3]
  expect render(views, sorted, 1, [3]).text.contains("  | 4\n  (2 more lines: see :show)\n#2")
}

test "every line of a reply is in the report, unless it's said to be shortened" (
  has_row: [[Bool; 8]; 4],
  limit: FewLines,
  is_in_full: [Bool; 4],
) {
  consoles: List<Size> = [0, 1, 2, 3]
  views = consoles.map(who => {
    rows =
      List.filled_by(8, at => if has_row[who][at] { "row {at}\nof {at}\nend {at}\n" } else { "" })
    view("n{who}", rows.join(""), ">", Standing { is_aside: who == 3 })
  })

  report = render(views, groups.group(views), limit, consoles.filter(who => is_in_full[who]))
  for who in consoles {
    if report.shortened.has(who) {
      expect not is_in_full[who]
    } else {
      expect views[who].reply.lines().all(line => report.text.contains(line))
    }
  }
}

test "a password isn't shown among the missed lines" {
  line = Line { text: Pattern.parse("hunter2"), prompt: Pattern.parse("Password:") }
  expect describe_line(line, Rules {}) == `"hunter2" at "Password:"`
  expect describe_line(Line { ..line, is_secret: true }, Rules {}) == `"(hidden)" at "Password:"`
}
