// Carries out what was typed: a command, or a line for the consoles.
part of session

fn Session.obey(edit self, entry: Entry) {
  claim before Session.change_rules(_, _) { last command.parse(_) returned :rule(_) }

  if @input.is_terminal and entry.bytes.size >= fleet.max_line_bytes {
    fail Refusal { message: "not sent: the line is so long that your terminal may have cut it" }
  }

  match command.parse(entry.bytes) {
    :line(text) => @send(text, entry)
    :command(verb, operands) => {
      chosen = command.resolve(operands, @names(@everyone()), @groups, is_secret: @hides(entry))
      @run_command(verb, chosen, entry.reports_before)
    }
    :expectation(prompt) => @expected = prompt.map(text => @expectation(text, entry))
    :rule(rule) => @change_rules(rule)
  }
}

fn Session.run_command(edit self, verb: Verb, chosen: [Size], reports_before: Size) {
  claim before Session.catch_up(_, named, _) { verb is :catchup and named == chosen }
  claim before Fleet.skip(_, index) { verb is :skip and chosen.has(index) }
  claim Fleet.skip.calls.size <= chosen.size
  claim before Terminals.interrupt(_, _) { verb is :interrupt }

  match verb {
    :status => {}
    :hold => for index in chosen { @fleet.set_aside(index) }
    :only => {
      for index in chosen { @fleet.set_aside(index) }
      @focus = copy chosen
    }
    :back => @focus = none
    :skip => @skip(chosen)
    :wait => @wait_for(@names(@everyone()), @settings.timeout)
    :accept => for name in @names(chosen) { @terminals.accept(name) }
    :interrupt => {
      for name in @names(chosen) { @terminals.interrupt(name) }
      @wait_for(@names(chosen), @settings.timeout)
    }
    :catchup => return @catch_up(chosen, reports_before)
    :show => return @show(chosen)
    :help => return io.write_stdout(command.help())
    :quit => {
      @has_quit = true
      return
    }
  }

  @refresh(@everyone())
  @regroup_and_report()
}

// Adds the rule, or ends them all if there's none.
fn Session.change_rules(edit self, rule: Rule?) {
  // It sends no line, gives up none, and puts no console back in step.
  claim Terminals.send never called and Fleet.skip never called and Fleet.rejoin never called

  if rule is some(added) {
    @fleet.set_rules(Rules { all: @fleet.rules.all + [added] })
  } else {
    @fleet.set_rules(Rules {})
    @shown.note_rules_ended()
  }

  @refresh(@everyone())
  @regroup_and_report()
}

// The prompt that `:expect` gave. It's a secret if it may be a password, typed there by mistake.
data Expectation { prompt: Template, is_secret: Bool }

// A script's `:expect` is no password, and nor is a prompt that's known to have been displayed.
fn Session.expectation(self, prompt: Template, entry: Entry) -> Expectation {
  text = prompt.text()
  is_known = @aim?.prompt.text() == text or @fleet.lines.any(line => line.prompt.text() == text)
  Expectation { prompt, is_secret: @input.is_terminal and @hides(entry) and not is_known }
}

fn Session.skip(edit self, chosen: [Size]) {
  if chosen.first_where(index => @fleet.missed(index).is_empty()) is some(index) {
    fail Refusal { message: "nothing skipped: {@name(index)} hasn't missed a line" }
  }

  for index in chosen {
    line = @fleet.skip(index) else panic("each has missed a line")
    io.write_stdout("{@name(index)} won't get {@describe(line)}.\n")
  }
}

fn Session.show(self, chosen: [Size]) {
  for index in chosen {
    screen = @terminals.screen(@name(index))
    io.write_stdout("{@name(index)}:\n{report.quote(screen.reply + screen.unfinished_line())}")
    for line in @fleet.missed(index) { io.write_stdout("  missed {@describe(line)}\n") }
  }
}

fn Session.describe(self, line: Line) -> Text { report.describe_line(line, @fleet.rules) }
