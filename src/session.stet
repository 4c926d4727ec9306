// The loop: report on the consoles, read a line, send it, and wait for their prompts.
import io
import printf
import tasks
import ./fleet { Fleet, Line }
import ./groups { Standing, View }
import ./input { Input }
import ./pattern { Pattern }
import ./report
import ./terminals { Launch, PromptRule, Terminals }

pub data Settings { launches: List<Launch>, rule: PromptRule, timeout: Duration }

// Why a typed line wasn't carried out.
data Refusal { message: Text }

// The prompt that the administrator was last shown, and the consoles that were counted at it.
data Aim { prompt: Pattern, consoles: List<Size> }

type Session {
  settings: Settings,
  fleet: Fleet,
  terminals: Terminals,
  input: Input,
  aim: Aim? = none,
}

// Returns whether every console had every line, and ended in step with the others.
pub fn run(settings: Settings) -> Bool {
  var session = Session {
    settings,
    fleet: Fleet.new(settings.launches.map(launch => launch.name)),
    terminals: Terminals.open(settings.launches, settings.rule),
    input: Input.new(),
  }

  is_finished = session.converse() catch e {
    session.terminals.close()
    fail e
  }

  session.terminals.close()
  is_finished and session.is_in_step()
}

// Returns false if it stopped at a refusal, since the later lines may depend on that one.
fn Session.converse(edit self) -> Bool {
  @wait_for(@fleet.select(_ => true), @settings.timeout)
  @report()
  while @read_line() is some(typed) {
    @obey(typed) catch Refusal(refusal) {
      io.print_error("typeonce: {refusal.message}")
      return false
    }
  }

  true
}

fn Session.is_in_step(self) -> Bool {
  @fleet.consoles.all(console => match console.showing {
    :prompt(_) => not console.is_aside
    :no_prompt => false
    :dead(ending) => ending == :exited(0) and console.next == @fleet.lines.size
  })
}

fn Session.read_line(edit self) -> List<u8>? {
  loop {
    if @input.next() is some(typed) {
      io.write_stdout("{@prompt_text()}{printf.replace_control_chars(typed.utf8_lossy())}\n")
      return typed
    }

    if @input.has_ended { return none }
    (_, result) = tasks.race(() => @terminals.keep_reading(), () => input.read())
    @input.add(result)
  }
}

fn Session.prompt_text(self) -> Text {
  total = @fleet.consoles.size
  aim = @aim else return "[0/{total}] (no prompt) "
  "[{aim.consoles.size}/{total}] {aim.prompt} "
}

fn Session.obey(edit self, typed: [u8]) {
  text = typed.utf8() else fail Refusal { message: "not sent: the line isn't UTF-8" }
  @send(Pattern.parse(text))
}

fn Session.send(edit self, text: Pattern) {
  aim = @aim else fail Refusal { message: "not sent: there's no prompt to send it to" }
  if not @fleet.consoles.all(console => fleet.is_one_line(text.fill(console.name))) {
    limit = fleet.max_line_bytes
    fail Refusal { message: "not sent: the line has a control character or is over {limit} bytes" }
  }

  // A console may have moved on while the line was being typed, or be redrawing its prompt.
  @wait_for(aim.consoles, @settings.rule.settle * 2)
  deliveries = @fleet.broadcast(Line { text, prompt: aim.prompt }, aim.consoles) else {
    @report()
    fail Refusal { message: "not sent: it was typed for \"{aim.prompt}\", which has gone" }
  }

  for delivery in take deliveries {
    if take delivery is some(keys) { @terminals.send(keys) }
  }

  @wait_for(@fleet.select(console => not console.is_aside), @settings.timeout)
  @report()
}

// Waits for these consoles' prompts, and then looks at what every console shows.
fn Session.wait_for(edit self, consoles: [Size], limit: Duration) {
  @terminals.wait_for(consoles.map(index => @name(index)), limit)
  @observe()
}

fn Session.observe(edit self) {
  for index in 0..@fleet.consoles.size { @fleet.observe(index, @terminals.showing(@name(index))) }
}

fn Session.name(self, index: Size) -> Text { @fleet.consoles[index].name }

// Shows the groups, and takes aim for the next line.
fn Session.report(edit self) {
  @aim = @fleet.regroup().map(prompt => {
    Aim { prompt, consoles: @fleet.select(console => console.is_ready_for(prompt)) }
  })

  views = List.filled_by(@fleet.consoles.size, index => @view(index))
  @terminals.mark_reported()
  io.write_stdout(report.render(views, groups.group(views)))
}

fn Session.view(self, index: Size) -> View {
  console = @fleet.consoles[index]
  screen = @terminals.screen(console.name)
  standing = Standing {
    activity: match console.showing {
      :prompt(_) => :asking
      :no_prompt => :silent
      :dead(ending) => :dead(ending)
    },
    is_aside: console.is_aside,
    missed_count: @fleet.missed(index).size,
    has_news: screen.has_news,
    is_cut: screen.is_cut,
  }

  last_line = if console.showing is :prompt(text) { copy text } else { screen.unfinished_line() }
  View { name: console.name, standing, reply: screen.news(), last_line }
}
