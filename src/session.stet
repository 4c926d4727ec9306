// The loop: report on the consoles, read a line, send it, and wait for their prompts.
import io
import printf
import sockets { SignalQueue }
import tasks
import ./command { Refusal, Verb }
import ./fleet { Clearance, Delivery, Fleet, Line, Reply }
import ./groups { Standing, View }
import ./ignore { Rule, Rules }
import ./input { Entry, Input, Prompt }
import ./keys
import ./pattern { Pattern, Sample }
import ./report { LineLimit }
import ./shown { Coverage, Position, ShownReplies }
import ./template { Template }
import ./terminals { Launch, PromptStyle, Terminals }

part session/catching_up, session/commands, session/regrouping, session/reporting
part session/sending, session/typing, session/waiting

pub data Settings {
  launches: List<Launch>,
  prompt_style: PromptStyle,
  timeout: Duration,
  is_strict: Bool,
  line_limit: LineLimit?,
}

type Session {
  interrupts: read SignalQueue,
  settings: Settings,
  fleet: Fleet,
  terminals: Terminals,
  input: Input,
  shown: ShownReplies,
  aim: Aim? = none,
  // The consoles that are being handled individually, after `:only`.
  focus: List<Size>? = none,
  expected: Expectation? = none,
  // The members of each group in the last report.
  groups: List<List<Size>> = [],
  // With --strict, the consoles whose replies to the last shared line have yet to be compared.
  uncompared: List<Size> = [],
  has_quit: Bool = false,
}

// Returns whether every console had every line, and ended in step with the others.
pub fn run(settings: Settings, rules: Rules, interrupts: SignalQueue) -> Bool {
  claim if succeeds and result { last Session.is_in_step returned true }

  // However the session ends, the lines that are still owed are listed.
  claim report.unsent called

  names: List<Text> = settings.launches.map(launch => launch.name)
  var session = Session {
    interrupts,
    settings,
    fleet: Fleet.new(names, rules),
    terminals: Terminals.open(settings.launches, settings.prompt_style),
    input: Input.new(),
    shown: ShownReplies.new(names),
  }

  is_finished = session.converse() catch e {
    session.close() catch _ {}  // The first failure is the one to report.
    fail e
  }

  session.close()
  is_finished and session.is_in_step()
}

// Hangs up, and lists the lines that are still owed. If the output is lost, they go with the
// errors.
fn Session.close(edit self) {
  @terminals.close()
  unsent = report.unsent(@fleet)
  if unsent.is_empty() { return }
  print_at_end(unsent) catch e {
    io.print_error(unsent.trim_end())
    fail e
  }
}

fn print_at_end(text: Str) {
  if tasks.is_canceled() { as_cleanup(() => io.write_stdout(text)) } else { io.write_stdout(text) }
}

// Returns false if it stopped before the end of the input.
fn Session.converse(edit self) -> Bool {
  // The session is judged by a look at the consoles that follows all waiting for the input.
  claim if succeeds and result {
    after Session.read_line returned _ { Session.refresh returned _ }
  }

  @wait_for(@names(@everyone()), @settings.timeout) catch Interrupted(_) {}
  @regroup_and_report()
  while not @has_quit and not (@input.is_terminal and @is_everyone_dead()) {
    is_done = @take_turn() catch Interrupted(_) {
      if not @recover() { return false }
      io.write_stdout("\n")
      @regroup_and_report()
      continue
    }

    if not is_done and not @recover() { return false }
  }

  @take_last_look() catch Interrupted(_) { return false }
  true
}

// A console may have died, or asked something else, since the last report.
fn Session.take_last_look(edit self) {
  @refresh(@everyone())
  if @terminals.has_news() { @regroup_and_report() } else { _ = @fleet.regroup() }
}

// After a line has gone wrong, those that follow it can't be trusted. So a script has to stop, and
// a person has to type them again. Returns whether to go on.
fn Session.recover(edit self) -> Bool {
  if not @input.is_terminal or tasks.is_canceled() { return false }
  dropped = @input.drop_typed_ahead()
  if dropped > 0 {
    io.print_error("typeonce: dropped {dropped.with_noun("line", "lines")} typed ahead")
  }

  true
}

fn Session.is_in_step(self) -> Bool {
  // The program never reports success while a console is owed a line.
  claim if result {
    every console in @fleet.consoles { console.next == @fleet.lines.size }
  }

  @fleet.consoles.all(console => match console.showing {
    :prompt(_) => not console.is_aside
    :no_prompt => false
    :dead(death) => death == :exited(0) and console.next == @fleet.lines.size
  })
}

// Reads a line and carries it out. Returns false if it was refused.
fn Session.take_turn(edit self) -> Bool {
  entry = @read_line() else {
    @has_quit = true
    return true
  }

  @obey(entry) catch Refusal(refusal) {
    io.print_error("typeonce: {refusal.message}")
    return false
  }

  true
}

fn Session.name(self, index: Size) -> Text { @fleet.consoles[index].name }

fn Session.names(self, consoles: [Size]) -> List<Text> { consoles.map(index => @name(index)) }

fn Session.everyone(self) -> List<Size> { @fleet.select(_ => true) }

fn Session.in_step(self) -> List<Size> { @fleet.select(console => not console.is_aside) }

fn Session.is_everyone_dead(self) -> Bool {
  @fleet.consoles.all(console => console.showing is :dead(_))
}
