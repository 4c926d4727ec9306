// typeonce [OPTIONS] NAME[=COMMAND]...
import children
import cli
import io
import sockets
import system
import tasks
import unix
import ./fleet
import ./ignore { Rule, Rules }
import ./input
import ./pattern { Pattern }
import ./report { LineLimit }
import ./session
import ./terminals { Launch, PromptStyle }

// Nothing is typed at a console except a Delivery from the fleet, or Ctrl-C.
claim never uses children.Children.send except [
  terminals.Terminals.send,
  terminals.Terminals.interrupt,
]

claim never uses terminals.Terminals.interrupt except [session.Session.run_command]

// A Delivery can only end by being typed.
claim never uses fleet.Delivery.open except [terminals.Terminals.send]

// These are the only ways to a Delivery, so their claims of a fresh look cover every line.
claim never uses fleet.Fleet.broadcast except [session.Session.send]
claim never uses fleet.Fleet.send_private except [session.Session.send]
claim never uses fleet.Fleet.catch_up except [session.Session.catch_up]

claim never uses fleet.Member.answer except [
  fleet.Fleet.broadcast,
  fleet.Fleet.send_private,
  fleet.Fleet.catch_up,
]

// The replies that a line was typed for are noted only as it's sent.
claim never uses fleet.Fleet.keep_replies except [session.Session.send_shared]

// A console is put back in step only by `:catchup`, and a line is given up only by `:skip`.
claim never uses fleet.Fleet.rejoin except [session.Session.catch_up]
claim never uses fleet.Fleet.skip except [session.Session.skip]
claim never uses session.Session.catch_up except [session.Session.run_command]
claim never uses session.Session.skip except [session.Session.run_command]

// The rules change only by `:ignore`, so without that, each missed line goes to its own prompt.
claim never uses fleet.Fleet.set_rules except [session.Session.change_rules]
claim never uses session.Session.change_rules except [session.Session.obey]

// The fleet is told what the consoles show only at the end of a wait.
claim never uses fleet.Fleet.observe except [session.Session.observe]

claim never uses session.Session.observe except [
  session.Session.wait_for,
  session.Session.stop_if_interrupted,
]

const usual_endings: List<Text> = [">", "$", "#", "%", ":", "?", "]", ")"]

// Sends each line that you type to many consoles, and groups their replies.
data Options {
  consoles: Consoles,  // each console's name, and its own command if it has one
  command: Text?,  // the shell command that opens a console, with {name} for its name
  endings: List<PromptEnding>,  // how a prompt ends, in place of > $ # % : ? ] and )
  settle: Pause = 200ms,  // how long a prompt must stand still
  timeout: Pause = 10s,  // how long to wait for a prompt
  strict: Bool,  // also set aside a console whose reply differs from the commonest
  lines: LineLimit?,  // report only the first N lines of each group's reply or differences
  // ignore the numbers at each {n} in this text, as in 'In [{n}]:', which can only be digits
  ignored: List<cli.AnyText>,
} where settle < timeout, "--settle has to be shorter than --timeout"

type Consoles = List<Text> where it.size > 0
type PromptEnding = Text where not it.is_blank(), "can't be blank"
type Pause = Duration where it > 0s, "has to be more than 0s"

Options is cli.Cli {
  consoles as "CONSOLE",
  command as "-c --command COMMAND",
  endings as "-p --prompt ENDING",
  lines as "--lines N",
  ignored as "--ignore TEXT"
}

data BadOption { message: Text }

// A name goes into shell commands and typed lines unquoted, so it has to be a plain word.
fn is_name(name: Str) -> Bool {
  name.bytes.first() is some(first)
    and (first.is_letter() or first.is_digit())
    and name.bytes.all(byte => byte.is_letter() or byte.is_digit() or byte is '-' | '_' | '.')
}

fn Options.launches(self) -> List<Launch> {
  var launches = List<Launch>()
  for console in @consoles {
    (name, own_command) = console.cut('=')
    if not is_name(name) {
      requirement = "start with a letter or digit, and have only those, -, _ and ."
      fail BadOption { message: "the name \"{name}\" has to {requirement}" }
    }

    if launches.any(launch => launch.name == name) {
      fail BadOption { message: "two consoles are named {name}" }
    }

    command = own_command
      else @command
      else fail BadOption { message: "{name} has no command: give --command, or {name}=COMMAND" }

    launches.push(Launch { name, command: Pattern.parse(command).fill(name) })
  }

  launches
}

fn Options.prompt_style(self) -> PromptStyle {
  endings: List<Text> = @endings.map(ending => copy ending.trim_end())
  PromptStyle { endings: if endings.is_empty() { usual_endings } else { endings }, settle: @settle }
}

fn Options.ignore_rules(self) -> Rules {
  Rules {
    all: @ignored.map(typed => Rule.parse(typed.text()) catch e {
      fail BadOption { message: "--ignore \"{typed.text()}\" {e.reason}" }
    }),
  }
}

fn report_error(exit_code: u8, message: Str) -> u8 {
  io.report(exit_code, "typeonce: {system.unquoted_line(message)}")
}

fn run(options: Options) -> u8 {
  claim if result == 0 { session.run returned true }

  launches = options.launches() catch e { return report_error(2, e.message) }
  rules = options.ignore_rules() catch e { return report_error(2, e.message) }
  settings = session.Settings {
    launches,
    prompt_style: options.prompt_style(),
    timeout: options.timeout,
    is_strict: options.strict,
    line_limit: options.lines,
  }

  is_in_step = sockets.receive_signals(
    [:int],
    queue => session.run(settings, rules, queue),
  ) catch e {
    if tasks.is_canceled() { return 1 }
    return match e {
      input.Unreadable(error) => report_error(3, "the input can't be read: {error.reason}")
      io.Error(error) => report_error(3, "output was lost: {error.text()}")
    }
  }

  if is_in_step { 0 } else { 1 }
}

fn main() -> u8 {
  options = cli.read<Options>("typeonce") catch e { return cli.report(e) }

  // At a terminal, Ctrl-C only stops a wait.
  var fatal: List<unix.SignalKind> = [:term, :hup, :quit]
  if not Terminal.is_terminal(:input) { fatal.push(:int) }
  (exit_code, received) =
    sockets.until_signal(fatal, terminals.hangup_grace * 2, () => run(options))
  if received is some(signal) { Signals.exit_with_signal(signal) }
  exit_code
}
