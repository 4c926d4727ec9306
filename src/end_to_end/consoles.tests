// Pretend consoles for the tests in this folder, each of which plays a script.
import exec { Script, ScriptStep, TerminalModes }
import server/scenarios

with scenarios

const shell_preamble = "trap exit HUP; trap '[ $? != 130 ] || exit 130' INT; "

pub fn play(command: Str, steps: List<ScriptStep>, code: Int = 0) {
  Exec.register("/bin/sh", Script { steps, code }, ["{shell_preamble}{command}"])
}

// Makes `command` a console that prints the first of these at once, and another after each line.
// With an exit code, it exits after the last.
pub fn console(command: Str, outputs: [Text], exit_code: Int? = none) {
  var steps = List<ScriptStep>()
  for number, output in outputs {
    if number > 0 { steps.push(:read_until("\r")) }
    for at, piece in output.split('\0').list() {
      steps.push(if at % 2 == 0 { :stdout(piece) } else { :sleep(length_of_pause(piece)) })
    }
  }

  if exit_code is none { steps.push(:read_to_end) }
  play(command, steps, code: exit_code else 0)
}

// Put this in a console's output, to have it stop there for a while.
pub fn pause(time: Duration) -> Text { "\0{time.ms()}\0" }

fn length_of_pause(digits: Str) -> Duration {
  Duration.from_ms(digits.to_int() else panic("`pause` wrote it"))
}

pub const trio: List<Text> = ["aa", "bb", "cc"]

// How long a console stays at its prompt before it moves on by itself.
pub const idling = pause(5s)

// Moves on from its prompt to a login.
pub fn expiring_console(name: Str) { console(name, ["> {idling}\nlogin: "]) }

// What a console may print next, and whether it then exits.
pub table State | reply: Str    | last_printed: Str | exit_code: Int? {
  usual         | ""            | "NAME>"           | none
  question      | ""            | "Sure, NAME?"     | none
  other         | ""            | "Retry?"          | none
  unlike        | "disk full\n" | "NAME>"           | none
  warning       | "NAME too\n"  | "Sure, NAME?"     | none
  silent        | ""            | "working"         | none
  slow          | ""            | "thinking"        | none
  dead          | "crash\n"     | ""                | 1
  done          | "bye\n"       | ""                | 0
}

pub const late_states = [State.usual, State.question, State.silent, State.dead]

// Starts consoles that give their usual prompt, and five seconds later go into these states.
pub fn drifting_consoles(states: [State]) -> List<Text> {
  names = List.filled_by(states.size, who => "c{who}")
  for who, name in names {
    state = states[who]
    output = "NAME>{idling}\n{state.reply}{state.last_printed}".replace("NAME", name)
    console(name, [output], exit_code: state.exit_code)
  }

  names
}

// Asks before it deletes this many records, and then takes an answer and one more line.
pub fn purging_console(name: Str, record_count: Int, delay: Duration = 0s) {
  warning = "{pause(delay)}This deletes {record_count} records.\nSure? "
  console(name, ["{name}> ", warning, "done\n{name}> ", "ok on {name}\n{name}> "])
}

// Takes this many plain lines, asks about the next, and then takes an answer and one more.
pub fn dropping_consoles(plain_count: Size) {
  for name in ["aa", "bb", "cc"] {
    ok = "ok on {name}\n{name}> "
    console(name, ["{name}> "] + List.filled(plain_count, ok) + ["Sure? ", "done\n{name}> ", ok])
  }
}

// Each console is ready for its lines, and prints a counter and a time. The third has more records.
pub fn counting_consoles(lines: [[Str]], names: [Text] = trio) {
  for who, name in names {
    (time, record_count) = [(5, 0), (40, 0), (312, 9000)][who]
    var outputs: List<Text> = ["In [1]: "], count = 1, is_asking = false
    for line in lines[who] {
      if is_asking {
        outputs.push("done\nIn [{count}]: ")
        is_asking = false
      } else if line == "purge" {
        count += 1
        outputs.push("{record_count} records in {time} ms\nSure? ")
        is_asking = true
      } else {
        count += 1
        outputs.push("ok in {time} ms\nIn [{count}]: ")
      }
    }

    console(name, outputs)
  }
}

pub const both_rules = `--ignore 'In [{n}]:' --ignore 'in {n} ms'`

pub fn rows(first: Int, last: Int, margin: Str = "") -> Text {
  var text = ""
  for number in first..=last { text.add("{margin}row {number}\n") }
  text
}

// Each console is ready for these lines. Only cc has a bad row in `odd`, hangs, or asks.
pub fn listing_consoles(lines: [Str]) {
  for name in trio {
    prompt = "{name}> "
    outputs: List<Text> = [prompt] + lines.map(line => match line {
      "odd" if name == "cc" => rows(1, 10).replace("row 7", "bad 7") + prompt
      "odd" => rows(1, 10) + prompt
      "hang" if name == "cc" => rows(1, 30)
      "ask" if name == "cc" => "Sure? "
      "hang" | "ask" => prompt
      else => rows(1, line.trim_prefix("list ").to_int() else panic("it's a listing")) + prompt
    })

    console(name, outputs)
  }
}

// The fake has one set of modes for all the consoles' terminals.
pub fn set_console_echo(is_on: Bool) {
  var modes = TerminalModes {}
  modes.set([:echo], is_on)
  Exec.terminal = modes
}
