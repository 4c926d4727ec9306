// Runs each console on a pseudo-terminal, reads all of them together, and notices their prompts.
import children { Children }
import exec
import net
import system
import tasks
import ./fleet { Death, Delivery, Showing }
import ./pattern { Sample }
import ./screen { Screen }

// Tall enough that few programs start a pager.
const rows = 1000

// How long a console gets to exit after its terminal hangs up.
pub const hangup_grace = 3s

// Without this, the shell would die at once, and take down a program that handles these signals.
// A trap runs when that program has ended, however much later. So after a Ctrl-C, the rest of the
// command is left out only if the program was killed by it, which the shell knows as code 130.
const shell_preamble = "trap exit HUP; trap '[ $? != 130 ] || exit 130' INT; "

pub data Launch { name: Text, command: Text }

// A prompt is an unfinished line that has one of these endings, and then a pause.
pub data PromptStyle { endings: List<Text>, settle: Duration }

type Station {
  screen: Screen,
  last_active: MonotonicTime,
  death: Death? = none,
  // What the administrator has said is a prompt. It lasts until anything is typed or printed.
  accepted: Text? = none,
  // Whether the last report called it silent, and it has been sent no line since.
  is_slow: Bool = false,
}

pub type Terminals {
  pub readonly prompt_style: PromptStyle,
  children: Children<Text>,
  stations: Map<Text, Station>,
  // A pause only counts up to here, since later output may not have been read.
  last_polled: MonotonicTime,
}

pub fn Terminals.open(launches: [Launch], prompt_style: PromptStyle) -> Terminals {
  options = exec.Start {
    input: :terminal,
    output: :terminal,
    error: :terminal,
    rows,
    columns: screen.columns,
    parent_death_signal: :hup,
    settings: [exec.EnvVar { name: "TERM", value: "dumb" }],
  }

  stop = exec.StopOptions { signal: :hup, grace: hangup_grace }
  var children = Children<Text>.new(system.no_limit), stations = Map<Text, Station>()
  for launch in launches {
    command = exec.any_program("/bin/sh", ["-c", "{shell_preamble}{launch.command}"])
    if not children.add(launch.name, exec.start(command, options), stop: stop) {
      panic("each console has its own name")
    }

    stations[launch.name] = Station { screen: Screen.new(), last_active: Clock.monotonic() }
  }

  Terminals { prompt_style, children, stations, last_polled: Clock.monotonic() }
}

// The signal only reaches a console's own process group, which a program with job control leaves.
// So the terminal is closed too, and that program finds its input ended.
pub fn Terminals.close(edit self) {
  for name, _ in @stations {
    child = @children.child(name) else continue
    @children.stop(name)
    if Exec.stream(child, :input) is some(terminal) { Net.close(terminal) }
  }

  @children.stop_all()
}

pub fn Terminals.screen(self, name: Str) -> read Screen { @stations[name].screen }

// The same as `screen(name).edition`, but with no way to the reply. The session claims that it
// doesn't call `screen` between its last look at a console and a line, and it needs this there.
pub fn Terminals.edition(self, name: Str) -> Size { @stations[name].screen.edition }

pub fn Terminals.has_news(self) -> Bool {
  @stations.any((name, station) => station.screen.has_news or @has_finished_late(name))
}

// Whether a reply that the last report found unfinished has now ended, in a prompt or a death.
pub fn Terminals.has_finished_late(self, name: Str) -> Bool {
  @stations[name].is_slow and @showing(name) is not :no_prompt
}

pub fn Terminals.mark_reported(edit self, name: Str) {
  @stations[name].is_slow = @showing(name) is :no_prompt
  @stations[name].screen.mark_reported()
}

pub fn Terminals.repeat_reply(edit self, name: Str) { @stations[name].screen.repeat_reply() }

pub fn Terminals.showing(self, name: Str) -> Showing {
  station = @stations[name]
  if station.death is some(death) { return :dead(death) }
  if @last_polled < station.last_active + @prompt_style.settle { return :no_prompt }
  if station.accepted is some(prompt) { return :prompt(prompt) }
  line = station.screen.unfinished_line()
  if @prompt_style.endings.any(ending => line.ends_with(ending)) {
    :prompt(line)
  } else {
    :no_prompt
  }
}

pub fn Terminals.wants_secret(self, name: Text) -> Bool {
  @children.is_reading_password(name) or (@showing(name) is :prompt(text) and asks_for_secret(text))
}

// The terminal's modes don't give away a password that's read key by key, as through ssh.
fn asks_for_secret(prompt: Str) -> Bool {
  lower = prompt.lower_ascii()
  lower.ends_with(":") and (lower.contains("password") or lower.contains("passphrase"))
}

// Queues the line and its Enter, and returns the reply that it follows.
pub fn Terminals.send(edit self, take delivery: Delivery) -> Sample {
  // The whole line is queued once, for its own console, with one Enter.
  claim Children.send.calls.size == 1
  claim before Children<Text>.send(_, key, bytes) {
    key == (old delivery).name and bytes == (old delivery).text.bytes + ['\r']
  }

  claim result.name == (old delivery).name
  claim result.text == (old @stations)[result.name].screen.last_reply()

  (name, text) = delivery.open()
  answered = @stations[name].screen.start_reply(text)
  @stations[name].is_slow = false
  @press(name, "{text}\r")
  Sample { name, text: answered }
}

// Writes what's queued, without waiting for anything.
pub fn Terminals.flush(edit self) { @wait_for([], 0s) }

pub fn Terminals.interrupt(edit self, name: Text) {
  claim before Children<Text>.send(_, key, bytes) { key == name and bytes == [3] }

  @stations[name].screen.start_interrupt()
  @press(name, "\u{3}")
}

// Takes the console's last line as its prompt, however it ends, and even if a newline follows it.
pub fn Terminals.accept(edit self, name: Text) {
  edit station = @stations[name]
  lines = station.screen.reply + station.screen.unfinished_line()
  station.accepted = copy (lines.trim_end().lines().last() else "")
}

fn Station.note_activity(edit self, now: MonotonicTime) {
  @last_active = now
  @accepted = none
}

fn Terminals.press(edit self, name: Text, keys: Str) {
  @stations[name].note_activity(Clock.monotonic())
  match @children.send(name, keys) {
    :queued => {}
    :closed => {}  // It has just died, which the next report will say.
    :full => panic("the queue has no limit")
  }
}

// Reads every console until each of these shows a prompt or is dead, or the time is up.
pub fn Terminals.wait_for(edit self, names: [Text], limit: Duration) {
  deadline = Clock.monotonic() + limit
  var wake = Clock.monotonic()
  loop {
    tasks.limit_waits(wake - Clock.monotonic(), () => @poll())
    pending = names.filter(name => @showing(name) is :no_prompt)
    if pending.is_empty() or @last_polled >= deadline or tasks.is_canceled() { return }

    wake = deadline
    for name in pending {
      settled = @stations[name].last_active + @prompt_style.settle
      if settled > @last_polled { wake = min(wake, settled) }
    }
  }
}

// Reads every console until it's canceled, so that none is blocked by a full terminal.
pub fn Terminals.keep_reading(edit self) {
  while tasks.yield_now() { @poll() }
}

fn Terminals.poll(edit self) {
  @children.wait()
  @last_polled = Clock.monotonic()
  while @children.next() is some(event) {
    match event {
      :output(name, bytes) | :error(name, bytes) => {
        edit station = @stations[name]
        station.screen.push(bytes)
        station.note_activity(@last_polled)
      }
      :exited(name, result) => {
        edit station = @stations[name]
        station.screen.end_line()
        station.death = death_of(result.status)
      }
      :writable(_) => {}
    }
  }
}

fn death_of(status: exec.ExitStatus) -> Death {
  match status {
    :exited(code) => :exited(code)
    :killed(signal) => :killed(signal)
    :failed(cause) => :failed("couldn't be run ({cause})")
    :not_runnable => :failed("couldn't be run")
    :canceled | :timed_out | :needs_terminal | :too_large => :failed("stopped")
  }
}
