// The administrator's side of the tests in this folder: running the program, and reading it.
import tasks
import server/scenarios { CommandResult, HostProcess, run_command, start_command }
import ./consoles { counting_consoles, trio }

with scenarios

// Each console's command is its name.
pub fn typeonce(arguments: Str, input: Str) -> CommandResult {
  run_command("-c \{name} {arguments}", input: input)
}

// Starts the program on a terminal, and gives the consoles time to show their prompts.
pub fn at_terminal(arguments: Str) -> HostProcess {
  process = start_command("-c \{name} {arguments}", has_terminal: true)
  _ = tasks.sleep(1s)
  process
}

pub fn enter(process: HostProcess, keys: Str, wait: Duration = 2s) {
  process.type_text(keys)
  _ = tasks.sleep(wait)
}

// Runs a script on counting consoles, which have to receive just the lines between these commas.
pub fn expect_counted(
  options: Str,
  script: [Str],
  had: [Str],
  names: [Text] = trio,
) -> CommandResult {
  lines = had.map(each => each.split_text(", "))
  counting_consoles(lines.map(each => each[..]), names)
  result = typeonce("{options} {names.join(" ")}", script.join("\n"))
  for who, each in lines {
    expect Exec.stdin_of(who) == each.map(line => "{line}\r").join("")
  }

  result
}

// For each report, the names in its headings, each with the status that's given there.
pub fn reports_in(output: Str) -> List<List<(Text, Text)>> {
  var reports = List<List<(Text, Text)>>()
  for line in output.lines() {
    if not line.starts_with("#") { continue }
    if line.starts_with("#1 ") { reports.push([]) }
    (_, some(rest)) = line.cut_text(") ") else panic("a heading has a count")
    (status, some(names)) = rest.cut_last(':') else panic("a heading has names")
    for name in names.words() { reports[reports.size - 1].push((name, status)) }
  }

  reports.map(report => report.sorted())
}

pub fn stop_message(name: Str, line: Str) -> Text {
  reason = "its reply differs from those that \"{line}\" was typed for"
  "{name} is still set aside: {reason}. Use :catchup to go on, or :only.\n"
}

pub const no_prompt = "typeonce: not sent: there's no prompt to send it to"
pub const parted = "The consoles of :only aren't all at one prompt. Use :wait, or :only with fewer."

pub const all_agree = "#1 (3) at \"\{name}>\": aa bb cc\n"
