// What's typed at a password prompt.
import sim
import server/scenarios
import ../main { on_machine }
import ../pattern
import ./admin { at_terminal, enter, typeonce }
import ./consoles { console, pause, set_console_echo }

with scenarios

test "a paste's later lines are no further tries at a password" {
  on_machine(() => {
    console("a", ["Password: ", "wrong\nPassword: ", "wrong\nPassword: ", "> "])
    set_console_echo(false)
    process = at_terminal("a")
    for piece in each("one\rtwo\rthree\r", "one\r|two\r|three\r", "one\rtw|o\r").split('|') {
      enter(process, piece, 5ms)
    }

    enter(process, "", 5s)
    expect Exec.stdin_of(0) == "one\r"
    enter(process, "again\r")
    expect Exec.stdin_of(0) == "one\ragain\r"
  })
}

const slow_rejection = "{pause(3s)}wrong\nPassword: "

test "lines that are typed ahead after a wrong password are no further tries" {
  on_machine(() => {
    console("a", ["Password: "] + List.filled(3, slow_rejection))
    set_console_echo(false)
    process = at_terminal("a")
    for keys in ["mistyped\r", "show\r", "save\r"] { enter(process, keys, 1s) }
    enter(process, "", 10s)
    expect Exec.stdin_of(0) == "mistyped\r"
    expect process.terminal_output().contains(`typed before the prompt "Password:" appeared`)

    enter(process, "hunter2\r")
    expect Exec.stdin_of(0) == "mistyped\rhunter2\r"
  })
}

// The odd microsecond keeps a line from coming at the very moment that a prompt is printed.
table Gap | time: Duration {
  pasted  | 7001us
  lagging | 53_001us
  typed   | 1_009_001us
  waited  | 5s
}

type Gaps = List<Gap> where it.size <= 12

test "each try at a password is the first line that's entered after it was asked for" (gaps: Gaps) {
  // Otherwise printing a prompt takes 2 ms, and no program could tell which side a key came on.
  sim.set_max_delay(0ms)
  on_machine(() => {
    console("a", ["Password: "] + List.filled(gaps.size, slow_rejection))
    set_console_echo(false)
    process = at_terminal("a")
    var tries = "", answered_count = 0
    for number, gap in gaps {
      screen = process.terminal_output()
      asked_count = screen.count("[1/1] Password: ")
      if screen.ends_with("[1/1] Password: ") and asked_count > answered_count {
        tries.add("line{number}\r")
        answered_count = asked_count
      }

      enter(process, "line{number}\r", gap.time)
    }

    enter(process, "", 60s)
    expect Exec.stdin_of(0) == tries
  })
}

test "a password stays hidden if its prompt comes back with echo on" {
  on_machine(() => {
    for name in ["a", "b"] { console(name, ["PIN: ", "> "]) }
    set_console_echo(false)
    process = at_terminal("a b")
    set_console_echo(true)
    enter(process, ":hold b\rhunt")
    enter(process, "er2\r:show b\r:catchup\r")
    expect Exec.stdin_of(each(0, 1)) == "hunter2\r"
    expect not process.terminal_output().contains("hunt")
  })
}

test "a password from a pipe isn't shown either" {
  on_machine(() => {
    for name in ["a", "b", "c"] { console(name, ["PIN: ", "> "]) }
    set_console_echo(false)
    result = typeonce("a b c", ":hold b c\nhunter2\n:show b\n:catchup b\n")
    expect Exec.stdin_of(each(0, 1)) == "hunter2\r"
    expect result.stdout.ends_with("Never sent to c:\n  \"(hidden)\" at \"PIN:\"\n")
    expect not (result.stdout + result.stderr).contains("hunt")
  })
}

test "a password that's read key by key isn't shown, in :show or among the lines never sent" {
  on_machine(() => {
    prompt = each("Password:", "Enter PASSPHRASE for key:")
    for name in ["aa", "bb", "cc"] { console(name, ["{name}> ", "{prompt} ", "\ndone\n{name}> "]) }
    set_console_echo(true)
    script = ":hold cc\nlogin\nhunter2\n:show cc\n"
    owed = typeonce("aa bb cc", script)
    expect owed.stdout.ends_with("  \"(hidden)\" at \"{prompt}\"\n")

    result = typeonce("aa bb cc", "{script}:catchup\n")
    expect result.exit_code == 0 and Exec.stdin_of(each(3, 4, 5)) == "login\rhunter2\r"
    expect result.stdout.contains("  missed \"(hidden)\" at \"{prompt}\"\n")
    expect not (owed.stdout + owed.stderr + result.stdout + result.stderr).contains("hunt")
  })
}

table PromptWord | text: Str     | asks_for_secret: Bool {
  password       | "password"    | true
  passphrase     | "passphrase"  | true
  in_a_word      | "mypasswords" | true
  split          | "pass word"   | false
  short          | "passwd"      | false
  colon          | "key:"        | false
  own_name       | `{name}`      | false
}

type PromptWords = List<PromptWord> where it.size <= 4

test "a line is hidden everywhere if it's typed at a password prompt, and only then" (
  words: PromptWords,
  capitals: [Bool; 7],
  is_echo_off: Bool,
) {
  set_time_limit(120s)
  var text = ""
  for at, char in words.map(word => word.text).join(" ").char_list() {
    if capitals[at % 7] { text.add("{char}".upper_ascii()) } else { text.push_char(char) }
  }

  ending = each(":", " :", "?", ">")
  prompt = pattern.Pattern.parse("Enter {text}{ending}")
  is_secret = is_echo_off or (ending.ends_with(":") and words.any(word => word.asks_for_secret))
  lines = [":hold bb cc", "hunter2", ":show bb", ":catchup bb", ":quit"]
  on_machine(() => {
    for name in ["aa", "bb", "cc"] { console(name, ["{prompt.fill(name)} ", "\n> "]) }
    set_console_echo(not is_echo_off)
    printed = if each(false, true) {
      result = typeonce("aa bb cc", lines.join("\n"))
      result.stdout + result.stderr
    } else {
      process = at_terminal("aa bb cc")
      for line in lines { enter(process, "{line}\r") }
      process.terminal_output()
    }

    expect Exec.stdin_of(0) == "hunter2\r" and Exec.stdin_of(1) == "hunter2\r"
    expect printed.contains("Never sent to cc") and printed.contains("hunt") == not is_secret
  })
}

test "a refusal doesn't show a password that was typed into an :expect" {
  on_machine(() => {
    console("a", ["> ", "Password: "])
    process = at_terminal("a")
    for keys in ["login\r:expect ", "hunter2\r", "hunter2\r"] { enter(process, keys) }
    expect process.terminal_output().contains(`it's for "(hidden)", and the prompt is "Password:"`)
    for keys in [":expect >\r", "hunter2\r"] { enter(process, keys) }
    expect process.terminal_output().contains(`it's for ">", and the prompt is "Password:"`)
    expect Exec.stdin_of(0) == "login\r" and not process.terminal_output().contains("hunt")
  })
}
