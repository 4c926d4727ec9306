// Replies that --lines cuts.
import server/scenarios
import ../main { on_machine }
import ./admin { all_agree, stop_message, typeonce }
import ./consoles { console, listing_consoles, rows }

with scenarios

test "--lines gives the start of a reply, and says how many lines are left" {
  on_machine(() => {
    listing_consoles(["list 10"])
    result = typeonce("--lines 3 aa bb cc", "list 10\n")
    expect result.exit_code == 0
    expect result.stdout.ends_with(
      "list 10\n{all_agree}{rows(1, 3, "  | ")}  (7 more lines: see :show)\n"
    )
  })
}

test "--lines adds no note to a reply that fits, and doesn't cut :show" {
  on_machine(() => {
    listing_consoles(["list 3", "list 4"])
    three = "{all_agree}{rows(1, 3, "  | ")}"
    expect typeonce("--lines 3 aa bb cc", "list 3\nlist 4\n:show bb\n").stdout
      == "{all_agree}[3/3] \{name}> list 3\n{three}"
        + "[3/3] \{name}> list 4\n{three}  (1 more line: see :show)\n"
        + "[3/3] \{name}> :show bb\nbb:\n{rows(1, 4, "  | ")}  | bb>\n"
  })
}

test "--lines cuts differences too, and counts their dots as a line" {
  on_machine(() => {
    listing_consoles(["odd"])
    result = typeonce("--lines 4 aa bb cc", "odd\n")
    expect result.exit_code == 0
    expect result.stdout.ends_with("""
      [3/3] \{name}> odd
      #1 (2) at "\{name}>": aa bb
        | row 1
        | row 2
        | row 3
        | row 4
        (6 more lines: see :show)
      #2 (1) at "\{name}>": cc
          ...
          row 6
        - row 7
        + bad 7
        (2 more lines: see :show)

      """)
  })
}

test "--strict sees a difference beyond --lines, and the lines never sent are all listed" {
  on_machine(() => {
    listing_consoles(["odd", "list 1", "list 2"])
    result = typeonce("--lines 1 --strict aa bb cc", "odd\nlist 1\nlist 2\n")
    expect result.exit_code == 1 and Exec.stdin_of(2) == "odd\r"
    expect result.stdout.ends_with("""
      #2 (1) set aside, at "\{name}>", 2 lines behind: cc
      Never sent to cc:
        "list 1" at "\{name}>"
        "list 2" at "\{name}>"

      """)
  })
}

test "--lines leaves the last 20 lines of a silent console as they are" {
  on_machine(() => {
    listing_consoles(["hang"])
    result = typeonce("--lines 3 --timeout 1s aa bb cc", "hang\n")
    expect result.exit_code == 1
    expect result.stdout.ends_with(
      "#2 (1) silent: cc\n  (10 earlier lines: see :show)\n{rows(11, 30, "  | ")}"
    )
  })
}

test "a reply that --lines cut stops catching up, which shows it whole and can then go on" {
  on_machine(() => {
    listing_consoles(["odd", "list 1"])
    arguments = "--lines {each(1, 4, 6)} aa bb cc"
    script = "{each("odd\n:hold cc", ":hold cc\nodd", ":hold bb cc\nodd")}\nlist 1\n:catchup\n"
    stopped = typeonce(arguments, script)
    expect stopped.exit_code == 1 and Exec.stdin_of(2) == "odd\r"
    (_, some(stop)) = stopped.stdout.cut_text(":catchup\n") else panic("it's echoed")
    expect rows(1, 10).replace("row 7", "bad 7").lines().all(row => stop.contains(" {row}\n"))
    expect stop.contains(stop_message("cc", "list 1"))

    expect typeonce(arguments, "{script}:catchup\n").exit_code == 0
    expect Exec.stdin_of(5) == "odd\rlist 1\r"
  })
}

test "a reply that's the same as a #1 which was cut hasn't been shown" {
  on_machine(() => {
    console("aa", ["> ", "> "])
    for (name, prompt) in [("bb", "Sure? "), ("cc", "> ")] {
      console(name, ["> ", "checked\nthe disk is full\n{prompt}", "> "])
    }

    (limit, had) = each((1, "check\r"), (2, "check\rsave\r"))
    result = typeonce("--lines {limit} aa bb cc", ":only bb cc\ncheck\n:back\nsave\n:catchup\n")
    expect result.stdout.contains(": cc\n  (the same reply as #1)\n")
    expect Exec.stdin_of(2) == had and result.stdout.count("the disk is full") == 1
  })
}

test "catching up goes through long replies that are alike, and --lines cuts them" {
  on_machine(() => {
    listing_consoles(["list 10", "list 9"])
    result = typeonce("--lines 3 aa bb cc", ":hold cc\nlist 10\nlist 9\n:catchup\n")
    expect result.exit_code == 0 and not result.stdout.contains("row 4")
  })
}
