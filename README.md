# typeonce

Sends your typing to many consoles at once, on Linux. Each runs on its own pseudo-terminal. You see one copy of the commonest reply, and how the rest differ from it. A console that asks something else is set aside, for you to handle by itself and catch up later.

Build it with `stet release -o out/typeonce`. Then try it on twenty pretend consoles, from bash:

    out/typeonce -c 'sh examples/console.sh {name}' app{01..20}

Type `show`, `level debug`, `save`, `:only app07`, `y` and `:catchup`. Here's part of that, with the long lists of names cut short:

    [20/20] {name}> level debug
    #1 (19) at "{name}>": app01 app02 app03 …
      | level is debug
    #2 (1) set aside, at "This needs a restart. Go on? [y/n]": app07
      (no reply)
    [19/20] {name}> save
    #1 (18) at "{name}>": app01 app02 app03 …
      | saved {name}.conf
    #2 (1) at "{name}>": app13
      | error: the disk is full
    #3 (1) set aside, at "This needs a restart. Go on? [y/n]", 1 line behind: app07

`[19/20] {name}>` says that your next line is for the prompt `{name}>`, and goes to 19 consoles. In a command or a typed line, `{name}` becomes each console's name, and `\{name}` stays as `{name}`. In a prompt or a reply, it marks where each console printed its own.

You can type while the consoles are busy. A line belongs to the prompt that was displayed when you began it. If that prompt comes back, the line goes as usual. If the consoles ask something else, the whole line is refused at Enter, unless you erase all of it first (Ctrl-U) and type afresh.

Catching up also looks at what a console said before its prompt. If the others got your `y` after `This deletes 0 records.`, and this one says `This deletes 9000 records.`, it stops there and shows you, while the rest go on. Another `:catchup` goes past a reply that a report has shown you, so in a script, two in a row pass one such reply unread.

What you type at a password prompt isn't shown, and is listed as `(hidden)`. That's a prompt where the console's terminal reads a line with echo off, or one that ends with a colon and contains `password` or `passphrase`, in any mix of capitals. Any other secret that's read key by key, such as a `PIN:` through ssh, will show.

## Numbers that don't matter

A counter, a port or a time counts as disagreement until you give a rule for it, by `--ignore` or during a session by `:ignore`:

    out/typeonce --ignore 'In [{n}]:' --ignore '({n}.{n} sec)' -c COMMAND east west

In a rule, `{n}` is a number, which is a whole run of the digits 0 to 9, and `{name}` is the console's own name. `\{n}` and `\{name}` are those very characters. All else is literal, and capitals count. A rule is refused if it has no `{n}`, has nothing but `{n}` and spaces, or has a `{n}` that touches a digit or another `{n}`.

Wherever a rule is found in a line of a prompt or a reply, the numbers at its `{n}` are ignored: in groups, in setting aside, in `--strict`, in catching up, and for lines that you type ahead. Reports and your prompt give `{n}` for them, and `:show` gives what was really printed. Other numbers still count, so `0 records` and `9000 records` differ. In a line that you send, `{n}` is plain text.

If a console is stuck, add a rule and then give `:catchup`. That goes by the rules in force, also for lines that were missed earlier. `:ignore` by itself ends all rules, and a reply that you saw only with `{n}` in it then no longer counts as shown.

## Long replies

With `--lines N`, a report gives only the first N lines of each group's reply or differences, and says how many more there are. This is `--lines 2`:

    #1 (3) at "{name}>": aa bb cc
      | row 1
      | row 2
      (199998 more lines: see :show)

A `...` counts as a line, and a note in parentheses doesn't. Groups and `--strict` still go by whole replies. `:show` gives all of a console's last reply, so use it before you send the next line. Headings, messages and lists of missed lines are never cut, and a silent console that's already cut to its last 20 lines keeps those.

A reply that was cut doesn't count as shown, since a warning may be in the rest. So if catching up stops at it, that one report gives all of it, whatever N is, and another `:catchup` then goes on.

## Running it

    typeonce [options] NAME[=COMMAND]...

| Option | |
|-|-|
| `-c COMMAND` | The shell command for each console that has none of its own |
| `-p ENDING` | How a prompt ends. Repeat it for several. The default is any of `> $ # % : ? ] )` |
| `--settle TIME` | How long a prompt has to stand still (200ms). Raise it, or use `-p`, if a pause after something like `Loading:` is taken for a prompt |
| `--timeout TIME` | How long to wait before calling a console silent (10s) |
| `--strict` | Also set aside a console whose reply differs from the commonest |
| `--lines N` | Report only the first N lines under each heading. N is a whole number, 1 or more |
| `--ignore TEXT` | Ignore the numbers at each `{n}` of this text. Repeat it for several rules |

A line that starts with a colon is a command, so type `::` to send one. WHO is a list of names, or of groups from the last report, such as `#2`.

| Command | |
|-|-|
| `:only WHO`, `:back` | Set these aside and type to them alone; return to the others |
| `:catchup [WHO]` | Send the missed lines, each at its own prompt, and put these back in step |
| `:skip WHO` | Give up on the oldest missed line, such as the answer to a question that wasn't asked |
| `:hold WHO` | Set these aside |
| `:wait`, `:accept WHO`, `:interrupt WHO` | For silent consoles: wait longer, take their last line as a prompt, or press Ctrl-C there |
| `:status`, `:show WHO` | Show the groups again; show last replies in full, and missed lines |
| `:expect [PROMPT]` | Refuse each line, shared or private, unless it would go to this prompt. `{n}` is any number, and all else is compared exactly, whatever is ignored. By itself, it ends that |
| `:ignore [TEXT]` | Add a rule, and show the groups again. By itself, it ends all rules, those of `--ignore` too |
| `:help`, `:quit` | Ctrl-D on an empty line quits too |

Your own Ctrl-C stops a wait or a catch-up, and doesn't reach the consoles. Lines can also come from a pipe:

    printf 'show\nsave\n' | out/typeonce -c 'sh examples/console.sh {name}' east west

A script's line goes to whatever prompt the consoles agree on, even a question that you didn't foresee. So begin with `:expect {name}>`, and give another `:expect` before each answer. A line that would go to any other prompt is then refused, and the script ends there.

It exits with 0 if every console had every line that wasn't skipped, and ended in step at a prompt or exited with 0. Otherwise it exits with 1, and lists the lines that were never sent. 2 is for a wrong command line, and 3 for input or output that failed.

It has these limits, and NOTES.md has the finer rules:
- It's for consoles that work by lines, and not for full-screen programs.
- Only digits can be ignored. A hexadecimal id, a month's name, a minus sign or the padding before a number still counts as a difference.
- A pause after `50%` counts as a prompt, unless `-p` rules that out. A script's next line is then sent early, and the console reads it at whatever it asks next.
- The way out kills only a console's own process group. A program that has left that, and ignores the hangup, goes on running.
- A script's end hangs up on consoles that are still silent, even in the middle of a change. So `--timeout` has to cover the slowest step.

## What's proved, and what's tested

Proved, where prompts and replies are compared with their ignored numbers masked:
- Masking changes nothing but digits, and nothing at all without a rule. That it masks just the numbers which the rules name, and that reports, `--strict` and what counts as shown go by it, are only tested.
- A change of rules sends no line, loses no missed line, and puts no console back in step.
- A line, whether shared, caught up or private, is given to a console only if the prompt last read from it is the line's own, with the one exception below. The line has that console's name in it wherever you wrote `{name}`.
- In a session whose rules never change, with or without `--ignore`, a missed line is given to a console only at the prompt that it was typed for. That also holds for any line that was typed after the last `:ignore`. If an `:ignore` has altered a missed line's prompt, the console's may instead be like one that was printed by a console which got the line when it was typed, apart from their own names. No other console's prompt is kept with a line. That none of theirs is left out is only tested.
- The consoles are read again just before each such line, after any report or `[catch up …]` line has been printed. Telling a prompt from other output, and when it's gone, is only tested.
- At a terminal, a line is sent only if the prompt that was noted when you began it is the one that it's sent for, or becomes that under the rules in force. The end of the input never finishes a line there. Noting the right prompt, and that a password prompt takes no line entered before it was displayed, are only tested.
- A shared line is given to exactly the consoles that were counted, are in step and still show its prompt. One that's set aside doesn't get it.
- Once a prompt is chosen, every console that asks something else is set aside. That a prompt gets chosen, and is the commonest, is only tested.
- Only `:catchup` puts a console back in step, and if you named consoles, there or by `:only`, then only those. It has to have missed nothing, and show the prompt that was last agreed on, or any prompt if there's none or no live console is in step.
- No console is given a shared line twice or out of order, and none is passed over unless it's skipped. A console that has missed a line stays set aside, and the line that catching up gives it is the oldest. That `:catchup` goes on through all of them is only tested.
- Catching up gives a console a line only after a reply that's noted as shown, or that's the same as one kept with the line, apart from the consoles' own names. Collecting and keeping those replies, noting what was shown and when, going on after a like reply, and the report and message at a stop are only tested.
- While a prompt is expected, a shared or private line is given to a console only if what it really printed fits that prompt. Without a `{n}`, that's exactly the prompt, with the console's own name in it. What fits a `{n}`, reading `:expect`, that it lasts until the next, and that it refuses nothing else are only tested.
- Only `:skip` gives up a line, and only for the consoles that it names. Each skip gives up the oldest missed line and no other.
- A line that's given to a console is queued for its terminal once, whole and with one Enter. Nothing else is typed there but the Ctrl-C of `:interrupt`. A console that dies in that instant still counts as having had the line, and the instant lasts 200 ms if something that it started keeps its terminal open.
- A session is never given exit code 0 while a console is owed a line, or without a look at the consoles after the last line of input. That a console which has crashed or strayed gets it a 1, that a good session gets 0, and that main passes the code on, are only tested.
- Every console is in exactly one group, and a group's reply and prompt are exactly each member's, apart from its own name. Collecting the replies, putting all that are alike in the same group, and printing the groups are only tested.
- What's kept of a console's output has no control character but tabs and line ends. That nothing else of it reaches your terminal, and that marks which reverse text are spelled out, is only tested.
- A shared line that's noted as begun or ended at a password prompt is kept as a secret, and a secret's text is given as `(hidden)`. Noticing such a prompt, and keeping a password off the screen as a whole, are only tested.

Checked on every line: it has no control character, and fits a terminal's line.

Also only tested: finding `{name}` and `{n}` in what you type, refusing a wrong rule, editing a line, reading the commands, `--strict`, `--lines`, `:accept`, `:wait`, what `:interrupt` does to a console, pastes, signals, and printing the lines that were never sent.

The whole program is compared with a plain model on generated sessions, with and without `--strict`, under `:expect` and `--lines`, with rules that come and go, and with consoles that stray, warn, stall and die. That checks what each console receives, what each report says of its standing, where catching up stops, and the exit code. Masking is compared with a plain search, and a report under `--lines` with the whole one. The scripts in test/ run it on real terminals. There, drawn sessions of typing, erasing, Ctrl-D, `:hold`, `:only` and `:catchup` check that each console gets exactly the lines that were typed wholly for its prompt, and that nothing typed at a password prompt is shown.

No program can rule out a console changing its prompt in the instant between being read and being typed at, or a key being pressed in the instant that a new prompt or a report is printed.
