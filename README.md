# typeonce

Sends your typing to many consoles at once, on Linux. Each runs on its own pseudo-terminal. You see one copy of the commonest reply, and how the rest differ from it. A console that asks something else is set aside, for you to handle by itself and catch up later.

Build it with `stet release -o out/typeonce`. Then try it on twenty pretend consoles, from bash:

    out/typeonce -c 'sh examples/console.sh {name}' app{01..20}

Type `show`, `level debug`, `save`, `:only app07`, `y` and `:catchup`. Here's part of that, with the long lists of names cut short:

    [20/20] {name}> level debug
    #1 (19) at "{name}>": app01 app02 app03 …
      | level is debug
    #2 (1) set aside, at "This needs a restart. Go on? [y/n]": app07
      (no reply)
    [19/20] {name}> save
    #1 (18) at "{name}>": app01 app02 app03 …
      | saved {name}.conf
    #2 (1) at "{name}>": app13
      | error: the disk is full
    #3 (1) set aside, at "This needs a restart. Go on? [y/n]", 1 line behind: app07

`[19/20] {name}>` says that your next line is for the prompt `{name}>`, and goes to 19 consoles. In a command or a typed line, `{name}` becomes each console's name, and `\{name}` stays as `{name}`. In a prompt or a reply, it marks where each console printed its own.

You can type while the consoles are busy. A line belongs to the prompt that was displayed when you began it. If that prompt comes back, the line goes as usual. If the consoles ask something else, the whole line is refused at Enter, unless you erase all of it first (Ctrl-U) and type afresh.

Catching up also looks at what a console said before its prompt. If the others got your `y` after `This deletes 0 records.`, and this one says `This deletes 9000 records.`, it stops there and shows you, while the rest go on. Another `:catchup` goes past a reply that a report has shown you, so in a script, two in a row pass one such reply unread.

What you type at a password prompt isn't shown, and is listed as `(hidden)`. That's a prompt where the console's terminal reads a line with echo off, or one that ends with a colon and contains `password` or `passphrase`, in any mix of capitals. Any other secret that's read key by key, such as a `PIN:` through ssh, will show.

## Numbers that don't matter

A counter, a port or a time counts as disagreement until you give a rule for it, by `--ignore` or during a session by `:ignore`:

    out/typeonce --ignore 'In [{n}]:' --ignore '({n}.{n} sec)' -c COMMAND east west

In a rule, `{n}` is a number, which is a whole run of the digits 0 to 9, and `{name}` is the console's own name. `\{n}` and `\{name}` are those very characters. All else is literal, and capitals count. A rule is refused if it has no `{n}`, has nothing but `{n}` and spaces, or has a `{n}` that touches a digit or another `{n}`.

Wherever a rule is found in a line of a prompt or a reply, the numbers at its `{n}` are ignored: in groups, in setting aside, in `--strict`, in catching up, and for lines that you type ahead. Reports and your prompt give `{n}` for them, and `:show` gives what was really printed. Other numbers still count, so `0 records` and `9000 records` differ. In a line that you send, `{n}` is plain text.

If a console is stuck, add a rule and then give `:catchup`. That goes by the rules in force, also for lines that were missed earlier. `:ignore` by itself ends all rules, and a reply that you saw only with `{n}` in it then no longer counts as shown.

## Long replies

With `--lines N`, a report gives only the first N lines of each group's reply or differences, and says how many more there are. This is `--lines 2`:

    #1 (3) at "{name}>": aa bb cc
      | row 1
      | row 2
      (199998 more lines: see :show)

A `...` counts as a line, and a note in parentheses doesn't. Groups and `--strict` still go by whole replies. `:show` gives all of a console's last reply, so use it before you send the next line. Headings, messages and lists of missed lines are never cut, and a silent console that's already cut to its last 20 lines keeps those.

A reply may outlast `--timeout`. When a report finds that it has finished, after `:wait` or otherwise, all the replies to that line are grouped whole and given from the start, as if they had come in time.

A reply that was cut doesn't count as shown, since a warning may be in the rest. So if catching up stops at it, that one report gives all of it, whatever N is, and another `:catchup` then goes on.

## Running it

    typeonce [options] NAME[=COMMAND]...

| Option | |
|-|-|
| `-c COMMAND` | The shell command for each console that has none of its own |
| `-p ENDING` | How a prompt ends. Repeat it for several. The default is any of `> $ # % : ? ] )` |
| `--settle TIME` | How long a prompt has to stand still (200ms). Raise it, or use `-p`, if a pause after something like `Loading:` is taken for a prompt |
| `--timeout TIME` | How long to wait before calling a console silent (10s) |
| `--strict` | Also set aside a console whose reply differs from the commonest |
| `--lines N` | Report only the first N lines under each heading. N is a whole number, 1 or more |
| `--ignore TEXT` | Ignore the numbers at each `{n}` of this text. Repeat it for several rules |

A line that starts with a colon is a command, so type `::` to send one. WHO is a list of names, or of groups from the last report, such as `#2`.

| Command | |
|-|-|
| `:only WHO`, `:back` | Set these aside and type to them alone; return to the others |
| `:catchup [WHO]` | Send the missed lines, each at its own prompt, and put these back in step |
| `:skip WHO` | Give up on the oldest missed line, such as the answer to a question that wasn't asked |
| `:hold WHO` | Set these aside |
| `:wait`, `:accept WHO`, `:interrupt WHO` | For silent consoles: wait longer, take their last line as a prompt, or press Ctrl-C there |
| `:status`, `:show WHO` | Show the groups again; show last replies in full, and missed lines |
| `:expect [PROMPT]` | Refuse each line, shared or private, unless it would go to this prompt. `{n}` is any number, and all else is compared exactly, whatever is ignored. By itself, it ends that |
| `:ignore [TEXT]` | Add a rule, and show the groups again. By itself, it ends all rules, those of `--ignore` too |
| `:help`, `:quit` | Ctrl-D on an empty line quits too |

A line under `:only` goes to all of its live consoles, or to none. While they aren't all at one prompt, yours is `(no prompt)` and lines are refused, so use `:wait`, or `:only` with fewer.

If a console survives the Ctrl-C of `:interrupt`, the rest of its command runs as usual, as in `-c 'console && save'`, and the report gives the whole command's exit code. If the Ctrl-C kills it, its command ends there.

Your own Ctrl-C stops a wait or a catch-up, and doesn't reach the consoles. Lines can also come from a pipe:

    printf 'show\nsave\n' | out/typeonce -c 'sh examples/console.sh {name}' east west

A script's line goes to whatever prompt the consoles agree on, even a question that you didn't foresee. So begin with `:expect {name}>`, and give another `:expect` before each answer. A line that would go to any other prompt is then refused, and the script ends there.

It exits with 0 if every console had every line that wasn't skipped, and ended in step at a prompt or exited with 0. Otherwise it exits with 1, and lists the lines that were never sent. 2 is for a wrong command line, and 3 for input or output that failed.

It has these limits, and NOTES.md has the finer rules:
- It's for consoles that work by lines, and not for full-screen programs.
- A reply over 8 MiB loses its start, and the report says so. A warning there doesn't stop catching up.
- Only digits can be ignored. A hexadecimal id, a month's name, a minus sign or the padding before a number still counts as a difference.
- A pause after `50%` counts as a prompt, unless `-p` rules that out. A script's next line is then sent early, and the console reads it at whatever it asks next.
- After an `:interrupt`, exit code 130 counts as killed, and any other code as having survived. So a console that survives, and later exits with 130 by itself, loses the rest of its command. One that handles the Ctrl-C by exiting with 0 has its `&&` run.
- The Ctrl-C of `:interrupt` reaches every process of a console's command. So it kills a subshell, as in `(console && save)`, or the `tee` in `console | tee log`, even if the console would survive. The command's own shell goes on, so put a console that's just a loop around `read` in a script.
- The way out kills only a console's own process group. A program that has left that, and ignores the hangup, goes on running.
- A script's end hangs up on consoles that are still silent, even in the middle of a change. So `--timeout` has to cover the slowest step.

## What's proved, and what's tested

Each rule below is proved, up to where it says otherwise. Prompts and replies count as the same if they differ only in the consoles' own names and in ignored numbers. Two gaps apply throughout:
- The proofs go by what the program has noted of each console. Telling a prompt from other output, seeing that it has gone, telling which words are the console's own name, and collecting a reply are only tested. A reply over 8 MiB loses its start, which is then neither compared nor given by `:show`.
- The rules on missed lines and on setting aside are proved of the program's record of who has had what. That a session keeps one such record from start to end, even through an `:ignore`, is only tested.

Sending a line:
- A line, whether shared, caught up or private, is given to a console only if the prompt last read from it is the one that the line was typed for. The one exception is under "Catching up". The line has that console's name in it wherever you wrote `{name}`.
- The consoles are read again just before each such line, after any report or `[catch up …]` line has been printed. No replies are compared between that and the line. That the line then arrives promptly, however long the replies are, is only tested.
- Unless it's refused, a shared line is given to exactly those consoles that were counted in your prompt, are in step and still show that prompt. One that's set aside doesn't get it.
- A shared line is refused if, at that last look, more of the consoles in step are silent than show its prompt. Refusing it sets nobody aside, and nobody is owed it.
- A private line is given to every console of `:only` that isn't dead, or to none, and to no other. It's never owed.
- Once a prompt is chosen, every console that asks something else is set aside. That a prompt gets chosen, and is the commonest, is only tested.
- At a terminal, a line is sent only for the prompt at which you began it, or one that the rules in force make the same. The end of the input never finishes a line there. Noting where you began it, and that a password prompt takes no line entered before it was displayed, are only tested.
- Under an `:expect` without `{n}`, a shared or private line is given to a console only if it printed exactly that prompt, with its own name, whatever is ignored. What fits a `{n}`, that an `:expect` lasts until the next, and that it refuses nothing else are only tested.
- A line that's given to a console is queued for its terminal once, whole and with one Enter. Nothing else is typed there but the Ctrl-C of `:interrupt`. A console that dies in that instant still counts as having had the line, and the instant lasts 200 ms if something that it started keeps its terminal open.

Catching up:
- No console is given a shared line twice or out of order, and none is passed over unless it's skipped. A console that has missed a line stays set aside, and catching up gives it the oldest first. That `:catchup` goes on through all of them is only tested.
- A missed line is given to a console only at the prompt that it was typed for, unless you've given an `:ignore` since. So that always holds in a session whose rules never change, with or without `--ignore`.
- After a later `:ignore`, the console's prompt may instead be the same as one that another console showed when it got that line on time. That any one of those will do is only tested.
- Catching up gives a console a line only after a reply that counts as shown, or that's the same as one that the line was typed for. That's decided before the last look at the console, and the line is held back if the reply or the prompt has changed since. Handing the console's own reply to that decision, which replies count as shown, which the line was typed for, and the report and message at a stop are only tested.
- Only `:catchup` puts a console back in step, and if you named consoles, there or by `:only`, then only those. The console has to have missed nothing, and show the prompt that was last agreed on. Any prompt will do if none was agreed on, or no live console is in step.
- Only `:skip` gives up a line, only for a console that it names, and always that console's oldest. That a `:skip` of several consoles gives up just one line for each is neither proved nor tested.
- An `:ignore` sends no line, gives up none, and puts no console back in step.

What you see:
- Every console is in exactly one group. A group's members show the same prompt, and have printed the same lines in the part of their replies that the report is about. That this is the whole reply once a slow one has finished, and otherwise what's new since the previous report, is only tested. Putting all that are alike in the same group, and printing the groups, are only tested.
- Nothing but digits is ever ignored, and nothing at all without a rule. That just the numbers which the rules name are ignored, and that reports, `--strict` and what counts as shown go by that, are only tested.
- What's kept of a console's output has no control character but tabs and line ends. That nothing else of it reaches your terminal, and that marks which reverse text are spelled out, are only tested.
- A shared line that was begun or ended at a password prompt is marked as a secret. Noticing such a prompt, and keeping the secret off the screen and out of lists of missed lines, are only tested.
- A session never counts as a success while a console is owed a line, or without a look at the consoles after the last line of input. That a good session succeeds, that one with a crashed or strayed console doesn't, and that the exit code says which, are only tested.

Checked on every line: it has no control character, and fits a terminal's line.

Also only tested: finding `{name}` and `{n}` in what you type, refusing a wrong rule, editing a line, reading the commands, `--strict`, `--lines`, `:accept`, `:wait`, what `:interrupt` does to a console and to the rest of its command, pastes, signals, and printing the lines that were never sent.

The whole program is compared with a plain model on generated sessions, with and without `--strict`, under `:expect` and `--lines`, with rules that come and go, and with consoles that stray, warn, stall and die. That checks what each console receives, what each report says of its standing, where catching up stops, and the exit code. Masking is compared with a plain search, a report under `--lines` with the whole one, and a report of slow replies with that of the same ones in time. The scripts in test/ run it on real terminals, with questions that change just after a long reply is answered, and with commands that go on after an `:interrupt`. There, drawn sessions of typing, erasing, Ctrl-D, `:hold`, `:only` and `:catchup` check that each console gets exactly the lines that were typed wholly for its prompt, and that nothing typed at a password prompt is shown.

No program can rule out a console changing its prompt in the instant between being read and being typed at, or a key being pressed in the instant that a new prompt or a report is printed.
