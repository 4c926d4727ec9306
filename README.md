# typeonce

typeonce is for an administrator who has to make the same change in many application consoles, on Linux. You type a line once, and it goes to all of them. You see one copy of the commonest reply, and how the other replies differ from it. If a console asks something else, it's set aside and gets no more of your lines, until you've dealt with it and caught it up.

## Try it

Build the program with `stet release -o out/typeonce`. Then run this from the top of the project. It makes a change in four pretend consoles, of which app07 asks before it changes anything, and app13 can't save.

    printf '%s\n' 'level debug' save ':only app07' y :catchup |
      out/typeonce -c 'sh examples/console.sh {name}' app01 app02 app07 app13

It prints this:

    #1 (4) at "{name}>": app01 app02 app07 app13
    [4/4] {name}> level debug
    #1 (3) at "{name}>": app01 app02 app13
      | level is debug
    #2 (1) set aside, at "This needs a restart. Go on? [y/n]": app07
      (no reply)
    [3/4] {name}> save
    #1 (2) at "{name}>": app01 app02
      | saved {name}.conf
    #2 (1) at "{name}>": app13
      | error: the disk is full
    #3 (1) set aside, at "This needs a restart. Go on? [y/n]", 1 line behind: app07
    [3/4] {name}> :only app07
    #1 (3) at "{name}>": app01 app02 app13
    #2 (1) set aside, at "This needs a restart. Go on? [y/n]", 1 line behind: app07
    [only app07] This needs a restart. Go on? [y/n] y
    #1 (1) set aside, at "{name}>", 1 line behind: app07
      | level is debug
    #2 (3) at "{name}>": app01 app02 app13
    [only app07] {name}> :catchup
    [catch up app07] {name}> save
    #1 (1) at "{name}>": app07
      | saved {name}.conf
    #2 (3) at "{name}>": app01 app02 app13

After each line is sent there's a *report*, which sorts the consoles into numbered groups. `[3/4] {name}>` is your own prompt. It says that your next line is for the prompt `{name}>`, and goes to three of the four consoles. Those three are *in step*. `{name}` marks where each console printed its own name.

Here app07 asked a question, so it was set aside and missed `save`. `:only app07` let you answer it alone, and `:catchup` sent it the missed line and put it back in step.

To type the lines yourself, leave out the `printf` and the pipe. To use real consoles, give `-c` the shell command that opens one.

## Running it

    typeonce [options] NAME[=COMMAND]...

Each console has a name, and runs on its own pseudo-terminal. In a command or a typed line, `{name}` becomes each console's name, and `\{name}` stays as `{name}`.

| Option | What it does |
|-|-|
| `-c COMMAND` | Gives the shell command for each console that has none of its own. |
| `-p ENDING` | Says how a prompt ends. Repeat it for several. The default is any of `> $ # % : ? ] )`. |
| `--settle TIME` | Says how long a prompt has to stand still. The default is 200ms. |
| `--timeout TIME` | Says how long to wait for a prompt before calling a console *silent*. The default is 10s. |
| `--strict` | Also sets aside a console whose reply differs from the commonest. |
| `--lines N` | Reports only the first N lines under each heading. N is a whole number, 1 or more. |
| `--ignore TEXT` | Ignores the numbers at each `{n}` of this text. Repeat it for several rules. |

A line that starts with a colon is a command, so type `::` to send a colon. WHO is a list of names, or of groups from the last report, such as `#2`.

| Command | What it does |
|-|-|
| `:hold WHO` | Sets these consoles aside. |
| `:only WHO` | Sets them aside, and sends your lines to them alone. Such a line is *private*, and any other is *shared*. |
| `:back` | Goes back to typing to the consoles that are in step. |
| `:catchup [WHO]` | Sends the missed lines, each at its own prompt, and puts the consoles back in step. |
| `:skip WHO` | Gives up on each one's oldest missed line, such as the answer to a question that it wasn't asked. |
| `:wait` | Gives the silent consoles more time. |
| `:accept WHO` | Takes the last line that these silent consoles printed as a prompt. |
| `:interrupt WHO` | Presses Ctrl-C on these consoles. |
| `:status` | Shows the groups again. |
| `:show WHO` | Shows their last replies in full, and the lines that they've missed. |
| `:expect [PROMPT]` | Refuses each line that would go to any other prompt. By itself, it ends that. |
| `:ignore [TEXT]` | Adds a rule as `--ignore` does, and shows the groups again. By itself, it ends all rules, including those of `--ignore`. |
| `:help` | Lists the commands. |
| `:quit` | Hangs up on every console, and exits. So does Ctrl-D on an empty line. |

Your own Ctrl-C stops a wait or a catch-up, and doesn't reach the consoles.

The program exits with 0 if every console had every line that wasn't skipped, and ended in step at a prompt or exited with 0. Otherwise it exits with 1, and lists any lines that were never sent. It exits with 2 for a wrong command line, and with 3 if its input or output failed.

## Finer points

NOTES.md has the rules that are finer still.

### Typing ahead, and passwords

You can type while the consoles are busy. A line belongs to the prompt that was displayed when you began it. If that prompt comes back, the line goes as usual. If the consoles ask something else, the whole line is refused at Enter, unless you erase all of it first (Ctrl-U) and type afresh.

The program doesn't echo what you type at a password prompt, and lists it as `(hidden)`. That's a prompt where the console's terminal reads a line with echo off, or one that ends with a colon and contains `password` or `passphrase`, in any mix of capitals.

### Scripts

A line from a pipe goes to whatever prompt the consoles agree on, even a question that you didn't foresee. So begin a script with `:expect {name}>`, and give another `:expect` before each answer. A line that would go to any other prompt, shared or private, is then refused, and the script ends there. In that prompt, `{n}` is any number, and all else is compared exactly, whatever is ignored.

### Consoles that are set aside

A private line goes to all the live consoles of `:only`, or to none. While they aren't all at one prompt, yours is `(no prompt)` and lines are refused, so use `:wait`, or `:only` with fewer.

Catching up also looks at what a console said before its prompt. If the others got your `y` after `This deletes 0 records.`, and this one says `This deletes 9000 records.`, it stops there and shows you, while the rest go on. Another `:catchup` goes past a reply that a report has shown you, so in a script, two in a row pass one such reply unread.

If a console survives the Ctrl-C of `:interrupt`, the rest of its command runs as usual, as in `-c 'console && save'`, and the report gives the whole command's exit code. If the Ctrl-C kills it, nothing more of its command runs, even after `;` or `||`, or in a loop.

### Numbers that don't matter

A counter, a port or a time counts as disagreement until you give a rule for it, by `--ignore` or during a session by `:ignore`:

    out/typeonce --ignore 'In [{n}]:' --ignore '({n}.{n} sec)' -c COMMAND east west

In a rule, `{n}` is a number, which is a whole run of the digits 0 to 9, and `{name}` is the console's own name. `\{n}` and `\{name}` are those very characters. All else is literal, and capitals count. A rule is refused if it has no `{n}`, has nothing but `{n}` and spaces, or has a `{n}` that touches a digit or another `{n}`.

Wherever a rule is found in a line of a prompt or a reply, the numbers at its `{n}` are ignored: in groups, in setting aside, in `--strict`, in catching up, and for lines that you type ahead. Reports and your prompt give `{n}` for them, and `:show` gives what was really printed. Other numbers still count, so `0 records` and `9000 records` differ. In a line that you send, `{n}` is plain text.

If a console is stuck, add a rule and then give `:catchup`. That goes by the rules in force, also for lines that were missed earlier. When the rules end, a reply that you saw only with `{n}` in it no longer counts as shown, even if you give the same rule again.

### Long and slow replies

With `--lines N`, a report *cuts* each group's reply or differences to the first N lines, and says how many more there are. This is `--lines 2`:

    #1 (3) at "{name}>": aa bb cc
      | row 1
      | row 2
      (199998 more lines: see :show)

A `...` counts as a line, and a note in parentheses doesn't. Groups and `--strict` still go by whole replies. `:show` gives all of a console's last reply, so use it before you send the next line. Headings, messages and lists of missed lines are never cut. A report gives only the last 20 lines of a silent console that has printed more, whatever N is.

A reply that was cut doesn't count as shown, since a warning may be in the rest. So if catching up stops at it, that one report gives all of it, and another `:catchup` then goes on.

A reply may outlast `--timeout`. When a report finds that it has finished, after `:wait` or otherwise, all the replies to that line are grouped whole and given from the start, as if they had come in time.

## Limits

The program is for consoles that work by lines, and not for full-screen programs.

A line can answer something that you didn't mean it to:
- The Enter after a single-key answer also answers the next question, even under `:expect`.
- A shared line goes past a new warning, if the same prompt follows it.
- A pause after `50%` or `Loading:` counts as a prompt, unless `-p` or a longer `--settle` rules that out. A script's next line is then sent early, and the console reads it at whatever it asks next.
- A reply over 8 MiB loses its start, and the report says so. That part isn't compared or given by `:show`, so a warning there doesn't stop catching up.
- No program can rule out a console changing its prompt in the instant between being read and being typed at, or a key being pressed in the instant that a new prompt or a report is printed.

A run can leave work unfinished:
- A script can exit with 0 at an unexpected question, and it goes on after most of the consoles have crashed.
- A console that dies just as it's sent a line still counts as having had it. That moment lasts 200 ms if something that it started keeps its terminal open.
- A script's end hangs up on consoles that are still silent, even in the middle of a change. So `--timeout` has to cover the slowest step.
- After an `:interrupt`, exit code 130 counts as killed, and any other code as having survived. So a console that survives, and later exits with 130 by itself, loses the rest of its command. One that handles the Ctrl-C by exiting with 0 has its `&&` run.
- The Ctrl-C of `:interrupt` reaches every process of a console's command. So it kills a subshell, as in `(console && save)`, or the `tee` in `console | tee log`, even if the console would survive. The command's own shell goes on, so put a console that's just a loop around `read` in a script.
- The way out kills only a console's own process group. A program that has left that, and ignores the hangup, goes on running.
- The list of unsent lines gives `\{name}` as `{name}`, so check it against what you typed before you finish a change from it.

A secret can show:
- A password shows if a console repeats it.
- A secret that's read key by key shows unless its prompt names it as a password or a passphrase. A `PIN:` through ssh is one that does show.

Catching up can be slow or unhelpful:
- It's slow to compare very long replies that differ, and a signal in that time can lose the list of unsent lines.
- If only aa got a line at `Promote aa?`, it refuses bb at that same prompt.
- It advises `:skip` for a console that only needs `:wait`.
- What `--lines` cuts from its reports is gone from `:show` once the console has had its next missed line.

A report can mislead:
- Consoles that redraw their prompts every second may be called silent. So may any, if you suspend the program during a wait.
- Replies over 8 MiB that agree may be split into several groups, if the consoles' names differ in length. So may a single line of over a million characters.
- Consoles that exited in the same way may be in two groups, if one of them was set aside.
- Only digits can be ignored. A hexadecimal id, a month's name, a minus sign or the padding before a number still counts as a difference.
- A console that prints the very characters `{name}` gets its own group, with no difference to be seen. And in a reply that differs, a line that names that console may be marked too, though every console printed it alike.

## What's proved, and what's only tested

`stet prove` proves the left column of each table, for every input. The right column says where that proof stops, and `stet test --scripts` only tries what's there on examples. Prompts and replies count as the same if they differ only in the consoles' own names and in ignored numbers.

All the proofs stop at two places:
- They go by what the program has noted of each console. Telling a prompt from other output, seeing that it has gone, telling which words are the console's own name, and collecting a reply are only tested.
- They go by the program's record of who has had what. That a session keeps one such record from start to end, even through an `:ignore`, is only tested.

### Sending a line

| Proved | Only tested |
|-|-|
| A shared or private line is given to a console only if the prompt last read from it is the one that the line was typed for. The line has that console's name wherever it had `{name}`. | Finding `{name}` in what you type. |
| The consoles are read again just before each line, shared, private or missed, after any report or `[catch up …]` line has been printed. No replies are compared between that and the line. | That the line then arrives promptly, however long the replies are. |
| Unless it's refused, a shared line is given to exactly those consoles that were counted in your prompt, are in step and still show that prompt. | That your prompt displays that count. |
| A shared line is refused if, at that last look, more of the consoles in step are silent than show its prompt. Nobody is then owed it, or set aside for missing it. | What the refusal says, and the report that comes with it. |
| A private line is given to every console of `:only` that isn't dead, or to none, and to no other. It's never owed. | That `:only`, `:back` and `:catchup` choose the right consoles for it. |
| Once a prompt is chosen, every console that asks something else is set aside. | That a prompt gets chosen, and is the commonest. |
| At a terminal, a line is sent only for the prompt at which you began it, or one that the rules in force make the same. The end of the input never finishes a line there. | Noting where you began it, and that a password prompt takes no line entered before it was displayed. |
| Under an `:expect` without `{n}`, a shared or private line is given to a console only if it printed exactly that prompt, with its own name, whatever is ignored. | What fits a `{n}`, that an `:expect` lasts until the next, and that it refuses nothing else. |
| A line that's given to a console is queued for its terminal once, whole and with one Enter. Nothing else is typed there but the Ctrl-C of `:interrupt`. | That the console reads it. |

That a line has no control character, and fits a terminal's line, isn't proved but is checked on every line.

### Catching up

| Proved | Only tested |
|-|-|
| No console is given a shared line twice or out of order, and none is passed over unless it's skipped. A console that has missed a line stays set aside, and is given the oldest first. | That `:catchup` goes on through all of them. |
| A missed line is given to a console, with its own name, only at the prompt that it was typed for, unless you've given an `:ignore` since. After one, the prompt may instead be the same as one that a console showed when it got that line on time. | That any one of those prompts will do. |
| A missed line follows only a reply that counts as shown, or one that's the same as a reply that was kept for that line. Each kept reply is what a console had really said last when it got the line on time, and none is made up on the way. | Which replies count as shown, handing the console's own reply to that decision, that a reply which is the same does let it go on, and the report and message at a stop. |
| That's decided before the last look at the console. The line is held back if the prompt has changed by then. Every change to a reply is counted, and a new count holds the line back too. | That the count which is compared is that console's own. |
| Only `:catchup` puts a console back in step, and if you named consoles, there or by `:only`, then only those. The console has to have missed nothing, and show the prompt that was last agreed on. Any prompt will do if none was agreed on, or no live console is in step. | That `:catchup` gets as far as trying to. |
| Only `:skip` gives up a line, only for a console that it names, and always that console's oldest. | That a `:skip` of several consoles gives up one line for each. |
| An `:ignore` sends no line, gives up none, and puts no console back in step. | That it adds or ends the right rules. |

### What you see

| Proved | Only tested |
|-|-|
| Every console is in exactly one group. A group's members show the same prompt, and have printed the same lines in the part of their replies that the report is about. | That this part is the whole reply once a slow one has finished, and otherwise what's new since the previous report. Putting all that are alike in one group, and printing the groups. |
| Nothing but digits is ever ignored, and nothing at all without a rule. | That just the numbers which the rules name are ignored, and that reports, `--strict` and what counts as shown go by that. |
| What's kept of a console's output has no control character but tabs and line ends. | That nothing else of it reaches your terminal, and that marks which reverse text are spelled out. |
| A shared line that was begun or ended at a password prompt is marked as a secret. | Noticing such a prompt, and keeping the secret off the screen and out of lists of missed lines. |
| A session never counts as a success while a console is owed a line, or without a look at the consoles after the last line of input. | That a good session succeeds, that one with a crashed or strayed console doesn't, and that the exit code says which. |

### Everything else

All the rest is only tested. That includes reading the commands and the rules, editing a line, pastes, signals, `--strict`, `--lines`, `:accept`, `:wait`, what `:interrupt` does to a console and to its command, and printing the lines that were never sent.

The tests in src/end_to_end/ run the whole program on a simulated machine. They compare it with a plain model on generated sessions, with consoles that stray, warn, stall and die, and check what each console receives, what each report says of its standing, where catching up stops, and the exit code. Ignoring numbers is compared with a plain search, a report under `--lines` with the whole one, and a report of slow replies with that of the same ones in time.

The scripts in test/ run the built program with real consoles and real terminals. They try the example above, very long replies, and commands that go on after an `:interrupt`. Generated sessions of typing and erasing there check that each console gets exactly the lines that were typed wholly for its prompt, and that nothing typed at a password prompt is echoed or listed.
