# Notes

There are no open questions about the spec.

## Rules that must always hold
1. A line goes only to consoles that show the prompt I typed it for when it's sent, however long the replies before it, and whoever is set aside. Under `:expect` that has to be the expected prompt too, except in catching up.
2. A console gets my line whole, as one line, with its own name and never another's, or gets none of it.
3. No shared line goes while more of the consoles in step are silent than show its prompt.
4. A private line reaches every live console of `:only`, or none.
5. A console that was set aside gets no shared line until I catch it up.
6. Catching up sends each missed line once, in the order I typed them, however often it stops. None is left out unless I skip it.
7. Catching up never sends a line after a reply that I haven't been shown, unless the line was typed for a reply like it.
8. No change of rules sends a line, loses a missed line, or puts a console back in step.
9. Every console is in exactly one displayed group, even if it's silent or dead.
10. Two prompts or replies count as the same, in a group or anywhere else, only if they differ in nothing but the consoles' own names and numbers that a rule in force ignores. Neither `--lines` nor a pause in the middle of a reply changes which finished replies do.
11. Wherever a report leaves out lines for `--lines`, it says exactly how many.
12. Nothing that a console prints can control my terminal.

## Other rules

### Consoles and their prompts
- A name starts with a letter or a digit, and has only those, `-`, `_` and `.`. No two are the same.
- Commands run under `/bin/sh` with `TERM=dumb`, so a console that's killed usually shows the shell's exit code, 128 plus the signal.
- A prompt is an unfinished last line that has a prompt's ending and is followed by a pause. Only that line is compared, so two questions that differ only on an earlier line are the same prompt.
- A console's name counts as its own only where it's a whole word, so name it `app01` and not `01` if its prompt is `app01>`. Colors, and spaces at the end of a line, don't count as differences.
- The commonest prompt among the consoles in step leads. A tie goes to the previous prompt, and then to the one that more of all the consoles show, and then to the first console's.
- There's no prompt to type for while more of the consoles in step are silent than show the commonest. That doesn't stop catching up.
- A silent console is set aside once a line goes without it, even if its prompt came just after the report.
- `--strict` compares replies once, when a prompt has been chosen after a shared line, and a tie goes to the first console's. It sets a silent console aside then too. It doesn't judge the replies that catching up brings.

### Sending and refusing a line
- A line is refused if it isn't UTF-8, has a control character (a tab too), or is over 4,095 bytes with any console's name. At a terminal, one of 4,095 is refused too, as the terminal may have cut it.
- A line that no console can take is refused. A refused line isn't owed to any console, and none is set aside for missing it.
- If a line is refused because its consoles fell silent or parted after the last report, a new report shows how. The refusal says that there's no prompt, or that the prompt has gone if none of them still shows it.
- `:expect` goes by what each console that was counted for a line really printed, and if one doesn't fit, the line goes to none. So `:expect aa>` suits `:only aa`, and a prompt that starts with a space can't be expected. A refusal gives the prompt as it's displayed, and comes before any that the terminal's rules about prompts would give. `:expect` prints no report.
- From a pipe, a refused line or Ctrl-C ends the run. The last line needs no line end, and a byte-order mark at a line's start is dropped.
- A group's number is looked up when the command runs, and every report numbers the groups afresh. So use names in a script, or when you type ahead.

### Catching up
- `:catchup` by itself takes the consoles of `:only`, or else all that are set aside. Any `:catchup` ends `:only`, even one that names other consoles or gets nowhere.
- It stops at a line whose question the console hasn't asked, until `:skip`.
- A console's last reply is the finished lines since it was last sent a line, with any that it printed unasked. A line was typed for the last replies of the consoles that got it at once, and not of those that caught up later. A reply is like those if it would share a group with one of them. The reply to the last missed line isn't compared.
- A reply has been shown once reports have given all of it, and then its prompt. It stays so if it's repeated, or if it was given in full and the rules then end. `:show` doesn't count, and nor does a report that left out some of a silent console's lines. Nor does one in which `--lines` cut its differences, or lines of #1 that its `...` or `(the same reply as #1)` stands for.
- If catching up stops at a reply and gives it by its differences, `--lines` lets #1 go on as far as they rely on it.
- At a terminal, a `:catchup` is given when I press Enter, so one that's typed ahead doesn't pass a reply that's reported after that. From a pipe, it's given when its turn comes.
- If a console prints another line between a `[catch up …]` line and the sending, it isn't sent to until its reply has been compared again.

### Reports
- What a console prints while you type is shown in the next report, and so is its death.
- A reply is slow if a report has called its console silent, and it has finished once the console is at a prompt or dead. That includes what a console prints before its first line, and what it prints unasked.
- The report that finds a slow reply finished repeats the reply of every console whose last line was the same one, even if that console is set aside, silent or dead, or got the line by catching up. If catching up is about to pass the end of a slow reply that no report has given, there's a report first.
- A report shows only the last 200 bytes of a silent console's unfinished line. If that console has printed 20 lines or fewer, `--lines` cuts them like any reply.
- A console's line is broken after about a million characters.
- A `--lines` of 2^63 or more is refused as out of range.

### Ignored numbers
- A rule is looked for once colors and the spaces at a line's end are gone, so spaces at the end of an `--ignore` also fit the end of a line. It's looked for in a silent console's unfinished line too.
- In a rule, `{name}` fits the console's name even inside a word. An ignored number is still part of its word, so `aa1>` on aa isn't like `bb2>` on bb. Ignoring the digits of a name makes `db1>` on db1 unlike `web2>` on web2.
- If a change of rules alters a missed line's prompt, a console has to show one that would share a group with what one of the line's takers printed. Its reply may be like another taker's. Lists of missed lines give the commonest of those prompts, under the rules in force.
- After a change of rules, the prompt that was last agreed on is what the consoles in step really printed then, under the new rules. If they no longer agree, it settles no tie.
- At a terminal, a line that's typed ahead of a new rule goes if that rule makes its prompt the same as the one that's showing. One that was begun at a prompt with an ignored number is refused once that number is displayed again.

### Typing at a terminal
- A line is refused if it was begun at another prompt, under `:only` and at a password prompt too, or before the first prompt. A command works at any prompt.
- A prompt that's printed with a line you typed ahead counts as displayed. One in a report or a `[catch up …]` line doesn't.
- When the prompt changes, a line that you had begun is shown again after the new one. If it was begun at a password prompt it's shown as `(hidden)`, and at a password prompt it isn't shown.
- Any of a line can be erased until Enter, and Ctrl-C gives it up, so that what you type next is for the new prompt. In a line that's shown again, and in a password, the keys that erase are Backspace, Ctrl-W and Ctrl-U, whatever `stty` says, and Ctrl-Z and Ctrl-\ give it up too.
- Only Enter sends a line, and Ctrl-D inside one doesn't end it. If you press that while the consoles are busy, your terminal won't erase what came before it until the prompt is back, and a second one quits.
- A paste goes on while the prompt stays the same, and its other whole lines are dropped when it changes or a line is refused. An unfinished last line is kept, and belongs to the prompt that it was pasted at.

### Passwords
- One console at a password prompt is enough to hide what you type, there, in refusals and in lists of missed lines. A line that was begun there stays hidden. So does your typing while the consoles work on a password, until the next prompt is displayed, apart from any time that it takes to print a report. One that you type before it's first asked for is echoed.
- At a terminal, a password prompt takes only the first line that's entered after it's displayed, even if it's the same prompt as before. A line that was entered earlier is refused, and a paste's later lines are dropped.
- A password may be typed into a command by mistake, so a refusal of an `:ignore` doesn't repeat its text. If an `:expect` was typed at a password prompt at a terminal, a refusal gives its prompt as `(hidden)`, unless that was the one showing, or one that a shared line had been sent at.

### The end of a run
- When you quit or the input ends, there's a last report if there's anything new, and the exit code goes by that. At a terminal, the program also ends when a report finds every console dead.
- The lines that were never sent are listed after a signal or a failed read too, and on standard error if the output is lost.
- Each console's terminal is hung up, and its process group is killed if it's still running 3 seconds later.
