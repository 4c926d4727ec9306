# Notes

## Rules that must always hold
1. A line goes only to consoles that show the prompt I typed it for when it's sent, however long the replies before it. Nothing that I typed for one prompt reaches a console that shows another.
2. Catching up sends each missed line once, in the order I typed them, however often it stops. None is left out unless I skip it.
3. Every console is in exactly one displayed group, even if it's silent or dead.
4. A console that was set aside gets no shared line until I catch it up.
5. A console gets my line whole, as one line, with its own name and never another's, or gets none of it.
6. Two prompts or replies count as the same, in a group or anywhere else, only if they differ in nothing but the consoles' own names and numbers that a rule in force ignores.
7. Nothing that a console prints can control my terminal.
8. Catching up never sends a line after a reply that I haven't been shown, unless the line was typed for a reply like it.
9. Under `:expect`, no line that I type goes to a console at another prompt, except by catching up.
10. No change of rules sends a line, loses a missed line, or puts a console back in step.
11. Groups and `--strict` go by whole replies, whatever `--lines` is.
12. Wherever a report leaves out lines for `--lines`, it says exactly how many.
13. A private line reaches every live console of `:only`, or none.
14. No shared line goes while more of the consoles in step are silent than show its prompt.
15. A pause in the middle of a reply never changes which finished replies count as alike.

## Other rules
- A prompt is an unfinished last line that has a prompt's ending and is followed by a pause. Only that line is compared, so two questions that differ only on an earlier line are the same prompt.
- A pause after `50%` or `Loading:` counts as a prompt, unless `-p` rules that out.
- A different reply at the same prompt is shown, and sets a console aside only with `--strict`. That compares them once, when a prompt has been chosen after a shared line, and a tie goes to the first console's.
- Catching up stops at a line whose question the console hasn't asked, until `:skip`.
- A console's last reply is the finished lines since it was last sent a line, with any that it printed unasked. A line was typed for the last replies of the consoles that got it at once, and not of those that caught up later.
- For catching up, a reply is like those if it would share a group with one of them. As in a group, the lost start of a reply over 8 MiB isn't compared. The reply to the last missed line isn't compared at all.
- A reply has been shown once reports have given all of it, and then its prompt. `:show` doesn't count, and nor does a report that left out some of a silent console's lines. Nor does one in which `--lines` cut the reply, its differences, or lines of #1 that its `...` or `(the same reply as #1)` stands for.
- `--lines` doesn't cut a reply that catching up stops at, and `:show` doesn't count as showing it. So if it hasn't been shown, a report gives all of it. If that's by its differences, #1 goes on as far as they rely on it. The other groups are cut as usual.
- When the rules end, a reply that a report gave with an ignored number no longer counts as shown, even if the same rule is given again. One that was given in full still counts.
- At a terminal, a `:catchup` is given when I press Enter, so one that's typed ahead doesn't pass a reply that's reported after that. From a pipe, it's given when its turn comes.
- A reply is slow if a report has called its console silent, and it has finished once the console is at a prompt or dead. That includes what a console prints before its first line, and what it prints unasked.
- The report that finds a slow reply finished gives again, from the start, the reply of every console whose last line was the same one, even if that console is set aside, silent or dead, or got the line by catching up. A reply that counted as shown still does.
- If catching up is about to pass the end of a slow reply that no report has given, there's a report first.
- A group's number is looked up when the command runs, and every report numbers the groups afresh. So use names in a script, or when you type ahead.
- A name starts with a letter or a digit, and has only those, `-`, `_` and `.`. No two are the same.
- Commands run under `/bin/sh` with `TERM=dumb`, so a console that's killed usually shows the shell's exit code, 128 plus the signal.
- If the Ctrl-C of `:interrupt` kills a console, nothing more of its command is run, even after `;` or `||`, or in a loop.
- The commonest prompt among the consoles in step leads. A tie goes to the previous prompt, and then to the one that more of all the consoles show, and then to the first console's.
- There's no prompt to type for while more of the consoles in step are silent than show the commonest. If they fall silent after the last report, the line is refused, a report shows who is silent, and nobody is set aside for that line or owed it. Catching up goes on however many are silent.
- A silent console is set aside once a line goes without it, even if its prompt came just after the report. With `--strict` it's set aside at once.
- A line arrives as promptly with a console set aside as without.
- If a console prints another line between a `[catch up …]` line and the sending, it isn't sent to until its reply has been compared again.
- A line that no console can take is refused, and isn't owed to any. Private lines are never owed.
- A private line is refused if its consoles have parted since the last report, and a report then shows how.
- If a line, shared or private, is refused for what its consoles did after the last report, the refusal says that there's no prompt, or that the prompt has gone if none of them still shows it.
- At a terminal, a line belongs to the prompt that was displayed when it was begun. If the prompt is another at Enter, the whole line is refused, under `:only` and at a password prompt too. So is one that was begun before the first prompt. A command works at any prompt.
- A prompt that's printed with a line you typed ahead counts as displayed. One in a report or a `[catch up …]` line doesn't.
- If the same prompt comes back, the line goes whole, and any of it can be erased until Enter.
- If you erase all of a line, or give it up with Ctrl-C, what you type afresh is sent for the new prompt.
- When the prompt changes, a line that you had begun is shown again after the new one. If it was begun at a password prompt it's shown as `(hidden)`, and at a password prompt it isn't shown.
- In such a line, and in a password, the keys that erase are Backspace, Ctrl-W and Ctrl-U, whatever `stty` says. Ctrl-Z and Ctrl-\ give the line up, as Ctrl-C does.
- At a terminal, only Enter sends a line. Ctrl-D inside a line doesn't end it. If you press it while the consoles are busy, your terminal won't erase what came before it until the prompt is back, and a second one quits.
- A paste goes on while the prompt stays the same, and its other whole lines are dropped when it changes or a line is refused. An unfinished last line is kept, and belongs to the prompt that it was pasted at.
- At a terminal, a password prompt takes only the first line that's entered after it's displayed, even if it's the same prompt as before. A line that was entered earlier is refused, and a paste's later lines are dropped.
- Under `:expect`, every console that was counted for a line has to show exactly that prompt, with its own name for `{name}` and a whole run of digits for `{n}`, or the line goes to none. That goes by what it really printed, whatever is ignored, though a refusal gives the prompt as it's displayed. So `:expect aa>` suits `:only aa`, and a prompt that starts with a space can't be expected. `:expect` prints no report.
- If a line breaks both `:expect` and a rule of the terminal's about prompts, the refusal is that of `:expect`.
- At a terminal, an `:expect` that's typed at a password prompt may have a password in it. So a refusal gives its prompt as `(hidden)`, unless that was the one showing, or one that a shared line had been sent at.
- Without `:expect`, a line from a pipe belongs to whatever prompt the consoles agree on.
- From a pipe, a refused line or Ctrl-C ends the run. The last line needs no line end, and a byte-order mark at a line's start is dropped.
- A line is refused if it isn't UTF-8, has a control character (a tab too), or is over 4,095 bytes with any console's name. At a terminal, one of 4,095 is refused too, as the terminal may have cut it.
- `:catchup` by itself takes the consoles of `:only`, or else all that are set aside. It works the same with `--strict`. Any `:catchup` ends `:only`, even one that names other consoles or gets nowhere.
- A prompt that has a clock or a counter may keep a console from catching up, until a rule ignores it.
- A rule is looked for once colors and the spaces at a line's end are gone, so spaces at the end of an `--ignore` also fit the end of a line. It's looked for in a silent console's unfinished line too.
- In a rule, `{name}` fits the console's name even inside a word. An ignored number is still part of its word, so `aa1>` on aa isn't like `bb2>` on bb. Ignoring the digits of a name makes `db1>` on db1 unlike `web2>` on web2.
- A refusal of an `:ignore` doesn't repeat its text, which may have a password in it.
- If a change of rules alters a missed line's prompt, a console has to show one that would share a group with what one of the line's takers printed. Its reply may be like another taker's. Lists of missed lines give the commonest of those prompts, under the rules in force.
- After a change of rules, the prompt that was last agreed on is what the consoles in step really printed then, under the new rules. If they no longer agree, it settles no tie.
- At a terminal, a line that's typed ahead of a new rule goes if that rule makes its prompt the same as the one that's showing. One that was begun at a prompt with an ignored number is refused once that number is displayed again.
- At a password prompt, what you type is hidden, there, in refusals and in lists of missed lines. One console at the prompt is enough, and a line that was begun there stays hidden. Your typing stays hidden while the consoles work on a password, until the next prompt is displayed, apart from any time that it takes to print a report. One that you type before it's first asked for is echoed.
- What a console prints while you type is shown in the next report, and so is its death. When you quit or the input ends, there's a last report if there's anything new, and the exit code goes by that.
- A console's name counts as its own only where it's a whole word, so name it `app01` and not `01` if its prompt is `app01>`.
- Colors and spaces at the end of a line don't count as differences.
- A report shows only the last 20 lines of a silent console, and the last 200 bytes of its unfinished line. If it has 20 lines or fewer, `--lines` cuts them like any reply. A reply over 8 MiB loses its start, and the report says so. A line is broken after about a million characters.
- A `--lines` of 2^63 or more is refused as out of range.
- The lines that were never sent are listed after a signal or a failed read too, and on standard error if the output is lost.
- On the way out, each console's terminal is hung up, and its process group is killed if it's still running 3 seconds later. Nothing in another process group is killed. At a terminal, the program ends when a report finds every console dead.
- The end of a script hangs up on consoles that are still silent, and the exit code is 1.
