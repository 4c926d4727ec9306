# Notes

## Open questions about the spec
- **Has a console "stopped agreeing" when its reply differs but its prompt is the same?** Taken as no, since replies to a question such as `show uptime` always differ. The difference is shown, and the console gets the next line. `--strict` takes the other reading.
- **What is a prompt?** The spec doesn't say, and a terminal doesn't mark one. It's taken to be an unfinished last line that ends like a prompt and is followed by a pause. Only that line is compared, so two questions that differ only on an earlier line count as the same prompt.
- **What if a console never asks the question that a missed line answers?** Then "each missed line" and "only to the prompt it was typed for" conflict. The prompt wins: catching up stops there until the administrator skips that line by hand.

## Rules that must always hold
1. A line goes only to consoles that show the prompt I typed it for.
2. Catching up sends each missed line once, in the order I typed them. None is left out unless I skip it.
3. Every console is in exactly one displayed group, even if it's silent or dead.
4. A console that was set aside gets no shared line until I catch it up.
5. A console gets my line whole, as one line, with its own name and never another's.
6. Consoles are shown together only if they said the same thing, apart from their own names.
7. Nothing that a console prints can control my terminal.
