# Reviews

## 2027-01-06, at 714f7a5

Five bugs, each seen in the built program. In none is a line sent twice, out of order or at a wrong prompt.

Also tried, with nothing wrong: python3, sqlite3, node, bash and typeonce itself as consoles; 200 consoles; twenty listings of 200,000 rows that are the same, partly different or shuffled (3 to 9 s); a console that floods, or dies after a long reply; a typed line of about 4,090 bytes; the edges of `--lines` and `--timeout`; and `:ignore` before catching up. At a terminal: typing ahead, two `:catchup`s ahead of a warning under `--lines`, passwords with the output piped, Ctrl-C and SIGTERM.

To repeat the cases, define `t() { tmp/main -c 'bash c.sh {name}' "$@"; }`, with this as c.sh:

    n=$1
    while read -rp "$n> " verb arg; do case $verb in
      reload) [ $n = aa ] || { (sleep 1; echo; echo reloading) & } ;;
      promote) read -rp "Promote $arg? " ;;
      files) seq -f "/var/lib/$n/spool/archive/record-%06g.json" $arg ;;
      json) echo "$n $(seq -s, 200000)" ;;
      migrate) for i in 1 2 3 4 5 6; do echo "table $i"; case $n$i in aa2|bb2|cc4) sleep 1.5; esac; done ;;
      backup) [ $n = cc ] && echo ERROR || echo fine; seq 25; sleep 1.5; echo done ;;
      conf) [ $n = cc ] && echo 'host = {name}' || echo "host = $n" ;;
      purge) [ $n = cc ] && echo 'This deletes 9000.' || echo 'This deletes 1000.'
        seq -f /var/lib/app/spool/archive/record-%06g.json $arg; read -rp 'Sure? ' ;;
      apply) read -n1 -p 'Apply? '; read -rp 'Wipe too? [Y/n] ' a; echo "wipe=${a:-Y}" ;;
      *) echo ok ;;
    esac; done

### Bugs, worst first

**1. A shared line goes to one console while most are silent.**

    (echo reload; sleep 3; echo change) | t aa bb cc

- Right: `change` is refused. bb and cc left their prompts two seconds earlier, and NOTES.md says "No shared line is sent while more of the consoles in step are silent than show the commonest prompt." With a `:status` just before it, it is refused.
- Seen: aa alone gets `change`, and bb and cc are set aside, one line behind. It's the same at a terminal, where the line is typed at `[3/3]`.

**2. After `:wait`, groups don't go by whole replies.**

    printf 'backup\n:wait\n' | t --timeout 1s aa bb cc
    printf 'migrate\n:wait\n' | t --timeout 1s aa bb cc

- Right: by rules 6 and 11, cc ends in its own group after `backup`, since it said `ERROR` where the others said `fine`. After `migrate` there's one group, since all three replies are the same, byte for byte.
- Seen: after `backup`, the last report is `#1 (3) at "{name}>": aa bb cc`, and the exit code is 0. `ERROR` is never on the screen, though cc had its own group while it was silent. With `--strict`, cc is set aside, over the note `(the same reply as #1)`. After `migrate`, cc has its own group, with `- table 3` and `- table 4`, as if it had left those out.

**3. If only one console got a line, catching up refuses the very prompt that it got it at.**

    printf ':hold bb\npromote aa\ny\n:catchup\n:catchup\n' | t aa bb

- Right: bb gets the `y`, and the exit code is 0. It asks `Promote aa?`, exactly as aa did. That's what happens with a third console in step.
- Seen: each `:catchup` says `its next line is "y" at "Promote {name}?". Use :only to get it there, or :skip`. The `y` is never sent, and the exit code is 1. That advice leads to `Promote bb?`, which is another change.

**4. Long replies that agree are split, if the consoles' names differ in length.**

    printf 'files 200000\nnote\n' | t --strict --lines 3 app8 app9 app10
    printf 'json\n' | t --strict app8 app9 app10

- Right: one group and exit code 0, since the replies differ only in the consoles' own names. `files 100000` gives that, and so does `files 200000` with the names app08, app09 and app10.
- Seen: app10 has its own group and is set aside, and the exit code is 1. In the first (9 MB), it never gets `note`, and the report marks with `+` rows that all three printed, though it also says that the start wasn't compared. In the second (one line of 1.3 MB), there's no note at all.

**5. A console that prints the very characters `{name}` is reported with no visible difference.**

    printf 'conf\n' | t aa bb cc

- Right: the report shows how cc, whose template was never filled in, differs from those that printed their names. SPEC.md promises "the differences in the rest".
- Seen: cc has its own group, but both groups read `| host = {name}`, which README.md says marks a console's own name.

### Gaps for the owner to decide

README.md or NOTES.md allows each of these, and each could hurt.

1. **Should a reply over 8 MiB stop catching up, or fail `--strict`?** With `printf ':hold cc\npurge 200000\ny\n:catchup\n' | t --strict --lines 1 aa bb cc`, cc says `This deletes 9000.` where the others said 1000. It gets the `y`, and the exit code is 0. With 100,000 rows it's stopped. The report says that the start was lost, but catching up doesn't wait. `:show` lacks the first 91,000 or so rows too, and doesn't say so. The ticket's own example is 200,000 rows, and it asks for whole replies, and for `:show` to give everything.
2. **Should README.md warn of questions that take a single key?** With `printf 'apply\n:expect Apply?\ny\n' | t aa bb`, the Enter after `y` answers the next question, `Wipe too? [Y/n]`, with its default, on every console and despite `:expect`. README.md says only that it's for consoles that work by lines.
3. **Should a script succeed if it ends at an unexpected question?** `printf ':expect {name}>\npromote x\n' | t aa bb` hangs up at `Promote x?`, with the change not made, and exits with 0.
4. **Should `:show` keep what `--lines` cut during catching up?** Each round's report says `see :show`, but the next missed line has gone before you can type that, and those lines are lost.
