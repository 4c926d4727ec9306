# Reviews

## 2027-01-06, at 714f7a5

Five bugs, each seen in the built program. In none is a line sent twice, out of order or at a wrong prompt.

Also tried, with nothing wrong: python3, sqlite3, node, bash and typeonce itself as consoles; 200 consoles; twenty listings of 200,000 rows that are the same, partly different or shuffled (3 to 9 s); a console that floods, or dies after a long reply; a typed line of about 4,090 bytes; the edges of `--lines` and `--timeout`; and `:ignore` before catching up. At a terminal: typing ahead, two `:catchup`s ahead of a warning under `--lines`, passwords with the output piped, Ctrl-C and SIGTERM.

To repeat the cases, define `t() { tmp/main -c 'bash c.sh {name}' "$@"; }`, with this as c.sh:

    n=$1
    while read -rp "$n> " verb arg; do case $verb in
      reload) [ $n = aa ] || { (sleep 1; echo; echo reloading) & } ;;
      promote) read -rp "Promote $arg? " ;;
      files) seq -f "/var/lib/$n/spool/archive/record-%06g.json" $arg ;;
      json) echo "$n $(seq -s, 200000)" ;;
      migrate) for i in 1 2 3 4 5 6; do echo "table $i"; case $n$i in aa2|bb2|cc4) sleep 1.5; esac; done ;;
      backup) [ $n = cc ] && echo ERROR || echo fine; seq 25; sleep 1.5; echo done ;;
      conf) [ $n = cc ] && echo 'host = {name}' || echo "host = $n" ;;
      purge) [ $n = cc ] && echo 'This deletes 9000.' || echo 'This deletes 1000.'
        seq -f /var/lib/app/spool/archive/record-%06g.json $arg; read -rp 'Sure? ' ;;
      apply) read -n1 -p 'Apply? '; read -rp 'Wipe too? [Y/n] ' a; echo "wipe=${a:-Y}" ;;
      *) echo ok ;;
    esac; done

### Bugs, worst first

**1. A shared line goes to one console while most are silent.**

    (echo reload; sleep 3; echo change) | t aa bb cc

- Right: `change` is refused. bb and cc left their prompts two seconds earlier, and NOTES.md says "No shared line is sent while more of the consoles in step are silent than show the commonest prompt." With a `:status` just before it, it is refused.
- Seen: aa alone gets `change`, and bb and cc are set aside, one line behind. It's the same at a terminal, where the line is typed at `[3/3]`.

**2. After `:wait`, groups don't go by whole replies.**

    printf 'backup\n:wait\n' | t --timeout 1s aa bb cc
    printf 'migrate\n:wait\n' | t --timeout 1s aa bb cc

- Right: by rules 6 and 11, cc ends in its own group after `backup`, since it said `ERROR` where the others said `fine`. After `migrate` there's one group, since all three replies are the same, byte for byte.
- Seen: after `backup`, the last report is `#1 (3) at "{name}>": aa bb cc`, and the exit code is 0. `ERROR` is never on the screen, though cc had its own group while it was silent. With `--strict`, cc is set aside, over the note `(the same reply as #1)`. After `migrate`, cc has its own group, with `- table 3` and `- table 4`, as if it had left those out.

**3. If only one console got a line, catching up refuses the very prompt that it got it at.**

    printf ':hold bb\npromote aa\ny\n:catchup\n:catchup\n' | t aa bb

- Right: bb gets the `y`, and the exit code is 0. It asks `Promote aa?`, exactly as aa did. That's what happens with a third console in step.
- Seen: each `:catchup` says `its next line is "y" at "Promote {name}?". Use :only to get it there, or :skip`. The `y` is never sent, and the exit code is 1. That advice leads to `Promote bb?`, which is another change.

**4. Long replies that agree are split, if the consoles' names differ in length.**

    printf 'files 200000\nnote\n' | t --strict --lines 3 app8 app9 app10
    printf 'json\n' | t --strict app8 app9 app10

- Right: one group and exit code 0, since the replies differ only in the consoles' own names. `files 100000` gives that, and so does `files 200000` with the names app08, app09 and app10.
- Seen: app10 has its own group and is set aside, and the exit code is 1. In the first (9 MB), it never gets `note`, and the report marks with `+` rows that all three printed, though it also says that the start wasn't compared. In the second (one line of 1.3 MB), there's no note at all.

**5. A console that prints the very characters `{name}` is reported with no visible difference.**

    printf 'conf\n' | t aa bb cc

- Right: the report shows how cc, whose template was never filled in, differs from those that printed their names. SPEC.md promises "the differences in the rest".
- Seen: cc has its own group, but both groups read `| host = {name}`, which README.md says marks a console's own name.

### Gaps for the owner to decide

README.md or NOTES.md allows each of these, and each could hurt.

1. **Should a reply over 8 MiB stop catching up, or fail `--strict`?** With `printf ':hold cc\npurge 200000\ny\n:catchup\n' | t --strict --lines 1 aa bb cc`, cc says `This deletes 9000.` where the others said 1000. It gets the `y`, and the exit code is 0. With 100,000 rows it's stopped. The report says that the start was lost, but catching up doesn't wait. `:show` lacks the first 91,000 or so rows too, and doesn't say so. The ticket's own example is 200,000 rows, and it asks for whole replies, and for `:show` to give everything.
2. **Should README.md warn of questions that take a single key?** With `printf 'apply\n:expect Apply?\ny\n' | t aa bb`, the Enter after `y` answers the next question, `Wipe too? [Y/n]`, with its default, on every console and despite `:expect`. README.md says only that it's for consoles that work by lines.
3. **Should a script succeed if it ends at an unexpected question?** `printf ':expect {name}>\npromote x\n' | t aa bb` hangs up at `Promote x?`, with the change not made, and exits with 0.
4. **Should `:show` keep what `--lines` cut during catching up?** Each round's report says `see :show`, but the next missed line has gone before you can type that, and those lines are lost.

## 2027-01-06, a second review, at e505379

Seven more bugs, each seen in the built program. The first sends a line to a wrong prompt. The code is the same as in the review above, so those five are still open.

Also tried, with nothing wrong: gdb, `perl -d`, dash and python3 behind `script` as consoles; a console that stops itself, or has an empty command; an inherited `COLUMNS`; `nohup`; the signals and files that consoles inherit; closed input and a full disk; `:accept` of an empty prompt; and catching up 1,000 lines. At a terminal: a paste of 8 KB, at the prompt and while busy; pasted `:only` and `:back`, also with a wrong name; and closing the terminal while lines are owed.

To repeat the cases, define `t() { tmp/main -c 'bash d.sh {name}' "$@"; }`, with this as d.sh:

    n=$1
    files() { seq -f "/srv/$n/%06g.json" 200000; echo "pid $$"; }
    while read -rp "$n> " verb arg; do case $verb in
      files) files ;;
      purge) files; printf 'Sure? '
        until read -t 0 || [ -e expired ]; do sleep .1; done
        read -t 0 && what=purge || { what=WIPE; printf '\nWipe all? '; }
        read -r a; echo "$what=$a" ;;
      slow) [ $n = bb ] && sleep 1.5 ;;
      nap) sleep .6 ;;
      peers) printf '%s up\n' aa bb cc; [ $n = aa ] && echo 'disk FULL' || echo 'disk ok' ;;
      ask) echo 'Delete the logs.'
        [ $n = cc ] && ! read -t1 -rp 'Sure? ' && printf '\nDelete the DATABASE.\n'
        read -rp 'Sure? ' a; echo "answer=$a" ;;
      upgrade) [ $n = cc ] && echo refused || exit 9 ;;
      login) read -rsp 'Password: ' a; printf '\nbad password: %s\n' "$a" ;;
      quit) exit 0 ;;
      *) echo "ok $arg" ;;
    esac; done

### Bugs, worst first

**1. After long replies, with a console set aside, a line goes to a prompt that it wasn't typed for.**

    rm -f expired
    (printf ':hold app20\npurge\n'; sleep 30; echo y; sleep 1; touch expired) |
      t --timeout 30s --lines 2 app{01..20}

- Right: the `y` answers `Sure?`, which stands for a whole second after it's entered, or else it's refused. SPEC.md says "A line goes only to consoles showing the prompt it was typed for", and README.md excepts only an instant. Without the `:hold`, all twenty say `purge=y`.
- Seen: nineteen consoles get the `y` at `Wipe all?`, and say `WIPE=y`. A release build does the same. In that, a line took 2.7 s to arrive after such replies (4.6 MB each), against 0.01 s with no console held. After 200,000 plain rows it took 0.4 s.

**2. After an `:interrupt`, the rest of a console's command is never run, and the session succeeds.**

    printf 'import time; time.sleep(9)\n:interrupt aa\nexit()\n' |
      tmp/main --timeout 3s -c 'python3 -q && { echo saving; exit 7; }' aa

- Right: `saving`, `dead, exit code 7` and exit code 1, as when `exit()` is the only line. Python handled the Ctrl-C, went back to its prompt, and later ended normally.
- Seen: no `saving`, `dead, exit code 0` and exit code 0. It's the same after a `;`. So a step that saves, restarts or unlocks is left out without a word.

**3. Consoles that redraw their prompt once a second are called silent, and miss lines.**

    printf 'one\ntwo\n' | tmp/main -c 'python3 e.py {name}' app{01..20}

Here e.py has each console redraw at its own point in the second:

    import select, sys, time
    name = sys.argv[1]
    while True:
        print(f"\r{name}> ", end="", flush=True)
        if select.select([0], [], [], 1 - (time.time() + int(name[3:]) / 20) % 1)[0]: print("ok", input())

- Right: all twenty get both lines, and the exit code is 0. Each prompt never changes, and is followed by a pause of five times `--settle`, which makes it a prompt by NOTES.md.
- Seen: the first wait lasts the whole `--timeout`. Then four consoles are `silent after "{name}>"`, are set aside, and get neither line. The last report calls another four silent, and the exit code is 1.

**4. Catching up takes minutes to stop at long replies that differ, and a signal then loses the list of unsent lines.**

    printf '%s\n' ":hold $(echo app{21..40})" files save :catchup | t --timeout 30s --lines 1 app{01..40}

- Right: about as long as sending `files` and `save` to all forty, which takes 23 s. And by NOTES.md, "The lines that were never sent are listed after a signal".
- Seen: it takes 168 s. With ten of twenty held it takes 34 s, and a release build spends 26 s in that `:catchup`. A SIGTERM five seconds into that smaller one ends the program 6 s later with `stopped: the grace period after a signal ran out`. There's no `Never sent to`, though ten consoles are owed `save`.

**5. A report marks a line as different that every console printed alike.**

    echo peers | t --lines 3 aa bb cc

- Right: aa's only difference is `- disk ok` and `+ disk FULL`. All three printed `aa up`, byte for byte.
- Seen: aa's differences start with `- aa up` and `+ {name} up`, with or without `--lines`. Here that's the only change on the screen, and the full disk is among the lines cut. A list of a cluster's members is enough to cause it.

**6. The list of unsent lines gives `\{name}` as `{name}`.**

    printf ':hold bb\nset \\{name}\nset {name}\n' | t aa bb

- Right: the two can be told apart, since bb is owed `set {name}` and then `set bb`.
- Seen: both are listed as `"set {name}"`. Whoever finishes the change from that list puts the name where the placeholder was meant.

**7. Consoles that ended in the same way are in two groups.**

    printf ':hold bb\nquit\n:catchup\n:status\n' | t aa bb cc

- Right: `:status` has one group. All three had the same line, printed nothing, and exited with 0.
- Seen: `#1 (2) dead, exit code 0: aa cc` and `#2 (1) dead, exit code 0: bb`, with nothing under either.

### Gaps for the owner to decide

README.md or NOTES.md allows each of these, or doesn't rule it out, and each could hurt.

1. **Should a console under `:only` go on after missing a private line?** With `printf ':only aa bb\nslow\nnap\nsave\n:catchup\n' | t --strict --timeout 1s aa bb cc`, bb is briefly silent, so it gets `slow` and `save`, but not `nap`. It's put back in step, nothing is listed as unsent, and the exit code is 0. NOTES.md says that private lines are never owed, but README.md says that 0 means "every console had every line that wasn't skipped".
2. **Should a shared line wait if a console has given a new warning at the same prompt?** With `(echo ask; sleep 3; echo y) | t --strict aa bb cc`, the `y` is typed for `Delete the logs.` By then cc has said `Delete the DATABASE.` and asked `Sure?` again. It gets the `y`, and the warning is shown only afterwards. Catching up stops at such a reply.
3. **Should a script go on after a line has crashed most consoles?** With `printf 'upgrade\nsave\n' | t --strict aa bb cc`, aa and bb die. cc, which refused the upgrade, stays in step and gets `save`. The exit code is 1.
4. **Should a password be hidden if the console repeats it?** `printf 'login\nhunter2\n' | t aa bb` prints `(hidden)`, and then `bad password: hunter2`. A relay that echoes twice shows it too, as `cat | script -qc 'python3 -q' /dev/null` does at `input("Password: ")`. README.md says only that it "isn't shown".
5. **Should catching up advise `:wait` for a console that's only slow?** `printf ':hold bb\nslow\nsave\n:catchup\n' | t --timeout 1s aa bb` says `Use :only to get it there, or :skip`. bb needs only half a second more, and `:skip` would give up its `save`.
6. **Should the time under Ctrl-Z count toward `--timeout`?** After a longer stop during a wait, `fg` reports as silent the consoles that had answered long before. `:status` mends it.
