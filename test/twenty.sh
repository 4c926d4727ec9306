#!/bin/sh
# Runs scripts through the built program, with twenty real consoles.
set -eu

example=$(dirname "$0")/../examples/console.sh
names=$(seq -f 'app%02g' 20)
shell='PS1="{name}> " sh -i'

# Runs the program on standard input, saves what it prints in `out`, and checks its exit code.
expect_exit() {
  expected=$1
  shift
  code=0
  "$PROGRAM" "$@" > out || code=$?
  [ "$code" = "$expected" ] || { echo "exit code $code, not $expected:"; tail -n 40 out; exit 1; }
}

expect_count() {
  count=$(grep -c -- "$2" out) || true
  [ "$count" = "$1" ] || { echo "$count lines match '$2', not $1:"; tail -n 40 out; exit 1; }
}

# A session like README.md's on all twenty, and a last look.
cp "$example" console.sh
printf '%s\n' show 'level debug' save ':only app07' y :catchup show |
  expect_exit 0 --timeout 60s -c 'sh console.sh {name}' $names
expect_count 1 '^#2 (1) set aside, at "This needs a restart. Go on? \[y/n\]": app07$'
expect_count 1 '| error: the disk is full$'
expect_count 1 '^\[catch up app07\] {name}> save$'
expect_count 1 '| level    debug$'
expect_count 2 '+ version  2.3.9$'

# Long replies that differ in one line, and the longest line that a terminal takes.
longest="echo $(printf '%04082d' 0) | wc -c"
printf '%s\n' 'seq 50000 | sed "s/$/ {name}/"; [ {name} = app11 ] && echo odd' "$longest" |
  expect_exit 0 --timeout 120s -c "$shell" $names
expect_count 50000 '^  | [0-9]* {name}$'
expect_count 1 '^  + odd$'
expect_count 1 '^  | 4083$'

# Ten consoles catch up through long replies, and the one that differs in one line is stopped.
printf '%s\n' ":hold $(seq -s ' ' -f 'app%02g' 11 20)" \
  'seq 50000 | sed "s/$/ {name}/"; [ {name} = app11 ] && echo odd' 'echo next' :catchup |
  expect_exit 1 --timeout 120s -c "$shell" $names
expect_count 1 '^\[catch up app12 .* app20\] {name}> echo next$'
expect_count 1 '^  + odd$'
expect_count 1 '^app11 is still set aside: its reply differs from those that "echo next" was'
expect_count 1 '^Never sent to app11:$'

# Long replies whose times all differ make one group within ten seconds, once those are ignored.
cat > rows.sh <<'END'
awk -v seed="${1#app}" 'BEGIN {
  for (row = 1; row <= 50000; row++) print "row", row, "took", row * seed % 9973, "ms"
}'
END
started=$(date +%s)
echo 'sh rows.sh {name}' | expect_exit 0 --timeout 120s --ignore 'took {n} ms' -c "$shell" $names
[ $(($(date +%s) - started)) -lt 10 ] || { echo "ignoring the times took too long"; exit 1; }
expect_count 2 '^#'
expect_count 2 '^#1 (20) '
expect_count 50000 '^  | row [0-9]* took {n} ms$'

# Ten consoles catch up through such replies, by a rule that's added after the line was missed.
printf '%s\n' ":hold $(seq -s ' ' -f 'app%02g' 11 20)" ':ignore took {n}' 'sh rows.sh {name}' \
  'echo next' :ignore ':ignore {n} ms' :catchup |
  expect_exit 0 --timeout 120s -c "$shell" $names
expect_count 1 '^\[catch up app11 .* app20\] {name}> echo next$'

# Replies that differ only in a start that was too long to keep are said not to have been compared.
echo 'echo {name}{name}; yes $(printf %0999d 0) | head -n 9000' |
  expect_exit 0 --timeout 120s -c "$shell" a b
expect_count 1 'too long to keep'

# One console prints without end, one is killed, and one never starts. The rest go on.
# The first always has news, so there's a last report.
printf '%s\n' '[ {name} = app01 ] && kill -9 $$' 'echo still here' |
  expect_exit 1 --timeout 5s -c "$shell" $names flood=yes missing=./nothing
expect_count 2 '^#1 (19) at "{name}>": app02 .* app20$'
expect_count 1 '^  | still here$'
expect_count 4 'silent.*: flood$'
expect_count 4 'dead, exit code 127.*: missing$'
expect_count 3 'dead, .*: app01$'
[ "$(wc -l < out)" -lt 125 ]

# With --lines, 200,000 rows from each console make one short report within ten seconds.
started=$(date +%s)
echo 'seq 200000 | sed "s/^/row /" | cat' | expect_exit 0 --lines 5 -c "$shell" $names
[ $(($(date +%s) - started)) -lt 10 ] || { echo "the listing took too long"; exit 1; }
expect_count 2 '^#'
expect_count 2 '^#1 (20) '
expect_count 5 '^  | '
expect_count 5 '^  | row [1-5]$'
expect_count 1 '^  (199995 more lines: see :show)$'
