#!/bin/sh
# Runs a long input and many writers through each command, with few files allowed open.
set -eu
ulimit -n 64

"$PROGRAM" init store

# A million lines, with half a million labels among 20 steps.
awk 'BEGIN {
  for (i = 0; i < 500000; i++) {
    printf "count step%d label%d 3\ntime step%d label%d %dms\n", i % 20, i, i % 20, i, i % 997
  }
}' | "$PROGRAM" record store

# A million operations under way at once, each with a label of its own. It takes a few seconds.
awk 'BEGIN {
  for (i = 0; i < 2000000; i++) print (i < 1000000 ? "begin" : "end"), "import", "user" i % 1000000
}' | timeout -s KILL 40 "$PROGRAM" record store

seq 1000 | xargs -P 4 -I NUMBER sh -c 'echo count step0 writerNUMBER | "$PROGRAM" record store'

# A token of 50 MB is refused as a name, and the longest that's allowed isn't.
{ printf 'count huge '; head -c 50000000 /dev/zero | tr '\0' x; echo; } \
  | "$PROGRAM" record store 2> error && exit 1
[ "$(cat error)" = "counters: line 1: a step or a label can't have more than 200 bytes" ]
longest=$(printf '%0200d' 0)
echo "count $longest $longest" | "$PROGRAM" record store

largest=9223372036854775807
printf 'count huge pix %s\n' $largest $largest $largest | "$PROGRAM" record store

"$PROGRAM" report store > before
grep -Eq '^step0 +\(all\) +76000 +0$' before
grep -Eq '^step0 +\(overflow\) +75700 +0$' before
grep -Eq "^$longest +$longest +1 +0\$" before
grep -Eq '^huge +pix +27670116110564327421 +0$' before
[ "$(awk '$2 == "(all)" && NF > 4 { times += $NF } END { print times }' before)" = 500000 ]

"$PROGRAM" limit store 99 2> error && exit 1
grep -q "can't be below 100" error
"$PROGRAM" limit store $largest
"$PROGRAM" fold store
[ -z "$(ls -A store/writers)" ]
"$PROGRAM" report store | cmp before -
