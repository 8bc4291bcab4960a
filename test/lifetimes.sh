#!/bin/sh
# Checks with real processes, pipes and locks that a writer is alive just as long as its script.
set -eu

signups() { "$PROGRAM" report store | awk '$1 == "signup" && $2 == "(all)" { print $3, $4 }'; }

# Waits until the report has this count and this many under way.
expect_soon() {
  for _ in $(seq 600); do
    [ "$(signups)" = "$1" ] && return
    sleep 0.05
  done
  echo "expected '$1', but got '$(signups)'"
  exit 1
}

"$PROGRAM" init store
mkfifo pipe
script='' writer=''
trap 'kill -KILL $script $writer 2> /dev/null || true' EXIT

start() {
  "$PROGRAM" record store < pipe &
  writer=$!
  { printf 'count signup pix\nbegin signup pix\n'; exec sleep 100; } > pipe &
  script=$!
}

# A suspended writer is still alive, and holds up neither a fold nor a report.
start
expect_soon '1 1'
kill -STOP "$writer"
"$PROGRAM" fold store
[ "$(signups)" = '1 1' ]
kill -CONT "$writer"

# When the script is killed, its writer finishes.
kill -KILL "$script"
wait "$writer"
[ "$(signups)" = '1 0' ]

# When the writer is killed, what it wrote stays.
start
expect_soon '2 1'
kill -KILL "$writer" "$script"
wait
script='' writer=''
[ "$(signups)" = '2 0' ]

"$PROGRAM" fold store
[ "$(signups)" = '2 0' ]
[ -z "$(ls -A store/writers)" ]

# A running writer follows a new limit, even after several, whose files might reuse an inode.
"$PROGRAM" limit store 1
"$PROGRAM" record store < pipe &
writer=$!
exec 3> pipe
printf 'count signup ted\nbegin signup ted\n' >&3
expect_soon '3 1'
for limit in 5 1 4 2; do "$PROGRAM" limit store $limit; done
printf 'count signup ted 4\nend signup ted\n' >&3
expect_soon '7 0'
"$PROGRAM" report store | grep -Eq '^signup +ted +4 +0$'
exec 3>&-
wait "$writer"
writer=''

# It follows a copy of the same size that's written over the labels, even with the time put back,
# and stops recording once they're damaged.
cp store/labels lower
"$PROGRAM" limit store 3
cp store/labels higher
cp lower store/labels
touch -r store/labels higher
"$PROGRAM" record store < pipe 2> error &
writer=$!
exec 3> pipe
echo 'count signup card' >&3
expect_soon '8 0'
sleep 0.05  # Longer than a tick of the disk's clock.
cp -p higher store/labels
printf 'count signup card 2\ncount signup boleto\n' >&3
expect_soon '11 0'
"$PROGRAM" report store | grep -Eq '^signup +card +2 +0$'
echo 'count signup boleto' >&3
expect_soon '12 0'
echo junk >> store/labels
echo 'count signup boleto' >&3
exec 3>&-
status=0
wait "$writer" || status=$?
writer=''
[ $status = 3 ]
grep -q 'store/labels.*damaged' error
[ "$(signups)" = '12 0' ]

# A script outlives a writer that can't record, even if it writes more than a pipe holds.
{ yes 'count signup pix' | head -n 100000 && touch survived; } | "$PROGRAM" record typo 2> error \
  && exit 1
[ -e survived ]
grep -q 'no such file' error

# It does so too if the variable that should name the store is empty.
rm survived
{ yes 'count signup pix' | head -n 100000 && touch survived; } | "$PROGRAM" record '' 2> error \
  && exit 1
[ -e survived ]
grep -q 'the path is empty' error
