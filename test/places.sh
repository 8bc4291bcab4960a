#!/bin/sh
# Checks on a real disk that a running writer notices each kind of change to the file `labels`.
set -eu
. "$(dirname "$0")/helpers.sh"

# Makes a new store, whose only place has gone to signup pix, with a count of 1.
make_full_store() {
  rm -rf store
  "$PROGRAM" init store --max-labels 1
  echo 'count signup pix' | "$PROGRAM" record store
}

# Starts a writer that reads what's written to descriptor 3.
start_writer() {
  "$PROGRAM" record store < pipe 2> error &
  writer=$!
  exec 3> pipe
}

# Ends the writer's input, and fails unless it exits with this code.
expect_exit() {
  exec 3>&-
  status=0
  wait "$writer" || status=$?
  writer=''
  [ $status = "$1" ] || { echo "expected exit code $1, but got $status: $(cat error)"; exit 1; }
}

# A writer follows a new limit, even after several, whose files might reuse an inode.
make_full_store
start_writer
printf 'count signup ted\nbegin signup ted\n' >&3
expect_soon '2 1'
for limit in 5 1 4 2; do "$PROGRAM" limit store $limit; done
printf 'count signup ted 4\nend signup ted\n' >&3
expect_soon '6 0'
"$PROGRAM" report store | grep -Eq '^signup +ted +4 +0$'
expect_exit 0

# A writer follows a copy of the same size that's written over the labels, even with the time put
# back.
make_full_store
cp store/labels lower
"$PROGRAM" limit store 2
cp store/labels higher
cp lower store/labels
touch -r store/labels higher
start_writer
echo 'count signup card' >&3
expect_soon '2 0'
sleep 0.05  # Longer than a tick of the disk's clock.
cp -p higher store/labels
printf 'count signup card 2\ncount signup boleto\n' >&3
expect_soon '5 0'
"$PROGRAM" report store | grep -Eq '^signup +card +2 +0$'

# That writer stops recording once they're damaged. Giving card its place replaced the file, so it
# first gets a line that makes it open the new one, or the damage wouldn't be a change in place.
echo 'count signup boleto' >&3
expect_soon '6 0'
echo junk >> store/labels
echo 'count signup boleto' >&3
expect_exit 3
grep -q 'store/labels.*damaged' error
[ "$(signups)" = '6 0' ]
