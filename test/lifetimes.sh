#!/bin/sh
# Checks with real processes, pipes and locks that a writer is alive just as long as its script.
set -eu
. "$(dirname "$0")/helpers.sh"

# Makes a new store, and a script that has counted 1 in it and has 1 under way.
start_afresh() {
  rm -rf store
  "$PROGRAM" init store
  "$PROGRAM" record store < pipe &
  writer=$!
  { printf 'count signup pix\nbegin signup pix\n'; exec sleep 100; } > pipe &
  script=$!
  expect_soon '1 1'
}

# Fails unless the writer counts as dead, both before a fold and after it.
expect_dead() {
  script='' writer=''
  [ "$(signups)" = '1 0' ]
  "$PROGRAM" fold store
  [ "$(signups)" = '1 0' ]
  [ -z "$(ls -A store/writers)" ]
}

# A suspended writer is still alive, and holds up neither a fold nor a report. Once it has resumed,
# it finishes when its script is killed.
start_afresh
kill -STOP "$writer"
"$PROGRAM" fold store
[ "$(signups)" = '1 1' ]
kill -CONT "$writer"
kill -KILL "$script"
wait "$writer"
expect_dead

# When the writer is killed, what it wrote stays.
start_afresh
kill -KILL "$writer" "$script"
wait
expect_dead
