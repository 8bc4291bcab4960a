#!/bin/sh
# Checks that a script outlives a writer that can't record, even after filling its pipe.
set -eu

# Fails unless a writer for this store fails with this message, and its script runs to its end.
expect_script_survives() {
  rm -f survived
  { yes 'count signup pix' | head -n 100000 && touch survived; } | "$PROGRAM" record "$1" 2> error \
    && exit 1
  [ -e survived ]
  grep -q "$2" error
}

expect_script_survives typo 'no such file'

# As when the variable that should name the store is empty.
expect_script_survives '' 'the path is empty'
