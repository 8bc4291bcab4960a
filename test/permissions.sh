#!/bin/sh
# Checks on a real disk that init settles the permissions and the group of every file in a store.
set -eu

under() { (umask "$1" && shift && "$PROGRAM" "$@"); }

# Fails unless the total, the labels, the ranges and one writer's file all have this mode and group.
expect_files() {
  found=$(find "$1" -type f -printf '%m %G\n' | uniq -c | xargs)
  [ "$found" = "4 $2 $3" ] || { echo "expected 4 files with $2 $3 in $1, but got: $found"; exit 1; }
}

for pair in 002:664 007:660 027:640 077:600; do
  for script_umask in 000 022 077 777; do
    store=store-${pair%:*}-$script_umask
    mkdir "$store"

    # If this user may not choose another group, the store keeps their own.
    chgrp 4242 "$store" 2> /dev/null || true
    chmod g+s "$store"
    under "${pair%:*}" init "$store"

    echo 'count signup pix 2' | under $script_umask record "$store"
    under $script_umask fold "$store"
    echo 'count signup card' | under $script_umask record "$store"
    under $script_umask limit "$store" 5
    expect_files "$store" "${pair#*:}" "$(stat -c %g "$store")"
    "$PROGRAM" report "$store" | grep -Eq '^signup +\(all\) +3 +0$'
  done
done
