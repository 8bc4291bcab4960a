#!/bin/sh
# Checks on a real disk that root's commands leave every file of a store with its owner and group.
set -eu

touch probe
if ! chown 4242:4243 probe 2> /dev/null; then
  echo "only root can give a file away" > "$SKIP_FILE"
  exit 0
fi

# Fails unless the files below this folder have just these owners, groups and modes.
expect_files() {
  found=$(find "$1" -type f -printf '%U:%G %m\n' | uniq -c | xargs)
  [ "$found" = "$2" ] || { echo "expected $2 in $1, but got: $found"; exit 1; }
}

(umask 027 && "$PROGRAM" init store)
chown -R 4242:4243 store
echo 'count signup pix 2' | "$PROGRAM" record store
"$PROGRAM" fold store
echo 'count signup card' | "$PROGRAM" record store
"$PROGRAM" limit store 5
"$PROGRAM" init store --max-labels 5
expect_files store '4 4242:4243 640'

# Without CAP_CHOWN, Linux lets a writer give only a group that it's in, and no owner.
record_without_chown() {
  "$PROGRAM" fold store
  echo 'count signup pix' | setpriv --bounding-set -chown --inh-caps -chown "$PROGRAM" record store
}

record_without_chown
expect_files store/writers "1 $(id -u):$(id -g) 640"

chmod g+s store/writers
chgrp "$(id -g)" store/ranges
record_without_chown
expect_files store/writers "1 $(id -u):$(id -g) 640"
"$PROGRAM" report store | grep -Eq '^signup +\(all\) +5 +0$'
