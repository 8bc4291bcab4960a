#!/bin/sh
# Checks on a real disk that no command accepts a link or a file in place of the writers' folder.
set -eu

"$PROGRAM" init store
echo 'count signup pix 5' | "$PROGRAM" record store
mv store/writers aside

listing() { find store aside -printf '%p %y %i %s %T@ %l\n' | sort; }

# Fails unless every command exits with 3, gives this reason and changes nothing.
expect_refusals() {
  before=$(listing)
  for command in 'init store' 'record store' 'report store' 'fold store' 'limit store 9'; do
    code=0
    said=$(echo 'count signup card' | "$PROGRAM" $command 2>&1) || code=$?
    [ "$code $said" = "3 counters: \"store/writers\": $1" ] || { echo "$command: $code $said"; exit 1; }
  done
  [ "$(listing)" = "$before" ] || { echo "the store has changed"; exit 1; }
}

for target in ../aside nowhere; do
  ln -s $target store/writers
  expect_refusals "it's a symbolic link, which isn't followed"
  rm store/writers
done

touch store/writers
expect_refusals "it isn't a folder"
rm store/writers

mv aside store/writers
ln -s store link
"$PROGRAM" init link
"$PROGRAM" report link | grep -Eq '^signup +\(all\) +5 +0$'
