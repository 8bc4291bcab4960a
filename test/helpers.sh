# For the scripts that feed a real writer through the named pipe `pipe`, and watch the folder
# `store`. They keep the ids of what they start in $script and $writer, so that none outlives them.
mkfifo pipe
script='' writer=''
trap 'kill -KILL $script $writer 2> /dev/null || true' EXIT

# Prints the count and the operations under way of the step "signup".
signups() { "$PROGRAM" report store | awk '$1 == "signup" && $2 == "(all)" { print $3, $4 }'; }

# Waits until the report has this count and this many under way.
expect_soon() {
  for _ in $(seq 600); do
    [ "$(signups)" = "$1" ] && return
    sleep 0.05
  done
  echo "expected '$1', but got '$(signups)'"
  exit 1
}
