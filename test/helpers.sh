# What the scripts that watch processes share. With no #! line, it isn't run as a test.

fail() { echo "$*"; exit 1; }

# Waits up to 30 seconds for a command to succeed.
eventually() {
  for _ in $(seq 300); do
    if "$@"; then return; fi
    sleep 0.1
  done
  fail "it never happened: $*"
}

# Whether the process whose id is in this file has ended. It needn't have been reaped.
has_ended() { [ -s "$1" ] && ! grep -qs '^State:.[^Z]' "/proc/$(cat "$1")/status"; }

# Starts a case in the background. `wait_for_cases` fails if any of them does.
cases=
side_by_side() { "$@" & cases="$cases $!"; }

wait_for_cases() {
  outcome=0
  for case in $cases; do wait "$case" || outcome=1; done
  return "$outcome"
}
