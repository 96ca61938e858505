# What the scripts share. With no #! line, it isn't run as a test.

# Totals the second field of each record by the first.
total='awk -F, -v OFS=, "{ sum[\$1] += \$2 } END { for (key in sum) print key, sum[key] }"'

# Takes a delimiter, and writes trail.awk. That prints each key's values in the order that it got
# them, and which child it is.
write_trail() {
  cat > trail.awk <<END
BEGIN { FS = OFS = "$1" }
{ seen[\$1] = seen[\$1] \$2 }
END { for (key in seen) print key, seen[key], "child" ENVIRON["SAMEKEY_CHILD"] }
END
}

fail() { echo "$*"; exit 1; }

# Takes the exit code, the output as a format for printf, a part of standard error, and a command
# that has to give those. What it printed is left in the files out and err.
check_command() {
  want_code=$1 want_output=$2 want_error=$3
  shift 3
  code=0
  "$@" > out 2> err || code=$?
  [ "$code" = "$want_code" ] || fail "$*: it gave $code: $(tail -c 1000 err)"
  printf "$want_output" | cmp - out || fail "$*: it printed $(head -c 1000 out)"
  [ -z "$want_error" ] || grep -qF -- "$want_error" err || fail "$*: it said $(tail -c 1000 err)"
}

# The same, but it takes the program's arguments in place of a command, and ends a run that jams.
check() {
  want_code=$1 want_output=$2 want_error=$3
  shift 3
  check_command "$want_code" "$want_output" "$want_error" timeout 60 "$PROGRAM" "$@"
}

# Waits up to 30 seconds for a command to succeed.
eventually() {
  for _ in $(seq 300); do
    if "$@"; then return; fi
    sleep 0.1
  done
  fail "it never happened: $*"
}

# Whether the process whose id is in this file has ended. It needn't have been reaped.
has_ended() { [ -s "$1" ] && ! grep -qs '^State:.[^Z]' "/proc/$(cat "$1")/status"; }

# Starts a case in the background. `wait_for_cases` fails if any of them does.
cases=
side_by_side() { "$@" & cases="$cases $!"; }

wait_for_cases() {
  outcome=0
  for case in $cases; do wait "$case" || outcome=1; done
  return "$outcome"
}
