#!/bin/sh
# Tries the built program, $PROGRAM, with real commands that misbehave, and with signals.
set -eu

fail() { echo "$*"; exit 1; }

# Expects exit code 1, this message and no results.
refused() {
  message=$1
  shift
  code=0
  timeout 60 "$PROGRAM" "$@" > out 2> err || code=$?
  [ "$code" = 1 ] && [ ! -s out ] && grep -qF -- "$message" err || fail "$*: $code: $(cat err)"
}

# Waits up to 30 seconds for a command to succeed.
eventually() {
  for _ in $(seq 300); do
    if "$@"; then return; fi
    sleep 0.1
  done
  fail "it never happened: $*"
}

# Whether the process whose id is in this file has ended. It needn't have been reaped.
has_ended() { ! grep -qs '^State:.[^Z]' "/proc/$(cat "$1")/status"; }

printf 'a\na\nb\n' > small
seq 300000 > large

refused 'summarizer 1 failed with exit code 127' small -j1 -r no-such-command
refused 'summarizer 1 was killed by signal 9' large -j1 -r 'kill -9 $$'

# Its results look complete, but it left input in the pipe.
refused 'before it had read all of its input' small -j1 -r 'sleep 0.2; echo a; echo b'
refused 'before it had read all of its input' large -j1 -r 'head -n 1'

# One that prints forever is stopped, and doesn't fill the memory.
refused 'a second result for the key "a"' small -j1 -r 'yes a'

refused 'left processes running' small -j1 -r 'uniq; sleep 100 & echo $! > straggler'
has_ended straggler || fail "a straggler outlived the run"

# When one child fails, the others are stopped, and don't see their input end.
refused 'summarizer 2 failed with exit code 7' large -j2 -r '
  if [ $SAMEKEY_CHILD = 1 ]; then echo $$ > sibling; cat > /dev/null; touch saw_end; fi
  until [ -s sibling ]; do sleep 0.1; done
  exit 7'
has_ended sibling && [ ! -e saw_end ] || fail "a sibling carried on"

# Sends a signal to a run that's waiting for more input, and expects an exit code.
signaled() {
  rm -rf work
  mkdir work work/results
  mkfifo work/input
  "$PROGRAM" work/input -j1 -o work/results/out -r "$3"'
    sleep 100 & echo $! > work/pid; wait' 2> err &
  run=$!
  exec 3> work/input
  echo a >&3
  eventually test -s work/pid
  kill "-$1" "$run"
  code=0
  wait "$run" || code=$?
  exec 3>&-
  [ "$code" = "$2" ] && [ ! -s err ] || fail "$1 gave $code: $(cat err)"
}

signaled TERM 143 'trap "touch work/cleaned; exit" TERM'
has_ended work/pid && [ -e work/cleaned ] || fail "the child wasn't stopped gently"
[ -z "$(ls -A work/results)" ] || fail "a file was left behind"

signaled TERM 143 'trap "" TERM'
has_ended work/pid || fail "a child that ignores SIGTERM outlived the run"

signaled KILL 137 ''
eventually has_ended work/pid
[ ! -e work/results/out ] || fail "a killed run left results"
