#!/bin/sh
# Tries the built program, $PROGRAM, with real commands that misbehave.
set -eu
. "$(dirname "$0")/helpers.sh"

# Expects exit code 1, this message and no results.
refused() {
  message=$1
  shift
  code=0
  timeout 60 "$PROGRAM" "$@" > out 2> err || code=$?
  [ "$code" = 1 ] && [ ! -s out ] && grep -qF -- "$message" err || fail "$*: $code: $(cat err)"
}

printf 'a\na\nb\n' > small
seq 300000 > large

refused 'summarizer 1 failed with exit code 127' small -j1 -r no-such-command
refused 'summarizer 1 was killed by signal 9' large -j1 -r 'kill -9 $$'

# Its results look complete, but it left input in the pipe.
refused 'before it had read all of its input' small -j1 -r 'sleep 0.2; echo a; echo b'
refused 'before it had read all of its input' large -j1 -r 'head -n 1'

# One that prints forever is stopped, and doesn't fill the memory.
refused 'a second result for the key "a"' small -j1 -r 'yes a'

refused 'left processes running' small -j1 -r 'uniq; sleep 100 & echo $! > straggler'
has_ended straggler || fail "a straggler outlived the run"

# When one child fails, the others are stopped, and don't see their input end.
refused 'summarizer 2 failed with exit code 7' large -j2 -r '
  if [ $SAMEKEY_CHILD = 1 ]; then echo $$ > sibling; cat > /dev/null; touch saw_end; fi
  until [ -s sibling ]; do sleep 0.1; done
  exit 7'
has_ended sibling && [ ! -e saw_end ] || fail "a sibling carried on"
