#!/bin/sh
# Tries the built program, $PROGRAM, with real commands that misbehave.
set -eu
. "$(dirname "$0")/helpers.sh"

printf 'a\na\nb\n' > small
seq 300000 > large

check 1 '' 'summarizer 1 failed with exit code 127' small -j1 -r no-such-command
check 1 '' 'summarizer 1 was killed by signal 9' large -j1 -r 'kill -9 $$'

# Its results look complete, but it left input in the pipe.
check 1 '' 'before it had read all of its input' small -j1 -r 'sleep 0.2; echo a; echo b'
check 1 '' 'before it had read all of its input' large -j1 -r 'head -n 1'

# Its output ends inside quotes.
echo acme,1 | check 1 '' 'printed a quote' --csv -j 1 -r "cat; echo '\"'"

# One that prints forever is stopped, and doesn't fill the memory.
check 1 '' 'a second result for the key "a"' small -j1 -r 'yes a'

check 1 '' 'left processes running' small -j1 -r 'uniq; sleep 100 & echo $! > straggler'
has_ended straggler || fail "a straggler outlived the run"

# When one child fails, the others are stopped, and don't see their input end.
check 1 '' 'summarizer 2 failed with exit code 7' large -j2 -r '
  if [ $SAMEKEY_CHILD = 1 ]; then echo $$ > sibling; cat > /dev/null; touch saw_end; fi
  until [ -s sibling ]; do sleep 0.1; done
  exit 7'
has_ended sibling && [ ! -e saw_end ] || fail "a sibling carried on"

# When a child can't be started, those that were are stopped gently. Each limit on descriptors
# runs out at another step of starting one.
for limit in $(seq 60 67); do
  rm -f input first cleaned started.*
  mkfifo input
  {
    echo 0
    eventually test -s first
    seq 99
  } > input &
  (
    ulimit -n "$limit"
    check 1 '' "couldn't be started: too many files are open" input -j100 -r '
      echo $$ > pid.$$ && mv pid.$$ started.$$
      if [ $SAMEKEY_CHILD = 1 ]; then trap "touch cleaned; exit" TERM; echo $$ > first; fi
      sleep 100 & wait'
  )
  wait
  [ -e cleaned ] || fail "with $limit descriptors, the first child wasn't stopped gently"
  for child in started.*; do
    has_ended "$child" || fail "with $limit descriptors, a child outlived the run"
  done
done
