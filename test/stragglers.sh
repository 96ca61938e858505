#!/bin/sh
# Tries the built program, $PROGRAM, with commands whose shell ends before a process of theirs.
set -eu
. "$(dirname "$0")/helpers.sh"

# Takes what the worker does at SIGTERM, what starts it, how the shell ends, and the message to
# expect. The command prints a good result first. It works in a new folder.
abandoned() {
  name="$1, $2, $3"
  cd "$(mktemp -d -p .)"
  echo "trap '$1' TERM; echo \$\$ > pid; for _ in \$(seq 1000); do sleep 0.1; done" > worker
  echo a | check 1 '' "$4" -r "cat; $2 sh worker & until [ -s pid ]; do sleep 0.1; done; $3" ||
    fail "$name"
  has_ended pid || fail "$name: the worker outlived the run"
  [ -e cleaned ] || fail "$name: the worker wasn't stopped gently"
}

# A worker gets time to clean up, whether or not it then exits, and even if it has left the group.
for at_term in 'sleep 0.2; touch cleaned; exit 0' 'sleep 0.2; touch cleaned'; do
  for start in env setsid; do
    side_by_side abandoned "$at_term" "$start" 'exit 0' 'left processes running'
    side_by_side abandoned "$at_term" "$start" 'exit 3' 'failed with exit code 3'
    side_by_side abandoned "$at_term" "$start" 'kill -9 $$' 'was killed by signal 9'
  done
done

wait_for_cases
