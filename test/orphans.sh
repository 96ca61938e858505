#!/bin/sh
# Kills the processes by which the built program, $PROGRAM, keeps track of its commands. Such a
# tracker is the parent of a command's shell.
set -eu
. "$(dirname "$0")/helpers.sh"

yes acme,1 | head -1000000 > big.csv
check 1 '' 'summarizer 1 was killed by signal 9' \
  big.csv --csv -r 'sleep 10 & echo $! > pid; kill -9 $PPID; wait'
has_ended pid || fail "sleep outlived the run"
