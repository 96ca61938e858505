#!/bin/sh
# Changes a file while the built program, $PROGRAM, has yet to read all of it.
set -eu
. "$(dirname "$0")/helpers.sh"

# The summarizer makes the change before it reads, so most of the file is still to come.
yes acme,1 | head -1000000 > big.csv
check 2 '' '"big.csv": it has changed' \
  big.csv --csv -r "sleep 0.4; yes acme,2 | head -1000000 > big.csv; $total"

# A file on standard input may have been read from already, be open for writing too, or come last.
changed='"standard input": it has changed'
cutting="truncate -s 700000 big.csv; $total"
yes acme,1 | head -1000000 > big.csv
{ read -r _; check 0 'acme,999999\n' '1 key' --csv -r "$total"; } < big.csv
{ read -r _; check 2 '' "$changed" --csv -r "$cutting"; } < big.csv
yes acme,1 | head -1000000 > big.csv
check 2 '' "$changed" --csv -r "$cutting" <> big.csv
yes acme,1 | head -1000000 > big.csv
echo acme,5 > late.csv
check 2 '' "$changed" big.csv - --csv -r ": > late.csv; $total" < late.csv

# Each changes its size, its time or both. Some leave what would be an error of another kind.
grow() { echo 'echo acme,1 >> data.csv'; }
grow_in_no_time() { echo 'echo acme,1 >> data.csv; touch -r original data.csv'; }
shrink() { echo 'truncate -s 1400000 data.csv'; }
empty() { echo ': > data.csv'; }
overwrite() { echo 'yes acme,2 | head -300000 1<> data.csv'; }
other_keys() { echo 'seq 1000000 1<> data.csv'; }
open_quote() { echo 'echo \" >> data.csv'; }
new_time() { echo 'touch data.csv'; }
older_time() { echo 'touch -d 1999-01-01 data.csv'; }
changes='grow grow_in_no_time shrink empty overwrite other_keys open_quote new_time older_time'

# Runs a command line in the pipe's turn. The program opens it only then, and doesn't go on until
# its writer has ended.
at_the_pipe() { timeout 60 sh -c "exec 3> pipe; $1" & }

# Takes a way of giving data.csv to the program, a moment, a command line that changes the file
# then, and what the program has to say about the file. With no message, it has to total it all.
# It runs in a subshell and a new folder, so nothing lasts from one try to the next.
try() (
  way=$1 moment=$2 change=$3 message=${4-}
  cd "$(mktemp -d -p .)"
  cp -p ../original .
  cp -p original data.csv
  mkfifo pipe

  records=300000
  case $way in
    by_name) operand=data.csv ;;
    by_link) operand=link; ln -s data.csv link ;;
    by_descriptor) operand=/dev/fd/4; exec 4< data.csv ;;
    by_device) operand=/dev/stdin; exec < data.csv ;;
    redirected) operand=-; exec < data.csv ;;
    also_for_writing) operand=-; exec <> data.csv ;;
    after_a_line) operand=- records=299999; exec < data.csv; read -r _ ;;
  esac

  case $moment in
    before_its_turn) at_the_pipe "$change"; set -- pipe "$operand" -r "$total" ;;
    while_read) set -- "$operand" -r "$change; $total" ;;
    once_read) at_the_pipe "$change"; set -- "$operand" pipe -r "$total" ;;
  esac

  if [ "$operand" = - ]; then name='standard input'; else name=$operand; fi
  if [ -n "$message" ]; then
    set -- 2 '' "\"$name\": $message" "$@"
  else
    set -- 0 "acme,$records\n" '' "$@"
  fi

  (check "$@" -q --csv -j1) || fail "$way, $moment: $change"
  wait
  rm -r "$PWD"
)

yes acme,1 | head -300000 > original
touch -d 2020-01-01 original
for way in by_name by_link by_descriptor by_device redirected also_for_writing after_a_line; do
  for how in $changes; do
    try "$way" before_its_turn "$($how)" 'it has changed'
    try "$way" while_read "$($how)" 'it has changed'
    try "$way" once_read "$($how)"
  done

  # None of these changes the size or the time of the file that's being read.
  for harmless in true 'chmod 400 data.csv' 'rm data.csv' 'mv data.csv old.csv' \
    'echo acme,2 > new.csv; mv new.csv data.csv'
  do
    try "$way" while_read "$harmless"
  done
done

# A named file isn't open before its turn, so it can also be replaced or removed.
try by_name before_its_turn 'yes acme,2 | head -400000 > new.csv; mv new.csv data.csv' \
  'it has changed'
try by_name before_its_turn 'echo acme,1 > data.csv' 'it has changed'
try by_name before_its_turn 'rm data.csv' 'no such file'

# A file in /proc may have a new time whenever it's looked up, and a pipe has one after each write.
mkfifo pipe
timeout 60 sh -c 'exec > pipe; echo a; sleep 0.1; echo b' &
"$PROGRAM" pipe /proc/net/dev - /dev/null -q -r uniq < /proc/version > out
wait
test "$(wc -l < out)" = "$(($(wc -l < /proc/net/dev) + 3))"
