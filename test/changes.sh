#!/bin/sh
# Changes a file while the built program, $PROGRAM, has yet to read all of it.
set -eu
. "$(dirname "$0")/helpers.sh"

# The summarizer makes the change before it reads, so most of the file is still to come.
yes acme,1 | head -1000000 > big.csv
check 2 '' '"big.csv": it has changed' \
  big.csv --csv -r "sleep 0.4; yes acme,2 | head -1000000 > big.csv; $total"

# A file on standard input may have been read from already, be open for writing too, or come last.
changed='"standard input": it has changed'
cutting="truncate -s 700000 big.csv; $total"
yes acme,1 | head -1000000 > big.csv
{ read -r _; check 0 'acme,999999\n' '1 key' --csv -r "$total"; } < big.csv
{ read -r _; check 2 '' "$changed" --csv -r "$cutting"; } < big.csv
yes acme,1 | head -1000000 > big.csv
check 2 '' "$changed" --csv -r "$cutting" <> big.csv
yes acme,1 | head -1000000 > big.csv
echo acme,5 > late.csv
check 2 '' "$changed" big.csv - --csv -r ": > late.csv; $total" < late.csv

# Each way of giving the file data.csv to the program, and what a message calls it then.
by_name() { name=data.csv; run data.csv; }
by_link() { name=link; ln -s data.csv link; run link; }
by_descriptor() { name=/dev/fd/4; run /dev/fd/4 4< data.csv; }
by_device() { name=/dev/stdin; run /dev/stdin < data.csv; }
redirected() { name='standard input'; run - < data.csv; }
also_for_writing() { name='standard input'; run - <> data.csv; }
after_a_line() { name='standard input'; { read -r _; whole=acme,299999; run -; } < data.csv; }
ways='by_name by_link by_descriptor by_device redirected also_for_writing after_a_line'

# Each changes its size, its time or both. Some leave what would be an error of another kind.
grow() { echo 'echo acme,1 >> data.csv'; }
grow_in_no_time() { echo 'echo acme,1 >> data.csv; touch -r original data.csv'; }
shrink() { echo 'truncate -s 1400000 data.csv'; }
empty() { echo ': > data.csv'; }
overwrite() { echo 'yes acme,2 | head -300000 1<> data.csv'; }
other_keys() { echo 'seq 1000000 1<> data.csv'; }
open_quote() { echo 'echo \" >> data.csv'; }
new_time() { echo 'touch data.csv'; }
older_time() { echo 'touch -d 1999-01-01 data.csv'; }
changes='grow grow_in_no_time shrink empty overwrite other_keys open_quote new_time older_time'

# Takes a way, a moment and a command line that changes the file. It works in a new folder, and
# leaves the exit code in $code.
try() {
  case_name=$* moment=$2 change=$3 whole=acme,300000
  cd "$(mktemp -d -p "$top")"
  cp -p ../original .
  cp -p original data.csv
  mkfifo pipe
  "$1"
  wait
}

# The program opens the pipe only in its turn, and doesn't go on until its writer has ended.
run() {
  summarizer=$total
  case $moment in
    before_its_turn) set -- pipe "$@" ;;
    while_read) summarizer="$change; $total" ;;
    once_read) set -- "$@" pipe ;;
  esac
  [ "$moment" = while_read ] || timeout 60 sh -c "exec 3> pipe; $change" &
  code=0
  timeout 60 "$PROGRAM" "$@" -q --csv -j1 -r "$summarizer" > out 2> err || code=$?
}

is_refused() {
  [ "$code" = 2 ] && [ ! -s out ] && grep -qF "\"$name\": it has changed" err ||
    fail "$case_name: it gave $code: $(head -3 out err)"
  rm -r "$PWD"
}

is_whole() {
  [ "$code" = 0 ] && [ "$(cat out)" = "$whole" ] ||
    fail "$case_name: it gave $code: $(head -3 out err)"
  rm -r "$PWD"
}

top=$PWD
yes acme,1 | head -300000 > original
touch -d 2020-01-01 original
for way in $ways; do
  for how in $changes; do
    try "$way" before_its_turn "$($how)"; is_refused
    try "$way" while_read "$($how)"; is_refused
    try "$way" once_read "$($how)"; is_whole
  done

  # None of these changes the size or the time of the file that's being read.
  for harmless in true 'chmod 400 data.csv' 'rm data.csv' 'mv data.csv old.csv' \
    'echo acme,2 > new.csv; mv new.csv data.csv'
  do
    try "$way" while_read "$harmless"; is_whole
  done
done

try by_name before_its_turn 'yes acme,2 | head -400000 > new.csv; mv new.csv data.csv'; is_refused

# A file in /proc may have a new time whenever it's looked up, and a pipe has one after each write.
cd "$top"
mkfifo pipe
timeout 60 sh -c 'exec > pipe; echo a; sleep 0.1; echo b' &
"$PROGRAM" pipe /proc/net/dev - /dev/null -q -r uniq < /proc/version > out
wait
test "$(wc -l < out)" = "$(($(wc -l < /proc/net/dev) + 3))"
