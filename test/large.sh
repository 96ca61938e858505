#!/bin/sh
# Runs the built program, $PROGRAM, on a long input and with the most children that it allows.
set -eu
. "$(dirname "$0")/helpers.sh"

# 10 million records, over 300 MB, half of them for one customer.
awk 'BEGIN {
  for (i = 0; i < 100000; i++) print (i % 2 ? "big" : "c" i % 1000) ",1,some words that pad it out"
}' > block

# The children are slow to start reading, so the program has to wait instead of hoarding.
mkfifo input
"$PROGRAM" input -q -d, -j4 -r "sleep 2; $total" -c "$total" > out &
run=$!
exec 3> input
for _ in $(seq 100); do cat block; done >&3
peak_kb=$(awk '/^VmHWM/ { print $2 }' "/proc/$run/status")
exec 3>&-
wait "$run"
[ "$peak_kb" -lt 100000 ] || fail "it took $peak_kb KB"
grep -qx big,5000000 out
test "$(grep -cx 'c[0-9]*,10000' out)" = 500
test "$(wc -l < out)" = 501

# Each child takes about seven descriptors.
if [ "$(ulimit -Hn)" = unlimited ] || [ "$(ulimit -Hn)" -ge 10000 ]; then
  seq 100000 > numbers
  "$PROGRAM" numbers -q -j1024 -r cat | cmp numbers -
  sed '1i name' numbers > table
  "$PROGRAM" table -q -j1024 --header -k name,2 -r cat | cmp table -
fi
