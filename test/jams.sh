#!/bin/sh
# Tries the built program, $PROGRAM, with commands that read and print far more than a pipe holds,
# in each order. A run that jams is ended by `timeout`.
set -eu
. "$(dirname "$0")/helpers.sh"

# Each record takes 128 KB. The keys a, b and c are each the commonest in turn, so all are split.
awk 'BEGIN {
  for (padding = "x"; length(padding) < 100000; ) padding = padding padding
  for (i = 0; i < 52; i++) print (i < 4 ? "a" : i < 16 ? "b" : "c") "," padding
}' > wide
uniq wide > expected
sed p expected > all_subtotals

# Takes a summarizer and a combiner, which have to give the expected results.
runs_through() { check 0 "$(cat expected)\n" '' wide -q -d, -j2 --hot-after 2 -r "$1" -c "$2"; }

# The combiner prints as it reads, after it has read everything, or before it reads anything.
for combiner in 'tee got | uniq' 'cat > got; uniq got' 'cat expected; cat > got'; do
  rm -f got
  runs_through uniq "$combiner"
  cmp all_subtotals got
done

# A summarizer may also print only after it has read everything.
runs_through 'tac | uniq' uniq

# Both commands may print as much to standard error, and all of it is passed on.
runs_through 'head -c 1000000 /dev/zero >&2; uniq' 'head -c 1000000 /dev/zero >&2; uniq'
test "$(wc -c < err)" = 3000000

# A header may be more than a pipe or a batch holds. Each command prints it as it reads, or only
# after it has read everything.
seq 100000 | sed 's/^/column/' | paste -sd, > header
cat header wide > table
cat header expected > headed
for command in uniq 'tac | tac | uniq'; do
  timeout 60 "$PROGRAM" table -q --csv -j2 --hot-after 2 --header -k column1,column100000 \
    --result-key column1,3 -r "$command" -c "tee got | $command" | cmp headed -
  cat header all_subtotals | cmp - got
done

# A summarizer may print before it reads too, though only for a key that it has been dealt.
sed -i '/^a/!d' wide expected
runs_through 'cat expected; cat > /dev/null' uniq
