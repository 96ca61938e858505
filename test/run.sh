#!/bin/sh
# Runs the built program, $PROGRAM, with real commands, and compares it with one copy of each.
set -eu
. "$(dirname "$0")/helpers.sh"

awk 'BEGIN { for (i = 0; i < 200000; i++) print "c" (i * i) % 997 "," i % 100 }' > sales
sh -c "$total" < sales | sort > expected

"$PROGRAM" sales -d, -j4 -r "$total" > out
sort out | diff expected -

# The input can be a pipe.
cat sales | "$PROGRAM" -d, -j3 -r "$total" > piped
cmp out piped

# Between them, the children get each record once, and each key's records are with one of them, in
# their original order.
"$PROGRAM" sales -d, -j4 -r 'tee got.$SAMEKEY_CHILD | '"$total" > out
sort -s -t, -k1,1 sales > by_key
sort -s -t, -k1,1 got.* | cmp by_key -
test -z "$(for got in got.*; do cut -d, -f1 "$got" | sort -u; done | sort | uniq -d)"

# Children that print as they read, far more than a pipe holds, don't jam.
seq 500000 > numbers
timeout 60 "$PROGRAM" numbers -j3 -r cat > out
cmp numbers out

# With a combiner, a customer who has half of the records is spread over every child.
awk -F, -v OFS=, 'NR % 2 { $1 = "big" } { print }' sales > skewed
sh -c "$total" < skewed | sort > expected
"$PROGRAM" skewed -d, -j4 -r 'tee got.$SAMEKEY_CHILD | '"$total" -c "tee subtotals | $total" \
  > out 2> report
sort out | diff expected -
sort skewed > all
sort got.* | cmp all -
test "$(cut -d, -f1 subtotals | paste -sd " ")" = "big big big big"
test "$(grep -c ' 25.0% ' report)" = 4
grep -qF 'split key "big": 100,000 records (50.0%) over 4 children' report

# Without one, a hot key stays on its child, in order, and the report names it.
write_trail '\t'
printf 'acme\ta\nacme\tb\nbo\tc\nacme\td\nacme\te\nacme\tf\n' |
  check 0 'acme\tabdef\tchild1\nbo\tc\tchild2\n' 'hot key "acme": 5 records' \
    -j 2 --hot-after 2 -r 'awk -f trail.awk'

# A carriage return inside quotes makes another key. No key is split, so the combiner isn't run.
printf '"ann\r",1\r\nann,2\r\n' | check 0 '"ann\r",child1\nann,child2\n' '2 records, 2 keys' \
  --csv -j 3 -r 'sed "s/,.*/,child$SAMEKEY_CHILD/"' -c 'exit 9'

# Results can have another layout than records.
printf '1\tann\n2\tbob\n3\tann\n' |
  "$PROGRAM" -q -k2 -r 'cut -f2 | sort | uniq -c' --result-key 2 --result-delimiter blanks > out
test "$(awk '{ print $1, $2 }' out | paste -sd ' ')" = "2 ann 1 bob"

# A CSV record is passed on whole, with its quotes and line breaks.
printf '"Lee, Ann","two\nlines"\r\n"Lee, Bob",1\r\n' > quoted
"$PROGRAM" quoted -q --csv -j2 -r cat | cmp quoted -

# Long results are saved whole.
"$PROGRAM" -q -r cat -o out < numbers
cmp numbers out
