#!/bin/sh
# Runs the built program, $PROGRAM, on tables, with real commands.
set -eu
. "$(dirname "$0")/helpers.sh"

# Takes the exit code, the output as a format for printf, a part of standard error, and arguments.
check() {
  want_code=$1 want_output=$2 want_error=$3
  shift 3
  code=0
  "$PROGRAM" "$@" > out 2> err || code=$?
  [ "$code" = "$want_code" ] || fail "$*: it gave $code: $(cat err)"
  printf "$want_output" | cmp - out || fail "$*: it printed $(cat out)"
  grep -qF -- "$want_error" err || fail "$*: it said $(cat err)"
}

# These are seven keys, though their fields join up to the same few texts.
printf 'ab,c\na,bc\n"a,b",c\na,"b,c"\nc,ab\n,abc\nabc,\n' | check 0 \
  'ab,c,child1\na,bc,child2\n"a,b",c,child3\na,"b,c",child1\nc,ab,child2\n,abc,child3\nabc,,child1\n' \
  '7 keys' --csv -j 3 -k 1,2 -r 'sed "s/\$/,child$SAMEKEY_CHILD/"'

# Being hot, and being split, go by the whole key.
printf 'jan,acme,1\nfeb,acme,100\njan,acme,2\njan,acme,4\njan,acme,8\njan,acme,16\n' > sales
total='awk -F, -v OFS=, "{ sum[\$1 FS \$2] += \$3 } END { for (key in sum) print key, sum[key] }"'
check 0 'jan,acme,31\nfeb,acme,100\n' 'hot key "jan", "acme": 5 records' \
  sales -d, -j2 --hot-after 2 -k 1,2 -r "$total"
check 0 'jan,acme,31\nfeb,acme,100\n' 'split key "jan", "acme": 5 records' \
  sales -d, -j2 --hot-after 2 -k 1,2 -r "$total" -c "$total"

# A list may mix names and numbers, and a field that's missing is empty.
printf '  host bytes  status\nweb 10 200\ndb 5 200\nweb\t1   200\nweb 3 404\nweb 20\nweb 2\n' |
  check 0 '11:200:web\n5:200:db\n3:404:web\n22::web\n' '6 records, 4 keys' \
    -d blanks --skip-header -j 2 -k host,3 --result-key 3,2 --result-delimiter : \
    -r "awk '"'{ sum[$3 ":" $1] += $2 } END { for (key in sum) print sum[key] ":" key }'"'"

# A name needn't be UTF-8.
printf 'n\tann\351e\n1\t2027\n' |
  check 0 '2027\n' '1 record' --skip-header -k "$(printf 'ann\351e')" -r 'cut -f2'
