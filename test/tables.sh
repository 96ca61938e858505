#!/bin/sh
# Runs the built program, $PROGRAM, on tables, with real commands.
set -eu
. "$(dirname "$0")/helpers.sh"

# These are seven keys, though their fields join up to the same few texts.
printf 'ab,c\na,bc\n"a,b",c\na,"b,c"\nc,ab\n,abc\nabc,\n' | check 0 \
  'ab,c,child1\na,bc,child2\n"a,b",c,child3\na,"b,c",child1\nc,ab,child2\n,abc,child3\nabc,,child1\n' \
  '7 keys' --csv -j 3 -k 1,2 -r 'sed "s/\$/,child$SAMEKEY_CHILD/"'

# Being hot, and being split, go by the whole key.
printf 'jan,acme,1\nfeb,acme,100\njan,acme,2\njan,acme,4\njan,acme,8\njan,acme,16\n' > sales
by_two='awk -F, -v OFS=, "{ sum[\$1 FS \$2] += \$3 } END { for (key in sum) print key, sum[key] }"'
check 0 'jan,acme,31\nfeb,acme,100\n' 'hot key "jan", "acme": 5 records' \
  sales -d, -j2 --hot-after 2 -k 1,2 -r "$by_two"
check 0 'jan,acme,31\nfeb,acme,100\n' 'split key "jan", "acme": 5 records' \
  sales -d, -j2 --hot-after 2 -k 1,2 -r "$by_two" -c "$by_two"

# A list may mix names and numbers, and a field that's missing is empty.
printf '  host bytes  status\nweb 10 200\ndb 5 200\nweb\t1   200\nweb 3 404\nweb 20\nweb 2\n' |
  check 0 '11:200:web\n5:200:db\n3:404:web\n22::web\n' '6 records, 4 keys' \
    -d blanks --skip-header -j 2 -k host,3 --result-key 3,2 --result-delimiter : \
    -r "awk '"'{ sum[$3 ":" $1] += $2 } END { for (key in sum) print sum[key] ":" key }'"'"

# A name needn't be UTF-8.
printf 'n\tann\351e\n1\t2027\n' |
  check 0 '2027\n' '1 record' --skip-header -k "$(printf 'ann\351e')" -r 'cut -f2'

# A summarizer can read its columns by name, and print them in an order of its own.
cat > total.awk <<'END'
BEGIN { FS = OFS = "," }
{ gsub(/["\r]/, "") }
NR == 1 { for (i = 1; i <= NF; i++) at[$i] = i; print "total,customer"; next }
{ sum[$at["customer"]] += $at["amount"] }
END { for (key in sum) print sum[key], key }
END
printf '\357\273\277amount,note,"customer"\r\n5,x,acme\r\n7,y,bo\r\n1,z,"acme"\r\n2,w,cy\r\n' > export
check 0 'total,customer\n6,acme\n7,bo\n2,cy\n' '4 records, 3 keys' export --csv --header -j 2 \
  -k customer --result-key customer -r 'tee got.$SAMEKEY_CHILD | awk -f total.awk'
printf 'amount,note,"customer"\r\n5,x,acme\r\n1,z,"acme"\r\n2,w,cy\r\n' | cmp - got.1
printf 'amount,note,"customer"\r\n7,y,bo\r\n' | cmp - got.2

# A later line that looks like the header is a record.
printf 'name\tcity\nann\tOslo\nname\tcity\nann\tRome\nname\tcity\nname\tLima' |
  check 0 'name\trows\nann\t2\nname\t3\n' '5 records, 2 keys' --header -j 4 -k name -r "awk '"'
    NR == 1 { print "name\trows"; next } { n[$1]++ } END { for (key in n) print key "\t" n[key] }'"'"

# The combiner's header may be spelled another way, but can't have another order.
printf '%s\n' month,amount,customer jan,1,acme feb,100,acme jan,2,acme jan,4,acme jan,8,acme \
  jan,16,acme jan,32,acme jan,7,bo > sales.csv
cat > monthly.awk <<'END'
BEGIN { FS = OFS = "," }
NR == 1 { if ($0 != "month,amount,customer") exit 9; print "customer,month,total,parts"; next }
{ sum[$3 "," $1] += $2 }
END { for (key in sum) print key, sum[key], 1 }
END
cat > merge.awk <<'END'
BEGIN { FS = OFS = "," }
NR == 1 { if ($0 != "customer,month,total,parts") exit 9; print "\"customer\",month,total,parts\r"; next }
{ sum[$1 "," $2] += $3; parts[$1 "," $2] += $4 }
END { for (key in sum) print key, sum[key], parts[key] }
END
cat > swapped.awk <<'END'
BEGIN { FS = OFS = "," }
NR == 1 { if ($0 != "customer,month,total,parts") exit 9; print "customer,month,parts,total"; next }
{ sum[$1 "," $2] += $3; parts[$1 "," $2] += $4 }
END { for (key in sum) print key, parts[key], sum[key] }
END
monthly='sales.csv --csv --header -j 2 --hot-after 2 -k customer,month'
check 0 'customer,month,total,parts\nacme,jan,63,2\nacme,feb,100,1\nbo,jan,7,1\n' \
  'split key "acme", "jan"' $monthly -r 'awk -f monthly.awk' -c 'awk -f merge.awk'
check 1 '' header $monthly -r 'awk -f monthly.awk' -c 'awk -f swapped.awk'

# Summarizers have to agree, whichever prints first, and summarizer 1's spelling is the one passed on.
for slow in 1 2; do
  late="[ \$SAMEKEY_CHILD != $slow ] || sleep 0.2; awk -f monthly.awk"
  check 1 '' header $monthly -r "$late"' | sed "1s/parts/parts$SAMEKEY_CHILD/"'
  check 0 'customer,month,total,parts\nacme,jan,63,2\nacme,feb,100,1\nbo,jan,7,1\n' '8 records' \
    $monthly -r "$late"' | sed "$((SAMEKEY_CHILD == 2 ? 1 : 9))s/parts/\"&\"/"' -c 'awk -f merge.awk'
done

# Long headers are cut short in a message, so it also says where they differ.
start=customer,amount,quantity,currency,order_date,ship_date,warehouse,sales_region,payment_method
start=$start,invoice_number,discount_code
printf '%s\n' "$start,net_price" acme,1 > net.csv
printf '%s\n' "$start,gross_price" bo,2 > gross.csv
check 2 '' 'column 12 is "gross_price" in the former and "net_price" in the latter' \
  net.csv gross.csv --csv --header -r cat
echo "$start,net_price" > head1.csv
echo "$start" > head2.csv
printf 'customer,amount\nacme,1\nbo,2\n' |
  check 1 '' 'column 12' --csv --header -j 2 -r 'cat head$SAMEKEY_CHILD.csv; sed 1d'

# A bad header stops the other commands at once, and leaves --out alone.
echo old > saved
check 1 '' 'no column named "total"' $monthly --result-key total,month -o saved -r '
  if [ $SAMEKEY_CHILD = 2 ]; then echo $$ > pid; exec sleep 60; fi
  while [ ! -s pid ]; do sleep 0.1; done; cat'
has_ended pid || fail "summarizer 2 is still running"
test "$(cat saved)" = old

# A name that the input lacks is noticed before any command starts.
check 2 '' '"Customer"' $monthly -k month,Customer -r 'touch started'
test ! -e started

# A command that prints only results, or its header twice, fails the run.
check 1 '' 'no result' $monthly -j 1 -r 'awk -f monthly.awk | sed 1d'
check 1 '' 'key "customer", "month"' $monthly -r 'awk -f monthly.awk | sed 1p'

# The example in the help works as it's written.
printf '%s\n' customer,month,amount acme,jan,1 acme,feb,10 acme,jan,2 > sales.csv
samekey() { check 0 'customer,month,amount\nacme,jan,3\nacme,feb,10\n' '2 keys' "$@"; }
example=$("$PROGRAM" --help | grep -A1 'samekey sales.csv')
eval "$example"
