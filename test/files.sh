#!/bin/sh
# Runs the built program, $PROGRAM, on several files and pipes, with real commands.
set -eu
. "$(dirname "$0")/helpers.sh"

write_trail ,
cat > parts.awk <<'END'
BEGIN { FS = OFS = "," }
{ sum[$1] += $2; parts[$1] += 1 }
END { for (key in sum) print key, sum[key], parts[key] " parts" }
END

printf 'acme,1\nbo,10\nacme,2\n' > jan-01.csv
printf 'cy,100\nacme,4\n' > jan-02.csv
echo unread,1 | check 0 'acme,7\nbo,10\ncy,100\n' '5 records, 3 keys' \
  jan-01.csv jan-02.csv --csv -j 2 -r "$total"

# The order is the one given, and a key keeps its child from file to file.
printf 'acme,c\ncy,d\n' > a.csv
printf 'bo,e\nacme,f\ncy,g\n' > b.csv
printf 'bo,a\n' > c.csv
check 0 'bo,ae,child1\nacme,cf,child2\ncy,dg,child1\n' '6 records, 3 keys' \
  --csv -j 2 -r 'awk -f trail.awk' c.csv a.csv b.csv

: > empty.csv
printf 'acme,a\n' > a.csv
printf 'cy,d\nacme,e\n' > b.csv
printf 'bo,b\nacme,c\n' | check 0 'acme,ace,child1\nbo,b,child2\ncy,d,child3\n' '5 records, 3 keys' \
  empty.csv a.csv - empty.csv b.csv --csv -j 3 -r 'awk -f trail.awk'

# A key gets hot over several files.
printf 'acme,1\nacme,2\n' > a.csv
printf 'acme,4\nacme,8\n' > b.csv
printf 'bo,100\nacme,16\n' > c.csv
check 0 'acme,31,2 parts\nbo,100\n' 'split key "acme": 5 records' \
  a.csv b.csv c.csv --csv -j 2 --hot-after 3 -r "$total" -c 'awk -f parts.awk'

# A file may be named twice, but standard input may not.
printf 'acme,1\nbo,10\n' > a.csv
printf 'bo,100\n' > b.csv
check 0 'acme,2\nbo,120\n' '5 records, 2 keys' a.csv b.csv a.csv --csv -j 2 -r "$total"
echo bo,2 | check 2 '' twice - a.csv - --csv -r "$total"

# A later file's header has to have the same names, though it may spell them in another way.
printf 'customer,amount,qty\nacme,100,1\n' > first.csv
printf 'customer,qty,amount\nacme,2,200\n' > moved.csv
printf 'acme,7,1\nbo,1,1\n' > bare.csv
printf 'customer,amount,qty\r' > quiet.csv
printf '\357\273\277"customer",amount,"qty"\r\nbo,5,1\r\nacme,200,2' > quoted.csv
check 2 '' 'column 2' first.csv moved.csv --csv --skip-header -k customer -r "$total"
check 2 '' bare.csv first.csv bare.csv --csv --skip-header -r "$total"
check 0 'acme,300\nbo,5\n' '3 records, 2 keys' \
  first.csv empty.csv quiet.csv quoted.csv --csv --skip-header -j 2 -r "$total"

# A chosen name that it lacks is reported ahead of its difference.
printf 'customer,amount\nacme,1\n' > named.csv
printf 'who,amount\nbo,2\n' > renamed.csv
check 2 '' 'no column named "customer"' named.csv renamed.csv --csv --skip-header -k customer -r cat

# A quote can't be closed by the next file.
printf 'acme,"1\n' > opens.csv
printf 'bo,2"\n' > closes.csv
check 2 '' '"opens.csv" has a quote' opens.csv closes.csv --csv -r cat

# A file whose lines end in a carriage return alone is refused, ahead of any complaint about its
# header or its quotes. Other carriage returns are passed on.
printf 'acme,1000\rbo,2000\racme,5\r' | check 2 '' 'carriage return' --csv -r "$total"
printf 'ann,1\r"bo,",2\r' | check 2 '' 'carriage return' --csv -r cat
printf 'customer,amount,note\racme,1000,"two\nlines"\rbo,2000,none' > mac.csv
check 2 '' 'the input has a carriage return' mac.csv --csv --header -k note -r cat
check 2 '' '"mac.csv" has a carriage return' first.csv mac.csv --csv --skip-header -r cat
printf 'acme,"x\ry"' > inside.csv
printf 'bo,2\r' > last.csv
printf 'cy,x\ry\ndi,x\ry' > two.csv
check 0 'acme,"x\ry"\nbo,2\r\ncy,x\ry\ndi,x\ry\n' '4 records, 4 keys' \
  inside.csv last.csv two.csv --csv -j 2 -r cat

# These are noticed before any command starts.
ln -s nowhere dangling
mkdir folder
for bad in jan-03.csv dangling a.csv/below folder; do
  check 2 '' "$bad" jan-01.csv jan-02.csv "$bad" --csv -r 'touch started; exit 9'
done
if [ "$(id -u)" != 0 ]; then
  (umask 777; : > secret)
  check 2 '' secret a.csv secret --csv -r 'touch started; exit 9'
fi
test ! -e started

echo acme,1 > totals.csv
check 2 '' --out a.csv totals.csv --csv --out ./totals.csv -r "$total"
test "$(cat totals.csv)" = acme,1

# This one can be opened, but not read.
check 2 '' /proc/self/mem a.csv /proc/self/mem b.csv --csv -r "$total"

# Pipes work, even if one writer fills them in turn, each with more than it holds.
mkfifo one two saved
timeout 60 sh -c 'seq 100000 > one; seq 100001 200000 > two' &
seq 200001 300000 | timeout 60 "$PROGRAM" one empty.csv two /dev/fd/3 -q -r cat 3<&0 > out
wait $!
seq 300000 | cmp - out

# A script may write all of the first pipe before it opens the one for the results.
timeout 60 "$PROGRAM" one b.csv -q --csv -r cat -o saved &
test "$(timeout 60 sh -c 'echo acme,1 > one; cat saved' | paste -sd ' ')" = 'acme,1 bo,100'
wait $!

# A command that fails ends the run, though the next pipe has no writer yet.
check 1 '' 'exit code 9' a.csv one --csv -r 'sleep 0.2; exit 9'

# Ten years of daily files, each with a header, are read in order under the usual limit.
mkdir days
awk 'BEGIN {
  for (day = 1; day <= 3653; day++) {
    file = sprintf("days/%04d.csv", day)
    print "day,amount\n" day ",1" > file
    close(file)
  }
}'
(ulimit -n 1024; "$PROGRAM" days/*.csv -q --csv --header -k day -j 8 -r cat -o out)
{ echo day,amount; seq 3653 | sed 's/$/,1/'; } | cmp - out

# The example in the help works as it's written.
samekey() { check 0 'acme,7\nbo,10\ncy,100\n' '3 keys' "$@"; }
example=$("$PROGRAM" --help | grep -A1 'samekey jan-')
eval "$example"
