#!/bin/sh
# Checks that the built program, $PROGRAM, never saves its results over its input, however the
# input is given and whatever --out calls it.
set -eu
. "$(dirname "$0")/helpers.sh"

printf 'name\nann\nann\n' > records
cp records original
ln -s records link
ln records twin

samekey() { "$PROGRAM" -q -r uniq "$@"; }

by_name() { samekey records "$@"; }
by_link() { samekey link "$@"; }
by_descriptor() { samekey /dev/fd/3 "$@" 3< records; }
by_device() { samekey /dev/stdin "$@" < records; }
by_dash() { samekey - "$@" < records; }
redirected() { samekey "$@" < records; }
after_header() { { read -r _; samekey "$@"; } < records; }
after_all() { { cat > /dev/null; samekey "$@"; } < records; }
also_for_writing() { samekey "$@" <> records; }
among_others() { samekey original records original "$@"; }
dash_among_others() { samekey original - original "$@" < records; }

for way in by_name by_link by_descriptor by_device by_dash redirected after_header after_all \
  also_for_writing among_others dash_among_others
do
  for name in records "$PWD/records" link twin; do
    check_command 2 '' '--out is the input' "$way" -o "$name"
    cmp original records && cmp original twin || fail "$way, -o $name: the input was changed"
  done

  # Any other file may be replaced, even one with the same contents.
  cp original other
  "$way" > printed
  "$way" -o other
  cmp printed other
done

# So it may when the input has no name, and a device may be both the input and --out.
cat records | samekey -o other
test "$(paste -sd ' ' other)" = 'name ann'
cp original removed
{ rm removed; read -r _; samekey -o other; } < removed
test "$(cat other)" = ann
samekey -o /dev/null < /dev/null

# Standard input isn't an input if only files are named.
samekey original original -o other < other
test "$(paste -sd ' ' other)" = 'name ann'

# A run that fails leaves --out as it was.
printf 'acme,1\nbo,2\n' > sales.csv
echo old,9 > totals.csv
check 1 '' 'no result for the key "bo"' sales.csv --csv -j 2 -o totals.csv -r 'sed /^bo,/d'
check 0 'old,9\n' '1 record' totals.csv --csv -r cat
