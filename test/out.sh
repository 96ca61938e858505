#!/bin/sh
# Checks that the built program, $PROGRAM, never saves its results over its input.
set -eu
. "$(dirname "$0")/helpers.sh"

printf 'name\nann\nann\n' > records
cp records original

# The script has read the header itself.
code=0
{ read -r _; "$PROGRAM" -q -r uniq -o records 2> err || code=$?; } < records
[ "$code" = 2 ] && cmp original records || fail "it gave $code: $(cat err)"
