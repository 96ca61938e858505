#!/bin/sh
# Changes a file while the built program, $PROGRAM, has yet to read all of it.
set -eu
. "$(dirname "$0")/helpers.sh"

total='awk -F, -v OFS=, "{ sum[\$1] += \$2 } END { for (key in sum) print key, sum[key] }"'

# The summarizer makes the change before it reads, so most of the file is still to come.
yes acme,1 | head -1000000 > big.csv
check 2 '' '"big.csv": it has changed' \
  big.csv --csv -r "sleep 0.4; yes acme,2 | head -1000000 > big.csv; $total"
