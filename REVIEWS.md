# Reviews

## 2027-01-06, of commit 11e1c68
I found two bugs. Both need a file to change while it's being read. With files that stayed as they were, I found none.

The examples use README.md's `$total`, and this file. `sleep 1` stands for a slow summarizer, so that the change comes in the middle of the reading.

    yes acme,1 | head -1000000 > big.csv

### Bugs
1. **A file that's exported again while it's read gives a total that belongs to neither version.**

       (sleep 0.4; yes acme,2 | head -1000000 > big.csv) &
       samekey big.csv --csv -q -r "sleep 1; $total"

   - Right: an error and no results. The `>` empties the file before it refills it, and NOTES.md says "If it gets shorter while it's read, the run fails."
   - Seen, in 4 runs of 4: `acme,1922176`, with no warning, and exit code 0. The old file's total is 1,000,000 and the new one's is 2,000,000. README.md says that the proof supposes a file that doesn't change, but not that a change can go unnoticed.

2. **A file on standard input can be cut short unnoticed, if a line of it has been read already.**

       (sleep 0.4; truncate -s 700000 big.csv) &
       { read -r title; samekey --csv -q -r "sleep 1; $total"; } < big.csv

   - Right: an error and no results, by the same sentence and rule 10. That's what happens without the `read`, or if the file is named: it exits with 2.
   - Seen, in 4 runs of 4: `acme,99999` in place of `acme,999999`, with no warning, and exit code 0. With `<> big.csv` and no `read`, it prints `acme,100000` and exits with 0 too.

### For the owner to decide
These look deliberate, or the spec leaves them open. I tried each. All but the last exit with 0, and give totals that could be taken for right.

1. **`--skip-header` doesn't notice columns that have moved** (NOTES.md's open question). After a file with `customer,amount,qty` and `acme,100,1`:
   - one with `customer,qty,amount` and `acme,2,200` gives `acme,102` under `-k customer`, where the amounts come to 300.
   - one with `amount,customer,qty` and `300,acme,3` gives `acme,100` and `300,0` under the default `-k 1`. So a key that's chosen by number isn't checked at all.
   - one with no header loses its first record, under `-k 1`.
2. **A pipe whose writer fails looks complete.** `samekey a.csv <(zcat missing.gz) b.csv` leaves that day out, which is the ticket's complaint about `cat`. A cut-off .gz gives a part of its records. The only sign is zcat's own message. The same goes for an early stage of a summarizer's pipeline, as README.md warns.
3. **A file whose lines end in a carriage return alone is one record,** as with Excel's "CSV (Macintosh)". With headers, all of it is then the header. After the file in 1, `customer,amount\racme,1000\rbo,2000\r` adds nothing under `--skip-header -k customer`. By itself, under `--header`, it gives no results.
4. **A file that's still being written is taken as it stands.** If it ends in `acme,12` at its turn, and `345` comes a second later, 12 is counted. Records that are added while it's read are left out.
5. **Some changes before a file's turn aren't noticed.** With `big.csv - < late.csv`, emptying late.csv drops all of its records. A named file that's replaced by a longer one is read in its new form.
6. **A command under `timeout` that reads the terminal** leaves the run waiting, as README.md says. Ctrl-C ends it.

### What else I tried
- **Against a model in Python:** 2,006 drawn runs, 507 of them with a split key, and all agreed. They had up to six CSV files, pipes that give a byte at a time, `-`, both kinds of header, byte-order marks, CR LF, missing last line feeds, records that look like the header, and keys of up to three fields with quotes, line breaks, NULs and bad UTF-8.
- **Files:** odd names, links, folders, descriptors, /proc and /sys, a terminal, a file or a pipe named twice, one renamed over while it's read, and the program piped into itself and run as its own summarizer.
- **Output:** `--out` as an input, a link, a pipe or another user's file, a full disk, a limit on file size, and closed streams.
- **Commands:** ones that stop early, fail late, pause or leave a daemon, and `nohup`, Ctrl-Z, SIGTERM and an ignored SIGCHLD.
- **Size:** 90,000 files took 3 s under `ulimit -n 1024`, 10 million records with a hot key over 1,024 children 7 s, 5 million keys 4 s and 940 MB, and a record of 200 MB 2 s. A key of 200 columns took 9 s for 20,000 records, as README.md warns. With a hard limit of 1,024 open files, `-j 64` works, and `-j 128` fails with a clear message.
