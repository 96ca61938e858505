# Reviews

## 2027-01-06, of commit 11e1c68
I found two bugs. Both need a file to change while it's being read. With files that stayed as they were, I found none.

The examples use README.md's `$total`, and this file. `sleep 1` stands for a slow summarizer, so that the change comes in the middle of the reading.

    yes acme,1 | head -1000000 > big.csv

### Bugs
1. **A file that's exported again while it's read gives a total that belongs to neither version.**

       (sleep 0.4; yes acme,2 | head -1000000 > big.csv) &
       samekey big.csv --csv -q -r "sleep 1; $total"

   - Right: an error and no results. The `>` empties the file before it refills it, and NOTES.md says "If it gets shorter while it's read, the run fails."
   - Seen, in 4 runs of 4: `acme,1922176`, with no warning, and exit code 0. The old file's total is 1,000,000 and the new one's is 2,000,000. README.md says that the proof supposes a file that doesn't change, but not that a change can go unnoticed.

2. **A file on standard input can be cut short unnoticed, if a line of it has been read already.**

       (sleep 0.4; truncate -s 700000 big.csv) &
       { read -r title; samekey --csv -q -r "sleep 1; $total"; } < big.csv

   - Right: an error and no results, by the same sentence and rule 10. That's what happens without the `read`, or if the file is named: it exits with 2.
   - Seen, in 4 runs of 4: `acme,99999` in place of `acme,999999`, with no warning, and exit code 0. With `<> big.csv` and no `read`, it prints `acme,100000` and exits with 0 too.

### For the owner to decide
These look deliberate, or the spec leaves them open. I tried each. All but the last exit with 0, and give totals that could be taken for right.

1. **`--skip-header` doesn't notice columns that have moved** (NOTES.md's open question). After a file with `customer,amount,qty` and `acme,100,1`:
   - one with `customer,qty,amount` and `acme,2,200` gives `acme,102` under `-k customer`, where the amounts come to 300.
   - one with `amount,customer,qty` and `300,acme,3` gives `acme,100` and `300,0` under the default `-k 1`. So a key that's chosen by number isn't checked at all.
   - one with no header loses its first record, under `-k 1`.
2. **A pipe whose writer fails looks complete.** `samekey a.csv <(zcat missing.gz) b.csv` leaves that day out, which is the ticket's complaint about `cat`. A cut-off .gz gives a part of its records. The only sign is zcat's own message. The same goes for an early stage of a summarizer's pipeline, as README.md warns.
3. **A file whose lines end in a carriage return alone is one record,** as with Excel's "CSV (Macintosh)". With headers, all of it is then the header. After the file in 1, `customer,amount\racme,1000\rbo,2000\r` adds nothing under `--skip-header -k customer`. By itself, under `--header`, it gives no results.
4. **A file that's still being written is taken as it stands.** If it ends in `acme,12` at its turn, and `345` comes a second later, 12 is counted. Records that are added while it's read are left out.
5. **Some changes before a file's turn aren't noticed.** With `big.csv - < late.csv`, emptying late.csv drops all of its records. A named file that's replaced by a longer one is read in its new form.
6. **A command under `timeout` that reads the terminal** leaves the run waiting, as README.md says. Ctrl-C ends it.

### What else I tried
- **Against a model in Python:** 2,006 drawn runs, 507 of them with a split key, and all agreed. They had up to six CSV files, pipes that give a byte at a time, `-`, both kinds of header, byte-order marks, CR LF, missing last line feeds, records that look like the header, and keys of up to three fields with quotes, line breaks, NULs and bad UTF-8.
- **Files:** odd names, links, folders, descriptors, /proc and /sys, a terminal, a file or a pipe named twice, one renamed over while it's read, and the program piped into itself and run as its own summarizer.
- **Output:** `--out` as an input, a link, a pipe or another user's file, a full disk, a limit on file size, and closed streams.
- **Commands:** ones that stop early, fail late, pause or leave a daemon, and `nohup`, Ctrl-Z, SIGTERM and an ignored SIGCHLD.
- **Size:** 90,000 files took 3 s under `ulimit -n 1024`, 10 million records with a hot key over 1,024 children 7 s, 5 million keys 4 s and 940 MB, and a record of 200 MB 2 s. A key of 200 columns took 9 s for 20,000 records, as README.md warns. With a hard limit of 1,024 open files, `-j 64` works, and `-j 128` fails with a clear message.

## 2027-01-06, a second review, of commit 0b218ae
The code is the same, so I looked where the first review didn't. I found one more bug, which is narrow and gives no wrong result. `$total` and big.csv are as above.

### Bugs
1. **A command outlives the run if samekey's own child process gets SIGKILL.**

       samekey big.csv --csv -q -r "sleep 3; $total" &
       sleep 0.5; kill -9 $(pgrep -P $!); wait

   - Right: an error, and nothing left running. Rule 7 says "When the run is over, however it ended, none of my commands is still running." If samekey alone is killed, or its process group, nothing is left.
   - Seen, in 4 runs of 4: `summarizer 1 was killed by signal 9` and exit code 1, but `sleep 3` was still running over two seconds later. With `(sleep 4; cat) | $total | tee late.txt`, every stage was. Killing samekey together with its children leaves them running too. `ps` shows such a child as `stet-exec 3`, so `kill -9 $(pidof samekey)` doesn't reach it, and is safe.

### For the owner to decide
These look deliberate, or the spec leaves them open. I tried each. All but the last exit with 0.

1. **A summarizer that's right on a file can lose records on a pipe, unnoticed.** Take the header `customer,amount`, and then `acme,10` 100,000 times. Run on that file, `head -1; $total` gives `acme,1000000`. Under `samekey --csv --header` it gave `acme,989780`, in 20 runs of 20, since `head` reads ahead. Any pipe does the same, but `--header` invites this way of passing the header on, and README.md doesn't warn of it. `read -r h; echo "$h"; $total` is right.
2. **`--out` with its name left out overwrites the first export.** `samekey --csv -r "$total" -o $out jan-*.csv`, with `$out` empty, replaces jan-01.csv with the totals of the other days. That follows from the options, but it's close to the accident that the ticket fears.
3. **Some content becomes a key of its own.**
   - A UTF-16 file among UTF-8 ones adds nothing to `acme`, and gives a line for `a\0c\0m\0e\0`, which a terminal shows as a second `acme`.
   - Two files with byte-order marks that come through one pipe, as from `cat`, give `acme,1` twice, once with the unseen mark.
   - A blank line before the header is what `--skip-header` skips under `-k 1`, so the results have `customer,0`.
4. **Keys that first appear in a regular pattern can put nearly all the work on one child, even with `--combine`.** I listed 16 hosts with four log levels each, and then a million records of which 97% were `info`. Under `-k 1,2 -j4`, every `info` key went to child 1, which got 97% of the records. No one key was hot, so none was split. The report does show the imbalance.
5. **A file that's sorted by key gains little, though the report calls it balanced.** With 8 keys of 250,000 records each and a heavy summarizer, `-j1` took 5.6 s, and `-j4` took 4.2 s and reported "1.00 times its fair share". The same records, interleaved, took 1.9 s.
6. **Two ordinary inputs fail with exit code 1, and a message that blames the summarizer.**
   - Under `-d blanks`, a blank line has the empty key. An awk that totals it has "printed a result for the key "0"", and one that skips it has "printed no result for the key """.
   - A CR LF file that has its key last and no final line ending, such as `5,acme\r\n1,acme`, makes awk print "a second result for the key "acme"".

### What else I tried
- **The report, against what the commands really got:** 400 drawn runs, 106 of them with a split key, with each command's input saved by `tee`. The counts, shares, imbalance, hot keys and split keys all agreed, and the combiner got just the split keys. In two other runs, the CPU time took in a command's pipeline and its `>(...)`.
- **Pauses of 11 minutes:** in standard input, a `<(...)`, a named pipe's writer, a summarizer, the reader of standard output, and the reader of a pipe given as `--out`. Nothing was lost.
- **Streams:** a socket, a reset connection, a terminal that hangs up, non-blocking pipes, and descriptors that are open the wrong way. Each broken one exits with 2, except that `/dev/stdin` reads as empty if standard input is closed.
- **What commands inherit:** limits, signal masks, CPUs, umask and variables are as the caller's. Bad UTF-8 gets through in commands, column names and file names. sqlite3 works as a summarizer, by way of /dev/stdin.
- **Options:** empty values, odd delimiters and the largest field number. If an option is given twice, the last wins with no warning, so `-k 2 -k 1` isn't a key of two fields.
- **`--out`:** `link/../file`, a dangling link, a name of 255 bytes, /dev/stdout under `>>`, a private file, eight runs at once, its folder renamed or its temporary file removed during the run, and signals while the results are written. It was never left partly written. If it's a named pipe that nobody has opened, SIGTERM takes 5 s to end the run.
- **Stopping:** SIGUSR1, SIGALRM and SIGABRT, commands under `setsid` or stopped by SIGSTOP, and 1,024 children that ignore SIGTERM. None was left running.
- **Size:** a file of 5 GB took 9 s, and 100 million records with 50,000 keys took 25 s, each with a peak of 13 MB. Three million keys of two fields took about 4 s with 1, 3 or 256 children.
