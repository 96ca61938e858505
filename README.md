# samekey

Spreads records among several running copies of a command, so that all of a key's records go to the same copy, and prints one result for each key. If you also give it a command that merges subtotals, it splits any key that swamps one copy. It runs on Linux.

Build it with `stet build -o tmp/samekey`, and put tmp/ on your PATH.

## An example

    awk 'BEGIN { for (i = 0; i < 100000; i++) print (i % 2 ? "acme" : "shop" i % 14) ",5" }' > sales.csv
    total='awk -F, -v OFS=, "{ sum[\$1] += \$2 } END { for (key in sum) print key, sum[key] }"'

    samekey sales.csv -d, -j4 --run "$total"
    samekey sales.csv -d, -j4 --run "$total" --combine "$total"

Both print the same totals, in the order in which the keys first appear. The report, on standard error, shows the difference. The first ends:

    100,000 records, 8 keys; the busiest child had 2.29 times its fair share
    hot key "acme": 50,000 records (50.0%), all on child 2; --combine would let it be split

And the second is:

    child  records  share  keys    cpu
        1   25,000  25.0%     3  0.00s
        2   25,000  25.0%     2  0.00s
        3   25,000  25.0%     3  0.00s
        4   25,000  25.0%     3  0.00s
    100,000 records, 8 keys; the busiest child had 1.00 times its fair share
    split key "acme": 50,000 records (50.0%) over 4 children, then combined

## Several files

Name as many files as you like, and they're read in that order, as one input, with one list of results and one report:

    printf '%s\n' acme,1 bo,10 > jan-01.csv
    printf '%s\n' cy,100 acme,4 > jan-02.csv

    samekey jan-*.csv --csv -r "$total"

It prints:

    acme,5
    bo,10
    cy,100

- **Which files.** `-` is standard input, and may be given once. Any other file that's named twice is read twice. A pipe such as `<(zcat jan-03.csv.gz)` works, and an empty file adds nothing. Each is opened in its turn, so there can be more than the limit on open files.
- **Mistakes.** If a file is missing or is also `--out`, the run exits with 2 before any command starts. One that can't be read exits with 2 as well. A pattern such as `jan-*.csv` matches only the files that exist, so to be told of a missing day, spell them out, as bash's `jan-{01..31}.csv` does.
- **Each file is complete.** It may have its own byte-order mark or lack its last line feed, and its quotes have to close. With `--header` or `--skip-header`, each begins with a header. These must all have the same names in the same order, however the key is chosen, or the run exits with 2. So titles that differ by a date are refused too. With `--header`, the summarizers get the first.

## Line endings

Lines end in a line feed, or in a carriage return and a line feed. An input whose lines end in a carriage return alone, as in Excel's "CSV (Macintosh)", would be one long record, so it's refused with exit code 2. That goes for any file or pipe that's a single record or header with no final line feed, and has a carriage return outside CSV quotes before its last byte. `tr '\r' '\n'` converts one.

Mixed line endings aren't noticed. If an input has even one line feed outside quotes, its other carriage returns are passed on as part of the records, and can give wrong totals.

## Files that change

If a regular file's size or modification time changes between the start of the run and the end of its reading, the run exits with 2, and says which file has changed. That includes a file on standard input, and one that only grows, so pipe a live log through `cat`. A file that's removed or renamed over once its reading has begun is still read whole, in its old form. Pipes, devices and files in /proc and /sys aren't checked.

A change that keeps both the size and the time isn't noticed, and can give wrong totals. That's so if the time is put back, as by `touch -r`, or if the change comes within one tick of the disk's clock after the last.

## Tables

With `--header`, your commands can read columns by name, and so can `--key`. This totals by customer and month:

    printf '%s\n' month,amount,customer jan,1,acme feb,10,acme jan,2,acme jan,7,bo > monthly.csv
    cat > monthly.awk <<'END'
    BEGIN { FS = OFS = "," }
    NR == 1 { for (i = 1; i <= NF; i++) at[$i] = i; print "customer,month,amount"; next }
    { sum[$at["customer"] FS $at["month"]] += $at["amount"] }
    END { for (key in sum) print key, sum[key] }
    END

    samekey monthly.csv --csv --header -k customer,month -r 'awk -f monthly.awk' -c 'awk -f monthly.awk'

It prints:

    customer,month,amount
    acme,jan,3
    acme,feb,10
    bo,jan,7

- **Headers.** With `--header`, the first record names the columns. It counts nowhere in the report, and each summarizer gets it once, unchanged, before its records. Each command has to print a header of its own before its results, and they must all have the same names in the same order. The combiner gets summarizer 1's before the subtotals, and the output begins with it. With no records, the output is empty.
- **Names.** `--key` takes names from the input's header, given `--header` or `--skip-header`. `--result-key` takes them from your commands' header, given `--header`. A chosen name has to be there exactly once. CSV quotes and a final carriage return aren't part of a name, and case and spaces are. Whatever is all digits is a field's number, so a column whose name is all digits or has a comma can be chosen only by number.
- **Several columns.** Both options take a list, as in `--key customer,3`, and the two lists must be equally long. Keys are the same just when they match field by field, in the order listed. The report and the messages show such a key as `"acme", "jan"`.

## Options

| Option | Meaning |
|-|-|
| `FILE...` | The records, one on each line, in any number of files. The default, and `-`, is standard input. |
| `-r`, `--run COMMAND` | The summarizer. |
| `-c`, `--combine COMMAND` | The combiner. Without one, no key is split. |
| `-j`, `--jobs N` | How many summarizers, from 1 to 1,024. The default is one for each CPU. |
| `-k`, `--key FIELDS` | Which fields of a record are its key: numbers from 1 or names, with commas between them. The default is 1. |
| `-d`, `--delimiter D` | One character, or `blanks` for runs of spaces and tabs. The default is a tab. |
| `--result-key FIELDS`, `--result-delimiter D` | The same for the lines that your commands print. The defaults are fields 1 to N, if `--key` lists N, and the records' delimiter. |
| `--csv` | A field in double quotes may hold delimiters and line breaks. The default delimiter is then a comma. |
| `--header` | Each file's first line is a header. Your commands get one and print one, and the results have one. |
| `--skip-header` | Each file's first line is a header, which no command gets. It can't be used with `--header`. |
| `--hot-after N` | How many records a key needs before it can be hot. The default is 1,000. |
| `-o`, `--out FILE` | Save the results here. The file is replaced only by a run that succeeds. |
| `-q`, `--quiet` | Leave out the report. |

It exits with 1 if one of your commands fails or prints the wrong keys or header, and with 2 for a bad option, input or output. Nothing is printed until every result has been checked.

## Your commands

Both are run by `sh -c`, and must read all of their input and exit with 0. A pipeline's exit code is that of its last stage, so an earlier stage can fail unnoticed and leave the totals too low. To catch that, run it by `bash -o pipefail -c '...'`.

- **The summarizer** reads records, and prints exactly one line for each key that it got, with the key spelled as it was. So a filter, such as "only totals over 100", has to come after samekey. `$SAMEKEY_CHILD` is its number, from 1. The copies mustn't wait for each other, as for a lock, since one that stops reading holds up the input of all.
- **The combiner** runs once, at the end, if any key was split. It reads the summarizers' lines for those keys, with each key's lines together, and prints exactly one line for each key, laid out the same way. A split key's records are dealt out in no useful order, so sums, counts and maximums combine, but "the latest" needs a timestamp, and a mean needs its sum and count.

Each command runs under a **tracker**, a child process that `ps` shows as `stet-exec`. If samekey is killed, the trackers stop the commands, and if a tracker is killed, samekey stops that command and exits with 1. But SIGKILL to samekey and its children at once, or to samekey before it has finished that job, leaves nobody to do it, and the commands' processes may run on.

A key is **hot** when, going by the records so far, it has at least `--hot-after` records, it has over half of a child's fair share, and its child is more than a quarter over that share. With a combiner, its records then go to whichever child has had the fewest. That can also split a key that's only common at the start, as in a sorted file.

The input is streamed, but every key and its result stay in memory, at about 170 bytes for a short one. One core does the routing, at around 5 million records a second on the machine where it was written, so the heavier the summarizer, the more there is to gain. A record is scanned from its start for each key field, so a key of dozens of columns is far slower.

## What's proved, and what's tested

The numbers are those of the rules in NOTES.md. A *child* is one running copy of the summarizer.

Proved, for every input:

- **Reading (1, 9).** A file is cut into whole records, and no byte is lost, repeated or moved, except that a byte-order mark is dropped and a missing last line feed is added.
- **Several files (9).** The files are read one after another, in the order of their list, and the run succeeds only if each was read from its start to its end.
- **Files that change (9).** If a file's size and time were taken at the start, then after every read of it the system is asked for them again, and the run fails unless they're the same. Which files they're taken for, and that it's the right file that is asked about, are only tested.
- **Each file's header (7).** With `--header` or `--skip-header`, a later file's header is accepted just if it has the same names as the first, in the same order. One that's refused fails the run.
- **Keys (2, 8).** A record's key is its chosen fields, each without a final carriage return or CSV quotes, and depends on nothing else. Two keys are the same just if they match field by field.
- **Names (7, 8).** A header's names are read as a key's fields are. A chosen name stands for the one column that has it, and is refused just if there's none or more than one.
- **One child for each record (1, 2, 7).** If the run has headers, each file's first record is set aside. Every other record joins the end of exactly one child's queue, unchanged. It can leave that queue only once, and only for that child.
- **Splitting (2).** Without a combiner, all of a key's records are queued for the same child. With one, a key is split only once it's hot, and some other child has had fewer records.
- **Your commands' headers (7).** With `--header`, a command's first line is taken as its header, and never as a result or a subtotal. The run fails if a command prints none, or if two differ in their names or their order. The header chosen for each summarizer is the input's first, unchanged, and the one for the combiner is summarizer 1's.
- **Your commands' other lines (3, 4).** A line is accepted just if it's that command's first for its key, and the key is that command's to answer for. A child answers for the keys that it got records of, and the combiner for those that were split.
- **Combining (3).** The subtotals gathered for the combiner are, for each split key, one line from every child that got some of its records, and nothing else. Each key's lines are together. If one is missing, the combiner isn't started.
- **Results (3, 4).** Each key's one result is the combiner's line if the key was split, and otherwise its one child's. Without `--out`, no result is printed until every key has one, all the input has been read, and every command that ran has exited with 0.
- **Stopping (6).** The system is told to stop any command that hasn't been seen to exit with 0, along with the processes that it started. If it ends by SIGKILL, as when its tracker is killed, samekey goes on to stop what's left. Finding and signaling those is only tested.

The proofs about reading suppose that each file is finished, and doesn't change unnoticed. A pipe whose writer fails looks finished, and so does a file whose writer pauses for the whole of its reading. Either can give wrong totals with exit code 0.

The proofs stop at the options, the pipes, the output and the exit code. These are only tested:

- **Against a model, on drawn inputs and in simulations:** that your options and your list of files are the ones that the run uses; opening the first file and standard input; refusing lines that end in a carriage return alone; starting each child once; that the headers, records, subtotals and printed lines get through the pipes whole and in order; that summarizer 1 runs whenever there's a record; writing out its header and the results; and that `--out` is all or nothing.
- **With fixed examples:** the report, the messages and the exit codes.
- **Against another CSV writer:** where a CSV quote opens and closes. The proofs above take that rule from the code, so they wouldn't show a mistake in it. CSV with no quotes is proved to be cut at every line feed and delimiter.
- **With real files:** that `--out` is refused if it's any of the inputs, whether that's named, linked or redirected; that a missing file is refused before any command starts; that a named file that's removed before its turn fails the run; that a change of size or time fails it, before the file's turn or during it, whether the file is named or redirected, and that a later change, a removal or a rename doesn't; that pipes can be filled in turn; and that 3,653 files can be read under a limit of 1,024 open files.
- **With real processes (5):** that nothing jams when a summarizer or the combiner prints more than a pipe holds, before, while or after it reads, or when a header is that long.
- **With real processes (6):** that no command outlives the run, after a failure, a child that can't be started, a read of the terminal, or SIGHUP, SIGINT, SIGQUIT, SIGTERM, SIGXCPU or SIGKILL while either kind of command runs. The same goes for a process that outlasts its shell, and for a command whose tracker is killed at any stage.

Checked on every run: that your commands exit with 0, leave no input in their pipe and leave no process running. Nothing can check that their arithmetic is right.

A read of the terminal is noticed by its stopping the command's shell. If the shell traps SIGTTIN, or the reader has a process group of its own, as under `timeout`, only the reader stops, and the run waits for the command or for Ctrl-C. With `timeout --foreground`, it's noticed.
