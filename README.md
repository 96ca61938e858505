# samekey

Suppose that you have a command that totals records for each customer, and a file that's too large for one copy of it. samekey runs several copies side by side, and sends all of a customer's records to the same one. It then prints one result for each customer, and a report on how evenly the work was spread. It runs on Linux.

The field that records are grouped by, such as the customer, is the **key**. Your command is the **summarizer**, and each running copy of it is a **child**. If you also give a **combiner**, which is a command that merges subtotals, samekey splits a key that swamps one child among several, and has the combiner put it together again.

## An example

Build the program, and put it on your PATH:

    stet build -o tmp/samekey
    PATH=$PWD/tmp:$PATH

Then go to an empty folder. These lines make 100,000 sales, half of them to one customer, and total them with four copies of awk:

    awk 'BEGIN { for (i = 0; i < 100000; i++) print (i % 2 ? "acme" : "shop" i % 14) ",5" }' > sales.csv
    total='awk -F, -v OFS=, "{ sum[\$1] += \$2 } END { for (key in sum) print key, sum[key] }"'
    samekey sales.csv -d, -j4 --run "$total"

The totals go to standard output, in the order in which their keys first appear:

    shop0,35715
    acme,250000
    shop2,35715
    shop4,35715
    shop6,35715
    shop8,35715
    shop10,35715
    shop12,35710

The report goes to standard error. Its last lines show that one child did most of the work:

    100,000 records, 8 keys; the busiest child had 2.29 times its fair share
    hot key "acme": 50,000 records (50.0%), all on child 2; --combine would let it be split

A sum of subtotals is the total, so the same command can be the combiner:

    samekey sales.csv -d, -j4 --run "$total" --combine "$total"

That prints the same totals, and this report, though your CPU times may differ:

    child  records  share  keys    cpu
        1   25,000  25.0%     3  0.00s
        2   25,000  25.0%     2  0.00s
        3   25,000  25.0%     3  0.00s
        4   25,000  25.0%     3  0.00s
    100,000 records, 8 keys; the busiest child had 1.00 times its fair share
    split key "acme": 50,000 records (50.0%) over 4 children, then combined

## Options

| Option | Meaning |
|-|-|
| `FILE...` | The records, one on each line, in any number of files. The default, and `-`, is standard input. |
| `-r`, `--run COMMAND` | The summarizer. |
| `-c`, `--combine COMMAND` | The combiner. Without one, no key is split. |
| `-j`, `--jobs N` | How many summarizers, from 1 to 1,024. The default is one for each CPU. |
| `-k`, `--key FIELDS` | Which fields of a record are its key: numbers from 1 or names, with commas between them. The default is 1. |
| `-d`, `--delimiter D` | One character, or `blanks` for runs of spaces and tabs. The default is a tab. |
| `--result-key FIELDS`, `--result-delimiter D` | The same for the lines that your commands print. The defaults are fields 1 to N, if `--key` lists N, and the records' delimiter. |
| `--csv` | A field in double quotes may hold delimiters and line breaks. The default delimiter is then a comma. |
| `--header` | Each file's first line is a header. Your commands get one and print one, and the results have one. |
| `--skip-header` | Each file's first line is a header, which no command gets. It can't be used with `--header`. |
| `--hot-after N` | How many records a key needs before it can be hot. The default is 1,000. |
| `-o`, `--out FILE` | Save the results here. The file is replaced only by a run that succeeds. |
| `-q`, `--quiet` | Leave out the report. |

samekey exits with 1 if one of your commands fails or prints the wrong keys or header, and with 2 for a bad option, input or output. Nothing is printed until every result has been checked.

## Your commands

The summarizer and the combiner are run by `sh -c`, and must read all of their input and exit with 0.

- **The summarizer** reads records, and prints exactly one line for each key that it got, with the key spelled as it was. So a filter, such as "only totals over 100", has to come after samekey. Each copy finds its number, from 1, in `$SAMEKEY_CHILD`. The copies mustn't wait for each other, as for a lock, since one that stops reading holds up the input of all.
- **The combiner** runs once, at the end, if any key was split. It reads the summarizers' lines for those keys, with each key's lines together, and prints exactly one line for each key, laid out the same way. A split key's records are dealt out in no useful order, so sums, counts and maximums combine, but "the latest" needs a timestamp, and a mean needs its sum and count.

Each command runs under a **tracker**, a child process that `ps` shows as `stet-exec`. If samekey is killed, the trackers stop the commands, and if a tracker is killed, samekey stops that command and exits with 1.

A key is **hot** when, going by the records so far, it has at least `--hot-after` records, it has over half of a child's fair share, and its child is more than a quarter over that share. With a combiner, its records then go to whichever child has had the fewest.

## Several files

Name as many files as you like, and they're read in that order, as one input, with one list of results and one report:

    printf '%s\n' acme,1 bo,10 > jan-01.csv
    printf '%s\n' cy,100 acme,4 > jan-02.csv

    samekey jan-*.csv --csv -r "$total"

It prints:

    acme,5
    bo,10
    cy,100

- **Which files.** The name `-` means standard input, and may be given once. Any other file that's named twice is read twice. An empty file adds nothing. Each is opened in its turn, so there can be more than the limit on open files.
- **Compressed files.** A pipe such as `<(zcat jan-03.csv.gz)` works. But if that file is missing or damaged, the pipe just looks empty or short, and the totals are too low with no error from samekey. So run `gzip -t` on such files first.
- **Mistakes.** If a file is missing or is also `--out`, the run exits with 2 before any command starts. One that can't be read exits with 2 as well.
- **Each file is complete.** It may have its own byte-order mark or lack its last line feed, and its quotes have to close. With `--header` or `--skip-header`, each begins with a header. These must all have the same names in the same order, however the key is chosen, or the run exits with 2. So titles that differ by a date are refused too. With `--header`, the summarizers get the first.

## Tables

With `--header`, your commands can read columns by name, and so can `--key`. This totals by customer and month:

    printf '%s\n' month,amount,customer jan,1,acme feb,10,acme jan,2,acme jan,7,bo > monthly.csv
    cat > monthly.awk <<'END'
    BEGIN { FS = OFS = "," }
    NR == 1 { for (i = 1; i <= NF; i++) at[$i] = i; print "customer,month,amount"; next }
    { sum[$at["customer"] FS $at["month"]] += $at["amount"] }
    END { for (key in sum) print key, sum[key] }
    END

    samekey monthly.csv --csv --header -k customer,month -r 'awk -f monthly.awk' -c 'awk -f monthly.awk'

It prints:

    customer,month,amount
    acme,jan,3
    acme,feb,10
    bo,jan,7

- **Headers.** With `--header`, the first record names the columns. It counts nowhere in the report, and each summarizer gets it once, unchanged, before its records. Each command has to print a header of its own before its results, and they must all have the same names in the same order. The combiner gets summarizer 1's before the subtotals, and the output begins with it. With no records, the output is empty.
- **Names.** `--key` takes names from the input's header, given `--header` or `--skip-header`. `--result-key` takes them from your commands' header, given `--header`. A chosen name has to be there exactly once. CSV quotes and a final carriage return aren't part of a name, and case and spaces are. Whatever is all digits is a field's number, so a column whose name is all digits or has a comma can be chosen only by number.
- **Several columns.** Both options take a list, as in `--key customer,3`, and the two lists must be equally long. Keys are the same just when they match field by field, in the order listed. The report and the messages show such a key as `"acme", "jan"`.

## Inputs that are refused

Lines have to end in a line feed, or in a carriage return and a line feed. An input whose lines end in a carriage return alone, as in Excel's "CSV (Macintosh)", would be one long record, so it's refused with exit code 2. That goes for any file or pipe that's a single record or header with no final line feed, and has a carriage return outside CSV quotes before its last byte. You can convert one with `tr '\r' '\n'`.

If a regular file's size or modification time changes between the start of the run and the end of its reading, the run exits with 2, and says which file has changed. That includes a file on standard input, and one that only grows, so pipe a live log through `cat`. A file that's removed or renamed over once its reading has begun is still read whole, in its old form. Pipes, devices and named files in /proc and /sys aren't checked.

## Limits

### These can give wrong totals with exit code 0

- A pipe whose writer fails looks finished, so `<(zcat missing.gz)` looks like an empty file. A file also looks finished if its writer pauses for the whole of its reading.
- A pattern such as `jan-*.csv` matches only the files that exist. To be told of a missing day, spell them out, as bash's `jan-{01..31}.csv` does.
- A change to a file isn't noticed if it keeps both the size and the time. That's so if the time is put back, as by `touch -r`, or if the change comes within one tick of the disk's clock after the last.
- Mixed line endings aren't noticed. If an input has even one line feed outside quotes, its other carriage returns are passed on as part of the records.
- UTF-16, a byte-order mark in the middle of a pipe, and a blank line before the header all give stray keys. Convert UTF-16 with `iconv`, and name your files instead of joining them with `cat`.
- Under `--header`, the summarizer `head -1; $total` loses records unnoticed, because `head` reads ahead in the pipe. The right way to pass a header on is `read -r h; echo "$h"; $total`.
- If your command is a pipeline, its exit code is that of its last stage, so an earlier stage can fail unnoticed. To catch that, run it by `bash -o pipefail -c '...'`.
- Nothing can check that your commands' arithmetic is right.

### These fail with a message that blames the summarizer

- Under `-d blanks`, a blank line has the empty key, and an awk summarizer can't print that in a way that reads back.
- If a CR LF file has its key last and no final line ending, awk can see two keys where samekey sees one, since it keeps the carriage returns.

### Speed and memory

- Keys that first appear in a regular pattern can put nearly everything on one child, with no key hot. That's because new keys go to the children in turn. So if four children get each host's four log levels in the same order, one of them gets every `info` record. The report shows this, and another `-j` can help.
- A file that's sorted by key gains little, since the children mostly work one after another. With a combiner, a key that's only common at the start of such a file may also be split.
- One core does the routing, at around 5 million records a second on the machine where it was written, so the heavier the summarizer, the more there is to gain.
- A record is scanned from its start for each key field, so a key of dozens of columns is far slower.
- The input is streamed, but every key and its result stay in memory, at about 170 bytes for a short one.

### Stopping

- If samekey and its trackers get SIGKILL together, or samekey gets it while it's stopping a command whose tracker was killed, the commands' processes may run on.
- A daemon that's left during the run by a child that samekey had from the start, as from bash's `2> >(tee log)`, can't be told from a command's. It's stopped too if a command ends by SIGKILL or can't be started.
- SIGKILL, and a signal that samekey doesn't handle, such as SIGUSR1, leave `--out`'s hidden temporary file behind.
- If `--out` is a named pipe that nobody reads, SIGTERM takes five seconds to end the run.
- A command that reads the terminal fails the run, which is noticed by its stopping the command's shell. If the shell traps SIGTTIN, or the reader has a process group of its own, as under `timeout`, only the reader stops, and the run waits for the command or for Ctrl-C. With `timeout --foreground`, it's noticed.

## What's proved, and what's tested

The numbers are those of the rules in NOTES.md.

The compiler proves these for every input:

- **Reading (1, 9).** A file is cut into whole records, and no byte is lost, repeated or moved, except that a byte-order mark is dropped and a missing last line feed is added.
- **Several files (9).** The files are read one after another, in the order of their list, and the run succeeds only if each was read from its start to its end.
- **Files that change (9).** If a file's size and time were taken at the start, then after every read of it the system is asked for them again, and the run fails unless they're the same. Which files they're taken for, and that it's the right file that is asked about, are only tested.
- **Each file's header (7).** With `--header` or `--skip-header`, a later file's header is accepted just if it has the same names as the first, in the same order. One that's refused fails the run.
- **Keys (2, 8).** A record's key is its chosen fields, each without a final carriage return or CSV quotes, and depends on nothing else. Two keys are the same just if they match field by field.
- **Names (7, 8).** A header's names are read as a key's fields are. A chosen name stands for the one column that has it, and is refused just if there's none or more than one.
- **One child for each record (1, 2, 7).** If the run has headers, each file's first record is set aside. Every other record joins the end of exactly one child's queue, unchanged. It can leave that queue only once, and only for that child.
- **Splitting (2).** Without a combiner, all of a key's records are queued for the same child. With one, a key is split only once it's hot, and some other child has had fewer records.
- **Your commands' headers (7).** With `--header`, a command's first line is taken as its header, and never as a result or a subtotal. The run fails if a command prints none, or if two differ in their names or their order. The header chosen for each summarizer is the input's first, unchanged, and the one for the combiner is summarizer 1's.
- **Your commands' other lines (3, 4).** A line is accepted just if it's that command's first for its key, and the key is that command's to answer for. A child answers for the keys that it got records of, and the combiner for those that were split.
- **Combining (3).** The subtotals gathered for the combiner are, for each split key, one line from every child that got some of its records, and nothing else. Each key's lines are together. If one is missing, the combiner isn't started.
- **Results (3, 4).** Each key's one result is the combiner's line if the key was split, and otherwise its one child's. Without `--out`, no result is printed until every key has one, all the input has been read, and every command that ran has exited with 0.
- **Stopping (6).** The system is told to stop any command that hasn't been seen to exit with 0, along with the processes that it started. If it ends by SIGKILL, as when its tracker is killed, samekey goes on to stop what's left. Finding and signaling those is only tested.

The proofs about reading suppose that each file is finished, and doesn't change unnoticed. The limits above say when that may not be so.

The proofs stop at the options, the pipes, the output and the exit code. The rest is only tested:

- **A model** is compared with whole runs, on drawn inputs and in simulations. That shows that your options and your list of files are the ones that the run uses, that the first file and standard input are opened, and that lines that end in a carriage return alone are refused. It also shows that each child starts once, that summarizer 1 runs whenever there's a record, and that the headers, records, subtotals and printed lines get through the pipes whole and in order. Lastly, it shows that the header and the results are written out, and that `--out` is all or nothing.
- **Fixed examples** test the report, the messages and the exit codes.
- **Another CSV writer** tests where a CSV quote opens and closes. The proofs above take that rule from the code, so they wouldn't show a mistake in it. CSV with no quotes is proved to be cut at every line feed and delimiter.
- **Real files (9)** show that `--out` is refused if it's any of the inputs, whether that's named, linked or redirected, and that a missing file is refused before any command starts. A named file that's removed before its turn fails the run. So does a change of size or time, before the file's turn or during it, whether the file is named or redirected, but a later change, removal or rename doesn't. They also show that pipes can be filled in turn, and that 3,653 files can be read under a limit of 1,024 open files.
- **Real commands (5)** show that nothing jams when a summarizer or the combiner prints more than a pipe holds, before, while or after it reads, or when a header is that long.
- **Real processes (6)** show that no command outlives the run, after a failure, a child that can't be started, a read of the terminal, or SIGHUP, SIGINT, SIGQUIT, SIGTERM, SIGXCPU or SIGKILL while either kind of command runs. The same goes for a process that outlasts its shell, and for a command whose tracker is killed at any stage.

Every run also checks that your commands exit with 0, leave no input in their pipe and leave no process running.

## Changing it

Run `stet prove` to check the proofs, and `stet test --scripts` to run the tests. Each module in src/ begins by saying what it's for, and src/job.stet is a good place to start, since it runs the others. The tests in src/main.tests and src/end_to_end/ run the whole program on a simulated machine, and the scripts in test/ run it on the real one.
