# Notes

## Open questions about the spec
1. Should files in /sys be checked for changes? The ticket lets off pipes, devices and /proc. The system makes up the times in /sys too, so they're left unchecked as well.

## Rules that must always hold
1. Each of my records goes to exactly one summarizer, unchanged.
2. Without a combining command, all of a key's records reach the same child, in their original order.
3. A key is split only if I gave a combining command, and only once it swamps a child.
4. I never get a subtotal as if it were a total: a split key's result comes from the combiner, which was given all of its subtotals.
5. I get exactly one result for each key. If anything went wrong, I get an error and no results.
6. However much my commands print, and whenever they print it, the run doesn't jam.
7. When the run is over, however it ended, none of my commands is still running.
8. With `--header`, my results come under exactly one header, which every command agreed on. No header is ever taken for a record, a subtotal or a result.
9. Records that differ in any key field are never treated as one key, and records that match in all of them always are.
10. Every file that I name is read to its end, in the order in which I named them, or I get an error and no results.
11. Files whose headers differ are never totalled together.
12. If a file's size or modification time changes before it's been read to its end, I get an error and no results.

Rules 1 to 7 also hold with headers, and with keys of several columns. Rules 1 to 9 also hold with several files.

## Other rules
- A key's fields are compared one by one and byte for byte, after each has lost a final carriage return and then its CSV quotes. So a carriage return inside quotes stays. Case and spaces count.
- A header's names are read in the same way. An empty name counts, so `a,b,` and `a,b` are different headers. With `blanks`, a carriage return that stands alone at the end isn't a name.
- A name in `--key` or `--result-key` is taken as it's typed, with any quotes or spaces. Whatever isn't all digits is a name, even `+1`. Only a chosen name has to be unique in its header.
- A command's first line is its header, whatever it holds. So one that prints only results fails the run, though the message may be about a key with no result.
- Only spaces and tabs are `blanks`, and those at the start of a record don't make a field.
- A field that a record lacks is empty, and a blank line is a record that lacks them all.
- A summarizer that leaves a key out, or prints it twice, fails the run. So a filter, such as "only totals over 100", has to come after this program.
- Each file is complete in itself, and no record runs on into the next. Its last record gets a line feed if it has none, a byte-order mark at its start is dropped, and if the run has headers, its first record is one. A file that's empty, or has only that mark, needs no header. One that has only a header still has to agree with the others.
- With `--csv`, a quote is special only in a field that begins with one, and one that isn't closed in its own file fails the run. Fields that are separated by `blanks` are never quoted.
- New keys go to the children in turn, so the same input and options always give the same routing.
- A child starts at its first record. With fewer keys than children, some may never start.
- At the first failure, or at SIGHUP, SIGINT, SIGQUIT, SIGTERM or SIGXCPU, the commands get SIGTERM, and SIGKILL two seconds later. A command that failed is stopped first, and then the others. If this program is killed, so are they, and `--out`'s hidden temporary file stays.
- If the process that tracks a command is killed, so is the command's shell. Each of its other processes gets SIGTERM once its parent has ended, and all get SIGKILL two seconds after the first. If one is still there after five more, the run says so and exits. Children that this program had from the start are spared. But a daemon that one of those leaves during the run can't be told from a command's, and is stopped too if a command ends by SIGKILL or can't be started.
- A command fails the run if a process of its own outlasts its shell by a second, and that process is then stopped in the same way. It also fails the run if it reads from the terminal. What it writes to standard error is passed through.
- Commands get only the standard three descriptors, so `3> log` doesn't reach them. They aren't cut off from the terminal, so under `stty tostop` a warning on standard error fails the run.
- A change to a file is noticed when it's next read, so one that comes before its turn is reported only then. A named file that's gone by its turn fails the run as missing, and one that was replaced is judged by its size and time.
- A folder, or a file that can't be opened, is refused before any command starts. A pipe or a device isn't opened until its turn.
- A file that's refused for its carriage returns may also seem to have an unclosed quote, and the message is then about the carriage returns.
- A message about a file's header, quotes or carriage returns names the file if there are several, and otherwise calls it "the input".
- A message that shows two headers cuts each to 100 bytes, and adds the first column that differs, with its whole name in each, or "missing".
- `--out` can't be any of the inputs, though that can't be seen through a pipe. If the reader of standard output goes away, the exit code is 141, with no message.
