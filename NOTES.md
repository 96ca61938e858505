# Notes

## Open questions about the spec
- **Is a key without a result a mistake?** The spec says "one result per key", so it is: a summarizer that leaves a key out, or prints it twice, fails the run. A filter, such as "only totals over 100", has to come after this program. Inside a summarizer it would drop subtotals of a split key without a trace.
- **Should a failure early in a pipeline fail the run?** It doesn't, since `sh` reports only the last stage. If the first stage of `parse | total` dies after taking in the last of its input, and every key still gets a line, the totals are too low and the run exits with 0. Running commands with `pipefail` would catch that, but not every `sh` has it, and it also fails a pipeline whose `grep` finds nothing.
- **How common is "overwhelmingly common"?** The spec gives no number. README.md has the rule that was chosen. It goes by the records so far, so a sorted file of 1,000 equally common keys has its first few split. A sum is still right, but those keys lose their order. Judging by the whole file would take a second pass.
- **Should commands be cut off from the terminal?** One that reads it is meant to fail the run, but the run waits instead when the read doesn't stop its shell (see the end of README.md). And under `stty tostop`, a mere warning on standard error fails the run. Starting each command through `setsid` should end both. But the program would then need that tool, and a command that can't open the terminal might carry on without it.
- **Should commands get the caller's other descriptors?** They get only the standard three, so `3> log` or `3< rates` on the command line doesn't reach them. If they got the rest, the copies would compete for anything that can be read only once.

## Rules that must always hold
1. Each of my records goes to exactly one summarizer, unchanged.
2. Without a combining command, all of a key's records reach the same child, in their original order.
3. A key is split only if I gave a combining command, and only once it swamps a child.
4. I never get a subtotal as if it were a total: a split key's result comes from the combiner, which was given all of its subtotals.
5. I get exactly one result for each key. If anything went wrong, I get an error and no results.
6. However much my commands print, and whenever they print it, the run doesn't jam.
7. When the run is over, however it ended, none of my commands is still running.

## Other rules
- Keys are compared byte for byte, after a final carriage return and then CSV quotes are removed. So a carriage return inside quotes stays. Case and spaces count.
- Only spaces and tabs are `blanks`, and those at the start of a record don't make a field.
- A blank line, or a record with too few fields, is a record with the empty key.
- A last record with no line feed gets one. A byte-order mark at the start of the input is dropped.
- With `--csv`, a quote is special only in a field that begins with one, and one that's never closed fails the run. Fields that are separated by `blanks` are never quoted.
- New keys go to the children in turn, so the same input and options always give the same routing.
- A child starts at its first record. With fewer keys than children, some may never start.
- At the first failure, or at SIGHUP, SIGINT, SIGQUIT, SIGTERM or SIGXCPU, the commands get SIGTERM, and SIGKILL two seconds later. A command that failed is stopped first, and then the others. If this program is killed, so are they, and `--out`'s hidden temporary file stays.
- A command fails the run if a process of its own outlasts its shell by a second, and that process is then stopped in the same way. It also fails the run if it reads from the terminal. What it writes to standard error is passed through.
- A file is read up to the size that it had at the start. If it gets shorter, the run fails.
- `--out` can't be the input, though that can't be seen through a pipe. If the reader of standard output goes away, the exit code is 141, with no message.
