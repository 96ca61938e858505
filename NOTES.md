# Notes

## Open questions about the spec
- **Is a key without a result a mistake?** The spec says "one result per key", so it is: a summarizer that leaves a key out, or prints it twice, fails the run. A filter, such as "only totals over 100", has to come after this program. Inside a summarizer it would drop subtotals of a split key without a trace.
- **How common is "overwhelmingly common"?** The spec gives no number. README.md has the rule that was chosen.
- **Should commands be cut off from the terminal?** One that reads it is meant to fail the run, but that's missed when the read doesn't stop its shell (see the end of README.md). Catching those would take a session for each command, which the toolchain's process trees don't offer.

## Rules that must always hold
1. Each of my records goes to exactly one summarizer, unchanged.
2. Without a combining command, all of a key's records reach the same child, in their original order.
3. A key is split only if I gave a combining command, and only once it swamps a child.
4. I never get a subtotal as if it were a total: a split key's result comes from the combiner, which was given all of its subtotals.
5. I get exactly one result for each key. If anything went wrong, I get an error and no results.
6. However much my commands print, and whenever they print it, the run doesn't jam.
7. When the run is over, however it ended, none of my commands is still running.

## Other rules
- Keys are compared byte for byte, after a final carriage return and then CSV quotes are removed. So a carriage return inside quotes stays. Case and spaces count.
- Only spaces and tabs are `blanks`, and those at the start of a record don't make a field.
- A blank line, or a record with too few fields, is a record with the empty key.
- A last record with no line feed gets one. A byte-order mark at the start of the input is dropped.
- With `--csv`, a quote is special only in a field that begins with one, and one that's never closed fails the run. Fields that are separated by `blanks` are never quoted.
- New keys go to the children in turn, so the same input and options always give the same routing.
- A child starts at its first record. With fewer keys than children, some may never start.
- At the first failure, or at SIGHUP, SIGINT, SIGQUIT, SIGTERM or SIGXCPU, the commands get SIGTERM, and SIGKILL two seconds later. If this program is killed, so are they.
- A command fails the run if a process of its own outlasts its shell by a second, and that process is then stopped in the same way. It also fails the run if it reads from the terminal. What it writes to standard error is passed through.
- `--out` can't be the input. If the reader of standard output goes away, the exit code is 141, with no message.
