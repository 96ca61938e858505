# Notes

## Rules that must always hold
1. Each of my records goes to exactly one summarizer, unchanged.
2. Without a combining command, all of a key's records reach the same child, in their original order. With one, a key is split only once it swamps a child.
3. I never get a subtotal as if it were a total: a split key's result comes from the combiner, which was given all of its subtotals.
4. I get exactly one result for each key. If anything went wrong, I get an error and no results.
5. However much my commands print, and whenever they print it, the run doesn't jam.
6. When the run is over, however it ended, none of my commands is still running.
7. Files whose headers differ are never totalled together, and no header is ever taken for a record, a subtotal or a result. With `--header`, my results come under exactly one header, which every command agreed on.
8. Records that differ in any key field are never treated as one key, and records that match in all of them always are.
9. Every file that I name is read to its end, in the order in which I named them. If one can't be, or a file's size or modification time changes before then, I get an error and no results.

## Other rules

### Keys and headers
- A key's fields, and a header's names, are compared byte for byte, after each has lost a final carriage return and then its CSV quotes. So a carriage return inside quotes stays.
- A field that a record lacks is empty, and a blank line is a record that lacks them all.
- With `--csv`, a quote is special only in a field that begins with one, and never under `-d blanks`.
- Under `-d blanks`, any blanks at the start of a record don't make a field, and a carriage return that stands alone at the end of a header isn't a name.
- An empty name counts, so `a,b,` and `a,b` are different headers. A name that isn't chosen may be repeated.
- A name in `--key` or `--result-key` is taken as it's typed, with any quotes, spaces or sign, so `+1` is a name.
- A file that's empty, or has only a byte-order mark, needs no header. One that has only a header still has to agree with the others.

### Files
- A folder, or a file that can't be opened, is refused before any command starts. A pipe or a device isn't opened until its turn.
- A change to a file is noticed when it's next read, so one that comes before its turn is reported only then. A named file that's gone by its turn fails the run as missing, and one that was replaced is judged by its size and time.
- `--out` isn't refused for being an input if that input comes through a pipe, since it can't be seen there.
- If the reader of standard output goes away, the exit code is 141, with no message.

### Commands
- The same input and options always give the same routing.
- A child starts at its first record. With fewer keys than children, some may never start.
- Commands get only the standard three descriptors, so `3> log` doesn't reach them. What they write to standard error is passed through.
- A command fails the run if a process of its own outlasts its shell by a second. Under `stty tostop`, so does one that writes a warning to the terminal.
- At the first failure, or at SIGHUP, SIGINT, SIGQUIT, SIGTERM or SIGXCPU, the commands and their processes get SIGTERM, and SIGKILL two seconds later. A command that failed is stopped first, and then the others. After a signal, the run ends within five seconds, whatever is left.
- If a command's tracker is killed, so is its shell. Each of its other processes gets SIGTERM once its parent has ended, and all get SIGKILL two seconds after the first. If one is still there after five more, the run says so and exits. Children that this program had from the start are spared.

### Messages
- A message about a file's header, quotes or carriage returns names the file if there are several, and otherwise calls it "the input".
- If a file is refused for its carriage returns, and also seems to have an unclosed quote or a bad header, the message is about the carriage returns.
- If a header lacks or repeats a chosen name, and also differs from an earlier one, the message is about the name.
- A message that shows two headers cuts each to 100 bytes, and adds the first column that differs, with its whole name in each, or "missing".
- Under `--header`, a command that prints only results has its first taken for its header, so the message may be about a key with no result.
