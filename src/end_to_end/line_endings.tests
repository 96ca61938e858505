// Lines that end in a carriage return alone.
import server/scenarios { CommandResult, run_command, write_file }
import /src/main { refusal, with_tool }

table LineEnding | text: Str {
  lf             | "\n"
  cr_lf          | "\r\n"
  cr             | "\r"
}

table Note  | text: Str {
  empty     | ""
  word      | "a"
  inches    | "5\""
  quoted    | "\"a,\"\"\""
  quoted_cr | "\"a\rb\""
  quoted_lf | "\"a\nb\""
}

type FewNotes = List<Note> where 1 <= it.size <= 4

test "however its lines end, each of a file's rows is a record, or the file is refused" (
  notes: FewNotes,
  ending: LineEnding,
  has_last_ending: Bool,
  has_mark: Bool,
) with scenarios {
  rows = List.filled_by(notes.size, at => "{at},{notes[at].text}")
  text = rows.join(ending.text) + if has_last_ending { ending.text } else { "" }
  input: Text = if has_mark { "\u{feff}{text}" } else { text }
  with_tool(() => {
    write_file("day", input)
    piped = run_command("--csv -j2 -r cat", input)
    if ending is :cr and rows.size > 1 {
      why = "has a carriage return in its only record, but lines have to end in a line feed"
      expect piped == refusal(2, "the input {why}")
      for option in ["", "--skip-header"] {
        expect run_command("in day --csv {option} -r join") == refusal(2, "\"day\" {why}")
      }
    } else {
      expect piped.exit_code == 0 and piped.stdout == "{text.trim_suffix("\n")}\n"
      expect piped.stderr.contains("\n{rows.size.with_noun("record", "records")}, ")
    }
  })
}

test "without --csv, quotes don't excuse a carriage return, and a final line feed does"
    with scenarios {
  with_tool(() => {
    options = "-q -d {each(",", "blanks")} -r cat"
    line = each("ann,\"1\r2\"", "\rann", "ann\r\r")
    refused = run_command(options, input: line)
    expect refused.exit_code == 2 and refused.stderr.contains("carriage return")
    expect run_command(options, input: "{line}\n") == CommandResult { stdout: "{line}\n" }
  })
}

test "carriage returns are blamed ahead of a quote that they made seem unclosed" with scenarios {
  with_tool(() => {
    expect run_command("--csv -r join", input: "ann,1\r\"bob,\",2\r").stderr
      .contains("carriage return")
    expect run_command("--csv -r join", input: "ann\r,\"1\n")
      == refusal(2, "the input has a quote that's never closed")
  })
}
