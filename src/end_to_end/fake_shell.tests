// A stand-in for `sh -c` on the simulated machine, and the four commands that it knows.
import cli
import io

pub fn fake_shell() -> u8 {
  [_, command_line] = Env.args() else panic("sh gets -c and a command line")
  words = command_line.words().list()
  input = io.read_stdin() catch _ { return 1 }
  output: List<u8> = match words.first() else "" {
    "fail" => return 3
    "silent" => []
    "cat" => input
    "join" => {
      join = cli.parse<Join>("join", words[1..]) catch e { return cli.report(e) }
      (join.output(input.utf8_lossy()) else return 9).into_bytes()
    }
    else => return 127
  }

  io.write_stdout(output) catch _ { return 1 }
  0
}

// Reads lines such as "ann,3", and prints each key's values in the order that it got them, as in
// "ann,3+1". So it can be the summarizer or the combiner.
data Join {
  key: Text = "1",  // the numbers of the key's fields, with commas between them
  value: Int = 2,   // the number of the field that's joined
  reads: Text?,     // exit with 9 unless the first line is this header
  prints: Text?,    // take the first line for a header, and print this one in its place
  brackets: Bool,   // mark each result, as in "ann,(3+1)"
  without: Text?,   // leave out this key's result
  extra: Text?,     // print this line after the results
  unended: Bool,    // leave out the last line feed
}

Join is cli.Cli

// Returns none if it didn't get the header that it reads.
fn Join.output(self, input: Str) -> Text? {
  lines = input.lines()
  if @reads is some(header) and lines.first() != header { return none }
  records = if @prints is none { lines[..] } else { lines[1..] }

  var printed = List<Text>()
  if @prints is some(header) { printed.push(header) }
  for key, values in @values_by_key(records) {
    if key == @without { continue }
    joined = values.join("+")
    printed.push(if @brackets { "{key},({joined})" } else { "{key},{joined}" })
  }

  if @extra is some(line) { printed.push(line) }
  if @unended { printed.join("\n") } else { printed.map(line => "{line}\n").join("") }
}

fn Join.values_by_key(self, records: [Str]) -> Map<Text, List<Text>> {
  key_fields = @key.split(',').filter_map(number => number.to_int())
  var values = Map<Text, List<Text>>()
  for record in records {
    key = key_fields.map(number => field(record, number)).join(",")
    values.get_or_insert(key, []).push(field(record, @value))
  }

  values
}

fn field(record: Str, number: Int) -> Str { record.split(',').get(number - 1) else "" }

// The command that joins records under the header "name,n".
pub fn headed_join(prints: Str = "name,n") -> Text { "join --reads name,n --prints {prints}" }
