// Compares whole runs with a slow, plain model, on drawn inputs and with faults.
import server/scenarios { CommandResult, run_command, write_file }
import /src/main { with_tool }
import ./fake_shell { headed_join }

type Customer = ann | bob | cy | dee
type FewChildren = Int where 1 <= it <= 4

// Each record's value is its position. A key of several fields has commas between them.
fn input_for(keys: [Str]) -> Text {
  var input = ""
  for at, key in keys { input.add("{key},{at}\n") }
  input
}

// What one copy of `join` would print for that input.
fn one_copy(keys: [Str]) -> Text {
  var output = ""
  for first, key in keys {
    if keys[..first].has(key) { continue }
    var values = List<Text>()
    for at, other in keys {
      if other == key { values.push("{at}") }
    }

    output.add("{key},{values.join("+")}\n")
  }

  output
}

// A split key's values may come in any order.
fn with_values_sorted(output: Str) -> Text {
  var sorted = ""
  for line in output.lines() {
    (key, some(values)) = line.cut_last(',') else panic("a result has a key and values")
    in_order = values.split('+').list().sorted_by(value => (value.size, value))
    sorted.add("{key},{in_order.join("+")}\n")
  }

  sorted
}

// A run has to give these results without a combiner, and the same but for their order with one.
fn expect_results(options: Str, combiner: Str, input: Str, results: Str) {
  whole = run_command(options, input)
  expect whole.exit_code == 0 and whole.stdout == results

  split = run_command("{options} -c {combiner}", input)
  expect split.exit_code == 0 and with_values_sorted(split.stdout) == results
}

test "the results are those of one copy" (customers: List<Customer>, jobs: FewChildren)
    with scenarios {
  keys = customers.map(customer => customer.name)
  with_tool(() => {
    expect_results("-d, -j{jobs} --hot-after 2 -r join", "join", input_for(keys), one_copy(keys))
  })
}

fn expect_right_or_nothing(result: CommandResult, right: Str) {
  if result.exit_code == 0 {
    expect result.stdout == right
  } else if result.exit_code == 137 or result.stderr.contains("\"standard output\"") {
    // What was printed before a kill, or before the output broke, can't be taken back.
    expect right.starts_with(result.stdout)
  } else {
    expect result.stdout == ""
  }
}

test "whatever fails, and in whatever order, no result is ever wrong" with scenarios {
  input = input_for("bob bob bob ann bob cy bob ann".words().list())
  right = "bob,0+1+6+2+4\nann,3+7\ncy,5\n"
  with_tool(() => {
    result = simulate(() => run_command("-q -d, -j3 --hot-after 2 -r join -c join", input))
    expect_right_or_nothing(result, right)
  })
}

// Some pairs of these join up to the same text, and one pair is the header's own.
table Cell | text: Str {
  empty    | ""
  wh       | "wh"
  en       | "en"
  who      | "who"
  when     | "when"
}

// This puts a table's key last, and out of order.
fn with_columns_reversed(input: Str) -> Text {
  input.lines().map(line => "{line.split(',').list().reversed().join(",")}\n").join("")
}

const monthly = "-d, --header -k who,2 --result-key 1,when --hot-after 2"
  + " -r 'join --reads n,when,who --key 3,2 --value 1 --prints who,when,all'"

const merge = "'join --reads who,when,all --key 1,2 --value 3 --prints who,when,all'"

test "a table's results are those of one copy" (drawn: List<(Cell, Cell)?>, jobs: FewChildren)
    with scenarios {
  // One key is far commoner than the rest, so that it's often split.
  rows = drawn.map(row => row else (Cell.who, Cell.when))
  keys = rows.map(row => "{row.0.text},{row.1.text}")
  input = with_columns_reversed("who,when,n\n" + input_for(keys))
  results: Text = if keys.is_empty() { "" } else { "who,when,all\n" + one_copy(keys) }
  with_tool(() => expect_results("{monthly} -j{jobs}", merge, input, results))
}

test "whatever fails, a table's results are right and under one header, or there are none"
    with scenarios {
  input = "n,when,who\n0,jan,bob\n1,jan,bob\n2,jan,bob\n3,feb,bob\n4,jan,bob\n5,jan,ann\n"
  right = "who,when,all\nbob,jan,0+1+2+4\nbob,feb,3\nann,jan,5\n"
  with_tool(() => {
    result = simulate(() => run_command("-q -j3 {monthly} -c {merge}", input))
    expect_right_or_nothing(result, right)
  })
}

data Export { customers: List<Customer>, has_mark: Bool, lacks_last_line_feed: Bool }
type FewExports = List<Export> where 1 <= it.size <= 4

test "several files give the results and the report of one with all of their records" (
  exports: FewExports,
  has_header: Bool,
  jobs: FewChildren,
) with scenarios {
  keys = exports.flat_map(export => export.customers.map(customer => customer.name))
  header = if has_header { "name,n\n" } else { "" }
  commands = if has_header {
    "--header -r '{headed_join()}' -c '{headed_join()}'"
  } else {
    "-r join -c join"
  }

  with_tool(() => {
    var names = "", position = 0
    for at, export in exports {
      var text: Text = if export.has_mark { "\u{feff}{header}" } else { header }
      for customer in export.customers {
        text.add("{customer.name},{position}\n")
        position += 1
      }

      write_file("day{at}", if export.lacks_last_line_feed { text.trim_suffix("\n") } else { text })
      names.add(" day{at}")
    }

    options = "-d, -j{jobs} --hot-after 2 {commands}"
    several = run_command(options + names)
    expect several == run_command(options, input: header + input_for(keys))
    expect several.exit_code == 0
    expect with_values_sorted(several.stdout.trim_prefix(header)) == one_copy(keys)
  })
}

test "whatever fails, the results have every file's records, or there are none" with scenarios {
  with_tool(() => {
    result = simulate(() => run_command("in - in -q -d, -j2 -r join", input: "cy,6\nann,7"))
    expect_right_or_nothing(result, "ann,1+3+7+1+3\nbob,2+5+2+5\ncy,4+6+4\n")
  })
}
