// The headers of the files and of the commands.
import server/scenarios { CommandResult, read_file, run_command, write_file }
import /src/main { refusal, skewed, with_tool }
import ./fake_shell { headed_join }

// Each option that gives the files headers, with a summarizer that suits it.
fn each_header_option() -> Text {
  each("--header -r '{headed_join()}'", "--skip-header -r join")
}

test "a header and a byte-order mark aren't records" with scenarios {
  with_tool(() => {
    expect run_command("--csv -r join --skip-header", input: "name,n\nann,1\n").stdout == "ann,1\n"
    expect run_command("--csv -r fail --skip-header", input: "name,n").exit_code == 0
    expect run_command("--csv -r join", input: "\u{feff}ann,1\nann,2\n").stdout == "ann,1+2\n"
  })
}

test "a header with no records starts nothing, and gives no output" with scenarios {
  with_tool(() => {
    expect run_command("--csv --header -k customer -r fail", input: "note,note,customer\n")
      == CommandResult { stderr: "no records\n" }
  })
}

test "a wholly empty input has no header to look in" with scenarios {
  with_tool(() => {
    expect run_command(
      "{each("--header", "--skip-header")} -k name -r fail",
      input: each("", "\u{feff}"),
    ) == CommandResult { stderr: "no records\n" }
  })
}

test "each file has a header of its own, and the summarizers get only the first" with scenarios {
  with_tool(() => {
    write_file("empty", each("", "\u{feff}"))
    write_file("a", "name,n\nann,1")
    write_file("bare", "name,n")
    write_file("b", "\u{feff}\"name\",n\r\nbob,2\nname,n\nann,3\n")
    files = "empty {each("", "bare")} a bare empty b -q --csv -j2 -k name"
    results = "ann,1+3\nbob,2\nname,n\n"
    expect run_command("{files} --header -r '{headed_join()}'")
      == CommandResult { stdout: "name,n\n{results}" }
    expect run_command("{files} --skip-header -r join") == CommandResult { stdout: results }
  })
}

// Takes what's said of two headers, and the first column that differs, with its two names.
fn difference(message: Str, column: Int, former: Str, latter: Str) -> Text {
  "{message}; column {column} is {former} in the former and {latter} in the latter"
}

test "a later header with other names, more, fewer or another order is refused, whatever the key"
    with scenarios {
  with_tool(() => {
    (line, column, name, first_name) = each(
      ("name,N", 2, `"N"`, `"n"`),
      ("name,n,", 3, `""`, "missing"),
      ("name", 2, "missing", `"n"`),
      ("n,name", 1, `"n"`, `"name"`),
      ("bob,2", 1, `"bob"`, `"name"`),
      ("Monday", 1, `"Monday"`, `"name"`),
    )
    key = if line.contains("name") { each("1", "name") } else { "1" }
    options = "--csv -k {key} {each_header_option()}"
    later = "{line}\n{each("", "cy,3\n")}"
    write_file("a", "name,n\n{each("", "ann,1\n")}")
    write_file("b", later)
    for (operand, whose) in [("b", "b"), ("-", "standard input")] {
      message = "\"{whose}\" has the header \"{line}\", but the first header was \"name,n\""
      expect run_command("a {operand} {options}", input: later)
        == refusal(2, difference(message, column, name, first_name))
    }
  })
}

test "a later header that lacks a chosen name is refused for that" with scenarios {
  with_tool(() => {
    write_file("a", "name,n\nann,1\n")
    expect run_command("a - --csv -k name {each_header_option()}", input: "who,n\nann,2\n")
      == refusal(2, `"standard input"'s header has no column named "name"`)
  })
}

const headed = "name,n\n" + skewed

test "the results come under one header, which counts nowhere in the report" with scenarios {
  with_tool(() => {
    result = run_command("-d, -j2 --header -k name --result-key name -r '{headed_join()}'", headed)
    expect result.exit_code == 0 and result.stdout == "name,n\nbob,1+2+4+5\nann,3\n"
    expect result.stderr == run_command("-d, -j2 -r join", skewed).stderr
  })
}

test "the combiner gets the header too, and --out has summarizer 1's" with scenarios {
  with_tool(() => {
    commands = "-r '{headed_join()}' -c '{headed_join(`"name",n`)} --brackets'"
    expect run_command("-q --csv -j2 --hot-after 2 --header -o out {commands}", headed)
      == CommandResult {}
    expect read_file("out") == "name,n\nbob,(1+2+5+4)\nann,3\n"
  })
}

test "a command's header that's missing, differs or lacks a name gives no results" with scenarios {
  with_tool(() => {
    options = "-d, -j2 --hot-after 2 --header -r '{headed_join()}'"
    expect run_command("{options} -c silent", headed)
      == refusal(1, "the combiner printed no header")
    expect run_command("{options} -j1 -r silent", headed)
      == refusal(1, "summarizer 1 printed no header")
    swapped = `the combiner printed the header "n,name", but summarizer 1 printed "name,n"`
    expect run_command("{options} -c '{headed_join("n,name")}'", headed)
      == refusal(1, difference(swapped, 1, `"n"`, `"name"`))
    expect run_command("{options} -j1 --result-key Name", headed)
      == refusal(1, `summarizer 1's header has no column named "Name"`)
    expect run_command("{options} --result-key name -c '{headed_join("name,name")}'", headed)
      == refusal(1, `the combiner's header has more than one column named "name"`)
  })
}

// The long ones are more than a message shows of a header, and differ only at their ends.
type Name = short | long | other_long | empty

fn Name.text(self) -> Text {
  match self {
    :short => "n"
    :long => "{"x".repeat(150)}1"
    :other_long => "{"x".repeat(150)}2"
    :empty => ""
  }
}

type FewNames = List<Name> where it.size <= 4

fn header_of(names: [Name]) -> Text { "name" + names.map(name => ",{name.text()}").join("") }

fn shown(name: Name?) -> Text {
  if name is some(it) { "\"{it.text()}\"" } else { "missing" }
}

test "a message about two headers gives the first column that differs, with its names" (
  common: FewNames,
  rest: FewNames,
  other_rest: FewNames,
) with scenarios {
  if rest.first() == other_rest.first() { return }
  (header, other) = (header_of(common + rest), header_of(common + other_rest))
  ending = "; column {common.size + 2} is {shown(rest.first())} in the former"
    + " and {shown(other_rest.first())} in the latter\n"
  with_tool(() => {
    write_file("a", other)
    write_file("b", header)
    for option in ["--header", "--skip-header"] {
      files = run_command("a b --csv {option} -r fail")
      expect files.exit_code == 2 and files.stderr.ends_with(ending)
    }

    commands = run_command(
      "--csv -j2 --hot-after 2 --header -r '{headed_join(other)}' -c 'join --prints {header}'",
      headed,
    )
    expect commands.exit_code == 1 and commands.stderr.ends_with(ending)
  })
}
