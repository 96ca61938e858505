// The command line, the input and output, and the exit codes.
import cli
import io
import sockets
import system
import tasks
import unix
import ./columns { Choice, Column, Columns, Keying }
import ./command_headers
import ./commands
import ./inputs { Input, Origin, OutIsInput, Source }
import ./job
import ./ledger
import ./messages
import ./plan { Plan }
import ./records { Field, Format, Layout }
import ./report
import ./router { ChildCount, RecordCount, max_children }
import ./shell
import ./state
import ./stopping { time_after_signal }

const command_failed: u8 = 1
const bad_usage_or_file: u8 = 2

const output_piece_bytes = 64 << 10

const stop_signals: List<unix.SignalKind> = [:hup, :int, :quit, :term, :xcpu]

// Every command is run by the one function that sees it to its end.
claim never uses programs except [shell.run]

// Spreads records among copies of a summarizer by key, and prints one result for each key.
//
// Several files are read in the order given, as one input. Each is complete, with its own header
// if there are headers. To total a month of daily files:
//   samekey jan-*.csv --csv -r 'awk -F, -v OFS=, "
//     { sum[\$1] += \$2 } END { for (k in sum) print k, sum[k] }"'
//
// FIELDS is a list, with commas, of numbers from 1 and names from a header. A name that's all
// digits or has a comma can be chosen only by number.
//
// To total a table whose header is customer,month,amount by its first two columns:
//   samekey sales.csv --csv --header -k customer,month -r 'awk -F, -v OFS=, "
//     NR == 1 { print; next } { sum[\$1 FS \$2] += \$3 } END { for (k in sum) print k, sum[k] }"'
data Options {
  files: List<cli.FileOrDash>,  // the records, one on each line (default, or -: standard input)
  run: Text,  // the summarizer: a shell command that prints a line for each key
  combine: Text?,  // a shell command that merges a key's results; lets hot keys be split
  hot_after: RecordCount = 1000,  // how many records a key needs before it can be hot
  jobs: ChildCount?,  // how many copies to run (default: one for each CPU)
  key: Text = "1",  // which fields of a record are its key, as in customer,3
  result_key: Text?,  // the same, for results (default: as many fields, from the first on)
  delimiter: Delimiter?,  // between fields: a character, or "blanks" (default: a tab)
  result_delimiter: Delimiter?,  // the same, for results (default: as for records)
  csv: Bool,  // fields may be in double quotes, and the default delimiter is a comma
  header: Bool,  // the first line names the columns: each command gets a header, and prints one
  skip_header: Bool,  // the first line names the columns, and no child gets it
  out: cli.File?,  // save the results here, all or nothing (default: standard output)
  quiet: Bool,  // don't print the report on the balance
}
  where not (header and skip_header), "--header and --skip-header can't be used together",
    files.count(file => file.file() is none) <= 1, "- can't be given twice"

type Delimiter = Text
  where it == "blanks" or (it.size == 1 and it != "\n" and it != "\""),
    "has to be \"blanks\" or one ASCII character, other than a line feed or a double quote"

Options is cli.Cli {
  files as "FILE",
  run as "-r --run COMMAND",
  combine as "-c --combine COMMAND",
  jobs as "-j --jobs",
  key as "-k --key FIELDS",
  result_key as "--result-key FIELDS",
  delimiter as "-d --delimiter",
  out as "-o --out",
  quiet as "-q --quiet"
}

fn format_for(delimiter: Delimiter?, is_csv: Bool) -> Format {
  text = delimiter else return if is_csv { :csv(',') } else { :plain('\t') }
  if text == "blanks" { :blanks } else if is_csv { :csv(text[0]) } else { :plain(text[0]) }
}

fn bad_usage(message: LogLine) -> cli.Error { cli.invalid("samekey", message) }

fn parse_key(option: LogLine, list: Str) -> Columns {
  columns.parse(system.raw_name_bytes(list)) catch bad { fail bad_usage("{option} {bad.message}") }
}

// Returns none if a name was chosen, and there's no header to find it in.
fn keying_for(choice: Choice, has_header: Bool) -> Keying? {
  if has_header { return :from_header(choice) }
  :fixed(choice.layout([]) catch _ { return none })
}

fn Options.plan(self) -> Plan {
  key = parse_key("--key", @key)
  result_key = if @result_key is some(list) {
    parse_key("--result-key", list)
  } else {
    List.filled_by(key.size, at => Column.number(Field(at + 1)))
  }

  if result_key.size != key.size {
    fail bad_usage("--key and --result-key have to list the same number of fields")
  }

  in_records = Choice { format: format_for(@delimiter, @csv), columns: key }
  in_results = Choice {
    format: format_for(@result_delimiter else @delimiter, @csv),
    columns: result_key,
  }

  Plan {
    children: @jobs else min(Process.cpu_count(), max_children),
    summarizer: @run,
    combiner: @combine,
    hot_after: @hot_after,
    records: keying_for(in_records, @header or @skip_header)
      else fail bad_usage("a name in --key needs --header or --skip-header"),
    results: keying_for(in_results, @header)
      else fail bad_usage("a name in --result-key needs --header"),
    passes_header_on: @header,
  }
}

fn Options.origins(self) -> List<Origin> {
  if @files.is_empty() { return [:standard_input] }
  @files.map(operand => if operand.file() is some(file) { :named(file) } else { :standard_input })
}

// Writes nothing until every result has been checked. Returns the report.
fn run_and_write(
  plan: Plan,
  edit source: Source,
  later: [Input],
  write: fn([u8]) fails io.Error,
) -> Text {
  outcome = job.run(plan, edit source, later)

  var piece = outcome.command_headers.heading()
  for line in outcome.ledger.results(outcome.router) {
    piece.extend(line)
    piece.push('\n')
    if piece.size >= output_piece_bytes { write(replace(edit piece, [])) }
  }

  write(piece)
  report.describe(outcome.router, outcome.cpu_times, plan.records.width())
}

fn run(options: Options, plan: Plan) {
  // Nothing is printed until the job has succeeded and every key has its result.
  claim before io.write_stdout(_) { job.run returned _ and ledger.Ledger.results returned _ }
  claim never uses Stdout except [io.write_stdout, io.save_or_print]

  // The first is opened before --out is, since a script may write one pipe and then read the other.
  checked = inputs.check(options.origins(), options.out)
  later = checked[1..]
  var source = checked[0].open(), balance = ""
  if options.out is some(file) {
    // The work is inside the save, so that a file that can't be written is noticed at the start.
    io.save_or_print(file.path(), add => { balance = run_and_write(plan, edit source, later, add) })
  } else {
    balance = run_and_write(plan, edit source, later, bytes => io.write_stdout(bytes))
  }

  if not options.quiet { io.print_error(balance) }
}

fn complain(exit_code: u8, message: Str) -> u8 {
  // After a signal, whatever failed only did so because it was stopped.
  if tasks.is_canceled() { return exit_code }
  io.report(exit_code, "samekey: {system.unquoted_line(message)}")
}

fn run_for_exit_code(options: Options, plan: Plan) -> u8 {
  run(options, plan) catch failure {
    return match failure {
      commands.CommandFailed(failed) => complain(command_failed, messages.for_command(failed))
      ledger.Mistake(mistake) =>
        complain(command_failed, messages.for_mistake(mistake, plan.records.width()))
      command_headers.BadHeader(bad) => complain(command_failed, messages.for_header(bad))
      state.NoHeader(missing) => complain(command_failed, messages.for_no_header(missing))
      commands.OutputCutShort(output) => complain(command_failed, messages.for_output(output))
      state.Interrupted(_) => complain(command_failed, "interrupted")
      inputs.BadInput(bad) =>
        complain(bad_usage_or_file, messages.for_input(bad, options.files.size > 1))
      OutIsInput(_) => complain(bad_usage_or_file, "--out is the input")
      io.Error(e) => if e.reason is :closed {
        unix.SignalKind.pipe.exit_code()
      } else {
        complain(bad_usage_or_file, "{e}")
      }
    }
  }

  0
}

fn main() -> u8 {
  options = cli.read<Options>("samekey") catch e { return cli.report(e) }
  plan = options.plan() catch e { return cli.report(e) }
  (exit_code, received) =
    sockets.until_signal(stop_signals, time_after_signal, () => run_for_exit_code(options, plan))

  // Shells expect a program to end by the signal that it received.
  if received is some(signal) { Signals.exit_with_signal(signal) }
  exit_code
}
