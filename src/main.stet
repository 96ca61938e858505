// The command line, the input and output, and the exit codes.
import cli
import io
import system
import unix
import ./job { Plan }
import ./ledger
import ./messages
import ./records { Field, Layout }
import ./report
import ./router { ChildCount, RecordCount, max_children }

const command_failed: u8 = 1
const bad_usage_or_file: u8 = 2

// Spreads records among copies of a summarizer by key, and prints one result for each key.
data Options {
  file: cli.FileOrDash?,  // the records, one on each line (default: standard input)
  run: Text,  // the summarizer: a shell command that prints a line for each key
  combine: Text?,  // a shell command that merges a key's results; lets hot keys be split
  hot_after: RecordCount = 1000,  // how many records a key needs before it can be hot
  jobs: ChildCount?,  // how many copies to run (default: one for each CPU)
  key: Field = 1,  // which field of a record is its key
  result_key: Field = 1,  // which field of a result is its key
  delimiter: Delimiter = "\t",  // what separates fields
  quiet: Bool,  // don't print the report on the balance
}

type Delimiter = Text where it.size == 1, "has to be one ASCII character"

Options is cli.Cli {
  file as "FILE",
  run as "-r --run COMMAND",
  combine as "-c --combine COMMAND",
  jobs as "-j --jobs",
  key as "-k --key",
  delimiter as "-d --delimiter",
  quiet as "-q --quiet"
}

fn Options.plan(self) -> Plan {
  Plan {
    children: @jobs else min(Process.cpu_count(), max_children),
    summarizer: @run,
    combiner: @combine,
    hot_after: @hot_after,
    record_layout: Layout { delimiter: @delimiter[0], key_field: @key },
    result_layout: Layout { delimiter: @delimiter[0], key_field: @result_key },
  }
}

fn summarize(options: Options) {
  var input = io.reader_or_stdin(options.file?.path())
  outcome = job.run(options.plan(), edit input)
  results = outcome.ledger.results(outcome.router)
  io.with_stdout(
    add => for line in results {
      add(line)
      add("\n")
    }
  )

  if not options.quiet {
    io.print_error(report.describe(outcome.router, outcome.cpu_times))
  }
}

fn complain(exit_code: u8, message: Str) -> u8 {
  io.report(exit_code, "samekey: {system.unquoted_line(message)}")
}

fn main() -> u8 {
  options = cli.read<Options>("samekey") catch e { return cli.report(e) }
  summarize(options) catch failure {
    return match failure {
      job.CommandFailed(failed) => complain(command_failed, messages.for_command(failed))
      ledger.Mistake(mistake) => complain(command_failed, messages.for_mistake(mistake))
      job.Interrupted(_) => complain(command_failed, "interrupted")
      io.Error(e) => complain(bad_usage_or_file, "{e}")
    }
  }

  0
}
