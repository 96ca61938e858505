// One run. A task reads the input and deals it, while each child's task feeds and drains that
// child. They meet in the State, and nothing else is shared.
import exec
import io
import tasks
import ./inputs { BadInput, Flaw, Input, Source, without_mark }
import ./ledger { Role }
import ./plan { Plan }
import ./records { Format }
import ./shell
import ./splitter { Splitter, is_one_record, joined }
import ./state { Job, Outcome, State, wait_for_batch, wait_for_room }

pub data CommandFailed { role: Role, trouble: shell.Trouble }
pub data Interrupted {}

// A command's output ended inside quotes.
pub data OutputCutShort { role: Role }

// Reads `source`, and then each of `later`. The first failure stops everything else.
pub fn run(plan: Plan, edit source: Source, later: [Input]) -> Outcome {
  // There's an outcome only if the whole input was dealt, and every command ended well.
  claim if succeeds { deal_inputs returned _ and run_command never failed }

  // Nothing goes around the functions that have the claims on these calls.
  claim never uses Job.add_record except [deal_input]
  claim never uses Job.start_file except [deal_input]
  claim never uses Job.take_batch except [run_summarizer]
  claim never uses Job.file_line except [run_command]
  claim never uses shell.run except [run_command]
  claim deal_inputs.calls.size <= 1
  claim before deal_inputs(first, rest, _) {
    identical(first, old source) and identical(rest, later)
  }

  claim before deal_input(_, format) { format == plan.records.format() }

  // The combiner is the user's combining command, and it runs once its input has been gathered.
  claim before run_command(role, command, _, _, _) {
    if role is :combiner {
      command == plan.combiner and State.gather_subtotals returned true
    }
  }

  with Job = State.new(plan) {
    (_, cpu_times) = tasks.all(
      () => deal_inputs(edit source, later, plan.records.format()),
      () => tasks.map_index(plan.children, child => run_summarizer(plan, Size(child))),
    )

    if tasks.is_canceled() { fail Interrupted {} }
    if plan.combiner is some(command) and Job.gather_subtotals() {
      _ = run_command(:combiner, command, plan.results.format(), [], () => Job.take_subtotals())
    }

    Job.finish(cpu_times)
  }
}

spec fn with_last_line_feed(bytes: [u8]) -> [u8] {
  if bytes.is_empty() or bytes.last() == '\n' { bytes } else { bytes + ['\n'] }
}

// The records that have been dealt so far, in order.
spec fn dealt() -> [u8] {
  Job.add_record.calls.flat_map(call => call.args.record + ['\n'])
}

fn deal_inputs(edit source: Source, later: [Input], format: Format) {
  // Each file is opened in its turn, once all those before it have been dealt to their ends.
  claim before Input.open(next) {
    turn = Input.open.calls.size
    turn < later.size and identical(next, later[turn]) and deal_input.calls.size == turn + 1
  }

  // They're dealt in the order given, each from its start, and none is left out.
  claim before deal_input(opened, _) {
    turn = deal_input.calls.size
    turn == Input.open.calls.size
      and if turn == 0 {
        identical(opened, old source)
      } else {
        later[turn - 1].is_at_start(opened)
      }
  }

  claim if succeeds {
    deal_input.calls.size == later.size + 1 and deal_input never failed
  }

  claim never uses files except [files.read]

  claim before Job.add_record(_) { Job.end_input never called }
  claim if succeeds { Job.end_input called }

  {
    deal_input(edit source, format)
    for next in later {
      source = next.open()
      deal_input(edit source, format)
    }
  } catch Flaw(flaw) {
    fail BadInput { name: source.name(), flaw }
  }

  Job.end_input()
}

// Each file is complete in itself, so no record runs on from one into the next.
fn deal_input(edit source: Source, format: Format) {
  // The records add up to the input, with a line feed at the end if it had none.
  claim never uses files except [files.read]
  claim every contents: List<u8> {
    if succeeds and io.holds(source.name(), contents) {
      dealt() == with_last_line_feed(without_mark((old source).unread(contents)))
    }
  }

  claim before Job.add_record(record) { is_one_record(format, record) }

  // Neither a header that's refused nor a change to the file is ever passed over.
  claim if succeeds { Job.add_record never failed and Source.fill never failed }
  claim never uses io.Reader.fill except [Source.fill]

  // Any header is looked for in the file's first record, and in no other.
  claim before Job.add_record(_) { Job.start_file called }
  claim before Job.start_file { Job.add_record never called }

  Job.start_file()
  source.skip_byte_order_mark()
  var splitter = Splitter.new(format)
  while source.fill(1) > 0 {
    invariant source.name() == (old source).name() and splitter.format == format
    invariant every contents: List<u8> {
      if io.holds(source.name(), contents) {
        dealt() + splitter.unfinished + source.unread(contents)
          == without_mark((old source).unread(contents))
      }
    }

    deal_all(splitter.add(source.buffered()).records())
    source.skip_buffered()
    if not wait_for_room() { fail Interrupted {} }
  }

  // Carriage returns come first, since they can make a quote seem unclosed, or a header seem bad.
  if splitter.has_return_endings() { fail Flaw.carriage_returns }
  if splitter.is_in_quotes() { fail Flaw.unclosed_quote }
  if splitter.finish() is some(record) { Job.add_record(record) }
}

fn deal_all(records: [[u8]]) {
  claim if succeeds { dealt() == joined(records) and Job.add_record never failed }

  for record in records { Job.add_record(record) }
}

fn run_summarizer(plan: Plan, child: Size) -> Duration? {
  // One copy of the summarizer gets this child's batches, and its lines are filed as this child's.
  claim shell.run.calls.size <= 1
  claim before shell.run(command, _, _, _, _) { command == plan.summarizer }
  claim before Job.take_batch(taken) { taken == child }
  claim before Job.file_line(role, _) { role == :summarizer(child) }

  // It's left out only if no batch came for it.
  claim if succeeds {
    shell.run returned _ or (wait_for_batch returned false and not wait_for_batch returned true)
  }

  // Many commands print a line or fail when they get no input, so a child starts at its first
  // record.
  if not wait_for_batch(child) { return none }

  run_command(
    :summarizer(child),
    plan.summarizer,
    plan.results.format(),
    [exec.Variable { name: "SAMEKEY_CHILD", value: "{child + 1}" }],
    () => if wait_for_batch(child) { Job.take_batch(child) } else { none },
  )
}

// Files each line as it's printed, so that a command that prints too much is stopped early.
fn run_command(
  role: Role,
  command: Str,
  format: Format,
  variables: [exec.Variable],
  next_input: concurrent fn() -> List<u8>?,
) -> Duration? {
  claim before Job.file_line(filed_as, line) { filed_as == role and is_one_record(format, line) }
  claim if succeeds { shell.run returned _ and Job.end_output(role) returned _ }
  claim before shell.run(_, _, header, _, _) {
    last Job.header_for(asked) returned given and asked == role and given == header
  }

  var output = Splitter.new(format)
  cpu_time = shell.run(command, variables, Job.header_for(role), next_input, chunk => {
    for line in output.add(chunk).records() { Job.file_line(role, line) }
  }) catch shell.Trouble(trouble) {
    fail CommandFailed { role, trouble }
  }

  if output.is_in_quotes() { fail OutputCutShort { role } }
  if output.finish() is some(line) { Job.file_line(role, line) }
  Job.end_output(role)
  cpu_time
}
