// The task for one of the user's commands, which feeds it from the Job and files what it prints.
import exec
import ./ledger { Role }
import ./plan { Plan }
import ./records { Format }
import ./shell
import ./splitter { Splitter, is_one_record }
import ./state { Job, wait_for_batch }

pub data CommandFailed { role: Role, trouble: shell.Trouble }

// A command's output ended inside quotes.
pub data OutputCutShort { role: Role }

pub fn run_summarizer(plan: Plan, child: Size) -> Duration? {
  // One copy of the summarizer gets this child's batches, and its lines are filed as this child's.
  claim shell.run.calls.size <= 1
  claim before shell.run(command, _, _, _, _) { command == plan.summarizer }
  claim before Job.take_batch(taken) { taken == child }
  claim before Job.file_line(role, _) { role == :summarizer(child) }

  // It's left out only if no batch came for it.
  claim if succeeds {
    shell.run returned _ or (wait_for_batch returned false and not wait_for_batch returned true)
  }

  // Many commands print a line or fail when they get no input, so a child starts at its first
  // record.
  if not wait_for_batch(child) { return none }

  run_command(
    :summarizer(child),
    plan.summarizer,
    plan.results.format(),
    [exec.Variable { name: "SAMEKEY_CHILD", value: "{child + 1}" }],
    () => if wait_for_batch(child) { Job.take_batch(child) } else { none },
  )
}

// Files each line as it's printed, so that a command that prints too much is stopped early.
pub fn run_command(
  role: Role,
  command: Str,
  format: Format,
  variables: [exec.Variable],
  next_input: concurrent fn() -> List<u8>?,
) -> Duration? {
  claim before Job.file_line(filed_as, line) { filed_as == role and is_one_record(format, line) }
  claim if succeeds { shell.run returned _ and Job.end_output(role) returned _ }
  claim before shell.run(_, _, header, _, _) {
    last Job.header_for(asked) returned given and asked == role and given == header
  }

  var output = Splitter.new(format)
  cpu_time = shell.run(command, variables, Job.header_for(role), next_input, chunk => {
    for line in output.add(chunk).records() { Job.file_line(role, line) }
  }) catch shell.Trouble(trouble) {
    fail CommandFailed { role, trouble }
  }

  if output.is_in_quotes() { fail OutputCutShort { role } }
  if output.finish() is some(line) { Job.file_line(role, line) }
  Job.end_output(role)
  cpu_time
}
