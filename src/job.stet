// One run. A task reads the input and deals it, while each child's task feeds and drains that
// child. They meet in the State, and nothing else is shared.
import tasks
import ./commands { run_command, run_summarizer }
import ./inputs { Input, Source }
import ./plan { Plan }
import ./reading { deal_inputs }
import ./shell
import ./state { Interrupted, Job, Outcome, State }

// Reads `source`, and then each of `later`. The first failure stops everything else.
pub fn run(plan: Plan, edit source: Source, later: [Input]) -> Outcome {
  // There's an outcome only if the whole input was dealt, and every command ended well.
  claim if succeeds { deal_inputs returned _ and run_command never failed }

  // Nothing goes around the functions that have the claims on these calls.
  claim never uses Job.add_record except [reading.deal_input]
  claim never uses Job.start_file except [reading.deal_input]
  claim never uses Job.take_batch except [run_summarizer]
  claim never uses Job.file_line except [run_command]
  claim never uses shell.run except [run_command]
  claim deal_inputs.calls.size <= 1
  claim before deal_inputs(first, rest, _) {
    identical(first, old source) and identical(rest, later)
  }

  claim before reading.deal_input(_, format) { format == plan.records.format() }

  // The combiner is the user's combining command, and it runs once its input has been gathered.
  claim before run_command(role, command, _, _, _) {
    if role is :combiner {
      command == plan.combiner and State.gather_subtotals returned true
    }
  }

  with Job = State.new(plan) {
    (_, cpu_times) = tasks.all(
      () => deal_inputs(edit source, later, plan.records.format()),
      () => tasks.map_index(plan.children, child => run_summarizer(plan, Size(child))),
    )

    if tasks.is_canceled() { fail Interrupted {} }
    if plan.combiner is some(command) and Job.gather_subtotals() {
      _ = run_command(:combiner, command, plan.results.format(), [], () => Job.take_subtotals())
    }

    Job.finish(cpu_times)
  }
}
