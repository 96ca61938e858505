// One run. A task reads the input and deals it, while each child's task feeds and drains that
// child. They meet in the State, and nothing else is shared.
import exec
import io
import tasks
import ./command_headers { BadHeader, CommandHeaders }
import ./dealer { Dealer, is_dealt }
import ./input_header { InputHeader, is_judged }
import ./inputs { BadInput, Flaw, Input, Source, without_mark }
import ./ledger { Ledger, Mistake, Role }
import ./plan { Plan }
import ./records { Format, Layout }
import ./router { Policy, Route, Router }
import ./shell
import ./splitter { Splitter, is_one_record, joined }

// Reading stops while a child has this much waiting for it, so the input is never held whole.
const max_batch_bytes = 256 << 10

const batch_filled = tasks.Notify.new()
const batch_taken = tasks.Notify.new()

pub data CommandFailed { role: Role, trouble: shell.Trouble }
pub data Interrupted {}

// A command's output ended inside quotes.
pub data OutputCutShort { role: Role }

pub data NoHeader { role: Role }

pub data Outcome {
  router: Router,
  ledger: Ledger,
  command_headers: CommandHeaders,
  cpu_times: List<Duration?>,
}

shared port Job = State {
  start_file,
  add_record,
  end_input,
  has_room,
  has_batch,
  has_news,
  take_batch,
  gather_subtotals,
  take_subtotals,
  header_for,
  file_line,
  end_output,
  finish,
}

type State {
  plan: Plan,
  dealer: Dealer,
  ledger: Ledger,
  command_headers: CommandHeaders,
  input_header: InputHeader,
  // The latest key, which is kept only so that its memory is reused.
  key: List<u8> = [],
  has_input_ended: Bool = false,
  // What's waiting to be written to the combiner.
  subtotals: List<u8>? = none,
}
  // Keys may be split only if there's a way to put them together again.
  claim @dealer.router.policy.may_split == (@plan.combiner is not none)
  claim @dealer.router.policy.hot_after == @plan.hot_after
  claim @dealer.batches.size == @plan.children

  // Headers are looked for as the plan says, and no record is dealt before the input's first.
  claim @input_header.keying == @plan.records
  claim if @plan.records is :from_header(_) and @input_header.first is none {
    @dealer.router.total == 0
  }

  claim @command_headers.keying == @plan.results

  // Only the methods named here touch the headers, the records, the subtotals and the results.
  claim every method except [start_file, add_record, finish] { @input_header == old @input_header }
  claim every method except [add_record, take_batch, finish] { identical(@dealer, old @dealer) }
  claim every method except [gather_subtotals, take_subtotals, finish] {
    @subtotals == old @subtotals
  }
  claim every method except [file_line, finish] {
    identical(@ledger, old @ledger) and identical(@command_headers, old @command_headers)
  }
  claim every method { @plan == old @plan }

fn State.new(plan: Plan) -> State {
  claim result.plan == plan
  claim result.input_header.first is none and result.command_headers.printed.is_empty()
  claim result.dealer.batches.all(batch => batch.is_empty())

  policy = Policy { may_split: plan.combiner is not none, hot_after: plan.hot_after }
  dealer = Dealer.new(plan.children, policy)
  State {
    plan,
    dealer,
    ledger: Ledger.new(),
    command_headers: CommandHeaders.new(plan.results),
    input_header: InputHeader.new(plan.records),
  }
}

fn State.start_file(edit self) {
  claim @input_header.first == old @input_header.first
  claim (@input_header.layout is none) == (@plan.records is :from_header(_))

  @input_header.start_file()
}

fn State.add_record(edit self, record: [u8]) fails Flaw {
  // A header isn't dealt. Any other record is, under its own key.
  claim if (old @input_header).layout is some(layout) {
    succeeds and @input_header == old @input_header and any child in 0..@plan.children {
      is_dealt(old @dealer, @dealer, layout.key_of(record), record, child)
    }
  } else {
    identical(@dealer, old @dealer)
      and is_judged(old @input_header, @input_header, record, succeeds)
  }

  layout = @input_header.layout else return @input_header.add(record)
  layout.read_key(record, edit @key)
  @dealer.deal(@key, record)
}

fn State.end_input(edit self) {
  @has_input_ended = true
  batch_filled.wake_all()
}

fn State.has_room(self) -> Bool { @dealer.batches.all(batch => batch.size < max_batch_bytes) }

fn State.has_batch(self, child: Size) -> Bool { not @dealer.batches[child].is_empty() }

fn State.has_news(self, child: Size) -> Bool { @has_batch(child) or @has_input_ended }

fn State.take_batch(edit self, child: Size) -> List<u8> {
  claim result == (old @dealer).batches[child]
  claim @dealer.batches == (old @dealer).batches.with_item_at(child, [])
  claim identical(@dealer.router, old @dealer.router)

  batch_taken.wake_all()
  @dealer.take_batch(child)
}

// Returns false if no key was split.
fn State.gather_subtotals(edit self) -> Bool fails Mistake {
  spec router = old @dealer.router
  claim succeeds == @ledger.has_all_subtotals(router)
  claim if succeeds {
    result == any _, route in router.routes { route.is_split() }
  }

  claim if succeeds and result {
    @subtotals == @ledger.all_subtotals(router, router.routes.size)
  }

  gathered = @ledger.combiner_input(@dealer.router)
  if gathered.is_empty() { return false }
  @subtotals = gathered
  true
}

// Hands them over just once.
fn State.take_subtotals(edit self) -> List<u8>? {
  claim result == old @subtotals and @subtotals is none

  @subtotals.take()
}

// What a command's input begins with.
fn State.header_for(self, role: Role) -> List<u8> {
  claim result
    == if role is :combiner {
      @command_headers.heading()
    } else if @plan.passes_header_on and @input_header.first is some(first) {
      first.line + ['\n']
    } else {
      []
    }

  if role is :combiner { return @command_headers.heading() }
  first = @input_header.first else return []
  if @plan.passes_header_on { concat([first.line, "\n"]) } else { [] }
}

spec fn is_given(role: Role, route: Route) -> Bool {
  match role {
    :summarizer(child) => route.reaches(child)
    :combiner => route.is_split()
  }
}

fn State.file_line(edit self, role: Role, line: [u8]) fails Mistake | BadHeader {
  // If there are headers, a command's first line is its header, and is never filed as a result.
  spec layout = (old @command_headers).layout_for(role)
  claim (layout is none)
    == (@plan.results is :from_header(_) and not (old @command_headers).printed.has(role))
  claim if layout is none {
    identical(@ledger, old @ledger)
      and (fails or (@command_headers.printed.get(role) is some(header) and header.line == line))
  } else {
    identical(@command_headers, old @command_headers)
  }

  claim every other: Role {
    other == role
      or @command_headers.printed.get(other) == (old @command_headers).printed.get(other)
  }

  // Any other line is filed under its own key and the command that printed it, and nothing else
  // changes.
  spec number = if layout is some(known) {
    (old @dealer.router).routes.position(known.key_of(line))
  } else {
    none
  }

  claim if succeeds and layout is not none {
    number is some(own) and @ledger.line_from(role, own) == line
  }

  claim every other_role: Role {
    every other: Int {
      (succeeds and other_role == role and other == number)
        or @ledger.line_from(other_role, other) == (old @ledger).line_from(other_role, other)
    }
  }

  // It's accepted just if it's that command's first for a key that it was given.
  claim if layout is not none {
    succeeds
      == (number is some(own)
        and is_given(role, @dealer.router.routes.value_at(own))
        and (old @ledger).line_from(role, own) is none)
  }

  result_layout = @command_headers.layout_for(role) else return @command_headers.add(role, line)
  result_layout.read_key(line, edit @key)
  match role {
    :summarizer(child) => @ledger.add_summary(@dealer.router, child, @key, line)
    :combiner => @ledger.add_combined(@dealer.router, @key, line)
  }
}

// A command that ends without its header has failed.
fn State.end_output(self, role: Role) fails NoHeader {
  claim succeeds == (@plan.results is :fixed(_) or @command_headers.printed.has(role))

  if @command_headers.layout_for(role) is none { fail NoHeader { role } }
}

fn State.finish(edit self, take cpu_times: List<Duration?>) -> Outcome {
  claim identical(result.router, old @dealer.router) and identical(result.ledger, old @ledger)
  claim identical(result.command_headers, old @command_headers)

  ended = replace(edit self, State.new(@plan))
  Outcome {
    router: ended.dealer.router,
    ledger: ended.ledger,
    command_headers: ended.command_headers,
    cpu_times,
  }
}

// Reads `source`, and then each of `later`. The first failure stops everything else.
pub fn run(plan: Plan, edit source: Source, later: [Input]) -> Outcome {
  // There's an outcome only if the whole input was dealt, and every command ended well.
  claim if succeeds { deal_inputs returned _ and run_command never failed }

  // Nothing goes around the functions that have the claims on these calls.
  claim never uses Job.add_record except [deal_input]
  claim never uses Job.start_file except [deal_input]
  claim never uses Job.take_batch except [run_summarizer]
  claim never uses Job.file_line except [run_command]
  claim never uses shell.run except [run_command]
  claim deal_inputs.calls.size <= 1
  claim before deal_inputs(first, rest, _) {
    identical(first, old source) and identical(rest, later)
  }

  claim before deal_input(_, format) { format == plan.records.format() }

  // The combiner is the user's combining command, and it runs once its input has been gathered.
  claim before run_command(role, command, _, _, _) {
    if role is :combiner {
      command == plan.combiner and State.gather_subtotals returned true
    }
  }

  with Job = State.new(plan) {
    (_, cpu_times) = tasks.all(
      () => deal_inputs(edit source, later, plan.records.format()),
      () => tasks.map_index(plan.children, child => run_summarizer(plan, Size(child))),
    )

    if tasks.is_canceled() { fail Interrupted {} }
    if plan.combiner is some(command) and Job.gather_subtotals() {
      _ = run_command(:combiner, command, plan.results.format(), [], () => Job.take_subtotals())
    }

    Job.finish(cpu_times)
  }
}

spec fn with_last_line_feed(bytes: [u8]) -> [u8] {
  if bytes.is_empty() or bytes.last() == '\n' { bytes } else { bytes + ['\n'] }
}

// The records that have been dealt so far, in order.
spec fn dealt() -> [u8] {
  Job.add_record.calls.flat_map(call => call.args.record + ['\n'])
}

fn deal_inputs(edit source: Source, later: [Input], format: Format) {
  // Each file is opened in its turn, once all those before it have been dealt to their ends.
  claim before Input.open(next) {
    turn = Input.open.calls.size
    turn < later.size and identical(next, later[turn]) and deal_input.calls.size == turn + 1
  }

  // They're dealt in the order given, each from its start, and none is left out.
  claim before deal_input(opened, _) {
    turn = deal_input.calls.size
    turn == Input.open.calls.size
      and if turn == 0 {
        identical(opened, old source)
      } else {
        later[turn - 1].is_at_start(opened)
      }
  }

  claim if succeeds {
    deal_input.calls.size == later.size + 1 and deal_input never failed
  }

  claim never uses files except [files.read]

  claim before Job.add_record(_) { Job.end_input never called }
  claim if succeeds { Job.end_input called }

  {
    deal_input(edit source, format)
    for next in later {
      source = next.open()
      deal_input(edit source, format)
    }
  } catch Flaw(flaw) {
    fail BadInput { name: source.name(), flaw }
  }

  Job.end_input()
}

// Each file is complete in itself, so no record runs on from one into the next.
fn deal_input(edit source: Source, format: Format) {
  // The records add up to the input, with a line feed at the end if it had none.
  claim never uses files except [files.read]
  claim every contents: List<u8> {
    if succeeds and io.holds(source.name(), contents) {
      dealt() == with_last_line_feed(without_mark((old source).unread(contents)))
    }
  }

  claim before Job.add_record(record) { is_one_record(format, record) }

  // Neither a header that's refused nor a change to the file is ever passed over.
  claim if succeeds { Job.add_record never failed and Source.fill never failed }
  claim never uses io.Reader.fill except [Source.fill]

  // Any header is looked for in the file's first record, and in no other.
  claim before Job.add_record(_) { Job.start_file called }
  claim before Job.start_file { Job.add_record never called }

  Job.start_file()
  source.skip_byte_order_mark()
  var splitter = Splitter.new(format)
  while source.fill(1) > 0 {
    invariant source.name() == (old source).name() and splitter.format == format
    invariant every contents: List<u8> {
      if io.holds(source.name(), contents) {
        dealt() + splitter.unfinished + source.unread(contents)
          == without_mark((old source).unread(contents))
      }
    }

    deal_all(splitter.add(source.buffered()).records())
    source.skip_buffered()
    batch_filled.wake_all()

    // Reading a file never waits, so the other tasks have to be given their turn.
    if not (tasks.yield_now() and batch_taken.wait_until(forever, () => Job.has_room())) {
      fail Interrupted {}
    }
  }

  // Carriage returns come first, since they can make a quote seem unclosed, or a header seem bad.
  if splitter.has_return_endings() { fail Flaw.carriage_returns }
  if splitter.is_in_quotes() { fail Flaw.unclosed_quote }
  if splitter.finish() is some(record) { Job.add_record(record) }
}

fn deal_all(records: [[u8]]) {
  claim if succeeds { dealt() == joined(records) and Job.add_record never failed }

  for record in records { Job.add_record(record) }
}

// Returns false if the child's input has ended, or the task was canceled.
fn wait_for_batch(child: Size) -> Bool {
  batch_filled.wait_until(forever, () => Job.has_news(child)) and Job.has_batch(child)
}

fn run_summarizer(plan: Plan, child: Size) -> Duration? {
  // One copy of the summarizer gets this child's batches, and its lines are filed as this child's.
  claim shell.run.calls.size <= 1
  claim before shell.run(command, _, _, _, _) { command == plan.summarizer }
  claim before Job.take_batch(taken) { taken == child }
  claim before Job.file_line(role, _) { role == :summarizer(child) }

  // It's left out only if no batch came for it.
  claim if succeeds {
    shell.run returned _ or (wait_for_batch returned false and not wait_for_batch returned true)
  }

  // Many commands print a line or fail when they get no input, so a child starts at its first
  // record.
  if not wait_for_batch(child) { return none }

  run_command(
    :summarizer(child),
    plan.summarizer,
    plan.results.format(),
    [exec.Variable { name: "SAMEKEY_CHILD", value: "{child + 1}" }],
    () => if wait_for_batch(child) { Job.take_batch(child) } else { none },
  )
}

// Files each line as it's printed, so that a command that prints too much is stopped early.
fn run_command(
  role: Role,
  command: Str,
  format: Format,
  variables: [exec.Variable],
  next_input: concurrent fn() -> List<u8>?,
) -> Duration? {
  claim before Job.file_line(filed_as, line) { filed_as == role and is_one_record(format, line) }
  claim if succeeds { shell.run returned _ and Job.end_output(role) returned _ }
  claim before shell.run(_, _, header, _, _) {
    last Job.header_for(asked) returned given and asked == role and given == header
  }

  var output = Splitter.new(format)
  cpu_time = shell.run(command, variables, Job.header_for(role), next_input, chunk => {
    for line in output.add(chunk).records() { Job.file_line(role, line) }
  }) catch shell.Trouble(trouble) {
    fail CommandFailed { role, trouble }
  }

  if output.is_in_quotes() { fail OutputCutShort { role } }
  if output.finish() is some(line) { Job.file_line(role, line) }
  Job.end_output(role)
  cpu_time
}
