// All that the tasks of a run share. One task adds the input's records, while each command's task
// takes what's waiting for that command, and files the lines that it prints.
import tasks
import ./command_headers { BadHeader, CommandHeaders }
import ./dealer { Dealer, is_dealt }
import ./input_header { InputHeader, is_judged }
import ./inputs { Flaw }
import ./ledger { Ledger, Mistake, Role }
import ./plan { Plan }
import ./router { Policy, Route, Router }

// Reading stops while a child has this much waiting for it, so the input is never held whole.
const max_batch_bytes = 256 << 10

const batch_filled = tasks.Notify.new()
const batch_taken = tasks.Notify.new()

// A command's output ended before its header.
pub data NoHeader { role: Role }

pub data Interrupted {}

pub data Outcome {
  router: Router,
  ledger: Ledger,
  command_headers: CommandHeaders,
  cpu_times: List<Duration?>,
}

pub shared port Job = State {
  start_file,
  add_record,
  end_input,
  has_room,
  has_batch,
  has_news,
  take_batch,
  gather_subtotals,
  take_subtotals,
  header_for,
  file_line,
  end_output,
  finish,
}

pub type State {
  plan: Plan,
  dealer: Dealer,
  ledger: Ledger,
  command_headers: CommandHeaders,
  input_header: InputHeader,
  // The latest key, which is kept only so that its memory is reused.
  key: List<u8> = [],
  has_input_ended: Bool = false,
  // What's waiting to be written to the combiner.
  subtotals: List<u8>? = none,
}
  // Keys may be split only if there's a way to put them together again.
  claim @dealer.router.policy.may_split == (@plan.combiner is not none)
  claim @dealer.router.policy.hot_after == @plan.hot_after
  claim @dealer.batches.size == @plan.children

  // Headers are looked for as the plan says, and no record is dealt before the input's first.
  claim @input_header.keying == @plan.records
  claim if @plan.records is :from_header(_) and @input_header.first is none {
    @dealer.router.total == 0
  }

  claim @command_headers.keying == @plan.results

  // Only the methods named here touch the headers, the records, the subtotals and the results.
  claim every method except [start_file, add_record, finish] { @input_header == old @input_header }
  claim every method except [add_record, take_batch, finish] { identical(@dealer, old @dealer) }
  claim every method except [gather_subtotals, take_subtotals, finish] {
    @subtotals == old @subtotals
  }
  claim every method except [file_line, finish] {
    identical(@ledger, old @ledger) and identical(@command_headers, old @command_headers)
  }
  claim every method { @plan == old @plan }

pub fn State.new(plan: Plan) -> State {
  claim result.plan == plan
  claim result.input_header.first is none and result.command_headers.printed.is_empty()
  claim result.dealer.batches.all(batch => batch.is_empty())

  policy = Policy { may_split: plan.combiner is not none, hot_after: plan.hot_after }
  dealer = Dealer.new(plan.children, policy)
  State {
    plan,
    dealer,
    ledger: Ledger.new(),
    command_headers: CommandHeaders.new(plan.results),
    input_header: InputHeader.new(plan.records),
  }
}

fn State.start_file(edit self) {
  claim @input_header.first == old @input_header.first
  claim (@input_header.layout is none) == (@plan.records is :from_header(_))

  @input_header.start_file()
}

fn State.add_record(edit self, record: [u8]) fails Flaw {
  // A header isn't dealt. Any other record is, under its own key.
  claim if (old @input_header).layout is some(layout) {
    succeeds and @input_header == old @input_header and any child in 0..@plan.children {
      is_dealt(old @dealer, @dealer, layout.key_of(record), record, child)
    }
  } else {
    identical(@dealer, old @dealer)
      and is_judged(old @input_header, @input_header, record, succeeds)
  }

  layout = @input_header.layout else return @input_header.add(record)
  layout.read_key(record, edit @key)
  @dealer.deal(@key, record)
}

fn State.end_input(edit self) {
  @has_input_ended = true
  batch_filled.wake_all()
}

fn State.has_room(self) -> Bool { @dealer.batches.all(batch => batch.size < max_batch_bytes) }

fn State.has_batch(self, child: Size) -> Bool { not @dealer.batches[child].is_empty() }

fn State.has_news(self, child: Size) -> Bool { @has_batch(child) or @has_input_ended }

fn State.take_batch(edit self, child: Size) -> List<u8> {
  claim result == (old @dealer).batches[child]
  claim @dealer.batches == (old @dealer).batches.with_item_at(child, [])
  claim identical(@dealer.router, old @dealer.router)

  batch_taken.wake_all()
  @dealer.take_batch(child)
}

// Returns false if no key was split.
fn State.gather_subtotals(edit self) -> Bool fails Mistake {
  spec router = old @dealer.router
  claim succeeds == @ledger.has_all_subtotals(router)
  claim if succeeds {
    result == any _, route in router.routes { route.is_split() }
  }

  claim if succeeds and result {
    @subtotals == @ledger.all_subtotals(router, router.routes.size)
  }

  gathered = @ledger.combiner_input(@dealer.router)
  if gathered.is_empty() { return false }
  @subtotals = gathered
  true
}

// Hands them over just once.
fn State.take_subtotals(edit self) -> List<u8>? {
  claim result == old @subtotals and @subtotals is none

  @subtotals.take()
}

// What a command's input begins with.
fn State.header_for(self, role: Role) -> List<u8> {
  claim result
    == if role is :combiner {
      @command_headers.heading()
    } else if @plan.passes_header_on and @input_header.first is some(first) {
      first.line + ['\n']
    } else {
      []
    }

  if role is :combiner { return @command_headers.heading() }
  first = @input_header.first else return []
  if @plan.passes_header_on { concat([first.line, "\n"]) } else { [] }
}

spec fn is_given(role: Role, route: Route) -> Bool {
  match role {
    :summarizer(child) => route.reaches(child)
    :combiner => route.is_split()
  }
}

fn State.file_line(edit self, role: Role, line: [u8]) fails Mistake | BadHeader {
  // If there are headers, a command's first line is its header, and is never filed as a result.
  spec layout = (old @command_headers).layout_for(role)
  claim (layout is none)
    == (@plan.results is :from_header(_) and not (old @command_headers).printed.has(role))
  claim if layout is none {
    identical(@ledger, old @ledger)
      and (fails or (@command_headers.printed.get(role) is some(header) and header.line == line))
  } else {
    identical(@command_headers, old @command_headers)
  }

  claim every other: Role {
    other == role
      or @command_headers.printed.get(other) == (old @command_headers).printed.get(other)
  }

  // Any other line is filed under its own key and the command that printed it, and nothing else
  // changes.
  spec number = if layout is some(known) {
    (old @dealer.router).routes.position(known.key_of(line))
  } else {
    none
  }

  claim if succeeds and layout is not none {
    number is some(own) and @ledger.line_from(role, own) == line
  }

  claim every other_role: Role {
    every other: Int {
      (succeeds and other_role == role and other == number)
        or @ledger.line_from(other_role, other) == (old @ledger).line_from(other_role, other)
    }
  }

  // It's accepted just if it's that command's first for a key that it was given.
  claim if layout is not none {
    succeeds
      == (number is some(own)
        and is_given(role, @dealer.router.routes.value_at(own))
        and (old @ledger).line_from(role, own) is none)
  }

  result_layout = @command_headers.layout_for(role) else return @command_headers.add(role, line)
  result_layout.read_key(line, edit @key)
  match role {
    :summarizer(child) => @ledger.add_summary(@dealer.router, child, @key, line)
    :combiner => @ledger.add_combined(@dealer.router, @key, line)
  }
}

// A command that ends without its header has failed.
fn State.end_output(self, role: Role) fails NoHeader {
  claim succeeds == (@plan.results is :fixed(_) or @command_headers.printed.has(role))

  if @command_headers.layout_for(role) is none { fail NoHeader { role } }
}

fn State.finish(edit self, take cpu_times: List<Duration?>) -> Outcome {
  claim identical(result.router, old @dealer.router) and identical(result.ledger, old @ledger)
  claim identical(result.command_headers, old @command_headers)

  ended = replace(edit self, State.new(@plan))
  Outcome {
    router: ended.dealer.router,
    ledger: ended.ledger,
    command_headers: ended.command_headers,
    cpu_times,
  }
}

// Lets the children take what has been dealt, and waits until there's room for more.
pub fn wait_for_room() {
  batch_filled.wake_all()

  // Reading a file never waits, so the other tasks have to be given their turn.
  if not (tasks.yield_now() and batch_taken.wait_until(forever, () => Job.has_room())) {
    fail Interrupted {}
  }
}

// Returns false if the child's input has ended, or the task was canceled.
pub fn wait_for_batch(child: Size) -> Bool {
  batch_filled.wait_until(forever, () => Job.has_news(child)) and Job.has_batch(child)
}
