// Holds what the user's commands printed, and checks that it comes to one result for each key.
import ./router { Route, Router }
import ./splitter { joined }

// One of the user's running commands.
pub type Role = summarizer(Size) | combiner

pub type Slip = unknown_key | second_result | no_result
pub data Mistake { role: Role, slip: Slip, key: List<u8> }

pub type Ledger {
  // By the key's number and the child that printed the line.
  summaries: Map<(Int, Size), List<u8>>,
  // By the key's number.
  combined: Map<Int, List<u8>>,
}

pub fn Ledger.new() -> Ledger {
  claim result.summaries.is_empty() and result.combined.is_empty()

  Ledger { summaries: Map(), combined: Map() }
}

// The line that this command has printed for the key with this number.
pub spec fn Ledger.line_from(self, role: Role, number: Int) -> [u8]? {
  match role {
    :summarizer(child) => @summaries.get((number, child))
    :combiner => @combined.get(number)
  }
}

// Files a line that a child printed. It may print one for each key that it was given.
pub fn Ledger.add_summary(edit self, router: Router, child: Size, key: [u8], line: [u8]) {
  claim succeeds
    == (router.routes.position(key) is some(number)
      and router.routes.value_at(number).reaches(child)
      and not (old @summaries).has((number, child)))
  claim if succeeds {
    router.routes.position(key) is some(number) and @summaries.get((number, child)) == line
  }

  // No other line is added, replaced or dropped, and this one can't pass for the combiner's.
  claim every place, filed in old @summaries { @summaries.get(place) == filed }
  claim @summaries.size == (old @summaries).size + Int(succeeds)
  claim identical(@combined, old @combined)

  role = Role.summarizer(child)
  number = router.routes.position(key) else fail Mistake { role, slip: :unknown_key, key }
  if not router.routes.value_at(number).reaches(child) {
    fail Mistake { role, slip: :unknown_key, key }
  }

  if @summaries.has((number, child)) { fail Mistake { role, slip: :second_result, key } }
  @summaries.put((number, child), line)
}

// Returns a key's line from each child that got any of its records, for the combiner.
pub fn Ledger.subtotals(self, router: Router, number: Size) -> List<[u8]> {
  require number < router.routes.size
  spec children = router.routes.value_at(number).children()
  claim succeeds == every child in children { @summaries.has((number, child)) }
  claim if succeeds {
    result.size == children.size
      and every at in 0..result.size { @summaries.get((number, children[at])) == result[at] }
  }

  var lines = List<[u8]>()
  for child in router.routes.value_at(number).children() {
    line = @summaries.get((number, child)) else fail no_result(:summarizer(child), router, number)
    lines.push(line)
  }

  lines
}

// Whether each child that got some of a split key has printed its line for it.
pub spec fn Ledger.has_all_subtotals(self, router: Router) -> Bool {
  every number in 0..router.routes.size {
    route = router.routes.value_at(number)
    route.helpers.is_empty()
      or every child in [route.home] + route.helpers { @summaries.has((number, child)) }
  }
}

// The lines that were filed for one key, from its home and then from each helper.
spec fn Ledger.lines_for(self, route: Route, number: Int) -> [[u8]] {
  ([route.home] + route.helpers).map(child => @summaries.get((number, child)) else [])
}

// Those lines for each of the first `count` keys that was split, one key after another.
pub spec fn Ledger.all_subtotals(self, router: Router, count: Int) -> [u8] {
  if not 0 < count <= router.routes.size { return [] }
  route = router.routes.value_at(count - 1)
  earlier = @all_subtotals(router, count - 1)
  if route.helpers.is_empty() { earlier } else { earlier + joined(@lines_for(route, count - 1)) }
}

// Each key's subtotals are adjacent, as some commands need.
pub fn Ledger.combiner_input(self, router: Router) -> List<u8> {
  // It has all the subtotals of every split key, and nothing else.
  claim succeeds == @has_all_subtotals(router)
  claim if succeeds { result == @all_subtotals(router, router.routes.size) }
  claim if succeeds {
    result.is_empty() == every _, route in router.routes { not route.is_split() }
  }

  var gathered = List<u8>()
  for number in 0..router.routes.size {
    // It has the subtotals of the keys before this one.
    invariant gathered == @all_subtotals(router, number)

    if not router.routes.value_at(number).is_split() { continue }
    add_lines(edit gathered, @subtotals(router, number))
  }

  gathered
}

fn add_lines(edit bytes: List<u8>, lines: [[u8]]) {
  claim bytes == old bytes + joined(lines)

  for line in lines {
    bytes.extend(line)
    bytes.push('\n')
  }
}

// Files a line that the combiner printed. It may print one for each key that was split.
pub fn Ledger.add_combined(edit self, router: Router, key: [u8], line: [u8]) {
  claim succeeds
    == (router.routes.position(key) is some(number)
      and router.routes.value_at(number).is_split()
      and not (old @combined).has(number))
  claim if succeeds {
    router.routes.position(key) is some(number) and @combined.get(number) == line
  }

  claim every number, filed in old @combined { @combined.get(number) == filed }
  claim @combined.size == (old @combined).size + Int(succeeds)
  claim identical(@summaries, old @summaries)

  role = Role.combiner
  number = router.routes.position(key) else fail Mistake { role, slip: :unknown_key, key }
  if not router.routes.value_at(number).is_split() {
    fail Mistake { role, slip: :unknown_key, key }
  }

  if @combined.has(number) { fail Mistake { role, slip: :second_result, key } }
  @combined.put(number, line)
}

// Whether `line` is the whole result for this key, and not just a subtotal.
spec fn Ledger.is_result(self, router: Router, number: Int, line: [u8]) -> Bool {
  route = router.routes.value_at(number)
  if route.helpers.size > 0 {
    @combined.get(number) == line
  } else {
    @summaries.get((number, route.home)) == line
  }
}

// Returns each key's result, in the order in which the keys first appeared.
pub fn Ledger.results(self, router: Router) -> List<[u8]> {
  claim succeeds == every number in 0..router.routes.size {
    route = router.routes.value_at(number)
    if route.is_split() { @combined.has(number) } else { @summaries.has((number, route.home)) }
  }

  claim if succeeds {
    result.size == router.routes.size
      and every number in 0..result.size { @is_result(router, number, result[number]) }
  }

  var lines = List<[u8]>()
  for number in 0..router.routes.size {
    route = router.routes.value_at(number)
    line = if route.is_split() {
      @combined.get(number) else fail no_result(:combiner, router, number)
    } else {
      @summaries.get((number, route.home))
        else fail no_result(:summarizer(route.home), router, number)
    }

    lines.push(line)
  }

  lines
}

fn no_result(role: Role, router: Router, number: Int) -> Mistake {
  Mistake { role, slip: :no_result, key: router.routes.key_at(number) }
}
