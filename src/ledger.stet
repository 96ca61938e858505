// Holds what the user's commands printed, and checks that it comes to one result for each key.
import ./router { Router }

// One of the user's running commands.
pub type Role = summarizer(Size)

pub type Slip = unknown_key | second_result | no_result
pub data Mistake { role: Role, slip: Slip, key: List<u8> }

pub type Ledger {
  // By the key's number and the child that printed the line.
  summaries: Map<(Int, Size), List<u8>>,
}

pub fn Ledger.new() -> Ledger {
  claim result.summaries.is_empty()

  Ledger { summaries: Map() }
}

// Files a line that a child printed. It may print one for each key that it was given.
pub fn Ledger.add_summary(edit self, router: Router, child: Size, key: [u8], line: [u8]) {
  claim succeeds
    == (router.routes.position(key) is some(number)
      and router.routes.value_at(number).reaches(child)
      and not (old @summaries).has((number, child)))
  claim if succeeds {
    router.routes.position(key) is some(number) and @summaries.get((number, child)) == line
  }

  // No line is ever replaced or dropped.
  claim every place, filed in old @summaries { @summaries.get(place) == filed }

  role = Role.summarizer(child)
  number = router.routes.position(key) else fail Mistake { role, slip: :unknown_key, key }
  if not router.routes.value_at(number).reaches(child) {
    fail Mistake { role, slip: :unknown_key, key }
  }

  if @summaries.has((number, child)) { fail Mistake { role, slip: :second_result, key } }
  @summaries.put((number, child), line)
}

// Returns each key's result, in the order in which the keys first appeared.
pub fn Ledger.results(self, router: Router) -> List<[u8]> {
  claim if succeeds {
    result.size == router.routes.size and every number in 0..result.size {
      @summaries.get((number, router.routes.value_at(number).home)) == result[number]
    }
  }

  var lines = List<[u8]>()
  for number in 0..router.routes.size {
    home = router.routes.value_at(number).home
    line = @summaries.get((number, home)) else fail Mistake {
      role: :summarizer(home),
      slip: :no_result,
      key: router.routes.key_at(number),
    }

    lines.push(line)
  }

  lines
}
