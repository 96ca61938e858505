// Deals records into one batch for each child, where they wait to be written to it.
import ./router { ChildCount, Policy, Router, keeps_routes }

pub type Dealer { pub readonly router: Router, pub readonly batches: List<List<u8>> }
  claim @batches.size == @router.loads.size

pub fn Dealer.new(children: ChildCount, policy: Policy) -> Dealer {
  claim result.batches.size == children and result.batches.all(batch => batch.is_empty())
  claim result.router.policy == policy

  Dealer { router: Router.new(children, policy), batches: List.filled(children, List<u8>()) }
}

// Whether all that happened between these two is that this record was dealt to this child.
pub spec fn is_dealt(before: Dealer, after: Dealer, key: [u8], record: [u8], child: Int) -> Bool {
  // The record goes to exactly one child, unchanged, and behind those that came before it.
  0 <= child < after.batches.size
    and after.batches.size == before.batches.size
    and after.batches[child] == before.batches[child] + record + ['\n']
    and every other in 0..after.batches.size {
      other == child or after.batches[other] == before.batches[other]
    }
    // Unless keys may be split, that child is the key's home, which never changes.
    and after.router.routes.get(key) is some(route)
    and route.reaches(child)
    and (after.router.policy.may_split or child == route.home)
    and keeps_routes(before.router, after.router)
    and after.router.policy == before.router.policy
    and after.router.total == before.router.total + 1
}

// Returns the child that the record was dealt to.
pub fn Dealer.deal(edit self, key: [u8], record: [u8]) -> ignorable Size {
  claim is_dealt(old self, self, key, record, result)

  child = @router.route(key)
  @batches[child].extend(record)
  @batches[child].push('\n')
  child
}

// Hands over all that's waiting for a child, so that it can't be sent twice.
pub fn Dealer.take_batch(edit self, child: Size) -> List<u8> {
  require child < @batches.size
  claim result == (old @batches)[child] and @batches[child].is_empty()
  claim @batches.size == (old @batches).size and identical(@router, old @router)
  claim every other in 0..@batches.size {
    other == child or @batches[other] == (old @batches)[other]
  }

  replace(edit @batches[child], [])
}

test "a child's batch has its keys' records, in order, and is handed over once" {
  var dealer = Dealer.new(2, Policy {})
  for record in ["a1", "b2", "a3", "c4"] { dealer.deal(record[..1], record) }
  expect dealer.take_batch(0) == "a1\na3\nc4\n".bytes
  expect dealer.take_batch(1) == "b2\n".bytes
  expect dealer.take_batch(0).is_empty()
}
