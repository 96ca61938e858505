import ./router { Policy }

// Child 0 has a and c, and child 1 has b.
fn three_keys() -> Router {
  var router = Router.new(2, Policy {})
  for key in "a b c a".words() { _ = router.route(key) }
  router
}

// Each line comes from the child that's beside it, and its first letter is its key.
fn filed(router: Router, lines: [(Size, Str)]) -> Ledger {
  var ledger = Ledger.new()
  for (child, line) in lines { ledger.add_summary(router, child, line[..1], line) }
  ledger
}

fn shown(ledger: Ledger, router: Router) -> Text {
  ledger.results(router).map(line => line.utf8_lossy()).join(" ")
}

test "results are in the order of the input, whichever child printed first" {
  router = three_keys()
  expect shown(filed(router, [(1, "b1"), (0, "c1"), (0, "a2")]), router) == "a2 b1 c1"
}

test "a child can't speak for a key that it wasn't given" {
  expect filed(three_keys(), [(1, each("a1", "z1"))]) fails Mistake {
    role: :summarizer(1),
    slip: :unknown_key,
    ..,
  }
}

test "a second result for a key is refused" {
  expect filed(three_keys(), [(0, "a1"), (0, "a1")]) fails Mistake { slip: :second_result, .. }
}

test "a key with no result is refused" {
  router = three_keys()
  expect shown(filed(router, [(0, "a2"), (0, "c1")]), router) fails Mistake {
    role: :summarizer(1),
    slip: :no_result,
    key: ['b'],
  }
}

// Child 0 has a, and children 1 and 2 share b. Child 3 has nothing.
fn with_b_split() -> Router {
  var router = Router.new(4, Policy { may_split: true, hot_after: 2 })
  for key in "a b b b".words() { _ = router.route(key) }
  router
}

test "a split key's result is the combiner's, and never a subtotal" {
  router = with_b_split()
  var ledger = filed(router, [(2, "b1"), (0, "a1"), (1, "b2")])
  expect ledger.subtotals(router, 1).map(line => line.utf8_lossy()) == ["b2", "b1"]
  expect shown(ledger, router) fails Mistake { role: :combiner, slip: :no_result, .. }
  ledger.add_combined(router, "b", "b3")
  expect shown(ledger, router) == "a1 b3"
  expect ledger.add_combined(router, "b", "b4") fails Mistake { slip: :second_result, .. }
}

test "a missing subtotal is refused, and so is one from a child that had no part in the key" {
  router = with_b_split()
  expect filed(router, [(1, "b2")]).subtotals(router, 1) fails Mistake {
    role: :summarizer(2),
    slip: :no_result,
    ..,
  }

  expect filed(router, [(3, "b0")]) fails Mistake { slip: :unknown_key, .. }
}

test "the combiner can't speak for a key that wasn't split" {
  var ledger = Ledger.new()
  expect ledger.add_combined(with_b_split(), each("a", "z"), "1") fails Mistake {
    role: :combiner,
    slip: :unknown_key,
    ..,
  }
}

test "the combiner gets each split key's subtotals together, and no other line" {
  var router = Router.new(2, Policy { may_split: true, hot_after: 2 })
  for key in "a a a a b c c c c c c c c".words() { _ = router.route(key) }
  ledger = filed(router, [(1, "c1"), (1, "a2"), (1, "b3"), (0, "c4"), (0, "a5")])
  expect ledger.combiner_input(router) == "a5\na2\nc4\nc1\n".bytes
}
