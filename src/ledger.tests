import ./router { Policy }

// Child 0 has a and c, and child 1 has b.
fn three_keys() -> Router {
  var router = Router.new(2, Policy {})
  for key in "a b c a".words() { _ = router.route(key) }
  router
}

// Each line comes from the child that's beside it, and its first letter is its key.
fn filed(router: Router, lines: [(Size, Str)]) -> Ledger {
  var ledger = Ledger.new()
  for (child, line) in lines { ledger.add_summary(router, child, line[..1], line) }
  ledger
}

fn shown(ledger: Ledger, router: Router) -> Text {
  ledger.results(router).map(line => line.utf8_lossy()).join(" ")
}

test "results are in the order of the input, whichever child printed first" {
  router = three_keys()
  expect shown(filed(router, [(1, "b1"), (0, "c1"), (0, "a2")]), router) == "a2 b1 c1"
}

test "a child can't speak for a key that it wasn't given" {
  expect filed(three_keys(), [(1, each("a1", "z1"))]) fails Mistake {
    role: :summarizer(1),
    slip: :unknown_key,
    ..,
  }
}

test "a second result for a key is refused" {
  expect filed(three_keys(), [(0, "a1"), (0, "a1")]) fails Mistake { slip: :second_result, .. }
}

test "a key with no result is refused" {
  router = three_keys()
  expect shown(filed(router, [(0, "a2"), (0, "c1")]), router) fails Mistake {
    role: :summarizer(1),
    slip: :no_result,
    key: ['b'],
  }
}
