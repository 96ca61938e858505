test "new keys go to the children in turn, and old ones to where they went before" {
  var router = Router.new(3, Policy {}), children = List<Int>()
  for key in "a b a c d b".words() { children.push(router.route(key)) }
  expect children == [0, 1, 0, 2, 0, 1]
  expect router.loads == [3, 2, 1]
}

const splitting = Policy { may_split: true }

fn routed(children: ChildCount, policy: Policy, count: Size, key_for: fn(Int) -> Text) -> Router {
  var router = Router.new(children, policy)
  for index in 0..count { _ = router.route(key_for(index)) }
  router
}

fn split_keys(router: Router) -> List<Text> {
  router.routes.filter_map((key, route) => if route.is_split() { key.utf8_lossy() } else { none })
}

fn half_are_big(index: Int) -> Text {
  if index % 2 == 0 { "big" } else { "small {index % 200}" }
}

test "a hot key is split, which evens the loads" {
  router = routed(4, splitting, 20_000, half_are_big)
  expect split_keys(router) == ["big"]
  expect router.loads.all(load => 4990 <= load <= 5010)
}

test "a hot key stays whole unless it may be split" {
  router = routed(4, Policy {}, 20_000, half_are_big)
  expect split_keys(router).is_empty() and router.is_hot(router.routes["big".bytes])
}

test "a key is split at its first record after hot_after" {
  expect split_keys(routed(2, splitting, 1000, _ => "a")).is_empty()
  expect split_keys(routed(2, splitting, 1001, _ => "a")) == ["a"]
}

test "a key that gets hot late in the input is split" {
  router = routed(4, splitting, 30_000, index => if index < 20_000 { "{index % 100}" } else { "z" })
  expect split_keys(router) == ["z"]
}

test "common keys stay whole if they swamp nobody" {
  children = each(1, 2, 4)
  expect split_keys(routed(children, splitting, 20_000, index => "{index % 4}")).is_empty()
}

test "a lone child is never swamped" {
  router = routed(1, splitting, 5000, _ => "a")
  expect not router.is_hot(router.routes["a".bytes])
}
