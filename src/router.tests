test "new keys go to the children in turn, and old ones to where they went before" {
  var router = Router.new(3), children = List<Int>()
  for key in "a b a c d b".words() { children.push(router.route(key)) }
  expect children == [0, 1, 0, 2, 0, 1]
  expect router.loads == [3, 2, 1]
}
