import ./router { Policy }

// Three of every four records have the key "big".
fn skewed(may_split: Bool) -> Router {
  var router = Router.new(2, Policy { may_split })
  for index in 0..4000 {
    _ = router.route(if index % 4 == 3 { "small" } else { "big" })
  }

  router
}

test "a hot key that stayed whole is named, with what to do about it" {
  expect describe(skewed(false), [1500ms, none], 1) == """
    child  records  share  keys    cpu
        1    3,000  75.0%     1  1.50s
        2    1,000  25.0%     1      -
    4,000 records, 2 keys; the busiest child had 1.50 times its fair share
    hot key "big": 3,000 records (75.0%), all on child 1; --combine would let it be split
    """
}

test "a split key counts for each child that got some of it" {
  expect describe(skewed(true), [1s, 1s], 1) == """
    child  records  share  keys    cpu
        1    2,000  50.0%     1  1.00s
        2    2,000  50.0%     2  1.00s
    4,000 records, 2 keys; the busiest child had 1.00 times its fair share
    split key "big": 3,000 records (75.0%) over 2 children, then combined
    """
}
