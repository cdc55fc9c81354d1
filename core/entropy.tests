import ./spot_check

test "the facts pass the check that a user's would" { spot_check.check(definition()) }

test "the turn is between neighboring floats" {
  // 1/e is 0.367879441171442321595…
  expect before_turn.to_fixed(20) == "0.36787944117144227851"
  expect after_turn.to_fixed(20) == "0.36787944117144233402"
}
