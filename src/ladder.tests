fn rung(discount: Percent, take step_back: StepBacks) -> Rung { Rung { discount, step_back } }

fn four_rungs() -> Ladder {
  Ladder.new([rung(0, [0]), rung(30, [0]), rung(40, [1, 0]), rung(52.5, [2, 1, 0])])
}

test "a claim-free year climbs one level, as far as the top" {
  ladder = four_rungs()
  expect ladder.climb(0) == 1
  expect ladder.climb(2) == 3
  expect ladder.climb(3) == 3
  expect ladder.discount(3) == 52.5
}

test "claims step back by the table, whose last column stands for any more" {
  ladder = four_rungs()
  expect ladder.step_back(3, 1) == 2
  expect ladder.step_back(3, 2) == 1
  expect ladder.step_back(3, 3) == 0
  expect ladder.step_back(3, 40) == 0
  expect Ladder.new([rung(0, [0]), rung(30, [1])]).step_back(1, 2) == 1
}

test "a table that rewards claims or punishes a higher level is refused" {
  bottom = rung(0, [0])
  expect Ladder.new([rung(0, [1]), rung(30, [1])]) fails :claim_raises_level(0)
  expect Ladder.new([bottom, rung(30, [0, 1])]) fails :more_claims_cost_less(1)
  expect Ladder.new([bottom, rung(30, [1]), rung(40, [1, 0])]) fails :falls_below_lower_level(2)
  expect Ladder.new([bottom, rung(30, [0]), rung(25, [0])]) fails :discount_shrinks(2)
}
