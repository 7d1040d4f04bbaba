fn on(year: Int, month: Int, day: Int) -> Date {
  Date.of(year, month, day) else panic("a test has a bad date")
}

test "terms and a history can be built from values, and a refusal can be told by its case" {
  rungs: Rungs = [Rung { discount: 0, step_back: [0] }, Rung { discount: 30, step_back: [0] }]
  acme = Insurer { name: "Acme", ladder: Ladder.new(rungs), lapse_months: 24 }
  golf = Policy { id: "P1", vehicle: "Golf", first_day: on(2026, 1, 1), last_day: on(2026, 12, 31) }
  dent = Claim { id: "C1", vehicle: "Golf", date: on(2026, 5, 5), fault: :undecided }
  client = History { vehicles: ["Golf"], policies: [golf], claims: [dent] }

  [car] = compare([acme], client, on(2026, 6, 1)) else panic("one car")
  expect (car.standings[0].best.discount, car.standings[0].worst.discount) == (30, 0)

  uninsured = History { ..client, policies: [] }
  expect compare([acme], uninsured, on(2026, 6, 1)) fails HistoryProblem.claim_without_cover("C1")
  expect Ladder.new(rungs.reversed()) fails LadderProblem.discount_shrinks(1)
}
