fn crash(fault: Fault, cost: Amount?, take recoveries: List<Amount>) -> Claim {
  date = Date { year: 2025, month: 6, day: 1 }
  Claim { id: "C1", vehicle: "Golf", date, fault, cost, recoveries }
}

test "without a recovery, fault decides" {
  cost: Amount? = each(none, 900)
  expect crash(:at_fault, cost, []).effect() == :counts
  expect crash(:not_at_fault, cost, []).effect() == :cleared
  expect crash(:undecided, cost, []).effect() == :open
}

test "a full recovery clears a claim, whoever was at fault" {
  fault = each(Fault.all)
  expect crash(fault, 900, [900]).effect() == :cleared
  expect crash(fault, 900, [600.50, 299.50]).effect() == :cleared
}

test "a recovery that's a penny short changes nothing" {
  expect crash(:at_fault, 900, [600, 299.99]).effect() == :counts
  expect crash(:undecided, 900, [899.99]).effect() == :open
}

test "huge recoveries don't overflow" {
  huge = Money.units(Int.max_value())
  expect crash(:at_fault, huge, [1, huge - 1]).effect() == :cleared
  expect not are_within([1, huge], huge) and not are_within([huge, huge, huge], huge)
}

test "an open claim counts only at worst" {
  expect crash(:undecided, none, []).counts(:worst)
  expect not crash(:undecided, none, []).counts(:best)
}

test "a pending recovery keeps a claim open until all of its cost is back" {
  fault = each(Fault.all)
  expect Claim { ..crash(fault, none, []), recovery_pending: true }.effect() == :open
  expect Claim { ..crash(fault, 900, [899.99]), recovery_pending: true }.effect() == :open
  expect Claim { ..crash(fault, 900, [900]), recovery_pending: true }.effect() == :cleared
}

test "a pending recovery succeeds at best, and at worst leaves a decided fault as it is" {
  (fault, at_worst) =
    each((Fault.at_fault, true), (Fault.not_at_fault, false), (Fault.undecided, true))
  pending = Claim { ..crash(fault, none, []), recovery_pending: true }
  expect (pending.counts(:best), pending.counts(:worst)) == (false, at_worst)
}

test "a claim is refused if it can't be told whether it was recovered" {
  start = `{"id":"C1","vehicle":"Golf","date":"2025-06-01","fault":"undecided",`
  expect json.decode<Claim>(start + `"cost":0}`) fails json.Error { path: "cost", .. }
  expect json.decode<Claim>(start + `"recoveries":[10]}`) fails json.Error { .. }
  expect json.decode<Claim>(start + `"cost":10,"recoveries":[10]}`).effect() == :cleared
}

test "a claim is read just when its recoveries are within its cost" (
  item: Claim,
  pennies: List<u32>,
  margin: i8,
) {
  recoveries = pennies.map(each => Money.units(Int(each) + 1))
  total = recoveries.sum()
  cost = Money.units(max(total.units + margin, 1))
  others = json.encode(Claim { ..item, cost: none, recoveries: [] })
  source =
    others.replace(`"recoveries":[]`, "\"cost\":{cost},\"recoveries\":{json.encode(recoveries)}")
  if total > cost {
    expect json.decode<Claim>(source) fails error
      and "{error}" == "has recoveries of more than its cost"
  } else {
    expect json.decode<Claim>(source).is_fully_recovered() == (total == cost)
  }
}
