fn crash(fault: Fault, cost: Amount?, take recoveries: List<Amount>) -> Claim {
  date = Date { year: 2025, month: 6, day: 1 }
  Claim { id: "C1", vehicle: "Golf", date, fault, cost, recoveries }
}

// Whether it counts at best, and whether it does at worst.
fn Claim.counts_under(self, term: Term) -> (Bool, Bool) {
  terms = ClaimTerms { accident: term }
  (@counts(:best, terms), @counts(:worst, terms))
}

fn Claim.pauses_under(self, term: Term) -> (Bool, Bool) {
  terms = ClaimTerms { accident: term }
  (@pauses(:best, terms), @pauses(:worst, terms))
}

test "under by_fault, a claim counts if it's at fault, and an undecided one does at worst" {
  cost: Amount? = each(none, 900)
  expect crash(:at_fault, cost, []).counts_under(:by_fault) == (true, true)
  expect crash(:not_at_fault, cost, []).counts_under(:by_fault) == (false, false)
  expect crash(:undecided, cost, []).counts_under(:by_fault) == (false, true)
}

test "any other term applies whatever the fault, but to an undecided claim only at worst" {
  term = each(Term.counts, Term.pauses, Term.ignored)
  item = crash(each(Fault.all), none, [])
  applies = (item.fault != :undecided, true)
  expect item.counts_under(term) == if term == :counts { applies } else { (false, false) }
  expect item.pauses_under(term) == if term == :pauses { applies } else { (false, false) }
}

test "a full recovery clears a claim, whatever its fault and term" {
  item = crash(each(Fault.all), 900, each([900], [600.50, 299.50]))
  term = each(Term.all)
  expect item.counts_under(term) == (false, false) and item.pauses_under(term) == (false, false)
  expect not item.is_open()
}

test "a recovery that's a penny short changes nothing" {
  expect crash(:at_fault, 900, [600, 299.99]).counts_under(:by_fault) == (true, true)
  expect crash(:undecided, 900, [899.99]).is_open()
}

test "huge recoveries don't overflow" {
  huge = Money.units(Int.max_value())
  expect crash(:at_fault, huge, [1, huge - 1]).is_fully_recovered()
  expect not are_within([1, huge], huge) and not are_within([huge, huge, huge], huge)
}

test "an open claim counts only at worst" {
  expect crash(:undecided, none, []).counts(:worst)
  expect not crash(:undecided, none, []).counts(:best)
}

test "a pending recovery keeps a claim open until all of its cost is back" {
  fault = each(Fault.all)
  expect Claim { ..crash(fault, none, []), recovery_pending: true }.is_open()
  expect Claim { ..crash(fault, 900, [899.99]), recovery_pending: true }.is_open()
  expect not Claim { ..crash(fault, 900, [900]), recovery_pending: true }.is_open()
}

test "a pending recovery succeeds at best, and at worst leaves a decided fault as it is" {
  (fault, at_worst) =
    each((Fault.at_fault, true), (Fault.not_at_fault, false), (Fault.undecided, true))
  pending = Claim { ..crash(fault, none, []), recovery_pending: true }
  expect (pending.counts(:best), pending.counts(:worst)) == (false, at_worst)
}

test "a claim is refused if it can't be told whether it was recovered" {
  start = `{"id":"C1","vehicle":"Golf","date":"2025-06-01","fault":"undecided",`
  expect json.decode<Claim>(start + `"cost":0}`) fails json.Error { path: "cost", .. }
  expect json.decode<Claim>(start + `"recoveries":[10]}`) fails json.Error { .. }
  expect json.decode<Claim>(start + `"cost":10,"recoveries":[10]}`).is_fully_recovered()
}

test "a claim is read just when its recoveries are within its cost" (
  item: Claim,
  pennies: List<u32>,
  margin: i8,
) {
  recoveries = pennies.map(each => Money.units(Int(each) + 1))
  total = recoveries.sum()
  cost = Money.units(max(total.units + margin, 1))
  others = json.encode(Claim { ..item, cost: none, recoveries: [] })
  source =
    others.replace(`"recoveries":[]`, "\"cost\":{cost},\"recoveries\":{json.encode(recoveries)}")
  if total > cost {
    expect json.decode<Claim>(source) fails error
      and "{error}" == "has recoveries of more than its cost"
  } else {
    expect json.decode<Claim>(source).is_fully_recovered() == (total == cost)
  }
}

test "effect goes by a full recovery, then by a pending one, and then by fault" {
  (fault, by_fault) = each(
    (Fault.at_fault, Effect.counts),
    (Fault.not_at_fault, Effect.cleared),
    (Fault.undecided, Effect.open),
  )
  recovery_pending = each(false, true)
  short = each(crash(fault, none, []), crash(fault, 900, []), crash(fault, 900, [600, 299.99]))
  expect Claim { ..short, recovery_pending }.effect()
    == if recovery_pending { :open } else { by_fault }

  recovered = crash(fault, 900, each([900], [600.50, 299.50]))
  expect Claim { ..recovered, recovery_pending }.effect() == :cleared
}

test "effect can say cleared of a claim that counts with an insurer" {
  blameless = crash(:not_at_fault, none, [])
  expect blameless.effect() == :cleared and blameless.counts_under(:counts) == (true, true)
}
