// The best and the worst outcomes, and how a claim can be settled.
part of guarantees

pub spec fn hides_nothing(comparison: Comparison) -> Bool {
  not comparison.open_claims.is_empty()
    or every each in comparison.standings { each.best == each.worst }
}

// The report relies on this when it leaves out the Worst column.
pub proof fn only_an_open_claim_splits_best_from_worst(
  insurers: [Insurer],
  history: History,
  date: Date,
) {
  claim if compare(insurers, history, date) returns found {
    every comparison in found { hides_nothing(comparison) }
  }

  if compare(insurers, history, date) returns found {
    spec begun = begun_by(from_history(history), date)
    prove every at in 0..found.size { hides_nothing(found[at]) } by {
      settled_is_certain(found[at], insurers, begun[at], date)
    }
  }
}

// An open claim may end with any cost and recoveries, and an undecided one with any fault.
pub spec fn can_become(item: Claim, later: Claim) -> Bool {
  later == item
    or (is_open(item)
      and (later.date, later.kind) == (item.date, item.kind)
      and (item.fault == :undecided or later.fault == item.fault))
}

// `later` differs from `now` only in what became of the claims that were open.
pub spec fn settles(later: History, now: History) -> Bool {
  later.policies == now.policies
    and later.claims.size == now.claims.size
    and every at, item in now.claims {
      can_become(item, later.claims[at]) and later.claims[at].vehicle == item.vehicle
    }
}

pub proof fn settled_history_is_between_worst_and_best(
  insurers: [Insurer],
  now: History,
  later: History,
  date: Date,
  outlook: Outlook,
) {
  require settles(later, now)

  claim if compare(insurers, now, date) returns shown {
    if compare(insurers, later, date) returns found {
      is_no_better(shown, :worst, found, outlook) and is_no_better(found, outlook, shown, :best)
    }
  }

  more_claims_never_help(insurers, now, :best, later, outlook, date)
  more_claims_never_help(insurers, later, outlook, now, :worst, date)
}

pub proof fn surplus_recovery_gets_no_answer(insurers: [Insurer], history: History, date: Date) {
  claim if compare(insurers, history, date) returns _ {
    every item in history.claims {
      item.recoveries.sum(amount => amount.units) <= (item.cost?.units else 0)
    }
  }
}
