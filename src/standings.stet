// The library's way in: a client's standing at renewal with every insurer.
import time { Date }
import ./claims { Claim }
import ./entitlements { Entitlement }
import ./history { History }
import ./insurers { Insurer }
import ./replay { Outcome }

// The two outcomes are the same unless a claim is open.
pub data Standing { insurer: Text, best: Outcome, worst: Outcome }

// One entitlement under every insurer's ladder.
pub data Comparison {
  vehicle: Text,  // the one that it's on, or was last on
  since: Date,
  renewal: Date,  // when its cover runs out, or ran out
  open_claims: List<Claim>,
  standings: List<Standing>,  // in the order that the insurers were given
}

// Compares each entitlement that has begun by `date`, at the end of the policy year that's running
// then. One that's out of use gets the level that new cover would begin with on `date`.
pub fn compare(insurers: [Insurer], history: History, date: Date) -> List<Comparison> {
  entitlements.from_history(history)
    .filter_map(entitlement => compare_one(insurers, entitlement, date))
}

fn compare_one(insurers: [Insurer], entitlement: Entitlement, date: Date) -> Comparison? {
  policy = try entitlement.policies.last_where(policy => policy.first_day <= date)
  year = policy.years().last_where(year => year.start <= date) else panic("the policy has begun")
  Comparison {
    vehicle: policy.vehicle_on(date),
    since: entitlement.policies[0].first_day,
    renewal: year.renewal,
    open_claims: entitlement.claims.filter(
      item => item.date < year.renewal and item.effect() == :open
    ),
    standings: insurers.map(insurer => standing(insurer, entitlement, date)),
  }
}

pub fn standing(insurer: Insurer, entitlement: Entitlement, date: Date) -> Standing {
  Standing {
    insurer: insurer.name,
    best: replay.outcome(insurer, entitlement, date, :best),
    worst: replay.outcome(insurer, entitlement, date, :worst),
  }
}
