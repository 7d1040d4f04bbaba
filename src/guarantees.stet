// What a client can rely on, proved of `compare` for every history and list of insurers.
part proofs/guarantees

import time { Date }
import ./claims { Claim, Outlook, held_dates, is_held_against, is_made_good, is_open }
import ./entitlements { Entitlement, are_oldest_first, from_history }
import ./history { History }
import ./insurers { Insurer }
import ./levels { after_years, in_year }
import ./policies { PolicyYear, are_consecutive }
import ./protection { Protection, within_allowance }
import ./replay { Outcome, is_outcome }
import ./standings { Comparison, begun_by, compare, is_comparison }

// The report relies on this when it leaves out the Worst column.
pub proof fn only_an_open_claim_splits_best_from_worst(
  insurers: [Insurer],
  history: History,
  date: Date,
) {
  claim if compare(insurers, history, date) returns found {
    every comparison in found { hides_nothing(comparison) }
  }

  if compare(insurers, history, date) returns found {
    spec begun = begun_by(from_history(history), date)
    prove every at in 0..found.size { hides_nothing(found[at]) } by {
      settled_is_certain(found[at], insurers, begun[at], date)
    }
  }
}

pub spec fn hides_nothing(comparison: Comparison) -> Bool {
  not comparison.open_claims.is_empty()
    or every each in comparison.standings { each.best == each.worst }
}
