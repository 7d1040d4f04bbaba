// What a client can rely on, proved of the real replay for every ladder and entitlement.
// guarantees.stet has the laws about a whole history.
part proofs/laws

import time { Date }
import ./claims {
  Claim, Held, Outlook, Penalty, held_dates, held_from, is_held_against, is_made_good, is_open,
}
import ./entitlements { Entitlement }
import ./insurers { Insurer }
import ./ladder
import ./levels { after_year, after_years, in_year, is_too_long, on_date }
import ./policies { PolicyYear }
import ./protection { Protection, recent, within_allowance }
import ./replay { outcome }
import ./standings { standing }

// An open claim may end with any cost and recoveries, and an undecided one with any fault.
pub spec fn can_become(item: Claim, later: Claim) -> Bool {
  later == item
    or (is_open(item)
      and (later.date, later.kind) == (item.date, item.kind)
      and (item.fault == :undecided or later.fault == item.fault))
}

// So each law about levels holds for what the client pays too.
pub proof fn discount_follows_level(
  insurer: Insurer,
  a: Entitlement,
  b: Entitlement,
  date: Date,
  a_outlook: Outlook,
  b_outlook: Outlook,
) {
  claim if outcome(insurer, a, date, a_outlook) returns lower {
    if outcome(insurer, b, date, b_outlook) returns higher {
      if lower.level <= higher.level { lower.discount <= higher.discount }
    }
  }
}

// This is about `on_date`, which gives the level of every outcome.
pub proof fn short_gaps_cost_nothing(
  insurer: Insurer,
  years: [PolicyYear],
  held: Held,
  date: Date,
) {
  require held.counted.is_empty(), held.paused.is_empty()
  require every at in 1..years.size {
    not is_too_long(insurer, years[at - 1].renewal, years[at].start)
  }

  require years.last() is some(last) and not is_too_long(insurer, last.renewal, date)

  claim on_date(insurer, years, held, date)
    == min(years.count(year => year.is_full), insurer.ladder.rungs.size - 1)

  unbroken(insurer, years, held)
}
