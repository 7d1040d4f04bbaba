// An insurer's terms for a protected bonus.
import json { Json }
import time { Date }
import ./calendar { Months }
import ./ladder { Level }

pub type Allowance = Int where it >= 1

// Forgives up to `claims` claims in any `window_months` months, in a protected year that begins at
// `min_level` or above.
pub data Protection is Json { min_level: Level, claims: Allowance, window_months: Months }

// Given the dates of the claims that count, oldest first, returns those within the allowance.
//
// Every earlier claim uses the allowance up, forgiven or not. If only forgiven ones did, an extra
// claim could shift forgiveness onto a later one, and leave the driver better off.
pub fn Protection.forgivable(self, dates: [Date]) -> List<Date> {
  var within_allowance = List<Date>()
  for at, date in dates {
    used = dates[..at].count(earlier => calendar.whole_months(earlier, date) < @window_months)
    if used < @claims { within_allowance.push(date) }
  }

  within_allowance
}
