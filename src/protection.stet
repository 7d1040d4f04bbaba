// An insurer's terms for a protected bonus.
import json { Json }
import time { Date }
import ./calendar { Months }
import ./ladder { Level }

pub type Allowance = Int where it >= 1

// Forgives up to `claims` claims in any `window_months` months, in a protected year that begins at
// `min_level` or above.
pub data Protection is Json {
  min_level: Level,
  claims: Allowance,
  window_months: Months,
  keeps_earning: Bool = false,  // whether a year can earn a level despite its forgiven claims
}

// Whether `date` is in the window that opens on `start`.
pub spec fn in_window(terms: Protection, start: Date, date: Date) -> Bool {
  0 <= calendar.whole_months(start, date) < terms.window_months
}

// The claims that have fewer than the allowed number of others in the window before them.
pub spec fn within_allowance(terms: Protection, dates: [Date]) -> [Date] {
  date = dates.last() else return []
  earlier = dates[..dates.size - 1]
  within_allowance(terms, earlier)
    + if recent(terms, earlier, date) < terms.claims { [date] } else { [] }
}

pub spec fn recent(terms: Protection, dates: [Date], date: Date) -> Int {
  dates.count(earlier => calendar.whole_months(earlier, date) < terms.window_months)
}

// Given the dates of the claims that count, oldest first, returns those within the allowance.
//
// Every earlier claim uses the allowance up, forgiven or not. If only forgiven ones did, an extra
// claim could shift forgiveness onto a later one, and leave the driver better off.
pub fn Protection.forgivable(self, dates: [Date]) -> List<Date> {
  claim result == within_allowance(self, dates)
  claim every start: Date {
    result.count(date => in_window(self, start, date)) <= @claims
  } by {
    no_window_is_overdrawn(self, dates, start)
  }

  var found = List<Date>()
  for at, date in dates {
    used = dates[..at].count(earlier => calendar.whole_months(earlier, date) < @window_months)
    if used < @claims { found.push(date) }
  }

  found
}

pub proof fn no_window_is_overdrawn(terms: Protection, dates: [Date], start: Date) {
  claim within_allowance(terms, dates).count(date => in_window(terms, start, date))
    <= min(terms.claims, dates.count(date => in_window(terms, start, date)))

  if dates.last() is some(last) {
    spec earlier = dates[..dates.size - 1]
    no_window_is_overdrawn(terms, earlier, start)

    // The earlier claims in a window that holds the last one are all recent on its date.
    prove if in_window(terms, start, last) {
      earlier.count(date => in_window(terms, start, date)) <= recent(terms, earlier, last)
    }
  }
}
