// Months and years are counted from date to date. Where a month lacks the date, as February lacks
// the 30th, the count is complete on the first of the next month.
import time { Date }

pub type Months = Int where it >= 1

// Numbers the days as if every month had 31, so that the same date next month is always 31 later.
pub fn position(date: Date) -> Int { (date.year * 12 + date.month) * 31 + date.day }

pub fn whole_months(from: Date, to: Date) -> Int {
  claim result == 12 * (to.year - from.year) + (to.month - from.month) - Int(to.day < from.day)

  (position(to) - position(from)).floor_div(31)
}

// Returns none after the year 9999.
pub fn anniversary(date: Date, years: Int) -> Date? {
  claim (result is not none) == (0 <= date.year + years <= 9999)

  // It's the first day on which that many years have passed.
  claim if result is some(found) {
    every other: Date {
      (other >= found) == (whole_months(date, other) >= 12 * years)
    }
  }

  Date.of(date.year + years, date.month, date.day) else Date.of(date.year + years, 3, 1)
}

pub proof fn a_year_is_365_or_366_days(date: Date, years: Int, from: Date, to: Date) {
  require 0 <= years <= 9999, anniversary(date, years) == from

  claim if anniversary(date, years + 1) is some(next) {
    365 <= next.day_number() - from.day_number() <= 366
  } else {
    to.day_number() - from.day_number() <= 365
  } by {
    cases date.month
  }
}
