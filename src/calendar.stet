// Months and years are counted from date to date. Where a month lacks the date, as February lacks
// the 30th, the count is complete on the first of the next month.
import time { Date }

pub type Months = Int where it >= 1

// Numbers the days as if every month had 31, so that the same date next month is always 31 later.
pub fn position(date: Date) -> Int { (date.year * 12 + date.month) * 31 + date.day }

pub fn whole_months(from: Date, to: Date) -> Int { (position(to) - position(from)).floor_div(31) }

// Returns none after the year 9999.
pub fn anniversary(date: Date, years: Int) -> Date? {
  Date.of(date.year + years, date.month, date.day) else Date.of(date.year + years, 3, 1)
}
