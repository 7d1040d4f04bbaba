// The rules for a level, stated for proofs. The replay is proved to give these answers.
import time { Date }
import ./calendar
import ./claims { Held }
import ./insurers { Insurer }
import ./ladder { landing }
import ./policies { PolicyYear }
import ./protection { within_allowance }

// The level on `date`, after these years, given what the insurer makes of the claims.
pub spec fn on_date(insurer: Insurer, years: [PolicyYear], held: Held, date: Date) -> Int {
  last = years.last() else return 0
  if is_too_long(insurer, last.renewal, date) { 0 } else { after_years(insurer, years, held) }
}

pub spec fn has_lapsed(insurer: Insurer, years: [PolicyYear], date: Date) -> Bool {
  years.last() is some(last) and is_too_long(insurer, last.renewal, date)
}

pub spec fn is_too_long(insurer: Insurer, gap_start: Date, gap_end: Date) -> Bool {
  calendar.whole_months(gap_start, gap_end) >= insurer.lapse_months
}

pub spec fn after_years(insurer: Insurer, years: [PolicyYear], held: Held) -> Int {
  claim 0 <= result < insurer.ladder.rungs.size

  year = years.last() else return 0
  earlier = years[..years.size - 1]
  is_kept = earlier.last() is some(last) and not is_too_long(insurer, last.renewal, year.start)
  after_year(insurer, year, held, if is_kept { after_years(insurer, earlier, held) } else { 0 })
}

pub spec fn after_year(insurer: Insurer, year: PolicyYear, held: Held, level: Int) -> Int {
  rungs = insurer.ladder.rungs
  if level < 0 or level >= rungs.size { return 0 }

  can_earn = year.is_full and in_year(year, held.paused) == 0
  if_none_counted = if can_earn { min(level + 1, rungs.size - 1) } else { level }
  if in_year(year, held.counted) == 0 { return if_none_counted }

  charged = unforgiven(insurer, year, held.counted, level)
  if charged > 0 { return landing(rungs[level], charged) }
  if keeps_earning(insurer) { if_none_counted } else { level }
}

pub spec fn keeps_earning(insurer: Insurer) -> Bool {
  insurer.protection is some(terms) and terms.keeps_earning
}

pub spec fn unforgiven(insurer: Insurer, year: PolicyYear, claims: [Date], level: Int) -> Int {
  if insurer.protection is some(terms) and year.is_protected and level >= terms.min_level {
    in_year(year, claims) - in_year(year, within_allowance(terms, claims))
  } else {
    in_year(year, claims)
  }
}

pub spec fn forgiven(insurer: Insurer, year: PolicyYear, claims: [Date], level: Int) -> [Date] {
  if insurer.protection is some(terms) and year.is_protected and level >= terms.min_level {
    within_allowance(terms, claims).filter(date => year.start <= date < year.renewal)
  } else {
    []
  }
}

pub spec fn in_year(year: PolicyYear, dates: [Date]) -> Int {
  dates.count(date => year.start <= date < year.renewal)
}
