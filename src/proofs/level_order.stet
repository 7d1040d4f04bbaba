// Shows that leaving out some claims never gives a lower level.
part of guarantees

// Whether `fewer` is `more` with some dates left out.
spec fn is_among(fewer: [Date], more: [Date]) -> Bool {
  kept = fewer.last() else return true
  last = more.last() else return false
  is_among(fewer, more[..more.size - 1])
    or (kept == last and is_among(fewer[..fewer.size - 1], more[..more.size - 1]))
}

spec fn is_no_heavier(fewer: Held, more: Held) -> Bool {
  is_among(fewer.counted, more.counted) and is_among(fewer.paused, more.paused)
}

proof fn fewer_are_recent(terms: Protection, fewer: [Date], more: [Date], date: Date) {
  require is_among(fewer, more)

  claim recent(terms, fewer, date) <= recent(terms, more, date)

  if fewer.size > 0 and more.size > 0 {
    spec earlier = more[..more.size - 1]
    if is_among(fewer, earlier) {
      fewer_are_recent(terms, fewer, earlier, date)
    } else {
      fewer_are_recent(terms, fewer[..fewer.size - 1], earlier, date)
    }
  }
}

proof fn fewer_are_in_year(year: PolicyYear, fewer: [Date], more: [Date]) {
  require is_among(fewer, more)

  claim in_year(year, fewer) <= in_year(year, more)

  if fewer.size > 0 and more.size > 0 {
    spec earlier = more[..more.size - 1]
    if is_among(fewer, earlier) {
      fewer_are_in_year(year, fewer, earlier)
    } else {
      fewer_are_in_year(year, fewer[..fewer.size - 1], earlier)
    }
  }
}

// How many of the year's claims are past the allowance.
spec fn excess(terms: Protection, year: PolicyYear, dates: [Date]) -> Int {
  in_year(year, dates) - in_year(year, within_allowance(terms, dates))
}

proof fn excess_is_bounded(terms: Protection, year: PolicyYear, dates: [Date]) {
  claim 0 <= excess(terms, year, dates) <= in_year(year, dates)

  if dates.size > 0 { excess_is_bounded(terms, year, dates[..dates.size - 1]) }
}

proof fn fewer_are_in_excess(terms: Protection, year: PolicyYear, fewer: [Date], more: [Date]) {
  require is_among(fewer, more)

  claim excess(terms, year, fewer) <= excess(terms, year, more)

  excess_is_bounded(terms, year, more)
  if fewer.size > 0 and more.size > 0 {
    spec earlier = more[..more.size - 1]
    if is_among(fewer, earlier) {
      fewer_are_in_excess(terms, year, fewer, earlier)
    } else {
      fewer_are_in_excess(terms, year, fewer[..fewer.size - 1], earlier)
      fewer_are_recent(terms, fewer[..fewer.size - 1], earlier, more[more.size - 1])
    }
  }
}

proof fn one_year_keeps_order(
  insurer: Insurer,
  year: PolicyYear,
  fewer: Held,
  more: Held,
  high: Int,
  low: Int,
) {
  require is_among(fewer.counted, more.counted)
  require in_year(year, fewer.paused) <= in_year(year, more.paused)
  require 0 <= low <= high < insurer.ladder.rungs.size

  claim after_year(insurer, year, more, low) <= after_year(insurer, year, fewer, high)

  fewer_are_in_year(year, fewer.counted, more.counted)
  if insurer.protection is some(terms) {
    fewer_are_in_excess(terms, year, fewer.counted, more.counted)
  }

  spec few = levels.unforgiven(insurer, year, fewer.counted, high)
  spec many = levels.unforgiven(insurer, year, more.counted, low)
  if few > 0 { ladder.table_is_fair(insurer.ladder, high, low, few, many) }
}

proof fn years_keep_order(insurer: Insurer, years: [PolicyYear], fewer: Held, more: Held) {
  require is_no_heavier(fewer, more)

  claim after_years(insurer, years, more) <= after_years(insurer, years, fewer)

  if years.last() is some(year) {
    spec earlier = years[..years.size - 1]
    years_keep_order(insurer, earlier, fewer, more)
    fewer_are_in_year(year, fewer.paused, more.paused)
    spec high = on_date(insurer, earlier, fewer, year.start)
    spec low = on_date(insurer, earlier, more, year.start)
    one_year_keeps_order(insurer, year, fewer, more, high, low)
  }
}

proof fn unbroken(insurer: Insurer, years: [PolicyYear], held: Held) {
  require held.counted.is_empty(), held.paused.is_empty()
  require every at in 1..years.size {
    not is_too_long(insurer, years[at - 1].renewal, years[at].start)
  }

  claim after_years(insurer, years, held)
    == min(years.count(year => year.is_full), insurer.ladder.rungs.size - 1)

  if years.size > 0 { unbroken(insurer, years[..years.size - 1], held) }
}
