// Shows that leaving out some claims never gives a lower level.
part of guarantees

spec fn is_no_heavier(fewer: Held, more: Held) -> Bool {
  is_among(fewer.counted, more.counted) and is_among(fewer.paused, more.paused)
}

proof fn one_year_keeps_order(
  insurer: Insurer,
  year: PolicyYear,
  fewer: Held,
  more: Held,
  high: Int,
  low: Int,
) {
  require is_among(fewer.counted, more.counted)
  require in_year(year, fewer.paused) <= in_year(year, more.paused)
  require 0 <= low <= high < insurer.ladder.rungs.size

  claim after_year(insurer, year, more, low) <= after_year(insurer, year, fewer, high)

  fewer_are_in_year(year, fewer.counted, more.counted)
  if insurer.protection is some(terms) {
    fewer_are_in_excess(terms, year, fewer.counted, more.counted)
  }

  spec few = levels.unforgiven(insurer, year, fewer.counted, high)
  spec many = levels.unforgiven(insurer, year, more.counted, low)
  if few > 0 { ladder.table_is_fair(insurer.ladder, high, low, few, many) }
}

proof fn years_keep_order(insurer: Insurer, years: [PolicyYear], fewer: Held, more: Held) {
  require is_no_heavier(fewer, more)

  claim after_years(insurer, years, more) <= after_years(insurer, years, fewer)

  if years.last() is some(year) {
    spec earlier = years[..years.size - 1]
    years_keep_order(insurer, earlier, fewer, more)
    fewer_are_in_year(year, fewer.paused, more.paused)
    spec high = on_date(insurer, earlier, fewer, year.start)
    spec low = on_date(insurer, earlier, more, year.start)
    one_year_keeps_order(insurer, year, fewer, more, high, low)
  }
}
