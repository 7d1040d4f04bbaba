part of guarantees

spec fn before(dates: [Date], end: Date) -> [Date] { dates.filter(date => date < end) }

spec fn are_in_order(dates: [Date]) -> Bool {
  every i in 0..dates.size {
    every j in 0..i { dates[j] <= dates[i] }
  }
}

proof fn held_are_in_order(items: [Claim], outlook: Outlook) {
  require are_oldest_first(items)

  claim are_in_order(held_dates(items, outlook))
}

proof fn outlooks_agree_before(items: [Claim], end: Date) {
  require every item in items { item.date >= end or not is_open(item) }

  claim before(held_dates(items, :best), end) == before(held_dates(items, :worst), end)

  if items.size > 0 { outlooks_agree_before(items[..items.size - 1], end) }
}

// A claim can't change what was forgiven before it.
proof fn allowance_ignores_later_claims(
  terms: Protection,
  year: PolicyYear,
  dates: [Date],
  end: Date,
) {
  require are_in_order(dates), year.renewal <= end

  claim within_allowance(terms, dates).filter(date => year.start <= date < year.renewal)
    == within_allowance(terms, before(dates, end)).filter(date => year.start <= date < year.renewal)

  if dates.last() is some(last) {
    if last < end {
      prove before(dates, end) == dates
    } else {
      allowance_ignores_later_claims(terms, year, dates[..dates.size - 1], end)
    }
  }
}

// Whether the year can't tell the two lists of dates apart, whatever level it opens on.
spec fn look_alike(insurer: Insurer, year: PolicyYear, a: [Date], b: [Date]) -> Bool {
  in_year(year, a) == in_year(year, b)
    and if insurer.protection is some(terms) {
      in_year(year, within_allowance(terms, a)) == in_year(year, within_allowance(terms, b))
        and within_allowance(terms, a).filter(date => year.start <= date < year.renewal)
          == within_allowance(terms, b).filter(date => year.start <= date < year.renewal)
    }
}

proof fn year_ignores_later_claims(insurer: Insurer, year: PolicyYear, dates: [Date], end: Date) {
  require are_in_order(dates), year.renewal <= end

  claim look_alike(insurer, year, dates, before(dates, end))

  if insurer.protection is some(terms) { allowance_ignores_later_claims(terms, year, dates, end) }
}

proof fn alike_years_end_alike(insurer: Insurer, years: [PolicyYear], a: [Date], b: [Date]) {
  require every year in years { look_alike(insurer, year, a, b) }

  claim after_years(insurer, years, a) == after_years(insurer, years, b)

  if years.size > 0 {
    alike_years_end_alike(insurer, years[..years.size - 1], a, b)
  }
}

proof fn alike_years_give_one_outcome(
  first: Outcome,
  second: Outcome,
  insurer: Insurer,
  years: [PolicyYear],
  a: [Date],
  b: [Date],
  date: Date,
) {
  require is_outcome(first, insurer, years, a, date), is_outcome(second, insurer, years, b, date)
  require every year in years { look_alike(insurer, year, a, b) }

  claim first == second

  prove every at in 0..years.size { first.steps[at] == second.steps[at] } by {
    alike_years_end_alike(insurer, years[..at], a, b)
  }
}

proof fn last_renewal_is_latest(years: [PolicyYear]) {
  require are_consecutive(years)

  claim every year in years { year.renewal <= years[years.size - 1].renewal }

  if years.size > 0 { last_renewal_is_latest(years[..years.size - 1]) }
}

proof fn settled_is_certain(
  found: Comparison,
  insurers: [Insurer],
  entitlement: Entitlement,
  date: Date,
) {
  require is_comparison(found, insurers, entitlement, date)

  claim hides_nothing(found)

  if found.open_claims.is_empty() {
    spec years = entitlement.years_begun_by(date)
    spec best = held_dates(entitlement.claims, :best)
    spec worst = held_dates(entitlement.claims, :worst)
    last_renewal_is_latest(years)
    held_are_in_order(entitlement.claims, :best)

    // An open claim after the renewal comes later in the list too, so it uses up no protection.
    held_are_in_order(entitlement.claims, :worst)
    outlooks_agree_before(entitlement.claims, found.renewal)
    prove every at, each in found.standings { each.best == each.worst } by {
      prove every year in years { look_alike(insurers[at], year, best, worst) } by {
        year_ignores_later_claims(insurers[at], year, best, found.renewal)
        year_ignores_later_claims(insurers[at], year, worst, found.renewal)
      }

      alike_years_give_one_outcome(each.best, each.worst, insurers[at], years, best, worst, date)
    }
  }
}
