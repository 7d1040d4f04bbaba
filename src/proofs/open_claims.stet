// Shows that the best and the worst agree unless a claim before the renewal is open.
part of guarantees

spec fn before(dates: [Date], end: Date) -> [Date] { dates.filter(date => date < end) }

proof fn outlooks_agree_before(items: [Claim], terms: ClaimTerms, penalty: Penalty, end: Date) {
  require every item in items { item.date >= end or not is_open(item) }

  claim before(held_dates(items, :best, terms, penalty), end)
    == before(held_dates(items, :worst, terms, penalty), end)

  if items.size > 0 {
    outlooks_agree_before(items[..items.size - 1], terms, penalty, end)
  }
}

proof fn outlooks_note_alike(items: [Claim], terms: ClaimTerms, year: PolicyYear) {
  require every item in items { item.date >= year.renewal or not is_open(item) }

  claim noted_among(items, :best, terms).filter(item => year.start <= item.date < year.renewal)
    == noted_among(items, :worst, terms).filter(item => year.start <= item.date < year.renewal)

  if items.size > 0 { outlooks_note_alike(items[..items.size - 1], terms, year) }
}

// A claim can't change what was forgiven before it.
proof fn allowance_ignores_later_claims(
  terms: Protection,
  year: PolicyYear,
  dates: [Date],
  end: Date,
) {
  require are_in_order(dates), year.renewal <= end

  claim within_allowance(terms, dates).filter(date => year.start <= date < year.renewal)
    == within_allowance(terms, before(dates, end)).filter(date => year.start <= date < year.renewal)

  if dates.last() is some(last) {
    if last < end {
      prove before(dates, end) == dates
    } else {
      allowance_ignores_later_claims(terms, year, dates[..dates.size - 1], end)
    }
  }
}

// Whether the year can't tell the two lists of dates apart, whatever level it opens on.
spec fn count_alike(insurer: Insurer, year: PolicyYear, a: [Date], b: [Date]) -> Bool {
  in_year(year, a) == in_year(year, b)
    and if insurer.protection is some(terms) {
      in_year(year, within_allowance(terms, a)) == in_year(year, within_allowance(terms, b))
        and within_allowance(terms, a).filter(date => year.start <= date < year.renewal)
          == within_allowance(terms, b).filter(date => year.start <= date < year.renewal)
    }
}

proof fn year_ignores_later_claims(insurer: Insurer, year: PolicyYear, dates: [Date], end: Date) {
  require are_in_order(dates), year.renewal <= end

  claim count_alike(insurer, year, dates, before(dates, end))

  if insurer.protection is some(terms) { allowance_ignores_later_claims(terms, year, dates, end) }
}

spec fn look_alike(insurer: Insurer, year: PolicyYear, a: Held, b: Held) -> Bool {
  count_alike(insurer, year, a.counted, b.counted)
    and in_year(year, a.paused) == in_year(year, b.paused)
    and a.noted.filter(item => year.start <= item.date < year.renewal)
      == b.noted.filter(item => year.start <= item.date < year.renewal)
}

proof fn settled_year_looks_alike(insurer: Insurer, year: PolicyYear, items: [Claim]) {
  require are_oldest_first(items)
  require every item in items { item.date >= year.renewal or not is_open(item) }

  spec terms = insurer.claim_terms
  spec best = held_from(items, :best, terms)
  spec worst = held_from(items, :worst, terms)
  claim look_alike(insurer, year, best, worst)

  held_are_in_order(items, :best, terms, :counts)

  // An open claim after the renewal comes later in the list too, so it uses up no protection.
  held_are_in_order(items, :worst, terms, :counts)
  outlooks_agree_before(items, terms, :counts, year.renewal)
  year_ignores_later_claims(insurer, year, best.counted, year.renewal)
  year_ignores_later_claims(insurer, year, worst.counted, year.renewal)
  outlooks_agree_before(items, terms, :pauses, year.renewal)
  prove in_year(year, best.paused) == in_year(year, before(best.paused, year.renewal))
  prove in_year(year, worst.paused) == in_year(year, before(worst.paused, year.renewal))
  outlooks_note_alike(items, terms, year)
}

proof fn alike_years_end_alike(insurer: Insurer, years: [PolicyYear], a: Held, b: Held) {
  require every year in years { look_alike(insurer, year, a, b) }

  claim after_years(insurer, years, a) == after_years(insurer, years, b)

  if years.size > 0 {
    alike_years_end_alike(insurer, years[..years.size - 1], a, b)
  }
}

proof fn alike_years_give_one_outcome(
  first: Outcome,
  second: Outcome,
  insurer: Insurer,
  years: [PolicyYear],
  a: Held,
  b: Held,
  date: Date,
) {
  require is_outcome(first, insurer, years, a, date), is_outcome(second, insurer, years, b, date)
  require every year in years { look_alike(insurer, year, a, b) }

  claim first == second

  prove every at in 0..years.size { first.steps[at] == second.steps[at] } by {
    alike_years_end_alike(insurer, years[..at], a, b)
  }
}

proof fn settled_is_certain(
  found: Comparison,
  insurers: [Insurer],
  entitlement: Entitlement,
  date: Date,
) {
  require is_comparison(found, insurers, entitlement, date)

  claim hides_nothing(found)

  if found.open_claims.is_empty() {
    spec years = entitlement.years_begun_by(date)
    last_renewal_is_latest(years)
    prove every at, each in found.standings { each.best == each.worst } by {
      spec best = held_from(entitlement.claims, :best, insurers[at].claim_terms)
      spec worst = held_from(entitlement.claims, :worst, insurers[at].claim_terms)
      prove every year in years { look_alike(insurers[at], year, best, worst) } by {
        settled_year_looks_alike(insurers[at], year, entitlement.claims)
      }

      alike_years_give_one_outcome(each.best, each.worst, insurers[at], years, best, worst, date)
    }
  }
}
