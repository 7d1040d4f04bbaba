// Facts about lists of claims' dates: their order, and what leaving some out does to a count.
part of guarantees

spec fn are_in_order(dates: [Date]) -> Bool {
  every i in 0..dates.size {
    every j in 0..i { dates[j] <= dates[i] }
  }
}

proof fn held_are_in_order(items: [Claim], outlook: Outlook, terms: ClaimTerms, penalty: Penalty) {
  require are_oldest_first(items)

  claim are_in_order(held_dates(items, outlook, terms, penalty))
}

// Whether `fewer` is `more` with some dates left out.
spec fn is_among(fewer: [Date], more: [Date]) -> Bool {
  kept = fewer.last() else return true
  last = more.last() else return false
  is_among(fewer, more[..more.size - 1])
    or (kept == last and is_among(fewer[..fewer.size - 1], more[..more.size - 1]))
}

proof fn smaller_counts_are_among(fewer: [Date], more: [Date]) {
  require are_in_order(fewer), are_in_order(more)
  require every day: Date { fewer.count_of(day) <= more.count_of(day) }

  claim is_among(fewer, more)

  if fewer.last() is some(kept) {
    spec last = more[more.size - 1]
    spec earlier = more[..more.size - 1]
    if kept == last {
      smaller_counts_are_among(fewer[..fewer.size - 1], earlier)
    } else {
      smaller_counts_are_among(fewer, earlier)
    }
  }
}

proof fn fewer_are_recent(terms: Protection, fewer: [Date], more: [Date], date: Date) {
  require is_among(fewer, more)

  claim recent(terms, fewer, date) <= recent(terms, more, date)

  if fewer.size > 0 and more.size > 0 {
    spec earlier = more[..more.size - 1]
    if is_among(fewer, earlier) {
      fewer_are_recent(terms, fewer, earlier, date)
    } else {
      fewer_are_recent(terms, fewer[..fewer.size - 1], earlier, date)
    }
  }
}

proof fn fewer_are_in_year(year: PolicyYear, fewer: [Date], more: [Date]) {
  require is_among(fewer, more)

  claim in_year(year, fewer) <= in_year(year, more)

  if fewer.size > 0 and more.size > 0 {
    spec earlier = more[..more.size - 1]
    if is_among(fewer, earlier) {
      fewer_are_in_year(year, fewer, earlier)
    } else {
      fewer_are_in_year(year, fewer[..fewer.size - 1], earlier)
    }
  }
}

// How many of the year's claims are past the allowance.
spec fn excess(terms: Protection, year: PolicyYear, dates: [Date]) -> Int {
  in_year(year, dates) - in_year(year, within_allowance(terms, dates))
}

proof fn excess_is_bounded(terms: Protection, year: PolicyYear, dates: [Date]) {
  claim 0 <= excess(terms, year, dates) <= in_year(year, dates)

  if dates.size > 0 { excess_is_bounded(terms, year, dates[..dates.size - 1]) }
}

proof fn fewer_are_in_excess(terms: Protection, year: PolicyYear, fewer: [Date], more: [Date]) {
  require is_among(fewer, more)

  claim excess(terms, year, fewer) <= excess(terms, year, more)

  excess_is_bounded(terms, year, more)
  if fewer.size > 0 and more.size > 0 {
    spec earlier = more[..more.size - 1]
    if is_among(fewer, earlier) {
      fewer_are_in_excess(terms, year, fewer, earlier)
    } else {
      fewer_are_in_excess(terms, year, fewer[..fewer.size - 1], earlier)
      fewer_are_recent(terms, fewer[..fewer.size - 1], earlier, more[more.size - 1])
    }
  }
}
