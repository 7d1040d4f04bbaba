part of replay

spec fn ends_right(steps: [Step], insurer: Insurer, years: [PolicyYear], held: Held) -> Bool {
  steps.size == years.size
    and (years.is_empty()
      or (steps[steps.size - 1].year == years[years.size - 1]
        and steps[steps.size - 1].closing == levels.after_years(insurer, years, held)))
}

// A step forgives all of its year's forgivable claims, or none.
spec fn forgives_from(step: Step, year: PolicyYear, forgivable: [Date]) -> Bool {
  step.forgiven.is_empty() or step.forgiven == forgivable.filter(date => year.includes(date))
}

proof fn forgiveness_is_spent_once(
  steps: [Step],
  years: [PolicyYear],
  forgivable: [Date],
  terms: Protection,
) {
  require are_consecutive(years), steps.size == years.size
  require every i, step in steps { forgives_from(step, years[i], forgivable) }

  claim every start: Date {
    forgiven_in_window(steps, terms, start)
      <= forgivable.count(date => in_window(terms, start, date))
  } by {
    if years.last() is some(last) {
      forgiven_before(steps, years, forgivable, terms, start, last.renewal)
    }
  }
}

proof fn forgiven_before(
  steps: [Step],
  years: [PolicyYear],
  forgivable: [Date],
  terms: Protection,
  start: Date,
  end: Date,
) {
  require are_consecutive(years), steps.size == years.size
  require every i, step in steps { forgives_from(step, years[i], forgivable) }
  require years.is_empty() or years[years.size - 1].renewal <= end

  claim forgiven_in_window(steps, terms, start)
    <= forgivable.count(date => in_window(terms, start, date) and date < end)

  if years.last() is some(year) {
    spec at = years.size - 1
    forgiven_before(steps[..at], years[..at], forgivable, terms, start, year.start)
    year_is_apart(forgivable, year, terms, start, end)
  }
}

proof fn year_is_apart(dates: [Date], year: PolicyYear, terms: Protection, start: Date, end: Date) {
  require year.start <= year.renewal <= end

  claim dates.count(date => in_window(terms, start, date) and date < year.start)
      + dates.filter(date => year.includes(date)).count(date => in_window(terms, start, date))
    <= dates.count(date => in_window(terms, start, date) and date < end)
}
