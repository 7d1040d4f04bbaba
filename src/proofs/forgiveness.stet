// Shows what protection forgives, and what `keeps_earning` changes and leaves alone.
part of guarantees

proof fn car_forgives_by_the_terms(
  found: Comparison,
  insurers: [Insurer],
  entitlement: Entitlement,
  outlook: Outlook,
  date: Date,
) {
  require is_comparison(found, insurers, entitlement, date)

  claim every at, each in found.standings {
    counted = held_dates(entitlement.claims, outlook, insurers[at].claim_terms, :counts)
    forgives_by_the_terms(at_outlook(each, outlook), insurers[at], counted)
  } by {
    spec held = held_from(entitlement.claims, outlook, insurers[at].claim_terms)
    spec years = entitlement.years_begun_by(date)
    steps_forgive_by_the_terms(at_outlook(each, outlook), insurers[at], years, held)
  }
}

proof fn steps_forgive_by_the_terms(
  found: Outcome,
  insurer: Insurer,
  years: [PolicyYear],
  held: Held,
) {
  require has_walked(found.steps, insurer, years, held)

  claim forgives_by_the_terms(found, insurer, held.counted)

  if insurer.protection is some(terms) {
    spec allowed = within_allowance(terms, held.counted)
    prove every at, step in found.steps { step.forgiven.size <= in_year(step.year, allowed) } by {
      forgiven_are_allowed(insurer, terms, years[at], held.counted, step.opening)
    }
  }
}

proof fn forgiven_are_allowed(
  insurer: Insurer,
  terms: Protection,
  year: PolicyYear,
  dates: [Date],
  level: Int,
) {
  require insurer.protection == terms

  claim levels.forgiven(insurer, year, dates, level).size
    <= in_year(year, within_allowance(terms, dates))
}

proof fn car_rewards_forgiven_years(
  found: Comparison,
  insurers: [Insurer],
  entitlement: Entitlement,
  outlook: Outlook,
  date: Date,
) {
  require is_comparison(found, insurers, entitlement, date)

  claim every at, each in found.standings {
    rewards_forgiven_years(at_outlook(each, outlook), insurers[at])
  } by {
    spec terms = insurers[at].claim_terms
    spec held = held_from(entitlement.claims, outlook, terms)
    spec years = entitlement.years_begun_by(date)
    pauses_are_noted(entitlement.claims, outlook, terms)
    forgiven_years_are_rewarded(at_outlook(each, outlook), insurers[at], years, held)
  }
}

proof fn forgiven_years_are_rewarded(
  found: Outcome,
  insurer: Insurer,
  years: [PolicyYear],
  held: Held,
) {
  require has_walked(found.steps, insurer, years, held), notes_its_pauses(held)
  require every year in years { has_fair_length(year) }

  claim rewards_forgiven_years(found, insurer)

  prove every at, step in found.steps { is_rewarded_if_forgiven(step, insurer) } by {
    step_shows_its_causes(step, insurer, years[..at], years[at], held)
  }
}

proof fn outcome_only_gains(
  found: Outcome,
  without: Outcome,
  plain: Insurer,
  earning: Insurer,
  years: [PolicyYear],
  held: Held,
  date: Date,
) {
  require adds_earning(plain, earning)
  require is_outcome(found, earning, years, held, date),
    is_outcome(without, plain, years, held, date)

  claim only_gains_levels(found, without, plain)

  prove every at, step in found.steps {
    step.closing >= without.steps[at].closing and keeps_protection(without.steps[at], step, plain)
  } by {
    step_only_gains(step, without.steps[at], plain, earning, years[..at], years[at], held)
  }
}

proof fn step_only_gains(
  step: Step,
  was: Step,
  plain: Insurer,
  earning: Insurer,
  earlier: [PolicyYear],
  year: PolicyYear,
  held: Held,
) {
  require adds_earning(plain, earning)
  require replay.is_step(step, earning, earlier, year, held)
  require replay.is_step(was, plain, earlier, year, held)

  claim step.closing >= was.closing and keeps_protection(was, step, plain)

  earning_ends_no_lower(plain, earning, earlier, held)
  earning_year_ends_no_lower(plain, earning, year, held, step.opening, was.opening)
}

proof fn earning_ends_no_lower(plain: Insurer, earning: Insurer, years: [PolicyYear], held: Held) {
  require adds_earning(plain, earning)

  claim after_years(plain, years, held) <= after_years(earning, years, held)

  if years.last() is some(year) {
    spec earlier = years[..years.size - 1]
    earning_ends_no_lower(plain, earning, earlier, held)
    spec high = levels.on_date(earning, earlier, held, year.start)
    spec low = levels.on_date(plain, earlier, held, year.start)
    earning_year_ends_no_lower(plain, earning, year, held, high, low)
  }
}

proof fn earning_year_ends_no_lower(
  plain: Insurer,
  earning: Insurer,
  year: PolicyYear,
  held: Held,
  high: Int,
  low: Int,
) {
  require adds_earning(plain, earning), 0 <= low <= high < plain.ladder.rungs.size

  claim levels.after_year(plain, year, held, low) <= levels.after_year(earning, year, held, high)

  one_year_keeps_order(plain, year, held, held, high, low)

  // So opening higher never hurts. From the same opening, `keeps_earning` can only add a level.
  prove levels.after_year(plain, year, held, high) <= levels.after_year(earning, year, held, high)
}
