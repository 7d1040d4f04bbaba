// Adds up an outcome's steps, to show that no claim falls between years and no level is unearned.
part of guarantees

proof fn car_is_accounted_for(
  found: Comparison,
  insurers: [Insurer],
  entitlement: Entitlement,
  all: [Claim],
  outlook: Outlook,
  date: Date,
) {
  require is_comparison(found, insurers, entitlement, date), has_its_claims(entitlement, all)

  claim every at, each in found.standings {
    is_accounted_for(
      at_outlook(each, outlook),
      insurers[at],
      entitlement.policies,
      all,
      outlook,
      found.renewal,
    )
  }

  spec years = entitlement.years_begun_by(date)
  last_renewal_is_latest(years)
  prove every at, each in found.standings {
    is_accounted_for(
      at_outlook(each, outlook),
      insurers[at],
      entitlement.policies,
      all,
      outlook,
      found.renewal,
    )
  } by {
    outcome_is_accounted_for(
      at_outlook(each, outlook),
      insurers[at],
      entitlement,
      all,
      years,
      outlook,
      date,
      found.renewal,
    )
  }
}

proof fn outcome_is_accounted_for(
  found: Outcome,
  insurer: Insurer,
  entitlement: Entitlement,
  all: [Claim],
  years: [PolicyYear],
  outlook: Outlook,
  date: Date,
  renewal: Date,
) {
  spec terms = insurer.claim_terms
  spec cover = entitlement.policies
  spec held = held_from(entitlement.claims, outlook, terms)

  require is_outcome(found, insurer, years, held, date), has_its_claims(entitlement, all)
  require every year in years {
    has_fair_length(year) and any policy in cover { is_year_of(policy, year) }
  }

  require every day: Date {
    if entitlements.is_covered(cover, day) { times_included(years, day) == Int(day < renewal) }
  }

  claim is_accounted_for(found, insurer, cover, all, outlook, renewal)

  spec own = held_from(claims_on(cover, all), outlook, terms)
  prove is_permutation(held.counted, own.counted)
  claims_have_cover(cover, all, outlook, terms)
  years_share_out(years, held.counted, renewal)
  prove every year in years { in_year(year, held.counted) == in_year(year, own.counted) }
  prove every year in years { in_year(year, held.paused) == in_year(year, own.paused) }
  prove held.counted.count(day => day < renewal) == own.counted.count(day => day < renewal)
  pauses_are_noted(entitlement.claims, outlook, terms)
  steps_add_up(found.steps, insurer, years, held)
  steps_earn_the_level(found.steps, insurer, years, held)
}

proof fn claims_have_cover(cover: [Policy], all: [Claim], outlook: Outlook, terms: ClaimTerms) {
  claim every day in held_dates(claims_on(cover, all), outlook, terms, :counts) {
    entitlements.is_covered(cover, day)
  }
}

proof fn steps_add_up(steps: [Step], insurer: Insurer, years: [PolicyYear], held: Held) {
  require has_walked(steps, insurer, years, held), notes_its_pauses(held)

  claim every step in steps {
    years.has(step.year)
      and step.claims == in_year(step.year, held.counted)
      and step.is_paused == (step.claims == 0 and in_year(step.year, held.paused) > 0)
      and has_pause(step) == (in_year(step.year, held.paused) > 0)
  }

  claim steps.sum(step => step.claims) == years.sum(year => in_year(year, held.counted))

  if steps.size > 0 {
    steps_add_up(steps[..steps.size - 1], insurer, years[..years.size - 1], held)
  }
}

proof fn steps_earn_the_level(steps: [Step], insurer: Insurer, years: [PolicyYear], held: Held) {
  require has_walked(steps, insurer, years, held), notes_its_pauses(held)

  claim after_years(insurer, years, held) <= steps.count(step => may_earn(step, insurer))

  if steps.last() is some(last) {
    spec at = steps.size - 1
    steps_earn_the_level(steps[..at], insurer, years[..at], held)
    step_earns_at_most_one(last, insurer, years[..at], years[at], held)
  }
}

proof fn step_earns_at_most_one(
  step: Step,
  insurer: Insurer,
  earlier: [PolicyYear],
  year: PolicyYear,
  held: Held,
) {
  require replay.is_step(step, insurer, earlier, year, held), notes_its_pauses(held)

  claim step.closing <= step.opening + Int(may_earn(step, insurer))

  step_shows_its_causes(step, insurer, earlier, year, held)
}

proof fn years_share_out(years: [PolicyYear], dates: [Date], end: Date) {
  require every day in dates { times_included(years, day) == Int(day < end) }

  claim years.sum(year => in_year(year, dates)) == dates.count(day => day < end)

  if dates.size > 0 {
    years_share_out(years, dates[..dates.size - 1], end)
    last_date_adds(years, dates)
  }
}

proof fn last_date_adds(years: [PolicyYear], dates: [Date]) {
  require dates.size > 0

  claim years.sum(year => in_year(year, dates))
    == years.sum(year => in_year(year, dates[..dates.size - 1]))
      + times_included(years, dates[dates.size - 1])

  if years.size > 0 { last_date_adds(years[..years.size - 1], dates) }
}
