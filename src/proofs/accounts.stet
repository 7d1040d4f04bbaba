// Adds up an outcome's steps, to show that no claim falls between years and no level is unearned.
part of guarantees

proof fn car_is_accounted_for(
  found: Comparison,
  insurers: [Insurer],
  entitlement: Entitlement,
  all: [Claim],
  outlook: Outlook,
  date: Date,
) {
  require is_comparison(found, insurers, entitlement, date), has_its_claims(entitlement, all)

  claim every each in found.standings {
    is_accounted_for(at_outlook(each, outlook), entitlement.policies, all, outlook, found.renewal)
  }

  spec years = entitlement.years_begun_by(date)
  spec dates = held_dates(entitlement.claims, outlook)
  spec own = claims_on(entitlement.policies, all)
  prove is_permutation(dates, held_dates(own, outlook))
  last_renewal_is_latest(years)
  claims_have_cover(entitlement.policies, all, outlook)
  prove every day in dates { entitlements.is_covered(entitlement.policies, day) }
  years_share_out(years, dates, found.renewal)
  prove every year in years {
    in_year(year, dates) == in_year(year, held_dates(own, outlook))
  }

  prove dates.count(day => day < found.renewal)
    == held_dates(own, outlook).count(day => day < found.renewal)
  prove every at, each in found.standings {
    is_accounted_for(at_outlook(each, outlook), entitlement.policies, all, outlook, found.renewal)
  } by {
    steps_add_up(at_outlook(each, outlook).steps, insurers[at], years, dates)
    laws.every_level_is_earned(insurers[at], years, dates, date)
  }
}

proof fn claims_have_cover(cover: [Policy], all: [Claim], outlook: Outlook) {
  claim every day in held_dates(claims_on(cover, all), outlook) {
    entitlements.is_covered(cover, day)
  }
}

proof fn steps_add_up(steps: [Step], insurer: Insurer, years: [PolicyYear], dates: [Date]) {
  require has_walked(steps, insurer, years, dates)

  claim every step in steps {
    years.has(step.year) and step.claims == in_year(step.year, dates)
  }

  claim steps.sum(step => step.claims) == years.sum(year => in_year(year, dates))
  claim steps.count(step => step.year.is_full and step.claims == 0)
    == years.count(year => year.is_full and in_year(year, dates) == 0)

  if steps.size > 0 {
    steps_add_up(steps[..steps.size - 1], insurer, years[..years.size - 1], dates)
  }
}

proof fn years_share_out(years: [PolicyYear], dates: [Date], end: Date) {
  require every day in dates { times_included(years, day) == Int(day < end) }

  claim years.sum(year => in_year(year, dates)) == dates.count(day => day < end)

  if dates.size > 0 {
    years_share_out(years, dates[..dates.size - 1], end)
    last_date_adds(years, dates)
  }
}

proof fn last_date_adds(years: [PolicyYear], dates: [Date]) {
  require dates.size > 0

  claim years.sum(year => in_year(year, dates))
    == years.sum(year => in_year(year, dates[..dates.size - 1]))
      + times_included(years, dates[dates.size - 1])

  if years.size > 0 { last_date_adds(years[..years.size - 1], dates) }
}

proof fn car_is_rewarded(
  found: Comparison,
  insurers: [Insurer],
  entitlement: Entitlement,
  outlook: Outlook,
  date: Date,
) {
  require is_comparison(found, insurers, entitlement, date)

  claim every at, each in found.standings {
    rewards_365_days(at_outlook(each, outlook), insurers[at])
  }

  spec years = entitlement.years_begun_by(date)
  spec dates = held_dates(entitlement.claims, outlook)
  prove every at, each in found.standings {
    rewards_365_days(at_outlook(each, outlook), insurers[at])
  } by {
    fair_years_are_rewarded(at_outlook(each, outlook), insurers[at], years, dates)
  }
}

proof fn fair_years_are_rewarded(
  found: Outcome,
  insurer: Insurer,
  years: [PolicyYear],
  dates: [Date],
) {
  require has_walked(found.steps, insurer, years, dates),
    every year in years { has_fair_length(year) }

  claim rewards_365_days(found, insurer)
}
