// Shows that each full, claim-free year earns a level, which a short gap keeps.
part of guarantees

proof fn car_is_rewarded(
  found: Comparison,
  insurers: [Insurer],
  entitlement: Entitlement,
  outlook: Outlook,
  date: Date,
) {
  require is_comparison(found, insurers, entitlement, date)

  claim every at, each in found.standings {
    rewards_365_days(at_outlook(each, outlook), insurers[at])
  }

  spec years = entitlement.years_begun_by(date)
  prove every at, each in found.standings {
    rewards_365_days(at_outlook(each, outlook), insurers[at])
  } by {
    spec held = held_from(entitlement.claims, outlook, insurers[at].claim_terms)
    fair_years_are_rewarded(at_outlook(each, outlook), insurers[at], years, held)
  }
}

proof fn fair_years_are_rewarded(
  found: Outcome,
  insurer: Insurer,
  years: [PolicyYear],
  held: Held,
) {
  require has_walked(found.steps, insurer, years, held),
    every year in years { has_fair_length(year) }

  claim rewards_365_days(found, insurer)
}

proof fn unbroken(insurer: Insurer, years: [PolicyYear], held: Held) {
  require held.counted.is_empty(), held.paused.is_empty()
  require every at in 1..years.size {
    not is_too_long(insurer, years[at - 1].renewal, years[at].start)
  }

  claim after_years(insurer, years, held)
    == min(years.count(year => year.is_full), insurer.ladder.rungs.size - 1)

  if years.size > 0 { unbroken(insurer, years[..years.size - 1], held) }
}
