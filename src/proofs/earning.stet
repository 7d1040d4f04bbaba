// Shows what `keeps_earning` changes, and what it leaves alone.
part of guarantees

proof fn car_rewards_forgiven_years(
  found: Comparison,
  insurers: [Insurer],
  entitlement: Entitlement,
  outlook: Outlook,
  date: Date,
) {
  require is_comparison(found, insurers, entitlement, date)

  claim every at, each in found.standings {
    rewards_forgiven_years(at_outlook(each, outlook), insurers[at])
  } by {
    spec terms = insurers[at].claim_terms
    spec held = held_from(entitlement.claims, outlook, terms)
    spec years = entitlement.years_begun_by(date)
    pauses_are_noted(entitlement.claims, outlook, terms)
    forgiven_years_are_rewarded(at_outlook(each, outlook), insurers[at], years, held)
  }
}

proof fn forgiven_years_are_rewarded(
  found: Outcome,
  insurer: Insurer,
  years: [PolicyYear],
  held: Held,
) {
  require has_walked(found.steps, insurer, years, held), notes_its_pauses(held)
  require every year in years { has_fair_length(year) }

  claim rewards_forgiven_years(found, insurer)

  prove every at, step in found.steps { is_rewarded_if_forgiven(step, insurer) } by {
    step_shows_its_causes(step, insurer, years[..at], years[at], held)
  }
}
