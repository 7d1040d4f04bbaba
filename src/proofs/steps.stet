// Shows that a step's own fields tell what paused its year, and what was forgiven.
part of guarantees

// Whether a year's brackets list a claim that pauses just when it has one.
spec fn notes_its_pauses(held: Held) -> Bool {
  every year: PolicyYear {
    noted = held.noted.filter(item => year.start <= item.date < year.renewal)
    noted.any(item => item.term == :pauses) == (in_year(year, held.paused) > 0)
  }
}

proof fn pauses_are_noted(items: [Claim], outlook: Outlook, terms: ClaimTerms) {
  claim notes_its_pauses(held_from(items, outlook, terms))

  if items.size > 0 { pauses_are_noted(items[..items.size - 1], outlook, terms) }
}

proof fn step_shows_its_causes(
  step: Step,
  insurer: Insurer,
  earlier: [PolicyYear],
  year: PolicyYear,
  held: Held,
) {
  require replay.is_step(step, insurer, earlier, year, held), notes_its_pauses(held)

  claim has_pause(step) == (in_year(year, held.paused) > 0)
  claim 0 <= step.claims - step.forgiven.size
  claim step.claims - step.forgiven.size
    == levels.unforgiven(insurer, year, held.counted, step.opening)

  if insurer.protection is some(terms) { excess_is_bounded(terms, year, held.counted) }
}
