// Walks one entitlement through one insurer's ladder, a policy year at a time.
part proofs/replay

import time { Date }
import ./calendar
import ./claims { Claim, Held, NotedClaim, Outlook, held_dates, held_from, noted_among }
import ./entitlements { Entitlement }
import ./insurers { Insurer }
import ./kinds { ClaimTerms }
import ./ladder { Level, Percent }
import ./levels
import ./policies { PolicyYear, are_consecutive }
import ./protection { Protection, in_window, within_allowance }

// What one policy year did to the level.
pub data Step {
  year: PolicyYear,
  had_lapsed: Bool,  // whether the gap before this year was too long
  opening: Level,
  claims: Int,           // how many of the year's claims count with this insurer
  forgiven: List<Date>,  // the dates of those that protection forgave
  is_paused: Bool,       // whether none of its claims counts, but one pauses
  closing: Level,
  noted: List<NotedClaim>,  // by date and then by id, without those that are fully recovered
}

pub data Outcome {
  steps: List<Step>,
  has_lapsed: Bool,  // whether the gap between the last step and the date asked about is too long
  level: Level,
  discount: Percent,
}

pub spec fn forgiven_in_window(steps: [Step], terms: Protection, start: Date) -> Int {
  steps.sum(step => step.forgiven.count(date => in_window(terms, start, date)))
}

// No window holds more forgiven claims than the insurer allows, wherever it opens.
pub spec fn keeps_to_allowance(steps: [Step], insurer: Insurer) -> Bool {
  terms = insurer.protection else return every step in steps { step.forgiven.is_empty() }
  every start: Date { forgiven_in_window(steps, terms, start) <= terms.claims }
}

// Whether it's just what the rules give on `date`, after these years and claims.
pub spec fn is_outcome(
  found: Outcome,
  insurer: Insurer,
  years: [PolicyYear],
  held: Held,
  date: Date,
) -> Bool {
  found.level == levels.on_date(insurer, years, held, date)
    and found.level < insurer.ladder.rungs.size
    and found.discount == insurer.ladder.rungs[found.level].discount
    and found.has_lapsed == levels.has_lapsed(insurer, years, date)
    and has_walked(found.steps, insurer, years, held)
}

// Whether the steps are just what the rules say of each of these years.
pub spec fn has_walked(steps: [Step], insurer: Insurer, years: [PolicyYear], held: Held) -> Bool {
  steps.size == years.size
    and every at, step in steps { is_step(step, insurer, years[..at], years[at], held) }
}

pub spec fn is_step(
  step: Step,
  insurer: Insurer,
  earlier: [PolicyYear],
  year: PolicyYear,
  held: Held,
) -> Bool {
  step.year == year
    and step.had_lapsed == levels.has_lapsed(insurer, earlier, year.start)
    and step.opening == levels.on_date(insurer, earlier, held, year.start)
    and step.claims == levels.in_year(year, held.counted)
    and step.is_paused == (step.claims == 0 and levels.in_year(year, held.paused) > 0)
    and step.noted == held.noted.filter(item => year.start <= item.date < year.renewal)
    and step.forgiven == levels.forgiven(insurer, year, held.counted, step.opening)
    and step.closing == levels.after_year(insurer, year, held, step.opening)
}

// Gives the level at the end of the policy year that's running on `date`. If none is, it gives the
// level that new cover would begin with on that date.
pub fn outcome(
  insurer: Insurer,
  entitlement: Entitlement,
  date: Date,
  outlook: Outlook,
) -> Outcome {
  claim is_outcome(
    result,
    insurer,
    entitlement.years_begun_by(date),
    held_from(entitlement.claims, outlook, insurer.claim_terms),
    date,
  )

  claim keeps_to_allowance(result.steps, insurer)

  steps = walk(insurer, entitlement.years_begun_by(date), entitlement.claims, outlook)
  (level, has_lapsed) = carried_over(insurer, steps, date)
  Outcome { steps, has_lapsed, level, discount: insurer.ladder.discount(level) }
}

fn counted_dates(items: [Claim], outlook: Outlook, terms: ClaimTerms) -> List<Date> {
  claim result == held_dates(items, outlook, terms, :counts)

  items.filter(item => item.counts(outlook, terms)).map(item => item.date)
}

fn paused_dates(items: [Claim], outlook: Outlook, terms: ClaimTerms) -> List<Date> {
  claim result == held_dates(items, outlook, terms, :pauses)

  items.filter(item => item.pauses(outlook, terms)).map(item => item.date)
}

fn noted_claims(items: [Claim], outlook: Outlook, terms: ClaimTerms) -> List<NotedClaim> {
  claim result == noted_among(items, outlook, terms)

  items
    .filter(item => terms.for_kind(item.kind) != :by_fault and item.stands(outlook))
    .map(item => item.with_term(terms))
}

fn walk(insurer: Insurer, years: [PolicyYear], items: [Claim], outlook: Outlook) -> List<Step> {
  proved require are_consecutive(years)

  spec held = held_from(items, outlook, insurer.claim_terms)
  claim has_walked(result, insurer, years, held)
  claim ends_right(result, insurer, years, held)
  claim if insurer.protection is some(terms) {
    every start: Date { forgiven_in_window(result, terms, start) <= terms.claims }
  } by {
    if insurer.protection is some(terms) {
      forgiveness_is_spent_once(result, years, within_allowance(terms, held.counted), terms)
    }
  }

  claim_dates = counted_dates(items, outlook, insurer.claim_terms)
  pause_dates = paused_dates(items, outlook, insurer.claim_terms)
  all_noted = noted_claims(items, outlook, insurer.claim_terms)
  forgivable = insurer.protection?.forgivable(claim_dates) else []
  var steps = List<Step>()
  for at, year in years {
    invariant has_walked(steps, insurer, years[..at], held)

    (opening, had_lapsed) = carried_over(insurer, steps, year.start)
    claims = claim_dates.count(date => year.includes(date))
    forgiven = if is_protected(insurer, year, opening) {
      forgivable.filter(date => year.includes(date))
    } else {
      []
    }

    has_pause = pause_dates.any(date => year.includes(date))
    is_paused = claims == 0 and has_pause
    closing = closing_level(insurer, year, opening, claims, forgiven.size, has_pause)
    noted = all_noted.filter(item => year.includes(item.date))
    step = Step { year, had_lapsed, opening, claims, forgiven, is_paused, closing, noted }
    prove opening == levels.on_date(insurer, years[..at], held, year.start)
    prove claims == levels.in_year(year, held.counted)
    prove is_paused == (claims == 0 and levels.in_year(year, held.paused) > 0)
    prove step.noted == held.noted.filter(item => year.start <= item.date < year.renewal)
    prove step.forgiven == levels.forgiven(insurer, year, held.counted, opening)
    prove closing == levels.after_year(insurer, year, held, opening)
    prove is_step(step, insurer, years[..at], year, held)
    steps.push(step)
  }

  steps
}

fn is_protected(insurer: Insurer, year: PolicyYear, opening: Level) -> Bool {
  year.is_protected and insurer.protection is some(terms) and opening >= terms.min_level
}

fn closing_level(
  insurer: Insurer,
  year: PolicyYear,
  opening: Level,
  claims: Int,
  forgiven: Int,
  has_pause: Bool,
) -> Level {
  if claims > forgiven { return insurer.ladder.step_back(opening, claims - forgiven) }

  // This goes for `keeps_earning` too, or a forgiven claim would leave the driver better off.
  if has_pause or not year.is_full { return opening }

  keeps_earning = insurer.protection is some(terms) and terms.keeps_earning
  if claims == 0 or keeps_earning { insurer.ladder.climb(opening) } else { opening }
}

// The level that's left on `date` after these steps, and whether a gap has lost it.
fn carried_over(insurer: Insurer, steps: [Step], date: Date) -> (Level, Bool) {
  last = steps.last() else return (0, false)
  has_lapsed = calendar.whole_months(last.year.renewal, date) >= insurer.lapse_months
  (if has_lapsed { 0 } else { last.closing }, has_lapsed)
}
