// The laws that a client can rely on, proved for every history and list of insurers. Each subject
// has a file in guarantees/, and this one has the terms that they share.
//
// Of SPEC.md's three rules, `recovered_claim_leaves_no_trace` is here. The other two are beside
// their code: `entitlements.supports_one_vehicle` and `replay.keeps_to_allowance`.
part guarantees/cover, guarantees/earning, guarantees/forgiveness
part guarantees/added_claim, guarantees/open_claims

// These only hold lemmas, and promise nothing more.
part proofs/cover, proofs/earning, proofs/accounts, proofs/forgiveness
part proofs/added_claim, proofs/open_claims

// These lemmas serve more than one law.
part proofs/claim_dates, proofs/level_order, proofs/more_claims, proofs/pairs, proofs/steps

import time { Date }
import ./claims {
  Claim, Held, Outlook, Penalty, held_dates, held_from, is_held_against, is_made_good, is_open,
  is_unrecovered, noted_among,
}
import ./entitlements {
  Entitlement, are_oldest_first, claims_on, comes_before, from_history, has_its_claims,
}
import ./history { History, is_sound, times_insured }
import ./insurers { Insurer }
import ./kinds { ClaimTerms }
import ./ladder
import ./levels { after_year, after_years, in_year, is_too_long, keeps_earning, on_date }
import ./names { Name }
import ./policies {
  Policy, PolicyYear, are_consecutive, has_fair_length, is_year_of, last_renewal_is_latest,
  times_included,
}
import ./protection { Protection, recent, within_allowance }
import ./replay { Outcome, Step, has_walked, is_outcome, outcome }
import ./standings { Comparison, Standing, begun_by, compare, is_comparison }

pub spec fn at_outlook(standing: Standing, outlook: Outlook) -> Outcome {
  if outlook == :best { standing.best } else { standing.worst }
}

// Whether the two are about the same car and renewal, and list the same insurers.
pub spec fn lines_up(a: Comparison, b: Comparison) -> Bool {
  (a.vehicle, a.since, a.renewal) == (b.vehicle, b.since, b.renewal)
    and a.standings.size == b.standings.size
    and every at, each in a.standings { each.insurer == b.standings[at].insurer }
}

// Whether `a` has no higher a level or discount than `b`, for each car and each insurer.
pub spec fn is_no_better(
  a: [Comparison],
  a_outlook: Outlook,
  b: [Comparison],
  b_outlook: Outlook,
) -> Bool {
  a.size == b.size
    and every car in 0..a.size { is_car_no_better(a[car], a_outlook, b[car], b_outlook) }
}

pub spec fn is_car_no_better(
  a: Comparison,
  a_outlook: Outlook,
  b: Comparison,
  b_outlook: Outlook,
) -> Bool {
  lines_up(a, b) and every at, each in a.standings {
    at_outlook(each, a_outlook).level <= at_outlook(b.standings[at], b_outlook).level
      and at_outlook(each, a_outlook).discount <= at_outlook(b.standings[at], b_outlook).discount
  }
}

// The same claims count and are forgiven, unless the level is now too low for protection.
pub spec fn keeps_protection(step: Step, was: Step, insurer: Insurer) -> Bool {
  is_too_low = insurer.protection is some(terms) and step.opening < terms.min_level <= was.opening
  step.year == was.year
    and step.claims == was.claims
    and (step.forgiven == was.forgiven or is_too_low)
}

// Unlike `is_paused`, this can be true of a year that has a claim that counts.
pub spec fn has_pause(step: Step) -> Bool { step.noted.any(item => item.term == :pauses) }

// Whether no claim counts in the year, or all that do are forgiven.
pub spec fn is_uncharged(step: Step) -> Bool { step.forgiven.size == step.claims }
