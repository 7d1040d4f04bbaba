// What a client can rely on, proved of `compare` for every history and list of insurers.
part proofs/open_claims, proofs/more_claims, proofs/added_claim, proofs/accounts, proofs/cover
part proofs/earning

import time { Date }
import ./claims {
  Claim, Held, Outlook, Penalty, held_dates, held_from, is_held_against, is_made_good, is_open,
  is_unrecovered, noted_among,
}
import ./entitlements {
  Entitlement, are_oldest_first, claims_on, comes_before, from_history, has_its_claims,
}
import ./history { History, is_sound, times_insured }
import ./insurers { Insurer }
import ./kinds { ClaimTerms }
import ./laws { can_become, is_among, is_no_heavier }
import ./levels { after_years, in_year, keeps_earning }
import ./policies {
  Policy, PolicyYear, are_consecutive, has_fair_length, is_year_of, times_included,
}
import ./protection { Protection, within_allowance }
import ./replay { Outcome, Step, has_walked, is_outcome }
import ./standings { Comparison, Standing, begun_by, compare, is_comparison }
import ./names { Name }

// The report relies on this when it leaves out the Worst column.
pub proof fn only_an_open_claim_splits_best_from_worst(
  insurers: [Insurer],
  history: History,
  date: Date,
) {
  claim if compare(insurers, history, date) returns found {
    every comparison in found { hides_nothing(comparison) }
  }

  if compare(insurers, history, date) returns found {
    spec begun = begun_by(from_history(history), date)
    prove every at in 0..found.size { hides_nothing(found[at]) } by {
      settled_is_certain(found[at], insurers, begun[at], date)
    }
  }
}

pub spec fn hides_nothing(comparison: Comparison) -> Bool {
  not comparison.open_claims.is_empty()
    or every each in comparison.standings { each.best == each.worst }
}

pub proof fn surplus_recovery_gets_no_answer(insurers: [Insurer], history: History, date: Date) {
  claim if compare(insurers, history, date) returns _ {
    every item in history.claims {
      item.recoveries.sum(amount => amount.units) <= (item.cost?.units else 0)
    }
  }
}

// `longer` is `shorter` with one more claim. The claims may be listed in any order.
pub spec fn adds_claim(shorter: History, longer: History, item: Claim) -> Bool {
  longer.vehicles == shorter.vehicles
    and longer.policies == shorter.policies
    and is_permutation(longer.claims, shorter.claims + [item])
}

// Whether the two are about the same car and renewal, and list the same insurers.
pub spec fn lines_up(a: Comparison, b: Comparison) -> Bool {
  (a.vehicle, a.since, a.renewal) == (b.vehicle, b.since, b.renewal)
    and a.standings.size == b.standings.size
    and every at, each in a.standings { each.insurer == b.standings[at].insurer }
}

pub spec fn at_outlook(standing: Standing, outlook: Outlook) -> Outcome {
  if outlook == :best { standing.best } else { standing.worst }
}

// Whether `a` has no higher a level or discount than `b`, for each car and each insurer.
pub spec fn is_no_better(
  a: [Comparison],
  a_outlook: Outlook,
  b: [Comparison],
  b_outlook: Outlook,
) -> Bool {
  a.size == b.size
    and every car in 0..a.size { is_car_no_better(a[car], a_outlook, b[car], b_outlook) }
}

pub spec fn is_car_no_better(
  a: Comparison,
  a_outlook: Outlook,
  b: Comparison,
  b_outlook: Outlook,
) -> Bool {
  lines_up(a, b) and every at, each in a.standings {
    at_outlook(each, a_outlook).level <= at_outlook(b.standings[at], b_outlook).level
      and at_outlook(each, a_outlook).discount <= at_outlook(b.standings[at], b_outlook).discount
  }
}

// It changes no level, no discount and no year of the workings, at best or at worst.
pub proof fn recovered_claim_leaves_no_trace(
  insurers: [Insurer],
  shorter: History,
  longer: History,
  item: Claim,
  date: Date,
) {
  require adds_claim(shorter, longer, item), is_made_good(item)

  claim if compare(insurers, shorter, date) returns without {
    if compare(insurers, longer, date) returns found {
      found.size == without.size and every car in 0..found.size {
        lines_up(found[car], without[car]) and found[car].standings == without[car].standings
      }
    }
  }

  if compare(insurers, shorter, date) returns without {
    if compare(insurers, longer, date) returns found {
      begun_differ_by(shorter, longer, item, date)
      spec a = begun_by(from_history(longer), date)
      spec b = begun_by(from_history(shorter), date)
      prove every car in 0..a.size {
        lines_up(found[car], without[car]) and found[car].standings == without[car].standings
      } by {
        recovered_keeps_standings(insurers, a[car], found[car], b[car], without[car], item, date)
      }
    }
  }
}

// Whether `compare` accepts a history depends on its claims only through `is_sound`. So the law
// above isn't kept by refusing the longer history.
pub proof fn covered_claim_is_accepted(shorter: History, longer: History, item: Claim) {
  require is_sound(shorter), adds_claim(shorter, longer, item)
  require shorter.vehicles.has(item.vehicle), every other in shorter.claims { other.id != item.id }
  require any policy in shorter.policies { policy.insures(item.vehicle, item.date) }

  claim is_sound(longer)

  permutation_distinct(longer.claims, shorter.claims + [item], each => each.id)
}

pub proof fn added_claim_never_helps(
  insurers: [Insurer],
  shorter: History,
  longer: History,
  item: Claim,
  date: Date,
  outlook: Outlook,
) {
  require adds_claim(shorter, longer, item)

  claim if compare(insurers, shorter, date) returns without {
    if compare(insurers, longer, date) returns found {
      is_no_better(found, outlook, without, outlook)
    }
  }

  // No day has fewer claims than it had.
  one_more_claim(shorter, longer, item, outlook)
  more_claims_never_help(insurers, shorter, outlook, longer, outlook, date)
}

// Whether the two are the same in everything but the brackets of their workings.
pub spec fn is_unchanged(found: Outcome, without: Outcome) -> Bool {
  (found.level, found.discount, found.has_lapsed)
      == (without.level, without.discount, without.has_lapsed)
    and found.steps.size == without.steps.size
    and every at, step in found.steps { step == Step { ..without.steps[at], noted: step.noted } }
}

pub proof fn ignored_claim_changes_nothing(
  insurers: [Insurer],
  at: Int,
  shorter: History,
  longer: History,
  item: Claim,
  date: Date,
  outlook: Outlook,
) {
  require adds_claim(shorter, longer, item)
  require 0 <= at < insurers.size, insurers[at].claim_terms.for_kind(item.kind) == :ignored

  claim if compare(insurers, shorter, date) returns without {
    if compare(insurers, longer, date) returns found {
      found.size == without.size and every car in 0..found.size {
        is_unchanged(
          at_outlook(found[car].standings[at], outlook),
          at_outlook(without[car].standings[at], outlook),
        )
      }
    }
  }

  added_claim_keeps_to_its_term(insurers, at, shorter, longer, item, date, outlook)
}

// Whether a claim on `day` has cost no more than the level that its year would have earned.
pub spec fn is_only_paused(found: Outcome, without: Outcome, insurer: Insurer, day: Date) -> Bool {
  found.steps.size == without.steps.size and every at, step in found.steps {
    keeps_protection(step, without.steps[at], insurer)
      and if step.year.includes(day) { is_not_set_back(step, without.steps[at]) }
  }
}

// The same claims count and are forgiven, unless the level is now too low for protection.
pub spec fn keeps_protection(step: Step, was: Step, insurer: Insurer) -> Bool {
  is_too_low = insurer.protection is some(terms) and step.opening < terms.min_level <= was.opening
  step.year == was.year
    and step.claims == was.claims
    and (step.forgiven == was.forgiven or is_too_low)
}

pub spec fn is_not_set_back(step: Step, was: Step) -> Bool {
  step.opening == was.opening
    and step.closing
      == (if has_pause(step) and is_uncharged(step) { step.opening } else { was.closing })
}

// Unlike `is_paused`, this can be true of a year that has a claim that counts.
pub spec fn has_pause(step: Step) -> Bool { step.noted.any(item => item.term == :pauses) }

// Whether no claim counts in the year, or all that do are forgiven.
pub spec fn is_uncharged(step: Step) -> Bool { step.forgiven.size == step.claims }

pub proof fn pausing_claim_only_pauses(
  insurers: [Insurer],
  at: Int,
  shorter: History,
  longer: History,
  item: Claim,
  date: Date,
  outlook: Outlook,
) {
  require adds_claim(shorter, longer, item)
  require 0 <= at < insurers.size, insurers[at].claim_terms.for_kind(item.kind) == :pauses

  claim if compare(insurers, shorter, date) returns without {
    if compare(insurers, longer, date) returns found {
      found.size == without.size and every car in 0..found.size {
        is_only_paused(
          at_outlook(found[car].standings[at], outlook),
          at_outlook(without[car].standings[at], outlook),
          insurers[at],
          item.date,
        )
      }
    }
  }

  added_claim_keeps_to_its_term(insurers, at, shorter, longer, item, date, outlook)
}

// `later` differs from `now` only in what became of the claims that were open.
pub spec fn settles(later: History, now: History) -> Bool {
  later.policies == now.policies
    and later.claims.size == now.claims.size
    and every at, item in now.claims {
      can_become(item, later.claims[at]) and later.claims[at].vehicle == item.vehicle
    }
}

pub proof fn settled_history_is_between_worst_and_best(
  insurers: [Insurer],
  now: History,
  later: History,
  date: Date,
  outlook: Outlook,
) {
  require settles(later, now)

  claim if compare(insurers, now, date) returns shown {
    if compare(insurers, later, date) returns found {
      is_no_better(shown, :worst, found, outlook) and is_no_better(found, outlook, shown, :best)
    }
  }

  more_claims_never_help(insurers, now, :best, later, outlook, date)
  more_claims_never_help(insurers, later, outlook, now, :worst, date)
}

pub spec fn may_earn(step: Step, insurer: Insurer) -> Bool {
  step.year.is_full
    and not has_pause(step)
    and (step.claims == 0 or (keeps_earning(insurer) and is_uncharged(step)))
}

// Whether the outcome counts each claim made on this cover before the renewal once, and has no
// level that wasn't earned by a year of this cover.
pub spec fn is_accounted_for(
  found: Outcome,
  insurer: Insurer,
  cover: [Policy],
  all: [Claim],
  outlook: Outlook,
  renewal: Date,
) -> Bool {
  held = held_from(claims_on(cover, all), outlook, insurer.claim_terms)
  found.steps.sum(step => step.claims) == held.counted.count(day => day < renewal)
    and found.level <= found.steps.count(step => may_earn(step, insurer))
    and every step in found.steps {
      step.claims == in_year(step.year, held.counted)
        and step.is_paused == (step.claims == 0 and in_year(step.year, held.paused) > 0)
        and has_pause(step) == (in_year(step.year, held.paused) > 0)
        and has_fair_length(step.year)
        and any policy in cover { is_year_of(policy, step.year) }
    }
}

pub proof fn every_claim_and_level_is_accounted_for(
  insurers: [Insurer],
  history: History,
  date: Date,
  outlook: Outlook,
) {
  claim if compare(insurers, history, date) returns found {
    every car, entitlement in begun_by(from_history(history), date) {
      every at, each in found[car].standings {
        is_accounted_for(
          at_outlook(each, outlook),
          insurers[at],
          entitlement.policies,
          history.claims,
          outlook,
          found[car].renewal,
        )
      }
    }
  }

  if compare(insurers, history, date) returns found {
    prove every car, entitlement in begun_by(from_history(history), date) {
      every at, each in found[car].standings {
        is_accounted_for(
          at_outlook(each, outlook),
          insurers[at],
          entitlement.policies,
          history.claims,
          outlook,
          found[car].renewal,
        )
      }
    } by {
      car_is_accounted_for(found[car], insurers, entitlement, history.claims, outlook, date)
    }
  }
}

// An insured car is listed, and only a spare can name it with cover that has run out.
pub proof fn insured_car_is_shown_at_renewal(
  insurers: [Insurer],
  history: History,
  policy: Policy,
  date: Date,
) {
  require history.policies.has(policy), policy.first_day <= date <= policy.last_day

  spec car = policy.vehicle_on(date)
  claim if compare(insurers, history, date) returns found {
    (any each in found { each.vehicle == car and each.renewal > date })
      and every each in found { each.vehicle != car or each.is_spare or each.renewal > date }
  }

  if compare(insurers, history, date) returns found {
    spec begun = begun_by(from_history(history), date)
    running_policy_has_begun(from_history(history), policy, date)
    prove every at in 0..begun.size {
      if begun[at].policies.has(policy) { found[at].vehicle == car and found[at].renewal > date }
    } by {
      running_policy_is_shown(found[at], insurers, begun[at], policy, date)
    }
  }
}

pub spec fn is_next_after(cover: [Policy], next: Policy, date: Date) -> Bool {
  cover.has(next)
    and date < next.first_day
    and every other in cover { not (date < other.first_day < next.first_day) }
}

// Nobody is offered a bonus with no word of the policy that takes it away.
pub proof fn promised_entitlement_is_flagged(
  insurers: [Insurer],
  history: History,
  next: Policy,
  date: Date,
) {
  claim if compare(insurers, history, date) returns found {
    every car, entitlement in begun_by(from_history(history), date) {
      is_elsewhere = found[car].is_spare or next.vehicle != found[car].vehicle
      (found[car].taken_by() == next)
        == (is_elsewhere and is_next_after(entitlement.policies, next, date))
    }
  }
}

// Whether the policy comes straight after the one with this id, and only once that has ended.
pub spec fn continues(cover: [Policy], policy: Policy, named: Str) -> Bool {
  any at in 1..cover.size {
    cover[at] == policy and cover[at - 1].id == named and cover[at - 1].last_day < policy.first_day
  }
}

// A policy that names another continues that one's entitlement, and earns for no other.
pub proof fn named_policy_is_continued(history: History, policy: Policy, named: Name) {
  require history.policies.has(policy), policy.bonus_from_policy == named

  claim if from_history(history) returns found {
    (any each in found { each.policies.has(policy) }) and every each in found {
      if each.policies.has(policy) { continues(each.policies, policy, named) }
    }
  }
}

// Whether each claim-free year earns a level, up to the top, just when it has 365 days or more.
pub spec fn rewards_365_days(found: Outcome, insurer: Insurer) -> Bool {
  every step in found.steps {
    days = step.year.renewal.day_number() - step.year.start.day_number()
    step.claims > 0
      or step.is_paused
      or step.closing == min(step.opening + Int(days >= 365), insurer.ladder.rungs.size - 1)
  }
}

pub proof fn claim_free_year_earns_a_level(
  insurers: [Insurer],
  history: History,
  date: Date,
  outlook: Outlook,
) {
  claim if compare(insurers, history, date) returns found {
    every car in found {
      every at, each in car.standings { rewards_365_days(at_outlook(each, outlook), insurers[at]) }
    }
  }

  if compare(insurers, history, date) returns found {
    spec begun = begun_by(from_history(history), date)
    prove every car in 0..found.size {
      every at, each in found[car].standings {
        rewards_365_days(at_outlook(each, outlook), insurers[at])
      }
    } by {
      car_is_rewarded(found[car], insurers, begun[car], outlook, date)
    }
  }
}

// `counted` has the dates of all the entitlement's claims that count, oldest first.
pub spec fn forgives_by_the_terms(found: Outcome, insurer: Insurer, counted: [Date]) -> Bool {
  every step in found.steps {
    step.forgiven.is_empty()
      or (step.year.is_protected
        and insurer.protection is some(terms)
        and step.forgiven.size <= in_year(step.year, within_allowance(terms, counted)))
  }
}

// So a forgiven year can't earn a level unless it was protected, and within the allowance.
pub proof fn only_protection_forgives(
  insurers: [Insurer],
  history: History,
  date: Date,
  outlook: Outlook,
) {
  claim if compare(insurers, history, date) returns found {
    every car, entitlement in begun_by(from_history(history), date) {
      every at, each in found[car].standings {
        counted = held_dates(entitlement.claims, outlook, insurers[at].claim_terms, :counts)
        forgives_by_the_terms(at_outlook(each, outlook), insurers[at], counted)
      }
    }
  }

  if compare(insurers, history, date) returns found {
    prove every car, entitlement in begun_by(from_history(history), date) {
      every at, each in found[car].standings {
        counted = held_dates(entitlement.claims, outlook, insurers[at].claim_terms, :counts)
        forgives_by_the_terms(at_outlook(each, outlook), insurers[at], counted)
      }
    } by {
      car_forgives_by_the_terms(found[car], insurers, entitlement, outlook, date)
    }
  }
}

pub spec fn rewards_forgiven_years(found: Outcome, insurer: Insurer) -> Bool {
  every step in found.steps { is_rewarded_if_forgiven(step, insurer) }
}

pub spec fn is_rewarded_if_forgiven(step: Step, insurer: Insurer) -> Bool {
  days = step.year.renewal.day_number() - step.year.start.day_number()
  earns = keeps_earning(insurer) and days >= 365 and not has_pause(step)
  if step.claims > 0 and is_uncharged(step) {
    step.closing == min(step.opening + Int(earns), insurer.ladder.rungs.size - 1)
  }
}

pub proof fn forgiven_year_earns_only_with_keeps_earning(
  insurers: [Insurer],
  history: History,
  date: Date,
  outlook: Outlook,
) {
  claim if compare(insurers, history, date) returns found {
    every car in found {
      every at, each in car.standings {
        rewards_forgiven_years(at_outlook(each, outlook), insurers[at])
      }
    }
  }

  if compare(insurers, history, date) returns found {
    spec begun = begun_by(from_history(history), date)
    prove every car in 0..found.size {
      every at, each in found[car].standings {
        rewards_forgiven_years(at_outlook(each, outlook), insurers[at])
      }
    } by {
      car_rewards_forgiven_years(found[car], insurers, begun[car], outlook, date)
    }
  }
}

// `earning` is `plain` with `keeps_earning` turned on.
pub spec fn adds_earning(plain: Insurer, earning: Insurer) -> Bool {
  plain.protection is some(terms)
    and earning == Insurer { ..plain, protection: Protection { ..terms, keeps_earning: true } }
}

// Whether no year ends lower than it would without `keeps_earning`, and each uses protection alike.
pub spec fn only_gains_levels(found: Outcome, without: Outcome, insurer: Insurer) -> Bool {
  found.level >= without.level
    and found.discount >= without.discount
    and found.steps.size == without.steps.size
    and every at, step in found.steps {
      step.closing >= without.steps[at].closing
        and keeps_protection(without.steps[at], step, insurer)
    }
}

pub proof fn keeps_earning_only_adds_levels(
  plain: [Insurer],
  earning: [Insurer],
  at: Int,
  history: History,
  date: Date,
  outlook: Outlook,
) {
  require 0 <= at < min(plain.size, earning.size), adds_earning(plain[at], earning[at])

  claim if compare(plain, history, date) returns without {
    if compare(earning, history, date) returns found {
      found.size == without.size and every car in 0..found.size {
        only_gains_levels(
          at_outlook(found[car].standings[at], outlook),
          at_outlook(without[car].standings[at], outlook),
          plain[at],
        )
      }
    }
  }

  if compare(plain, history, date) returns without {
    if compare(earning, history, date) returns found {
      spec begun = begun_by(from_history(history), date)
      prove every car in 0..found.size {
        only_gains_levels(
          at_outlook(found[car].standings[at], outlook),
          at_outlook(without[car].standings[at], outlook),
          plain[at],
        )
      } by {
        outcome_only_gains(
          at_outlook(found[car].standings[at], outlook),
          at_outlook(without[car].standings[at], outlook),
          plain[at],
          earning[at],
          begun[car].years_begun_by(date),
          held_from(begun[car].claims, outlook, plain[at].claim_terms),
          date,
        )
      }
    }
  }
}
