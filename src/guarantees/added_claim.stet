// What one more claim can do to a history.
part of guarantees

// `longer` is `shorter` with one more claim. The claims may be listed in any order.
pub spec fn adds_claim(shorter: History, longer: History, item: Claim) -> Bool {
  longer.vehicles == shorter.vehicles
    and longer.policies == shorter.policies
    and is_permutation(longer.claims, shorter.claims + [item])
}

// It changes no level, no discount and no year of the workings, at best or at worst.
pub proof fn recovered_claim_leaves_no_trace(
  insurers: [Insurer],
  shorter: History,
  longer: History,
  item: Claim,
  date: Date,
) {
  require adds_claim(shorter, longer, item), is_made_good(item)

  claim if compare(insurers, shorter, date) returns without {
    if compare(insurers, longer, date) returns found {
      found.size == without.size and every car in 0..found.size {
        lines_up(found[car], without[car]) and found[car].standings == without[car].standings
      }
    }
  }

  if compare(insurers, shorter, date) returns without {
    if compare(insurers, longer, date) returns found {
      begun_differ_by(shorter, longer, item, date)
      spec a = begun_by(from_history(longer), date)
      spec b = begun_by(from_history(shorter), date)
      prove every car in 0..a.size {
        lines_up(found[car], without[car]) and found[car].standings == without[car].standings
      } by {
        recovered_keeps_standings(insurers, a[car], found[car], b[car], without[car], item, date)
      }
    }
  }
}

// Whether `compare` accepts a history depends on its claims only through `is_sound`. So the law
// above isn't kept by refusing the longer history.
pub proof fn covered_claim_is_accepted(shorter: History, longer: History, item: Claim) {
  require is_sound(shorter), adds_claim(shorter, longer, item)
  require shorter.vehicles.has(item.vehicle), every other in shorter.claims { other.id != item.id }
  require any policy in shorter.policies { policy.insures(item.vehicle, item.date) }

  claim is_sound(longer)

  permutation_distinct(longer.claims, shorter.claims + [item], each => each.id)
}

pub proof fn added_claim_never_helps(
  insurers: [Insurer],
  shorter: History,
  longer: History,
  item: Claim,
  date: Date,
  outlook: Outlook,
) {
  require adds_claim(shorter, longer, item)

  claim if compare(insurers, shorter, date) returns without {
    if compare(insurers, longer, date) returns found {
      is_no_better(found, outlook, without, outlook)
    }
  }

  // No day has fewer claims than it had.
  one_more_claim(shorter, longer, item, outlook)
  more_claims_never_help(insurers, shorter, outlook, longer, outlook, date)
}

// Whether the two are the same in everything but the brackets of their workings.
pub spec fn is_unchanged(found: Outcome, without: Outcome) -> Bool {
  (found.level, found.discount, found.has_lapsed)
      == (without.level, without.discount, without.has_lapsed)
    and found.steps.size == without.steps.size
    and every at, step in found.steps { step == Step { ..without.steps[at], noted: step.noted } }
}

pub proof fn ignored_claim_changes_nothing(
  insurers: [Insurer],
  at: Int,
  shorter: History,
  longer: History,
  item: Claim,
  date: Date,
  outlook: Outlook,
) {
  require adds_claim(shorter, longer, item)
  require 0 <= at < insurers.size, insurers[at].claim_terms.for_kind(item.kind) == :ignored

  claim if compare(insurers, shorter, date) returns without {
    if compare(insurers, longer, date) returns found {
      found.size == without.size and every car in 0..found.size {
        is_unchanged(
          at_outlook(found[car].standings[at], outlook),
          at_outlook(without[car].standings[at], outlook),
        )
      }
    }
  }

  added_claim_keeps_to_its_term(insurers, at, shorter, longer, item, date, outlook)
}

// Whether a claim on `day` has cost no more than the level that its year would have earned.
pub spec fn is_only_paused(found: Outcome, without: Outcome, insurer: Insurer, day: Date) -> Bool {
  found.steps.size == without.steps.size and every at, step in found.steps {
    keeps_protection(step, without.steps[at], insurer)
      and if step.year.includes(day) { is_not_set_back(step, without.steps[at]) }
  }
}

pub spec fn is_not_set_back(step: Step, was: Step) -> Bool {
  step.opening == was.opening
    and step.closing
      == (if has_pause(step) and is_uncharged(step) { step.opening } else { was.closing })
}

pub proof fn pausing_claim_only_pauses(
  insurers: [Insurer],
  at: Int,
  shorter: History,
  longer: History,
  item: Claim,
  date: Date,
  outlook: Outlook,
) {
  require adds_claim(shorter, longer, item)
  require 0 <= at < insurers.size, insurers[at].claim_terms.for_kind(item.kind) == :pauses

  claim if compare(insurers, shorter, date) returns without {
    if compare(insurers, longer, date) returns found {
      found.size == without.size and every car in 0..found.size {
        is_only_paused(
          at_outlook(found[car].standings[at], outlook),
          at_outlook(without[car].standings[at], outlook),
          insurers[at],
          item.date,
        )
      }
    }
  }

  added_claim_keeps_to_its_term(insurers, at, shorter, longer, item, date, outlook)
}
