// A client's standing at renewal, for each entitlement and with every insurer.
part proofs/standings

import time { Date }
import ./claims { Claim, held_from, is_open }
import ./entitlements { Entitlement }
import ./history { History, is_sound, is_uncovered }
import ./insurers { Insurer }
import ./policies { Policy, PolicyYear }
import ./replay { Outcome, is_outcome, keeps_to_allowance }

// The two outcomes are the same unless a claim is open.
pub data Standing { insurer: Text, best: Outcome, worst: Outcome }

// One entitlement under every insurer's ladder.
pub data Comparison {
  vehicle: Text,                // the one that it's on, or was last on
  policy_id: Text,              // the last policy to have used it by the date
  next_policy: Policy? = none,  // the first to use it that begins after the date
  since: Date,
  renewal: Date,           // when its cover runs out, or ran out
  is_spare: Bool = false,  // whether its vehicle has since taken another entitlement

  // The day after the vehicle's last day of cover before the date, under any entitlement. It's none
  // if the vehicle is insured on the date.
  uncovered_from: Date? = none,

  open_claims: List<Claim>,
  standings: List<Standing>,  // in the order that the insurers were given
}

// The next policy, if that moves the entitlement to another vehicle or takes up a spare.
pub fn Comparison.taken_by(self) -> Policy? {
  next = try @next_policy
  if @is_spare or next.vehicle != @vehicle { next } else { none }
}

// Whether it's just what the rules give for this entitlement on `date`.
pub spec fn is_comparison(
  found: Comparison,
  insurers: [Insurer],
  entitlement: Entitlement,
  date: Date,
) -> Bool {
  entitlement.years_begun_by(date) returns _
    and entitlement.years_begun_by(date).last() is some(year)
    and entitlement.policies.last_where(policy => policy.first_day <= date) is some(policy)
    and found.vehicle == policy.vehicle_on(date)
    and found.policy_id == policy.id
    and found.next_policy == entitlement.policies.first_where(each => each.first_day > date)
    and found.since == entitlement.policies[0].first_day
    and found.renewal == year.renewal
    and found.open_claims
      == entitlement.claims.filter(item => item.date < year.renewal and is_open(item))
    and found.standings.size == insurers.size
    and every at, each in found.standings {
      is_standing(each, insurers[at], entitlement.years_begun_by(date), entitlement.claims, date)
    }
}

pub spec fn are_comparisons(
  found: [Comparison],
  insurers: [Insurer],
  begun: [Entitlement],
  date: Date,
) -> Bool {
  found.size == begun.size
    and every at, each in found { is_comparison(each, insurers, begun[at], date) }
}

pub spec fn is_standing(
  found: Standing,
  insurer: Insurer,
  years: [PolicyYear],
  items: [Claim],
  date: Date,
) -> Bool {
  found.insurer == insurer.name
    and is_outcome(found.best, insurer, years, held_from(items, :best, insurer.claim_terms), date)
    and is_outcome(found.worst, insurer, years, held_from(items, :worst, insurer.claim_terms), date)
    and keeps_to_allowance(found.best.steps, insurer)
    and keeps_to_allowance(found.worst.steps, insurer)
}

pub spec fn has_spares_marked(found: [Comparison]) -> Bool {
  every each in found {
    each.is_spare == any other in found {
      other.vehicle == each.vehicle and other.renewal > each.renewal
    }
  }
}

// Whether `uncovered_from` is the earliest day from which the vehicle has no cover up to `date`.
pub spec fn dates_its_gap(found: Comparison, cover: [Policy], date: Date) -> Bool {
  (if found.uncovered_from is some(from) { from <= date }) and every day: Date {
    if day <= date {
      is_uncovered(cover, found.vehicle, day, date)
        == (found.uncovered_from is some(from) and from <= day)
    }
  }
}

pub spec fn begun_by(all: [Entitlement], date: Date) -> [Entitlement] {
  all.filter(entitlement => entitlement.policies[0].first_day <= date)
}

// Compares each entitlement that has begun by `date`, at the end of the policy year that's running
// then. One that's out of use gets the level that new cover would begin with on `date`, if that
// cover took it. New cover for its own vehicle would, unless it's a spare.
pub fn compare(insurers: [Insurer], history: History, date: Date) -> List<Comparison> {
  claim succeeds == (is_sound(history) and entitlements.from_policies(history.policies) succeeds)
  claim if succeeds {
    entitlements.from_history(history) returns _
      and are_comparisons(
        result,
        insurers,
        begun_by(entitlements.from_history(history), date),
        date,
      )
  }

  claim if succeeds { has_spares_marked(result) }
  claim if succeeds {
    every each in result { dates_its_gap(each, history.policies, date) }
  }

  var begun = entitlements.from_history(history)
  spec all = begun
  begun.retain(entitlement => entitlement.policies[0].first_day <= date)
  usages = begun.map(entitlement => usage_of(entitlement, date))
  cover_ends = history.cover_ends(date)
  proof listed_cars_have_had_cover(usages, all, history.policies, date)

  var found = List<Comparison>()
  for at, usage in usages {
    invariant are_comparisons(found, insurers, begun[..at], date)
    invariant every i, each in found {
      (each.vehicle, each.renewal) == (usages[i].vehicle, usages[i].renewal)
        and each.is_spare == usages.any(other => other.supersedes(usages[i]))
    }

    invariant every each in found { dates_its_gap(each, history.policies, date) }

    is_spare = usages.any(other => other.supersedes(usage))
    uncovered_from = gap_start(cover_ends, usage.vehicle, date)
    found.push(compare_one(insurers, begun[at], usage, is_spare, uncovered_from, date))
  }

  found
}

// How an entitlement is being used on a date, or was last used before it.
data Usage { vehicle: Text, policy_id: Text, renewal: Date }

fn usage_of(entitlement: Entitlement, date: Date) -> Usage {
  claim is_usage(result, entitlement, date)

  policy = entitlement.policies.last_where(policy => policy.first_day <= date)
    else panic("the entitlement has begun")
  year = entitlement.years_begun_by(date).last() else panic("the policy has begun")
  Usage { vehicle: policy.vehicle_on(date), policy_id: policy.id, renewal: year.renewal }
}

// A transfer or a change of vehicle can leave a car with several entitlements. Its own is the one
// that it used most recently.
fn Usage.supersedes(self, other: Usage) -> Bool {
  @vehicle == other.vehicle and @renewal > other.renewal
}

// Returns none if the vehicle is insured on `date`.
fn gap_start(cover_ends: Map<Text, Date>, vehicle: Str, date: Date) -> Date? {
  end = try cover_ends.get(vehicle)
  if end <= date { end } else { none }
}

// Whether it's a spare, and when its vehicle's cover ended, depend on the other entitlements.
fn compare_one(
  insurers: [Insurer],
  entitlement: Entitlement,
  usage: Usage,
  is_spare: Bool,
  uncovered_from: Date?,
  date: Date,
) -> Comparison {
  proved require is_usage(usage, entitlement, date)

  claim is_comparison(result, insurers, entitlement, date)
  claim result.is_spare == is_spare and result.uncovered_from == uncovered_from

  Comparison {
    vehicle: usage.vehicle,
    policy_id: usage.policy_id,
    next_policy: entitlement.policies.first_where(each => each.first_day > date),
    since: entitlement.policies[0].first_day,
    renewal: usage.renewal,
    is_spare,
    uncovered_from,
    open_claims: entitlement.claims.filter(item => item.date < usage.renewal and item.is_open()),
    standings: insurers.map(insurer => standing(insurer, entitlement, date)),
  }
}

pub fn standing(insurer: Insurer, entitlement: Entitlement, date: Date) -> Standing {
  claim is_standing(result, insurer, entitlement.years_begun_by(date), entitlement.claims, date)

  Standing {
    insurer: insurer.name,
    best: replay.outcome(insurer, entitlement, date, :best),
    worst: replay.outcome(insurer, entitlement, date, :worst),
  }
}
