// Sorts a client's policies into entitlements, each of which earns its own discount.
part proofs/entitlements

import time { Date }
import ./claims { Claim }
import ./history { History, Problem, is_sound, times_insured }
import ./policies { Policy, PolicyYear, has_fair_length, is_transfer, is_year_of, times_included }

// A run of policies that hand one bonus on, with the claims made on them. Both are oldest first.
pub type Entitlement { pub readonly policies: Policies, pub readonly claims: List<Claim> = [] }
  // Each policy has ended before the next begins.
  claim every i in 0..@policies.size {
    every j in 0..i { @policies[j].last_day < @policies[i].first_day }
  }

  // A bonus only comes from where a policy says, and a transfer never finds nothing.
  claim not is_transfer(@policies[0])
  claim every at in 1..@policies.size { can_hand_on(@policies[at - 1], @policies[at]) }

  claim are_oldest_first(@claims)

// Whether `earlier` has ended, and is the policy that `later` names. If that names none, it has to
// have ended on the vehicle that `later` renews or takes its bonus from.
pub spec fn can_hand_on(earlier: Policy, later: Policy) -> Bool {
  earlier.last_day < later.first_day
    and if later.bonus_from_policy is some(named) {
      earlier.id == named
    } else {
      earlier.vehicle_on(earlier.last_day) == (later.bonus_from else later.vehicle)
    }
}

pub spec fn comes_before(a: Claim, b: Claim) -> Bool {
  a.date < b.date or (a.date == b.date and a.id < b.id)
}

pub spec fn are_oldest_first(items: [Claim]) -> Bool {
  every i in 0..items.size {
    every j in 0..i { not comes_before(items[i], items[j]) }
  }
}

pub type Policies = List<Policy> where it.size > 0

pub proof fn supports_one_vehicle(entitlement: Entitlement, a: Policy, b: Policy, date: Date) {
  require entitlement.policies.has(a), entitlement.policies.has(b)

  claim every first: Text, second: Text {
    if a.insures(first, date) and b.insures(second, date) { a == b and first == second }
  }
}

pub spec fn times_used(entitlements: [Entitlement], policy: Policy) -> Int {
  entitlements.sum(entitlement => entitlement.policies.count(each => each == policy))
}

pub spec fn times_charged(entitlements: [Entitlement], item: Claim) -> Int {
  entitlements.sum(entitlement => entitlement.claims.count_of(item))
}

// The claims whose vehicle one of these policies insured on their date.
pub spec fn claims_on(cover: [Policy], all: [Claim]) -> [Claim] {
  all.filter(item => times_insured(cover, item.vehicle, item.date) > 0)
}

pub spec fn has_its_claims(entitlement: Entitlement, all: [Claim]) -> Bool {
  is_permutation(entitlement.claims, claims_on(entitlement.policies, all))
}

// Returns the entitlements in the order that they began.
pub fn from_history(history: History) -> List<Entitlement> {
  claim succeeds == (is_sound(history) and from_policies(history.policies) succeeds)

  // No policy is lost, and none earns for two entitlements.
  claim if succeeds {
    every policy: Policy {
      times_used(result, policy) == history.policies.count(each => each == policy)
    }
  }

  // No claim is lost, and none is held against two entitlements or the wrong one.
  claim if succeeds {
    every item: Claim { times_charged(result, item) == history.claims.count_of(item) }
  }

  claim if succeeds {
    every entitlement in result { has_its_claims(entitlement, history.claims) }
  }

  // The claims have no say in which policies go together.
  claim if succeeds {
    from_policies(history.policies) returns _
      and have_same_policies(result, from_policies(history.policies))
  }

  history.check()

  unclaimed = from_policies(history.policies)
  claims = history.claims.sorted_by(item => (item.date, item.id[..]))
  var found = List<Entitlement>()
  for entitlement in unclaimed { found.push(entitlement.with_its_claims(claims)) }

  proof nothing_is_lost(history, unclaimed, found)
  found
}

pub spec fn have_same_policies(a: [Entitlement], b: [Entitlement]) -> Bool {
  a.size == b.size and every at in 0..a.size { a[at].policies == b[at].policies }
}

// Gives the entitlements without their claims. The policies should have passed `History.check`.
pub fn from_policies(all: [Policy]) -> List<Entitlement> {
  // Only a transfer can be refused.
  claim if every policy in all { not is_transfer(policy) } { succeeds }

  claim if succeeds {
    every policy: Policy {
      times_used(result, policy) == all.count(each => each == policy)
    }
  }

  claim if succeeds {
    every vehicle: Text, date: Date {
      times_insured_by(result, vehicle, date) == times_insured(all, vehicle, date)
    }
  }

  var found = List<Entitlement>()
  in_turn = all.sorted_by(policy => turn(policy))
  for done, policy in in_turn {
    invariant every other: Policy {
      times_used(found, other) == in_turn[..done].count(each => each == other)
    }

    invariant every vehicle: Text, date: Date {
      times_insured_by(found, vehicle, date) == times_insured(in_turn[..done], vehicle, date)
    }

    place(edit found, policy, all)
  }

  found
}

spec fn times_insured_by(entitlements: [Entitlement], vehicle: Str, date: Date) -> Int {
  entitlements.sum(entitlement => times_insured(entitlement.policies, vehicle, date))
}

fn Entitlement.with_its_claims(self, all: [Claim]) -> Entitlement {
  proved require are_oldest_first(all)

  claim result.policies == @policies
  claim result.claims == claims_on(@policies, all)

  Entitlement { ..self, claims: all.filter(item => @insures(item.vehicle, item.date)) }
}

// Adds the policy to the entitlement that it continues, or else begins a new one.
fn place(edit found: List<Entitlement>, policy: Policy, all: [Policy]) {
  claim if succeeds {
    every other: Policy {
      times_used(found, other) == times_used(old found, other) + Int(other == policy)
    }
  }

  claim if succeeds {
    every vehicle: Text, date: Date {
      times_insured_by(found, vehicle, date)
        == times_insured_by(old found, vehicle, date) + Int(policy.insures(vehicle, date))
    }
  }

  // Nobody starts again at level 0, or is refused a transfer, while there's a bonus to hand on.
  claim (succeeds and found.size == (old found).size)
    == any entitlement in old found { can_hand_on(entitlement.latest(), policy) }
  claim if fails { is_transfer(policy) }

  // No other entitlement is touched.
  claim every at, before in old found {
    at < found.size and (found[at] == before or is_source(old found, policy, at))
  }

  if policy.bonus_from_policy is some(named) {
    at = found.find_where(
      each => each.latest().id == named and each.latest().last_day < policy.first_day
    ) else fail why_unavailable(named, policy, found, all)
    found[at].hand_on_to(policy)
  } else if find_free(found, policy.bonus_from else policy.vehicle, policy.first_day) is some(at) {
    found[at].hand_on_to(policy)
  } else if policy.bonus_from is some(vehicle) {
    fail Problem.no_free_entitlement(policy.id, vehicle)
  } else {
    found.push(Entitlement { policies: [policy] })
  }
}

// Whether the policy should continue the entitlement at `at`: the one that it names, or else the
// most recently used of the vehicle's free ones.
spec fn is_source(entitlements: [Entitlement], policy: Policy, at: Int) -> Bool {
  if policy.bonus_from_policy is none {
    is_latest_free(entitlements, policy.bonus_from else policy.vehicle, policy.first_day, at)
  } else {
    entitlements.get(at) is some(source) and can_hand_on(source.latest(), policy)
  }
}

// Why, on the policy's turn, no free entitlement ends with the one that it names.
fn why_unavailable(named: Str, policy: Policy, found: [Entitlement], all: [Policy]) -> Problem {
  source =
    all.first_where(each => each.id == named) else return :named_policy_unknown(policy.id, named)
  if source.last_day >= policy.first_day { return :named_policy_not_ended(policy.id, named) }

  for entitlement in found {
    if entitlement.policies.find(source) is some(at) {
      return :named_policy_continued(policy.id, named, entitlement.policies[at + 1].id)
    }
  }

  panic("a policy that has ended has had its turn")
}

pub fn Entitlement.insures(self, vehicle: Str, date: Date) -> Bool {
  claim result == (times_insured(@policies, vehicle, date) > 0)

  @policies.any(policy => policy.insures(vehicle, date))
}

pub spec fn is_covered(cover: [Policy], day: Date) -> Bool {
  any policy in cover { policy.first_day <= day <= policy.last_day }
}

pub fn Entitlement.years_begun_by(self, date: Date) -> List<PolicyYear> {
  claim policies.are_consecutive(result)
  claim every year in result { year.start <= date and has_fair_length(year) }
  claim every year in result {
    any policy in @policies { is_year_of(policy, year) }
  }

  claim result.is_empty() == (date < @policies[0].first_day)

  // Each day of cover is in exactly one year, up to the date and on to the renewal after it.
  claim every day: Date {
    if day <= date or (result.last() is some(last) and day < last.renewal) {
      times_included(result, day) == Int(is_covered(@policies, day))
    }
  }

  var years = List<PolicyYear>()
  for at, policy in @policies {
    invariant policies.are_consecutive(years)
    invariant at == @policies.size
      or every year in years { year.renewal <= @policies[at].first_day }
    invariant every year in years { has_fair_length(year) }
    invariant every year in years {
      any each in @policies { is_year_of(each, year) }
    }

    invariant every day: Date {
      times_included(years, day) == Int(is_covered(@policies[..at], day))
    }

    years.append(policy.years())
  }

  proof begun_come_first(years, date)
  years.first_items(years.count(year => year.start <= date))
}

fn Entitlement.latest(self) -> read Policy { @policies[@policies.size - 1] }

fn Entitlement.hand_on_to(edit self, policy: Policy) {
  proved require can_hand_on(@latest(), policy)

  @policies.push(policy)
}

// A transfer goes before a renewal on the same day, which would otherwise keep the entitlement.
// One that names a policy goes first of all, since no other entitlement will do for it.
fn turn(policy: Policy) -> (Date, Bool, Bool, Text) {
  (policy.first_day, policy.bonus_from_policy is none, policy.bonus_from is none, policy.id)
}

// Finds an entitlement that was last used on this vehicle, and is out of use on this date. If
// transfers have left the vehicle with several, it's the one that was used most recently.
fn find_free(entitlements: [Entitlement], vehicle: Str, date: Date) -> Int? {
  claim is_latest_free(entitlements, vehicle, date, result)

  var found: Int? = none
  for at, entitlement in entitlements {
    invariant is_latest_free(entitlements[..at], vehicle, date, found)

    latest = entitlement.latest()
    if latest.vehicle_on(date) != vehicle or latest.last_day >= date { continue }
    if found is some(other) and entitlements[other].latest().last_day > latest.last_day { continue }
    found = at
  }

  found
}

spec fn is_latest_free(entitlements: [Entitlement], vehicle: Str, date: Date, found: Int?) -> Bool {
  at = found else return every each in entitlements { not is_free(each, vehicle, date) }
  0 <= at < entitlements.size
    and is_free(entitlements[at], vehicle, date)
    and every other in entitlements {
      if is_free(other, vehicle, date) {
        other.latest().last_day <= entitlements[at].latest().last_day
      }
    }
}

spec fn is_free(entitlement: Entitlement, vehicle: Str, date: Date) -> Bool {
  latest = entitlement.latest()
  latest.last_day < date and latest.vehicle_on(latest.last_day) == vehicle
}
