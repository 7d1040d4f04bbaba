// Sorts a client's policies into entitlements, each of which earns its own discount.
import time { Date }
import ./claims { Claim }
import ./history { History, Problem }
import ./policies { Policy, PolicyYear, has_fair_length, is_year_of, times_included }

// A run of policies that hand one bonus on, with the claims made on them. Both are oldest first.
pub type Entitlement { pub readonly policies: Policies, pub readonly claims: List<Claim> = [] }
  // Each policy has ended before the next begins.
  claim every i in 0..@policies.size {
    every j in 0..i { @policies[j].last_day < @policies[i].first_day }
  }

pub type Policies = List<Policy> where it.size > 0

pub proof fn supports_one_vehicle(entitlement: Entitlement, a: Policy, b: Policy, date: Date) {
  require entitlement.policies.has(a), entitlement.policies.has(b)

  claim every first: Text, second: Text {
    if a.insures(first, date) and b.insures(second, date) { a == b and first == second }
  }
}

pub spec fn times_used(entitlements: [Entitlement], policy: Policy) -> Int {
  entitlements.sum(entitlement => entitlement.policies.count(each => each == policy))
}

// Returns the entitlements in the order that they began.
pub fn from_history(history: History) -> List<Entitlement> {
  // No policy is lost, and none earns for two entitlements.
  claim if succeeds {
    every policy: Policy {
      times_used(result, policy) == history.policies.count(each => each == policy)
    }
  }

  history.check()

  var found = List<Entitlement>()
  in_turn = history.policies.sorted_by(policy => turn(policy))
  for done, policy in in_turn {
    invariant every other: Policy {
      times_used(found, other) == in_turn[..done].count(each => each == other)
    }

    place(edit found, policy)
  }

  claims = history.claims.sorted_by(item => (item.date, item.id[..]))
  for edit entitlement in found {
    entitlement.claims = claims.filter(item => entitlement.insures(item.vehicle, item.date))
  }

  found
}

// Adds the policy to the entitlement that it continues, or else begins a new one.
fn place(edit found: List<Entitlement>, policy: Policy) {
  claim if succeeds {
    every other: Policy {
      times_used(found, other) == times_used(old found, other) + Int(other == policy)
    }
  }

  if find_free(found, policy.bonus_from else policy.vehicle, policy.first_day) is some(at) {
    found[at].hand_on_to(policy)
  } else if policy.bonus_from is some(vehicle) {
    fail Problem.no_free_entitlement(policy.id, vehicle)
  } else {
    found.push(Entitlement { policies: [policy] })
  }
}

pub fn Entitlement.insures(self, vehicle: Str, date: Date) -> Bool {
  @policies.any(policy => policy.insures(vehicle, date))
}

pub spec fn is_covered(cover: [Policy], day: Date) -> Bool {
  any policy in cover { policy.first_day <= day <= policy.last_day }
}

pub fn Entitlement.years_begun_by(self, date: Date) -> List<PolicyYear> {
  claim policies.are_consecutive(result)
  claim every year in result { year.start <= date and has_fair_length(year) }
  claim every year in result {
    any policy in @policies { is_year_of(policy, year) }
  }

  // Each day of cover up to the date is in exactly one year.
  claim every day: Date {
    if day <= date {
      times_included(result, day) == Int(is_covered(@policies, day))
    }
  }

  var years = List<PolicyYear>()
  for at, policy in @policies {
    invariant policies.are_consecutive(years)
    invariant at == @policies.size
      or every year in years { year.renewal <= @policies[at].first_day }
    invariant every year in years { has_fair_length(year) }
    invariant every year in years {
      any each in @policies { is_year_of(each, year) }
    }

    invariant every day: Date {
      times_included(years, day) == Int(is_covered(@policies[..at], day))
    }

    years.append(policy.years())
  }

  proof begun_come_first(years, date)
  years.first_items(years.count(year => year.start <= date))
}

proof fn begun_come_first(years: [PolicyYear], date: Date) {
  require policies.are_consecutive(years)

  spec begun = years.count(year => year.start <= date)
  claim every at, year in years { (year.start <= date) == (at < begun) }
  claim every day: Date {
    if day <= date {
      times_included(years[..begun], day) == times_included(years, day)
    }
  }

  if years.size > 0 { begun_come_first(years[..years.size - 1], date) }
}

fn Entitlement.latest(self) -> read Policy { @policies[@policies.size - 1] }

fn Entitlement.hand_on_to(edit self, policy: Policy) {
  proved require @latest().last_day < policy.first_day

  @policies.push(policy)
}

// A transfer goes before a renewal on the same day, which would otherwise keep the entitlement.
fn turn(policy: Policy) -> (Date, Bool, Text) {
  (policy.first_day, policy.bonus_from is none, policy.id)
}

// Finds an entitlement that was last used on this vehicle, and is out of use on this date. If
// transfers have left the vehicle with several, it's the one that was used most recently.
fn find_free(entitlements: [Entitlement], vehicle: Str, date: Date) -> Int? {
  claim if result is some(at) {
    0 <= at < entitlements.size and entitlements[at].latest().last_day < date
  }

  var found: Int? = none
  for at, entitlement in entitlements {
    latest = entitlement.latest()
    if latest.vehicle_on(date) != vehicle or latest.last_day >= date { continue }
    if found is some(other) and entitlements[other].latest().last_day > latest.last_day { continue }
    found = at
  }

  found
}
