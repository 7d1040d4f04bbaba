// Sorts a client's policies into entitlements, each of which earns its own discount.
import time { Date }
import ./claims { Claim }
import ./history { History }
import ./policies { Policy, PolicyYear }

// A run of policies that hand one bonus on, with the claims made on them. Both are oldest first.
pub type Entitlement { pub readonly policies: Policies, pub readonly claims: List<Claim> = [] }
  // Each policy has ended before the next begins.
  claim every i in 0..@policies.size {
    every j in 0..i { @policies[j].last_day < @policies[i].first_day }
  }

pub type Policies = List<Policy> where it.size > 0

pub proof fn supports_one_vehicle(entitlement: Entitlement, a: Policy, b: Policy, date: Date) {
  require entitlement.policies.has(a), entitlement.policies.has(b)

  claim every first: Text, second: Text {
    if a.insures(first, date) and b.insures(second, date) { a == b and first == second }
  }
}

// Returns the entitlements in the order that they began.
pub fn from_history(history: History) -> List<Entitlement> {
  history.check()

  var found = List<Entitlement>()
  for policy in history.policies.sorted_by(policy => (policy.first_day, policy.id[..])) {
    match find_free(found, policy.vehicle, policy.first_day) {
      some(at) => found[at].hand_on_to(policy)
      none => found.push(Entitlement { policies: [policy] })
    }
  }

  claims = history.claims.sorted_by(item => (item.date, item.id[..]))
  for edit entitlement in found {
    entitlement.claims = claims.filter(item => entitlement.insures(item.vehicle, item.date))
  }

  found
}

pub fn Entitlement.insures(self, vehicle: Str, date: Date) -> Bool {
  @policies.any(policy => policy.insures(vehicle, date))
}

pub fn Entitlement.years_begun_by(self, date: Date) -> List<PolicyYear> {
  var years = List<PolicyYear>()
  for policy in @policies {
    for year in policy.years() {
      if year.start <= date { years.push(year) }
    }
  }

  years
}

fn Entitlement.latest(self) -> read Policy { @policies[@policies.size - 1] }

fn Entitlement.hand_on_to(edit self, policy: Policy) {
  proved require @latest().last_day < policy.first_day

  @policies.push(policy)
}

// Finds the entitlement that was last used on this vehicle, if it's no longer in use on this date.
fn find_free(entitlements: [Entitlement], vehicle: Str, date: Date) -> Int? {
  entitlements.find_where(entitlement => {
    entitlement.latest().vehicle == vehicle and entitlement.latest().last_day < date
  })
}
