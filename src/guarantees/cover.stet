// Which entitlement a policy continues, and what each car is told about its cover.
part of guarantees

// Whether the policy comes straight after the one with this id, and only once that has ended.
pub spec fn continues(cover: [Policy], policy: Policy, named: Str) -> Bool {
  any at in 1..cover.size {
    cover[at] == policy and cover[at - 1].id == named and cover[at - 1].last_day < policy.first_day
  }
}

// A policy that names another continues that one's entitlement, and earns for no other.
pub proof fn named_policy_is_continued(history: History, policy: Policy, named: Name) {
  require history.policies.has(policy), policy.bonus_from_policy == named

  claim if from_history(history) returns found {
    (any each in found { each.policies.has(policy) }) and every each in found {
      if each.policies.has(policy) { continues(each.policies, policy, named) }
    }
  }
}

// An insured car is listed, and only a spare can name it with cover that has run out.
pub proof fn insured_car_is_shown_at_renewal(
  insurers: [Insurer],
  history: History,
  policy: Policy,
  date: Date,
) {
  require history.policies.has(policy), policy.first_day <= date <= policy.last_day

  spec car = policy.vehicle_on(date)
  claim if compare(insurers, history, date) returns found {
    (any each in found { each.vehicle == car and each.renewal > date })
      and every each in found { each.vehicle != car or each.is_spare or each.renewal > date }
  }

  if compare(insurers, history, date) returns found {
    spec begun = begun_by(from_history(history), date)
    running_policy_has_begun(from_history(history), policy, date)
    prove every at in 0..begun.size {
      if begun[at].policies.has(policy) { found[at].vehicle == car and found[at].renewal > date }
    } by {
      running_policy_is_shown(found[at], insurers, begun[at], policy, date)
    }
  }
}

pub spec fn is_next_after(cover: [Policy], next: Policy, date: Date) -> Bool {
  cover.has(next)
    and date < next.first_day
    and every other in cover { not (date < other.first_day < next.first_day) }
}

// Nobody is offered a bonus with no word of the policy that takes it away.
pub proof fn promised_entitlement_is_flagged(
  insurers: [Insurer],
  history: History,
  next: Policy,
  date: Date,
) {
  claim if compare(insurers, history, date) returns found {
    every car, entitlement in begun_by(from_history(history), date) {
      is_elsewhere = found[car].is_spare or next.vehicle != found[car].vehicle
      (found[car].taken_by() == next)
        == (is_elsewhere and is_next_after(entitlement.policies, next, date))
    }
  }
}
