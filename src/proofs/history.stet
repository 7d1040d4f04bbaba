part of history

// No other policy has the vehicle on a day when this one begins to cover it.
spec fn starts_alone(policies: [Policy], policy: Policy) -> Bool {
  times_insured(policies, policy.vehicle, policy.first_day) <= 1
    and every change in policy.vehicle_changes {
      times_insured(policies, change.vehicle, change.date) <= 1
    }
}

proof fn starts_show_every_overlap(policies: [Policy]) {
  require every policy in policies { starts_alone(policies, policy) }

  claim every vehicle: Text, date: Date { times_insured(policies, vehicle, date) <= 1 } by {
    insured_once(policies, vehicle, date)
  }
}

// The day on which the policy began to cover the vehicle that it's on at `date`.
spec fn spell_start(policy: Policy, date: Date) -> Date {
  change =
    policy.vehicle_changes.last_where(change => change.date <= date) else return policy.first_day
  change.date
}

proof fn spell_is_unbroken(
  policies: [Policy],
  policy: Policy,
  vehicle: Str,
  date: Date,
  day: Date,
) {
  require policy.insures(vehicle, date), starts_alone(policies, policy)

  spec start = spell_start(policy, date)
  claim start <= date and times_insured(policies, vehicle, start) <= 1
  claim if start <= day <= date { policy.insures(vehicle, day) }
}

proof fn insured_once(policies: [Policy], vehicle: Str, date: Date) {
  require every policy in policies { starts_alone(policies, policy) }

  claim times_insured(policies, vehicle, date) <= 1

  prove every i in 0..policies.size {
    every j in 0..i {
      not (policies[i].insures(vehicle, date) and policies[j].insures(vehicle, date))
    }
  } by {
    if policies[i].insures(vehicle, date) and policies[j].insures(vehicle, date) {
      spec a = spell_start(policies[i], date)
      spec b = spell_start(policies[j], date)
      spec later = if a < b { b } else { a }
      spell_is_unbroken(policies, policies[i], vehicle, date, later)
      spell_is_unbroken(policies, policies[j], vehicle, date, later)
    }
  }
}

spec fn are_spells_of(policies: [Policy], spells: [Spell]) -> Bool {
  (every spell in spells { spell.start < spell.end }) and every vehicle: Text, day: Date {
    is_in_a_spell(spells, vehicle, day) == any policy in policies { policy.insures(vehicle, day) }
  }
}

spec fn meets_a_spell(spells: [Spell], vehicle: Str, from: Date, date: Date) -> Bool {
  any spell in spells {
    spell.vehicle == vehicle and spell.start <= date and from < spell.end
  }
}

proof fn gaps_meet_no_spell(policies: [Policy], spells: [Spell], date: Date) {
  require are_spells_of(policies, spells)

  claim every vehicle: Text, from: Date {
    if from <= date {
      is_uncovered(policies, vehicle, from, date) == not meets_a_spell(spells, vehicle, from, date)
    }
  }
}
