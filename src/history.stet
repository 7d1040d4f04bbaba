// A client's history as the broker enters it, and the slips that it's checked for.
part proofs/history

import json { Json }
import time { Date }
import ./claims { Claim }
import ./names { Name }
import ./policies { Policy, Spell, is_in_a_spell }

// The lists may be in any order.
pub data History is Json { vehicles: List<Name>, policies: List<Policy>, claims: List<Claim> = [] }

pub type Problem =
  | repeated_vehicle(vehicle: Text)
  | repeated_policy(policy_id: Text)
  | repeated_claim(claim_id: Text)
  | unknown_vehicle(vehicle: Text)
  | insured_twice(vehicle: Text, date: Date)
  | claim_without_cover(claim_id: Text)
  | no_free_entitlement(policy_id: Text, vehicle: Text)
  | two_bonus_sources(policy_id: Text)
  | named_policy_unknown(policy_id: Text, named_id: Text)
  | named_policy_not_ended(policy_id: Text, named_id: Text)
  | named_policy_continued(policy_id: Text, named_id: Text, successor_id: Text)

Problem is Shown {
  fn text(self) -> Text {
    match self {
      :repeated_vehicle(vehicle) => "vehicle {vehicle} is listed twice"
      :repeated_policy(id) => "policy {id} is listed twice"
      :repeated_claim(id) => "claim {id} is listed twice"
      :unknown_vehicle(vehicle) => "{vehicle} isn't one of the client's vehicles"
      :insured_twice(vehicle, date) => "{vehicle} is on two policies on {date}"
      :claim_without_cover(id) => "no policy covers the vehicle of claim {id} on its date"
      :no_free_entitlement(id, vehicle) =>
        "policy {id} takes its bonus from {vehicle}, which has none that's out of use by then"
      :two_bonus_sources(id) => "policy {id} can't have both bonus_from and bonus_from_policy"
      :named_policy_unknown(id, named) =>
        "policy {id} takes its bonus from policy {named}, which doesn't exist"
      :named_policy_not_ended(id, named) =>
        "policy {id} takes its bonus from policy {named}, which hasn't ended before {id} begins"
      :named_policy_continued(id, named, successor) =>
        "policy {id} takes its bonus from policy {named}, "
          + "whose entitlement policy {successor} has already continued"
    }
  }
}

pub spec fn times_insured(policies: [Policy], vehicle: Str, date: Date) -> Int {
  policies.count(policy => policy.insures(vehicle, date))
}

pub spec fn is_sound(history: History) -> Bool {
  has_no_repeats(history.vehicles)
    and has_no_repeats(history.policies.map(policy => policy.id))
    and has_no_repeats(history.claims.map(item => item.id))
    and (every policy in history.policies { names_only(history.vehicles, policy) })
    and (every policy in history.policies {
      policy.bonus_from is none or policy.bonus_from_policy is none
    })
    and (every item in history.claims {
      history.vehicles.has(item.vehicle)
        and times_insured(history.policies, item.vehicle, item.date) >= 1
    })
    and has_no_double_cover(history.policies)
}

pub spec fn has_no_double_cover(policies: [Policy]) -> Bool {
  every vehicle: Text, date: Date { times_insured(policies, vehicle, date) <= 1 }
}

spec fn has_no_repeats(names: [Name]) -> Bool {
  every i in 0..names.size {
    every j in 0..i { names[j] != names[i] }
  }
}

spec fn names_only(vehicles: [Name], policy: Policy) -> Bool {
  vehicles.has(policy.vehicle)
    and (every change in policy.vehicle_changes { vehicles.has(change.vehicle) })
    and if policy.bonus_from is some(vehicle) { vehicles.has(vehicle) } else { true }
}

fn has_two_sources(policy: Policy) -> Bool {
  policy.bonus_from is not none and policy.bonus_from_policy is not none
}

// Fails on anything that would quietly lose a claim, count it twice or split a car's record.
pub fn History.check(self) fails Problem {
  claim succeeds == is_sound(self)

  if first_repeat(@vehicles) is some(vehicle) { fail Problem.repeated_vehicle(vehicle) }
  if first_repeat(@policies.map(policy => policy.id)) is some(id) {
    fail Problem.repeated_policy(id)
  }

  if first_repeat(@claims.map(item => item.id)) is some(id) { fail Problem.repeated_claim(id) }
  if @policies.first_where(has_two_sources) is some(policy) {
    fail Problem.two_bonus_sources(policy.id)
  }

  for at, policy in @policies {
    invariant every done in @policies[..at] {
      names_only(@vehicles, done) and starts_alone(@policies, done)
    }

    @check_start_of_cover(policy.vehicle, policy.first_day)
    for i, change in policy.vehicle_changes {
      invariant every done in policy.vehicle_changes[..i] {
        @vehicles.has(done.vehicle) and times_insured(@policies, done.vehicle, done.date) <= 1
      }

      @check_start_of_cover(change.vehicle, change.date)
    }

    if policy.bonus_from is some(vehicle) { @check_vehicle(vehicle) }
  }

  proof starts_show_every_overlap(@policies)

  for item in @claims {
    @check_vehicle(item.vehicle)
    if @policies_on(item.vehicle, item.date) == 0 { fail Problem.claim_without_cover(item.id) }
  }
}

// If two spells of cover overlap at all, they do on the day that the later one begins.
fn History.check_start_of_cover(self, vehicle: Name, date: Date) {
  claim succeeds == (@vehicles.has(vehicle) and times_insured(@policies, vehicle, date) <= 1)

  @check_vehicle(vehicle)
  if @policies_on(vehicle, date) > 1 { fail Problem.insured_twice(vehicle, date) }
}

fn History.check_vehicle(self, vehicle: Str) {
  if not @vehicles.any(listed => listed == vehicle) { fail Problem.unknown_vehicle(vehicle) }
}

fn History.policies_on(self, vehicle: Str, date: Date) -> Int {
  claim result == times_insured(@policies, vehicle, date)

  @policies.count(policy => policy.insures(vehicle, date))
}

// Whether the vehicle has no cover from `from` to `date`, including both.
pub spec fn is_uncovered(policies: [Policy], vehicle: Str, from: Date, date: Date) -> Bool {
  every day: Date {
    if from <= day <= date {
      every policy in policies { not policy.insures(vehicle, day) }
    }
  }
}

// For each vehicle, the end of the last spell of cover that it had begun by `date`.
internal fn History.cover_ends(self, date: Date) -> Map<Text, Date> {
  claim every vehicle: Text, from: Date {
    if from <= date {
      is_uncovered(@policies, vehicle, from, date)
        == not (result.get(vehicle) is some(end) and from < end)
    }
  }

  spells = spells_of(@policies)
  var ends = Map<Text, Date>()
  for at, spell in spells {
    invariant every vehicle: Text, from: Date {
      meets_a_spell(spells[..at], vehicle, from, date)
        == (ends.get(vehicle) is some(end) and from < end)
    }

    if spell.start > date { continue }
    if ends.get(spell.vehicle) is some(end) and end >= spell.end { continue }
    ends[spell.vehicle] = spell.end
  }

  proof gaps_meet_no_spell(@policies, spells, date)
  ends
}

fn spells_of(policies: [Policy]) -> List<Spell> {
  claim are_spells_of(policies, result)

  var spells = List<Spell>()
  for at, policy in policies {
    invariant are_spells_of(policies[..at], spells)

    spells.append(policy.spells())
  }

  spells
}

fn first_repeat(names: [Name]) -> Text? {
  claim (result is none) == has_no_repeats(names)

  var seen = Set<Text>()
  for name in names {
    if not seen.add(name) { return name }
  }

  none
}
