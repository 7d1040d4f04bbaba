// A policy, and the years that it divides into.
import json { Json }
import time { Date }
import ./calendar
import ./names { Name }

const end_of_calendar = Date { year: 9999, month: 12, day: 31 }
const full_year_days = 365

// From `date`, the policy and its entitlement are on this vehicle instead.
pub data VehicleChange is Json { date: Date, vehicle: Name }

// Cover runs through both of its days. A policy of over a year is renewed on each anniversary.
pub data Policy {
  id: Name,
  vehicle: Name,
  first_day: Date,
  last_day: Date,
  protected: Bool = false,          // whether the client bought protection for the bonus
  bonus_from: Name? = none,         // another vehicle, whose entitlement this policy takes over
  bonus_from_policy: Name? = none,  // or the id of an earlier policy, whose entitlement it takes
  vehicle_changes: List<VehicleChange> = [],
}
  where first_day <= last_day, "ends before it begins",
    last_day < end_of_calendar, "has to end before 9999-12-31",
    are_in_order(vehicle_changes, first_day, last_day),
    "needs its vehicle changes in date order, after its first day and by its last"

pub Policy is Json

fn are_in_order(changes: [VehicleChange], first_day: Date, last_day: Date) -> Bool {
  claim result == every i, change in changes {
    first_day < change.date <= last_day and every j in 0..i { changes[j].date < change.date }
  }

  var previous = first_day
  for at, change in changes {
    invariant previous == if at == 0 { first_day } else { changes[at - 1].date }

    if change.date <= previous or change.date > last_day { return false }
    previous = change.date
  }

  true
}

// The cover from one renewal up to the day before the next. It's full if it has 365 days or more.
pub data PolicyYear { start: Date, renewal: Date, is_full: Bool, is_protected: Bool }

pub spec fn are_consecutive(years: [PolicyYear]) -> Bool {
  (every year in years { year.start <= year.renewal })
    and every at in 1..years.size { years[at - 1].renewal <= years[at].start }
}

pub spec fn times_included(years: [PolicyYear], date: Date) -> Int {
  years.count(year => year.start <= date < year.renewal)
}

// A policy's nth year holds just the days of cover on which n whole years have passed since the
// policy began.
pub spec fn is_year_of(policy: Policy, year: PolicyYear) -> Bool {
  n = calendar.whole_months(policy.first_day, year.start) / 12
  policy.first_day <= year.start < year.renewal
    and year.is_protected == policy.protected
    and every date: Date {
      year.includes(date)
        == (policy.is_in_force(date) and calendar.whole_months(policy.first_day, date) / 12 == n)
    }
}

// However months are counted, nobody earns a level in under 365 days, or drives 365 for nothing.
pub spec fn has_fair_length(year: PolicyYear) -> Bool {
  days = year.renewal.day_number() - year.start.day_number()
  if year.is_full { 365 <= days <= 366 } else { 1 <= days <= 364 }
}

pub fn PolicyYear.includes(self, date: Date) -> Bool { @start <= date < @renewal }

pub spec fn is_transfer(policy: Policy) -> Bool {
  policy.bonus_from is not none or policy.bonus_from_policy is not none
}

pub fn Policy.is_in_force(self, date: Date) -> Bool { @first_day <= date <= @last_day }

pub fn Policy.vehicle_on(self, date: Date) -> Str {
  // It's the vehicle of the latest change that has been made by then, if any has.
  claim (result == @vehicle and every change in @vehicle_changes { date < change.date })
    or any change in @vehicle_changes {
      result == change.vehicle
        and change.date <= date
        and every other in @vehicle_changes { other.date <= change.date or date < other.date }
    }

  change = @vehicle_changes.last_where(change => change.date <= date) else return @vehicle
  change.vehicle
}

pub fn Policy.insures(self, vehicle: Str, date: Date) -> Bool {
  @is_in_force(date) and @vehicle_on(date) == vehicle
}

// The first day without this policy's cover.
pub fn Policy.expiry(self) -> Date {
  claim every date: Date { (date > @last_day) == (date >= result) }

  @last_day.plus_days(1) else panic("a policy ends before the calendar does")
}

// One vehicle's cover under a policy, up to the day before `end`.
internal data Spell { vehicle: Name, start: Date, end: Date }

internal spec fn is_in_a_spell(spells: [Spell], vehicle: Str, day: Date) -> Bool {
  any spell in spells { spell.vehicle == vehicle and spell.start <= day < spell.end }
}

internal fn Policy.spells(self) -> List<Spell> {
  claim every spell in result { spell.start < spell.end }
  claim every car: Text, day: Date { is_in_a_spell(result, car, day) == @insures(car, day) }

  var spells = List<Spell>(), vehicle = @vehicle, start = @first_day
  for at, change in @vehicle_changes {
    invariant start == if at == 0 { @first_day } else { @vehicle_changes[at - 1].date }
    invariant vehicle == if at == 0 { @vehicle } else { @vehicle_changes[at - 1].vehicle }
    invariant every car: Text, day: Date {
      is_in_a_spell(spells, car, day) == (@insures(car, day) and day < start)
    }

    spells.push(Spell { vehicle, start, end: change.date })
    (vehicle, start) = (change.vehicle, change.date)
  }

  spells + [Spell { vehicle, start, end: @expiry() }]
}

pub fn Policy.years(self) -> List<PolicyYear> {
  claim are_consecutive(result)
  claim every year in result { @first_day <= year.start and year.renewal <= @expiry() }

  // Each day of cover is in exactly one year, and no other day is in any.
  claim every date: Date { times_included(result, date) == Int(@is_in_force(date)) }

  claim every year in result { is_year_of(self, year) and has_fair_length(year) }

  // Twelve months are always enough for a full year.
  claim result.count(year => year.is_full) >= calendar.whole_months(@first_day, @expiry()) / 12

  expiry = @expiry()
  var years = List<PolicyYear>(), start = @first_day
  while start < expiry {
    invariant start == expiry or start == calendar.anniversary(@first_day, years.size)
    invariant every date: Date {
      times_included(years, date) == Int(@first_day <= date < start)
    }

    invariant every year in years { is_year_of(self, year) and has_fair_length(year) }
    invariant years.count(year => year.is_full) >= calendar.whole_months(@first_day, start) / 12

    renewal = match calendar.anniversary(@first_day, years.size + 1) {
      some(anniversary) if anniversary <= expiry => anniversary
      else => expiry
    }

    proof calendar.a_year_is_365_or_366_days(@first_day, years.size, start, renewal)
    is_full = renewal.day_number() - start.day_number() >= full_year_days
    years.push(PolicyYear { start, renewal, is_full, is_protected: @protected })
    start = renewal
  }

  years
}

internal proof fn last_renewal_is_latest(years: [PolicyYear]) {
  require are_consecutive(years)

  claim every year in years { year.renewal <= years[years.size - 1].renewal }

  if years.size > 0 { last_renewal_is_latest(years[..years.size - 1]) }
}
