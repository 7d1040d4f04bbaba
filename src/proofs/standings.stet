// Shows that each listed car has had cover, so that any gap in it has a first day.
part of standings

spec fn is_usage(usage: Usage, entitlement: Entitlement, date: Date) -> Bool {
  entitlement.years_begun_by(date) returns _
    and entitlement.years_begun_by(date).last() is some(year)
    and entitlement.policies.last_where(policy => policy.first_day <= date) is some(policy)
    and usage.vehicle == policy.vehicle_on(date)
    and usage.policy_id == policy.id
    and usage.renewal == year.renewal
}

spec fn has_had_cover(cover: [Policy], vehicle: Str, date: Date) -> Bool {
  any day: Date { day <= date and not is_uncovered(cover, vehicle, day, date) }
}

proof fn listed_cars_have_had_cover(
  usages: [Usage],
  all: [Entitlement],
  cover: [Policy],
  date: Date,
) {
  spec begun = begun_by(all, date)

  require usages.size == begun.size, every at, usage in usages { is_usage(usage, begun[at], date) }
  require every policy: Policy {
    entitlements.times_used(all, policy) == cover.count(each => each == policy)
  }

  claim every usage in usages { has_had_cover(cover, usage.vehicle, date) }

  prove every at in 0..usages.size { has_had_cover(cover, usages[at].vehicle, date) } by {
    listed_car_has_had_cover(usages[at], begun[at], cover, date)
  }
}

proof fn listed_car_has_had_cover(
  usage: Usage,
  entitlement: Entitlement,
  cover: [Policy],
  date: Date,
) {
  require is_usage(usage, entitlement, date)
  require every policy in entitlement.policies { cover.has(policy) }

  claim has_had_cover(cover, usage.vehicle, date)

  if entitlement.policies.last_where(each => each.first_day <= date) is some(policy) {
    spec day = if policy.last_day < date { policy.last_day } else { date }
    prove policy.insures(usage.vehicle, day)
    prove not is_uncovered(cover, usage.vehicle, day, date)
  }
}
