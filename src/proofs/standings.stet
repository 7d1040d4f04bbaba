part of standings

proof fn listed_cars_have_had_cover(
  found: [Comparison],
  insurers: [Insurer],
  all: [Entitlement],
  cover: [Policy],
  date: Date,
) {
  require are_comparisons(found, insurers, begun_by(all, date), date)
  require every policy: Policy {
    entitlements.times_used(all, policy) == cover.count(each => each == policy)
  }

  claim every each in found { has_had_cover(each, cover, date) }

  spec begun = begun_by(all, date)
  prove every entitlement in all {
    every policy in entitlement.policies { cover.has(policy) }
  }

  prove every at in 0..found.size { has_had_cover(found[at], cover, date) } by {
    listed_car_has_had_cover(found[at], insurers, begun[at], cover, date)
  }
}

spec fn has_had_cover(found: Comparison, cover: [Policy], date: Date) -> Bool {
  found.since <= date and not is_uncovered(cover, found.vehicle, found.since, date)
}

proof fn listed_car_has_had_cover(
  found: Comparison,
  insurers: [Insurer],
  entitlement: Entitlement,
  cover: [Policy],
  date: Date,
) {
  require is_comparison(found, insurers, entitlement, date)
  require every policy in entitlement.policies { cover.has(policy) }

  claim has_had_cover(found, cover, date)

  if entitlement.policies.last_where(each => each.first_day <= date) is some(policy) {
    prove policy.insures(found.vehicle, if policy.last_day < date { policy.last_day } else { date })
  }
}
