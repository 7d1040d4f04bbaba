// Follows a policy that's running on the date to the comparison that shows it.
part of guarantees

proof fn running_policy_has_begun(all: [Entitlement], policy: Policy, date: Date) {
  require entitlements.times_used(all, policy) > 0, policy.first_day <= date

  claim any entitlement in begun_by(all, date) { entitlement.policies.has(policy) }

  if all.last() is some(last) and not last.policies.has(policy) {
    running_policy_has_begun(all[..all.size - 1], policy, date)
  }
}

proof fn running_policy_is_shown(
  found: Comparison,
  insurers: [Insurer],
  entitlement: Entitlement,
  policy: Policy,
  date: Date,
) {
  require is_comparison(found, insurers, entitlement, date)
  require entitlement.policies.has(policy), policy.first_day <= date <= policy.last_day

  claim found.vehicle == policy.vehicle_on(date) and found.renewal > date

  spec years = entitlement.years_begun_by(date)
  prove times_included(years, date) == 1
  last_renewal_is_latest(years)
}
