part of entitlements

proof fn begun_come_first(years: [PolicyYear], date: Date) {
  require policies.are_consecutive(years)

  spec begun = years.count(year => year.start <= date)
  claim every at, year in years { (year.start <= date) == (at < begun) }
  claim every day: Date {
    if day <= date or (begun > 0 and day < years[begun - 1].renewal) {
      times_included(years[..begun], day) == times_included(years, day)
    }
  }

  if years.size > 0 { begun_come_first(years[..years.size - 1], date) }
}

proof fn nothing_is_lost(history: History, unclaimed: [Entitlement], found: [Entitlement]) {
  require is_sound(history), have_same_policies(found, unclaimed)
  require every entitlement in found { has_its_claims(entitlement, history.claims) }
  require every vehicle: Text, date: Date {
    times_insured_by(unclaimed, vehicle, date) == times_insured(history.policies, vehicle, date)
  }

  claim every policy: Policy { times_used(found, policy) == times_used(unclaimed, policy) }
  claim every item: Claim { times_charged(found, item) == history.claims.count_of(item) } by {
    charged_where_insured(unclaimed, found, history.claims, item)
  }
}

proof fn charged_where_insured(
  unclaimed: [Entitlement],
  found: [Entitlement],
  all: [Claim],
  item: Claim,
) {
  require have_same_policies(found, unclaimed)
  require every entitlement in found { has_its_claims(entitlement, all) }

  spec insured = times_insured_by(unclaimed, item.vehicle, item.date)
  claim insured >= 0
  claim if insured == 0 or not all.has(item) { times_charged(found, item) == 0 }
  claim if insured == 1 { times_charged(found, item) == all.count_of(item) }

  if found.last() is some(last) {
    charged_where_insured(unclaimed[..found.size - 1], found[..found.size - 1], all, item)
  }
}
