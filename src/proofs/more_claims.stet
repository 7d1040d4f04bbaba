// Compares two histories that have the same policies, by how many claims count or pause on each
// day.
part of guarantees

spec fn held_on(
  items: [Claim],
  outlook: Outlook,
  terms: ClaimTerms,
  penalty: Penalty,
  cover: [Policy],
  day: Date,
) -> Int {
  items.count(
    item => item.date == day
      and is_held_against(item, outlook, terms, penalty)
      and times_insured(cover, item.vehicle, item.date) > 0
  )
}

spec fn holds_no_more(a: [Claim], a_outlook: Outlook, b: [Claim], b_outlook: Outlook) -> Bool {
  every terms: ClaimTerms, penalty: Penalty, cover: [Policy], day: Date {
    held_on(a, a_outlook, terms, penalty, cover, day)
      <= held_on(b, b_outlook, terms, penalty, cover, day)
  }
}

proof fn filters_count_alike(
  items: [Claim],
  outlook: Outlook,
  terms: ClaimTerms,
  penalty: Penalty,
  cover: [Policy],
  day: Date,
) {
  claim held_dates(claims_on(cover, items), outlook, terms, penalty).count_of(day)
    == held_on(items, outlook, terms, penalty, cover, day)

  if items.size > 0 {
    filters_count_alike(items[..items.size - 1], outlook, terms, penalty, cover, day)
  }
}

proof fn entitlement_counts(
  entitlement: Entitlement,
  all: [Claim],
  outlook: Outlook,
  terms: ClaimTerms,
  penalty: Penalty,
) {
  require has_its_claims(entitlement, all)

  spec dates = held_dates(entitlement.claims, outlook, terms, penalty)
  claim are_in_order(dates)
  claim every day: Date {
    dates.count_of(day) == held_on(all, outlook, terms, penalty, entitlement.policies, day)
  } by {
    filters_count_alike(all, outlook, terms, penalty, entitlement.policies, day)
  }
}

proof fn pair_is_among(
  a: Entitlement,
  a_claims: [Claim],
  a_outlook: Outlook,
  b: Entitlement,
  b_claims: [Claim],
  b_outlook: Outlook,
  terms: ClaimTerms,
  penalty: Penalty,
) {
  require is_pair(a, a_claims, b, b_claims), holds_no_more(a_claims, a_outlook, b_claims, b_outlook)

  claim is_among(
    held_dates(a.claims, a_outlook, terms, penalty),
    held_dates(b.claims, b_outlook, terms, penalty),
  )

  entitlement_counts(a, a_claims, a_outlook, terms, penalty)
  entitlement_counts(b, b_claims, b_outlook, terms, penalty)
  smaller_counts_are_among(
    held_dates(a.claims, a_outlook, terms, penalty),
    held_dates(b.claims, b_outlook, terms, penalty),
  )
}

proof fn car_keeps_order(
  insurers: [Insurer],
  fewer: Entitlement,
  high: Comparison,
  high_outlook: Outlook,
  more: Entitlement,
  low: Comparison,
  low_outlook: Outlook,
  date: Date,
) {
  require fewer.policies == more.policies
  require is_comparison(high, insurers, fewer, date), is_comparison(low, insurers, more, date)
  require every terms: ClaimTerms {
    is_no_heavier(
      held_from(fewer.claims, high_outlook, terms),
      held_from(more.claims, low_outlook, terms),
    )
  }

  claim is_car_no_better(low, low_outlook, high, high_outlook)

  prove fewer.years_begun_by(date) == more.years_begun_by(date)
  prove every at, insurer in insurers {
    at_outlook(low.standings[at], low_outlook).level
      <= at_outlook(high.standings[at], high_outlook).level
  } by {
    years_keep_order(
      insurer,
      fewer.years_begun_by(date),
      held_from(fewer.claims, high_outlook, insurer.claim_terms),
      held_from(more.claims, low_outlook, insurer.claim_terms),
    )
  }
}

proof fn more_claims_never_help(
  insurers: [Insurer],
  fewer: History,
  high_outlook: Outlook,
  more: History,
  low_outlook: Outlook,
  date: Date,
) {
  require fewer.policies == more.policies
  require holds_no_more(fewer.claims, high_outlook, more.claims, low_outlook)

  claim if compare(insurers, fewer, date) returns high {
    if compare(insurers, more, date) returns low {
      is_no_better(low, low_outlook, high, high_outlook)
    }
  }

  if compare(insurers, fewer, date) returns high {
    if compare(insurers, more, date) returns low {
      begun_are_pairs(from_history(fewer), fewer.claims, from_history(more), more.claims, date)
      spec a = begun_by(from_history(fewer), date)
      spec b = begun_by(from_history(more), date)
      prove every car in 0..a.size {
        is_car_no_better(low[car], low_outlook, high[car], high_outlook)
      } by {
        prove every terms: ClaimTerms {
          is_no_heavier(
            held_from(a[car].claims, high_outlook, terms),
            held_from(b[car].claims, low_outlook, terms),
          )
        } by {
          pair_is_among(
            a[car],
            fewer.claims,
            high_outlook,
            b[car],
            more.claims,
            low_outlook,
            terms,
            :counts,
          )
          pair_is_among(
            a[car],
            fewer.claims,
            high_outlook,
            b[car],
            more.claims,
            low_outlook,
            terms,
            :pauses,
          )
        }

        car_keeps_order(
          insurers,
          a[car],
          high[car],
          high_outlook,
          b[car],
          low[car],
          low_outlook,
          date,
        )
      }
    }
  }
}
