// What a client can rely on, proved of the real replay for every ladder and entitlement.
// guarantees.stet has the laws about a whole history.
part proofs/laws

import time { Date }
import ./claims { Claim, Outlook, held_dates, is_held_against, is_made_good }
import ./entitlements { Entitlement }
import ./insurers { Insurer }
import ./ladder
import ./levels { after_year, after_years, in_year, is_too_long, on_date }
import ./policies { PolicyYear }
import ./protection { Protection, recent, within_allowance }
import ./replay { outcome }
import ./standings { standing }

// `longer` is `shorter` with one more claim, at position `at`.
pub spec fn adds_a_claim(shorter: Entitlement, longer: Entitlement, at: Int) -> Bool {
  shorter.policies == longer.policies
    and 0 <= at < longer.claims.size
    and shorter.claims == longer.claims[..at] + longer.claims[at + 1..]
}

// `later` differs from `now` only in what became of the claims that were open.
pub spec fn settles(later: Entitlement, now: Entitlement) -> Bool {
  later.policies == now.policies
    and later.claims.size == now.claims.size
    and every at, item in now.claims {
      later.claims[at] == item
        or (later.claims[at].date == item.date
          and item.fault == :undecided
          and not is_made_good(item))
    }
}

pub proof fn recovered_claim_changes_nothing(
  insurer: Insurer,
  shorter: Entitlement,
  longer: Entitlement,
  at: Int,
  date: Date,
  outlook: Outlook,
) {
  require adds_a_claim(shorter, longer, at), is_made_good(longer.claims[at])

  claim outcome(insurer, longer, date, outlook).level
    == outcome(insurer, shorter, date, outlook).level

  split_at(longer.claims, at, outlook)
}

pub proof fn claim_never_helps(
  insurer: Insurer,
  shorter: Entitlement,
  longer: Entitlement,
  at: Int,
  date: Date,
  outlook: Outlook,
) {
  require adds_a_claim(shorter, longer, at)

  claim outcome(insurer, longer, date, outlook).level
    <= outcome(insurer, shorter, date, outlook).level

  removal_is_among(longer.claims, at, outlook)
  fewer_claims_never_hurt(
    insurer,
    held_dates(shorter.claims, outlook),
    held_dates(longer.claims, outlook),
  )
}

pub proof fn settlement_is_between_worst_and_best(
  insurer: Insurer,
  now: Entitlement,
  later: Entitlement,
  date: Date,
  outlook: Outlook,
) {
  require settles(later, now)

  claim standing(insurer, now, date).worst.level
    <= outcome(insurer, later, date, outlook).level
    <= standing(insurer, now, date).best.level

  // Every claim that counts at best still counts later.
  held_is_among(now.claims, :best, later.claims, outlook)
  fewer_claims_never_hurt(insurer, held_dates(now.claims, :best), held_dates(later.claims, outlook))

  // Every claim that counts later was counted at worst.
  held_is_among(later.claims, outlook, now.claims, :worst)

  // So the same lemma gives the lower bound.
  fewer_claims_never_hurt(
    insurer,
    held_dates(later.claims, outlook),
    held_dates(now.claims, :worst),
  )
}

// So each law about levels holds for what the client pays too.
pub proof fn discount_follows_level(
  insurer: Insurer,
  a: Entitlement,
  b: Entitlement,
  date: Date,
  a_outlook: Outlook,
  b_outlook: Outlook,
) {
  spec lower = outcome(insurer, a, date, a_outlook)
  spec higher = outcome(insurer, b, date, b_outlook)
  claim if lower.level <= higher.level { lower.discount <= higher.discount }
}

// These two are about `on_date`, which `outcome` is proved to give.
pub proof fn every_level_is_earned(
  insurer: Insurer,
  years: [PolicyYear],
  claims: [Date],
  date: Date,
) {
  claim on_date(insurer, years, claims, date)
    <= years.count(year => year.is_full and in_year(year, claims) == 0)

  earned(insurer, years, claims)
}

pub proof fn short_gaps_cost_nothing(insurer: Insurer, years: [PolicyYear], date: Date) {
  require every at in 1..years.size {
    not is_too_long(insurer, years[at - 1].renewal, years[at].start)
  }

  require years.last() is some(last) and not is_too_long(insurer, last.renewal, date)

  claim on_date(insurer, years, [], date)
    == min(years.count(year => year.is_full), insurer.ladder.rungs.size - 1)

  unbroken(insurer, years)
}
