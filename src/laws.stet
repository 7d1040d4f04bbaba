// What a client can rely on, proved of the real replay for every ladder and entitlement.
// guarantees.stet has the laws about a whole history.
part proofs/laws

import time { Date }
import ./claims {
  Claim, Held, Outlook, Penalty, held_dates, held_from, is_held_against, is_made_good, is_open,
}
import ./entitlements { Entitlement }
import ./insurers { Insurer }
import ./kinds { ClaimTerms }
import ./ladder
import ./levels { after_year, after_years, in_year, is_too_long, on_date }
import ./policies { PolicyYear }
import ./protection { Protection, recent, within_allowance }
import ./replay { outcome }
import ./standings { standing }

// `longer` is `shorter` with one more claim, at position `at`.
pub spec fn adds_a_claim(shorter: Entitlement, longer: Entitlement, at: Int) -> Bool {
  shorter.policies == longer.policies
    and 0 <= at < longer.claims.size
    and shorter.claims == longer.claims[..at] + longer.claims[at + 1..]
}

// An open claim may end with any cost and recoveries, and an undecided one with any fault.
pub spec fn can_become(item: Claim, later: Claim) -> Bool {
  later == item
    or (is_open(item)
      and (later.date, later.kind) == (item.date, item.kind)
      and (item.fault == :undecided or later.fault == item.fault))
}

// `later` differs from `now` only in what became of the claims that were open.
pub spec fn settles(later: Entitlement, now: Entitlement) -> Bool {
  later.policies == now.policies
    and later.claims.size == now.claims.size
    and every at, item in now.claims { can_become(item, later.claims[at]) }
}

pub proof fn recovered_claim_changes_nothing(
  insurer: Insurer,
  shorter: Entitlement,
  longer: Entitlement,
  at: Int,
  date: Date,
  outlook: Outlook,
) {
  require adds_a_claim(shorter, longer, at), is_made_good(longer.claims[at])

  claim if outcome(insurer, shorter, date, outlook) returns without {
    if outcome(insurer, longer, date, outlook) returns found { found.level == without.level }
  }

  split_at(longer.claims, at, outlook, insurer.claim_terms, :counts)
  split_at(longer.claims, at, outlook, insurer.claim_terms, :pauses)
}

pub proof fn claim_never_helps(
  insurer: Insurer,
  shorter: Entitlement,
  longer: Entitlement,
  at: Int,
  date: Date,
  outlook: Outlook,
) {
  require adds_a_claim(shorter, longer, at)

  claim if outcome(insurer, shorter, date, outlook) returns without {
    if outcome(insurer, longer, date, outlook) returns found { found.level <= without.level }
  }

  spec terms = insurer.claim_terms
  removal_is_among(longer.claims, at, outlook, terms, :counts)
  removal_is_among(longer.claims, at, outlook, terms, :pauses)
  fewer_claims_never_hurt(
    insurer,
    held_from(shorter.claims, outlook, terms),
    held_from(longer.claims, outlook, terms),
  )
}

pub proof fn settlement_is_between_worst_and_best(
  insurer: Insurer,
  now: Entitlement,
  later: Entitlement,
  date: Date,
  outlook: Outlook,
) {
  require settles(later, now)

  claim if standing(insurer, now, date) returns shown {
    if outcome(insurer, later, date, outlook) returns found {
      shown.worst.level <= found.level <= shown.best.level
    }
  }

  spec terms = insurer.claim_terms
  spec settled = held_from(later.claims, outlook, terms)

  // Every claim that counts or pauses at best still does later.
  held_is_among(now.claims, :best, later.claims, outlook, terms, :counts)
  held_is_among(now.claims, :best, later.claims, outlook, terms, :pauses)
  fewer_claims_never_hurt(insurer, held_from(now.claims, :best, terms), settled)

  // Every claim that counts or pauses later did so at worst.
  held_is_among(later.claims, outlook, now.claims, :worst, terms, :counts)
  held_is_among(later.claims, outlook, now.claims, :worst, terms, :pauses)

  // So the same lemma gives the lower bound.
  fewer_claims_never_hurt(insurer, settled, held_from(now.claims, :worst, terms))
}

// So each law about levels holds for what the client pays too.
pub proof fn discount_follows_level(
  insurer: Insurer,
  a: Entitlement,
  b: Entitlement,
  date: Date,
  a_outlook: Outlook,
  b_outlook: Outlook,
) {
  claim if outcome(insurer, a, date, a_outlook) returns lower {
    if outcome(insurer, b, date, b_outlook) returns higher {
      if lower.level <= higher.level { lower.discount <= higher.discount }
    }
  }
}

pub spec fn could_earn(insurer: Insurer, year: PolicyYear, held: Held) -> Bool {
  is_excused = insurer.protection is some(terms)
    and terms.keeps_earning
    and year.is_protected
    and excess(terms, year, held.counted) == 0
  year.is_full
    and in_year(year, held.paused) == 0
    and (in_year(year, held.counted) == 0 or is_excused)
}

// These two are about `on_date`, which `outcome` is proved to give.
pub proof fn every_level_is_earned(insurer: Insurer, years: [PolicyYear], held: Held, date: Date) {
  claim on_date(insurer, years, held, date) <= years.count(year => could_earn(insurer, year, held))

  earned(insurer, years, held)
}

pub proof fn short_gaps_cost_nothing(
  insurer: Insurer,
  years: [PolicyYear],
  held: Held,
  date: Date,
) {
  require held.counted.is_empty(), held.paused.is_empty()
  require every at in 1..years.size {
    not is_too_long(insurer, years[at - 1].renewal, years[at].start)
  }

  require years.last() is some(last) and not is_too_long(insurer, last.renewal, date)

  claim on_date(insurer, years, held, date)
    == min(years.count(year => year.is_full), insurer.ladder.rungs.size - 1)

  unbroken(insurer, years, held)
}
