// How a level is earned and kept, and what it's worth.
part of guarantees

// Whether each claim-free year earns a level, up to the top, just when it has 365 days or more.
pub spec fn rewards_365_days(found: Outcome, insurer: Insurer) -> Bool {
  every step in found.steps {
    days = step.year.renewal.day_number() - step.year.start.day_number()
    step.claims > 0
      or step.is_paused
      or step.closing == min(step.opening + Int(days >= 365), insurer.ladder.rungs.size - 1)
  }
}

pub proof fn claim_free_year_earns_a_level(
  insurers: [Insurer],
  history: History,
  date: Date,
  outlook: Outlook,
) {
  claim if compare(insurers, history, date) returns found {
    every car in found {
      every at, each in car.standings { rewards_365_days(at_outlook(each, outlook), insurers[at]) }
    }
  }

  if compare(insurers, history, date) returns found {
    spec begun = begun_by(from_history(history), date)
    prove every car in 0..found.size {
      every at, each in found[car].standings {
        rewards_365_days(at_outlook(each, outlook), insurers[at])
      }
    } by {
      car_is_rewarded(found[car], insurers, begun[car], outlook, date)
    }
  }
}

pub spec fn may_earn(step: Step, insurer: Insurer) -> Bool {
  step.year.is_full
    and not has_pause(step)
    and (step.claims == 0 or (keeps_earning(insurer) and is_uncharged(step)))
}

// Whether the outcome counts each claim made on this cover before the renewal once, and has no
// level that wasn't earned by a year of this cover.
pub spec fn is_accounted_for(
  found: Outcome,
  insurer: Insurer,
  cover: [Policy],
  all: [Claim],
  outlook: Outlook,
  renewal: Date,
) -> Bool {
  held = held_from(claims_on(cover, all), outlook, insurer.claim_terms)
  found.steps.sum(step => step.claims) == held.counted.count(day => day < renewal)
    and found.level <= found.steps.count(step => may_earn(step, insurer))
    and every step in found.steps {
      step.claims == in_year(step.year, held.counted)
        and step.is_paused == (step.claims == 0 and in_year(step.year, held.paused) > 0)
        and has_pause(step) == (in_year(step.year, held.paused) > 0)
        and has_fair_length(step.year)
        and any policy in cover { is_year_of(policy, step.year) }
    }
}

pub proof fn every_claim_and_level_is_accounted_for(
  insurers: [Insurer],
  history: History,
  date: Date,
  outlook: Outlook,
) {
  claim if compare(insurers, history, date) returns found {
    every car, entitlement in begun_by(from_history(history), date) {
      every at, each in found[car].standings {
        is_accounted_for(
          at_outlook(each, outlook),
          insurers[at],
          entitlement.policies,
          history.claims,
          outlook,
          found[car].renewal,
        )
      }
    }
  }

  if compare(insurers, history, date) returns found {
    prove every car, entitlement in begun_by(from_history(history), date) {
      every at, each in found[car].standings {
        is_accounted_for(
          at_outlook(each, outlook),
          insurers[at],
          entitlement.policies,
          history.claims,
          outlook,
          found[car].renewal,
        )
      }
    } by {
      car_is_accounted_for(found[car], insurers, entitlement, history.claims, outlook, date)
    }
  }
}

// This is about `on_date`, which gives the level of every outcome.
pub proof fn short_gaps_cost_nothing(
  insurer: Insurer,
  years: [PolicyYear],
  held: Held,
  date: Date,
) {
  require held.counted.is_empty(), held.paused.is_empty()
  require every at in 1..years.size {
    not is_too_long(insurer, years[at - 1].renewal, years[at].start)
  }

  require years.last() is some(last) and not is_too_long(insurer, last.renewal, date)

  claim on_date(insurer, years, held, date)
    == min(years.count(year => year.is_full), insurer.ladder.rungs.size - 1)

  unbroken(insurer, years, held)
}

// So each law about levels holds for what the client pays too.
pub proof fn discount_follows_level(
  insurer: Insurer,
  a: Entitlement,
  b: Entitlement,
  date: Date,
  a_outlook: Outlook,
  b_outlook: Outlook,
) {
  claim if outcome(insurer, a, date, a_outlook) returns lower {
    if outcome(insurer, b, date, b_outlook) returns higher {
      if lower.level <= higher.level { lower.discount <= higher.discount }
    }
  }
}
