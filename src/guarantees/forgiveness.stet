// What protection forgives, and what `keeps_earning` changes.
part of guarantees

// `counted` has the dates of all the entitlement's claims that count, oldest first.
pub spec fn forgives_by_the_terms(found: Outcome, insurer: Insurer, counted: [Date]) -> Bool {
  every step in found.steps {
    step.forgiven.is_empty()
      or (step.year.is_protected
        and insurer.protection is some(terms)
        and step.forgiven.size <= in_year(step.year, within_allowance(terms, counted)))
  }
}

// So a forgiven year can't earn a level unless it was protected, and within the allowance.
pub proof fn only_protection_forgives(
  insurers: [Insurer],
  history: History,
  date: Date,
  outlook: Outlook,
) {
  claim if compare(insurers, history, date) returns found {
    every car, entitlement in begun_by(from_history(history), date) {
      every at, each in found[car].standings {
        counted = held_dates(entitlement.claims, outlook, insurers[at].claim_terms, :counts)
        forgives_by_the_terms(at_outlook(each, outlook), insurers[at], counted)
      }
    }
  }

  if compare(insurers, history, date) returns found {
    prove every car, entitlement in begun_by(from_history(history), date) {
      every at, each in found[car].standings {
        counted = held_dates(entitlement.claims, outlook, insurers[at].claim_terms, :counts)
        forgives_by_the_terms(at_outlook(each, outlook), insurers[at], counted)
      }
    } by {
      car_forgives_by_the_terms(found[car], insurers, entitlement, outlook, date)
    }
  }
}

pub spec fn rewards_forgiven_years(found: Outcome, insurer: Insurer) -> Bool {
  every step in found.steps { is_rewarded_if_forgiven(step, insurer) }
}

pub spec fn is_rewarded_if_forgiven(step: Step, insurer: Insurer) -> Bool {
  days = step.year.renewal.day_number() - step.year.start.day_number()
  earns = keeps_earning(insurer) and days >= 365 and not has_pause(step)
  if step.claims > 0 and is_uncharged(step) {
    step.closing == min(step.opening + Int(earns), insurer.ladder.rungs.size - 1)
  }
}

pub proof fn forgiven_year_earns_only_with_keeps_earning(
  insurers: [Insurer],
  history: History,
  date: Date,
  outlook: Outlook,
) {
  claim if compare(insurers, history, date) returns found {
    every car in found {
      every at, each in car.standings {
        rewards_forgiven_years(at_outlook(each, outlook), insurers[at])
      }
    }
  }

  if compare(insurers, history, date) returns found {
    spec begun = begun_by(from_history(history), date)
    prove every car in 0..found.size {
      every at, each in found[car].standings {
        rewards_forgiven_years(at_outlook(each, outlook), insurers[at])
      }
    } by {
      car_rewards_forgiven_years(found[car], insurers, begun[car], outlook, date)
    }
  }
}

// `earning` is `plain` with `keeps_earning` turned on.
pub spec fn adds_earning(plain: Insurer, earning: Insurer) -> Bool {
  plain.protection is some(terms)
    and earning == Insurer { ..plain, protection: Protection { ..terms, keeps_earning: true } }
}

// Whether no year ends lower than it would without `keeps_earning`, and each uses protection alike.
pub spec fn only_gains_levels(found: Outcome, without: Outcome, insurer: Insurer) -> Bool {
  found.level >= without.level
    and found.discount >= without.discount
    and found.steps.size == without.steps.size
    and every at, step in found.steps {
      step.closing >= without.steps[at].closing
        and keeps_protection(without.steps[at], step, insurer)
    }
}

pub proof fn keeps_earning_only_adds_levels(
  plain: [Insurer],
  earning: [Insurer],
  at: Int,
  history: History,
  date: Date,
  outlook: Outlook,
) {
  require 0 <= at < min(plain.size, earning.size), adds_earning(plain[at], earning[at])

  claim if compare(plain, history, date) returns without {
    if compare(earning, history, date) returns found {
      found.size == without.size and every car in 0..found.size {
        only_gains_levels(
          at_outlook(found[car].standings[at], outlook),
          at_outlook(without[car].standings[at], outlook),
          plain[at],
        )
      }
    }
  }

  if compare(plain, history, date) returns without {
    if compare(earning, history, date) returns found {
      spec begun = begun_by(from_history(history), date)
      prove every car in 0..found.size {
        only_gains_levels(
          at_outlook(found[car].standings[at], outlook),
          at_outlook(without[car].standings[at], outlook),
          plain[at],
        )
      } by {
        outcome_only_gains(
          at_outlook(found[car].standings[at], outlook),
          at_outlook(without[car].standings[at], outlook),
          plain[at],
          earning[at],
          begun[car].years_begun_by(date),
          held_from(begun[car].claims, outlook, plain[at].claim_terms),
          date,
        )
      }
    }
  }
}
