// Follows one added claim through to each insurer, to show that it leaves the others as they were.
part of guarantees

proof fn one_more_claim(shorter: History, longer: History, item: Claim, outlook: Outlook) {
  require adds_claim(shorter, longer, item)

  claim holds_no_more(shorter.claims, outlook, longer.claims, outlook)
}

spec fn others(items: [Claim], item: Claim) -> [Claim] { items.filter(each => each != item) }

// Whether `b` is `a` without this claim.
spec fn differ_by(a: Entitlement, b: Entitlement, item: Claim) -> Bool {
  a.policies == b.policies and others(a.claims, item) == b.claims
}

// No two claims have the same id, so the others can only be in one order.
proof fn pair_differs_by(
  a: Entitlement,
  longer: History,
  b: Entitlement,
  shorter: History,
  item: Claim,
) {
  require adds_claim(shorter, longer, item), is_sound(shorter), is_sound(longer)
  require is_pair(a, longer.claims, b, shorter.claims)

  claim differ_by(a, b, item)

  prove not shorter.claims.has(item)

  has_one_order(others(a.claims, item), b.claims, shorter.claims)
}

proof fn has_one_order(a: [Claim], b: [Claim], all: [Claim]) {
  require is_permutation(a, b), are_oldest_first(a), are_oldest_first(b)
  require every each in b { all.has(each) }
  require every i in 0..all.size {
    every j in 0..i { all[j].id != all[i].id }
  }

  claim a == b

  permutation_sorted(a, b, (x, y) => comes_before(x, y))
}

proof fn begun_differ_by(shorter: History, longer: History, item: Claim, date: Date) {
  require adds_claim(shorter, longer, item)

  claim if from_history(shorter) returns without {
    if from_history(longer) returns found {
      begun_by(found, date).size == begun_by(without, date).size
        and every car, each in begun_by(found, date) {
          differ_by(each, begun_by(without, date)[car], item)
        }
    }
  }

  if from_history(shorter) returns without {
    if from_history(longer) returns found {
      begun_are_pairs(found, longer.claims, without, shorter.claims, date)
      spec b = begun_by(without, date)
      prove every car, each in begun_by(found, date) { differ_by(each, b[car], item) } by {
        pair_differs_by(each, longer, b[car], shorter, item)
      }
    }
  }
}

proof fn others_are_held_alike(items: [Claim], item: Claim, outlook: Outlook, terms: ClaimTerms) {
  spec held = held_from(items, outlook, terms)
  spec rest = held_from(others(items, item), outlook, terms)
  claim is_held_against(item, outlook, terms, :counts) or held.counted == rest.counted
  claim is_held_against(item, outlook, terms, :pauses) or held.paused == rest.paused
  claim is_unrecovered(item, outlook) or held.noted == rest.noted

  if items.size > 0 {
    others_are_held_alike(items[..items.size - 1], item, outlook, terms)
  }
}

proof fn recovered_keeps_outcome(
  found: Outcome,
  without: Outcome,
  insurer: Insurer,
  years: [PolicyYear],
  a: [Claim],
  b: [Claim],
  item: Claim,
  outlook: Outlook,
  date: Date,
) {
  spec held = held_from(a, outlook, insurer.claim_terms)

  require others(a, item) == b, is_made_good(item)
  require is_outcome(found, insurer, years, held, date)
  require is_outcome(without, insurer, years, held_from(b, outlook, insurer.claim_terms), date)

  claim found == without

  others_are_held_alike(a, item, outlook, insurer.claim_terms)
}

proof fn recovered_keeps_standings(
  insurers: [Insurer],
  a: Entitlement,
  found: Comparison,
  b: Entitlement,
  without: Comparison,
  item: Claim,
  date: Date,
) {
  require differ_by(a, b, item), is_made_good(item)
  require is_comparison(found, insurers, a, date), is_comparison(without, insurers, b, date)

  claim lines_up(found, without) and found.standings == without.standings

  spec years = a.years_begun_by(date)
  prove years == b.years_begun_by(date)
  prove every at, insurer in insurers { found.standings[at] == without.standings[at] } by {
    spec now = found.standings[at]
    spec was = without.standings[at]
    recovered_keeps_outcome(
      now.best, was.best, insurer, years, a.claims, b.claims, item, :best, date,
    )
    recovered_keeps_outcome(
      now.worst, was.worst, insurer, years, a.claims, b.claims, item, :worst, date,
    )
  }
}

spec fn keeps_to_term(found: Outcome, without: Outcome, insurer: Insurer, item: Claim) -> Bool {
  match insurer.claim_terms.for_kind(item.kind) {
    :ignored => is_unchanged(found, without)
    :pauses => is_only_paused(found, without, insurer, item.date)
    :by_fault | :counts => true
  }
}

proof fn added_claim_keeps_to_its_term(
  insurers: [Insurer],
  at: Int,
  shorter: History,
  longer: History,
  item: Claim,
  date: Date,
  outlook: Outlook,
) {
  require adds_claim(shorter, longer, item), 0 <= at < insurers.size

  claim if compare(insurers, shorter, date) returns without {
    if compare(insurers, longer, date) returns found {
      found.size == without.size and every car in 0..found.size {
        keeps_to_term(
          at_outlook(found[car].standings[at], outlook),
          at_outlook(without[car].standings[at], outlook),
          insurers[at],
          item,
        )
      }
    }
  }

  if compare(insurers, shorter, date) returns without {
    if compare(insurers, longer, date) returns found {
      begun_differ_by(shorter, longer, item, date)
      spec a = begun_by(from_history(longer), date)
      spec b = begun_by(from_history(shorter), date)
      prove every car in 0..found.size {
        keeps_to_term(
          at_outlook(found[car].standings[at], outlook),
          at_outlook(without[car].standings[at], outlook),
          insurers[at],
          item,
        )
      } by {
        car_keeps_to_term(
          insurers,
          at,
          a[car],
          found[car],
          b[car],
          without[car],
          item,
          date,
          outlook,
        )
      }
    }
  }
}

proof fn car_keeps_to_term(
  insurers: [Insurer],
  at: Int,
  a: Entitlement,
  found: Comparison,
  b: Entitlement,
  without: Comparison,
  item: Claim,
  date: Date,
  outlook: Outlook,
) {
  require differ_by(a, b, item), 0 <= at < insurers.size
  require is_comparison(found, insurers, a, date), is_comparison(without, insurers, b, date)

  spec insurer = insurers[at]
  spec now = at_outlook(found.standings[at], outlook)
  spec was = at_outlook(without.standings[at], outlook)
  claim keeps_to_term(now, was, insurer, item)

  spec terms = insurer.claim_terms
  spec years = a.years_begun_by(date)
  spec more = held_from(a.claims, outlook, terms)
  spec fewer = held_from(b.claims, outlook, terms)
  prove is_outcome(now, insurer, years, more, date)
  prove is_outcome(was, insurer, years, fewer, date)
  others_are_held_alike(a.claims, item, outlook, terms)
  if terms.for_kind(item.kind) == :ignored {
    notes_change_nothing(now, was, insurer, years, more, fewer, date)
  } else if terms.for_kind(item.kind) == :pauses {
    prove adds_pause(fewer, more, item.date) by {
      others_pause_alike(a.claims, item, outlook, terms)
    }

    pauses_are_noted(a.claims, outlook, terms)
    prove every n, step in now.steps {
      keeps_protection(step, was.steps[n], insurer)
        and if step.year.includes(item.date) { is_not_set_back(step, was.steps[n]) }
    } by {
      step_is_only_paused(step, was.steps[n], insurer, years, n, more, fewer, item.date)
    }
  }
}

proof fn notes_change_nothing(
  found: Outcome,
  without: Outcome,
  insurer: Insurer,
  years: [PolicyYear],
  a: Held,
  b: Held,
  date: Date,
) {
  require is_outcome(found, insurer, years, a, date), is_outcome(without, insurer, years, b, date)
  require a.counted == b.counted, a.paused == b.paused

  claim is_unchanged(found, without)
}

// Whether the same claims count, and any extra pause is on `day`.
spec fn adds_pause(fewer: Held, more: Held, day: Date) -> Bool {
  fewer.counted == more.counted and every year: PolicyYear {
    in_year(year, fewer.paused) <= in_year(year, more.paused)
      and (year.includes(day) or in_year(year, fewer.paused) == in_year(year, more.paused))
  }
}

proof fn others_pause_alike(items: [Claim], item: Claim, outlook: Outlook, terms: ClaimTerms) {
  spec more = held_dates(items, outlook, terms, :pauses)
  spec fewer = held_dates(others(items, item), outlook, terms, :pauses)
  claim every year: PolicyYear {
    in_year(year, fewer) <= in_year(year, more)
      and (year.includes(item.date) or in_year(year, fewer) == in_year(year, more))
  }

  if items.size > 0 {
    others_pause_alike(items[..items.size - 1], item, outlook, terms)
  }
}

proof fn pause_only_lowers_later_levels(
  insurer: Insurer,
  years: [PolicyYear],
  more: Held,
  fewer: Held,
  day: Date,
) {
  require adds_pause(fewer, more, day)

  claim after_years(insurer, years, more) <= after_years(insurer, years, fewer)
  claim if every year in years { year.renewal <= day } {
    after_years(insurer, years, more) == after_years(insurer, years, fewer)
  }

  if years.last() is some(year) {
    spec earlier = years[..years.size - 1]
    pause_only_lowers_later_levels(insurer, earlier, more, fewer, day)
    one_year_keeps_order(
      insurer,
      year,
      fewer,
      more,
      after_years(insurer, earlier, fewer),
      after_years(insurer, earlier, more),
    )
  }
}

proof fn step_is_only_paused(
  step: Step,
  was: Step,
  insurer: Insurer,
  years: [PolicyYear],
  at: Int,
  more: Held,
  fewer: Held,
  day: Date,
) {
  require adds_pause(fewer, more, day), are_consecutive(years), 0 <= at < years.size
  require replay.is_step(step, insurer, years[..at], years[at], more), notes_its_pauses(more)
  require replay.is_step(was, insurer, years[..at], years[at], fewer)

  claim keeps_protection(step, was, insurer)
  claim if step.year.includes(day) { is_not_set_back(step, was) }

  last_renewal_is_latest(years[..at])
  pause_only_lowers_later_levels(insurer, years[..at], more, fewer, day)
  step_shows_its_causes(step, insurer, years[..at], years[at], more)
}
