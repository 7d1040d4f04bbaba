// Follows one added claim through to each insurer, to show that it leaves the others as they were.
part of guarantees

spec fn others(items: [Claim], item: Claim) -> [Claim] { items.filter(each => each != item) }

// Whether the two are the same, apart from this claim.
spec fn differ_by(a: Entitlement, b: Entitlement, item: Claim) -> Bool {
  a.policies == b.policies and others(a.claims, item) == others(b.claims, item)
}

// No two claims have the same id, so the others can only be in one order.
proof fn pair_differs_by(
  a: Entitlement,
  longer: History,
  b: Entitlement,
  shorter: History,
  item: Claim,
) {
  require adds_claim(shorter, longer, item), is_sound(shorter)
  require is_pair(a, longer.claims, b, shorter.claims)

  claim differ_by(a, b, item)

  prove is_permutation(others(a.claims, item), others(b.claims, item))
  prove every each in others(b.claims, item) { shorter.claims.has(each) }

  has_one_order(others(a.claims, item), others(b.claims, item), shorter.claims)
}

proof fn has_one_order(a: [Claim], b: [Claim], all: [Claim]) {
  require is_permutation(a, b), are_oldest_first(a), are_oldest_first(b)
  require every each in b { all.has(each) }
  require every i in 0..all.size {
    every j in 0..i { all[j].id != all[i].id }
  }

  claim a == b

  permutation_sorted(a, b, (x, y) => comes_before(x, y))
}

proof fn begun_differ_by(shorter: History, longer: History, item: Claim, date: Date) {
  require adds_claim(shorter, longer, item)

  claim if from_history(shorter) returns without {
    if from_history(longer) returns found {
      begun_by(found, date).size == begun_by(without, date).size
        and every car, each in begun_by(found, date) {
          differ_by(each, begun_by(without, date)[car], item)
        }
    }
  }

  if from_history(shorter) returns without {
    if from_history(longer) returns found {
      begun_are_pairs(found, longer.claims, without, shorter.claims, date)
      spec b = begun_by(without, date)
      prove every car, each in begun_by(found, date) { differ_by(each, b[car], item) } by {
        pair_differs_by(each, longer, b[car], shorter, item)
      }
    }
  }
}

proof fn others_are_held_alike(items: [Claim], item: Claim, outlook: Outlook, terms: ClaimTerms) {
  spec held = held_from(items, outlook, terms)
  spec rest = held_from(others(items, item), outlook, terms)
  claim is_held_against(item, outlook, terms, :counts) or held.counted == rest.counted
  claim is_held_against(item, outlook, terms, :pauses) or held.paused == rest.paused
  claim is_unrecovered(item, outlook) or held.noted == rest.noted

  if items.size > 0 {
    others_are_held_alike(items[..items.size - 1], item, outlook, terms)
  }
}

proof fn recovered_keeps_outcome(
  found: Outcome,
  without: Outcome,
  insurer: Insurer,
  years: [PolicyYear],
  a: [Claim],
  b: [Claim],
  item: Claim,
  outlook: Outlook,
  date: Date,
) {
  spec held = held_from(a, outlook, insurer.claim_terms)

  require others(a, item) == others(b, item), is_made_good(item)
  require is_outcome(found, insurer, years, held, date)
  require is_outcome(without, insurer, years, held_from(b, outlook, insurer.claim_terms), date)

  claim found == without

  others_are_held_alike(a, item, outlook, insurer.claim_terms)
  others_are_held_alike(b, item, outlook, insurer.claim_terms)
  alike_years_give_one_outcome(found, without, insurer, years, held, held, date)
}

proof fn recovered_keeps_standings(
  insurers: [Insurer],
  a: Entitlement,
  found: Comparison,
  b: Entitlement,
  without: Comparison,
  item: Claim,
  date: Date,
) {
  require differ_by(a, b, item), is_made_good(item)
  require is_comparison(found, insurers, a, date), is_comparison(without, insurers, b, date)

  claim lines_up(found, without) and found.standings == without.standings

  spec years = a.years_begun_by(date)
  prove years == b.years_begun_by(date)
  prove every at, insurer in insurers { found.standings[at] == without.standings[at] } by {
    spec now = found.standings[at]
    spec was = without.standings[at]
    recovered_keeps_outcome(
      now.best, was.best, insurer, years, a.claims, b.claims, item, :best, date,
    )
    recovered_keeps_outcome(
      now.worst, was.worst, insurer, years, a.claims, b.claims, item, :worst, date,
    )
  }
}
