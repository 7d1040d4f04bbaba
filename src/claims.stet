// A client's claims, and which of them count against the discount.
import json { Json }
import time { Date }
import ./kinds { ClaimTerms, Kind, Term }
import ./names { Name }

pub type Money = Decimal(2)

// Never zero, or a claim that hasn't been paid yet would look fully recovered.
pub type Amount = Money where it > 0, "must be above 0, or be left out"

pub type Fault = at_fault | not_at_fault | undecided

pub data Claim {
  id: Name,
  vehicle: Name,
  date: Date,
  fault: Fault,
  kind: Kind = :accident,
  cost: Amount? = none,            // all that the insurer pays out, once that's final
  recoveries: List<Amount> = [],   // what it got back from other parties
  recovery_pending: Bool = false,  // whether the cost is still being sought from another party
}
  where cost is not none or recoveries.is_empty(), "has recoveries, so it needs a cost",
    are_within(recoveries, cost else 0), "has recoveries of more than its cost"

pub Claim is Json

fn are_within(recoveries: [Amount], cost: Money) -> Bool {
  claim result == (recoveries.sum(amount => amount.units) <= cost.units)

  // Counting down from the cost can't overflow, as adding up the recoveries could.
  var outstanding = cost.units
  for recovery in recoveries {
    if recovery.units > outstanding { return false }
    outstanding -= recovery.units
  }

  outstanding >= 0
}

// At best, every open claim is fully recovered. At worst, nothing more is recovered, and an
// undecided claim is at fault.
pub type Outlook = best | worst

// A claim whose term with an insurer isn't `by_fault`, as the workings give it.
pub data NotedClaim { id: Name, date: Date, kind: Kind, term: Term }

pub spec fn is_made_good(item: Claim) -> Bool {
  item.cost is some(cost) and item.recoveries.sum(amount => amount.units) >= cost.units
}

pub spec fn is_open(item: Claim) -> Bool {
  (item.fault == :undecided or item.recovery_pending) and not is_made_good(item)
}

pub spec fn is_unrecovered(item: Claim, outlook: Outlook) -> Bool {
  not is_made_good(item) and not (outlook == :best and is_open(item))
}

pub spec type Penalty = counts | pauses

pub spec fn is_held_against(
  item: Claim,
  outlook: Outlook,
  terms: ClaimTerms,
  penalty: Penalty,
) -> Bool {
  term = terms.for_kind(item.kind)
  is_blamed = item.fault == :at_fault or (item.fault == :undecided and outlook == :worst)
  is_unrecovered(item, outlook) and match penalty {
    :counts => term == :counts or (term == :by_fault and is_blamed)
    :pauses => term == :pauses
  }
}

pub spec fn held_dates(
  claims: [Claim],
  outlook: Outlook,
  terms: ClaimTerms,
  penalty: Penalty,
) -> [Date] {
  claims.filter(item => is_held_against(item, outlook, terms, penalty)).map(item => item.date)
}

pub spec fn noted_among(claims: [Claim], outlook: Outlook, terms: ClaimTerms) -> [NotedClaim] {
  claims
    .filter(item => terms.for_kind(item.kind) != :by_fault and is_unrecovered(item, outlook))
    .map(item => item.with_term(terms))
}

// All that an insurer makes of some claims, under one outlook.
pub spec data Held { counted: List<Date>, paused: List<Date>, noted: List<NotedClaim> }

pub spec fn held_from(claims: [Claim], outlook: Outlook, terms: ClaimTerms) -> Held {
  Held {
    counted: held_dates(claims, outlook, terms, :counts),
    paused: held_dates(claims, outlook, terms, :pauses),
    noted: noted_among(claims, outlook, terms),
  }
}

pub fn Claim.is_fully_recovered(self) -> Bool {
  claim result == is_made_good(self)

  @cost is some(cost) and @recoveries.sum(amount => amount.units) == cost.units
}

// Whether its fault or a recovery has yet to be settled. No insurer's terms change that.
internal fn Claim.is_open(self) -> Bool {
  claim result == is_open(self)

  (@fault == :undecided or @recovery_pending) and not @is_fully_recovered()
}

// Whether it's still short of a full recovery under this outlook.
pub fn Claim.stands(self, outlook: Outlook) -> Bool {
  claim result == is_unrecovered(self, outlook)

  if @is_open() { outlook == :worst } else { not @is_fully_recovered() }
}

pub fn Claim.counts(self, outlook: Outlook, terms: ClaimTerms = ClaimTerms {}) -> Bool {
  claim result == is_held_against(self, outlook, terms, :counts)

  @stands(outlook) and match terms.for_kind(@kind) {
    :by_fault => @fault != :not_at_fault
    :counts => true
    :pauses | :ignored => false
  }
}

pub fn Claim.pauses(self, outlook: Outlook, terms: ClaimTerms) -> Bool {
  claim result == is_held_against(self, outlook, terms, :pauses)

  terms.for_kind(@kind) == :pauses and @stands(outlook)
}

pub fn Claim.with_term(self, terms: ClaimTerms) -> NotedClaim {
  NotedClaim { id: @id, date: @date, kind: @kind, term: terms.for_kind(@kind) }
}

pub type Effect = counts | cleared | open

// What a claim does where its term is `by_fault`. Only `open` is true under every term: a claim
// that's `cleared` by its fault can still count or pause, and one that `counts` may not. The
// library decides nothing by this. To ask about an insurer, give its terms to `counts` and
// `pauses`.
pub fn Claim.effect(self) -> Effect {
  claim (result == :open) == is_open(self)
  claim (result == :counts) == is_held_against(self, :best, ClaimTerms {}, :counts)

  if @is_fully_recovered() { return :cleared }
  if @recovery_pending { return :open }

  match @fault {
    :at_fault => :counts
    :not_at_fault => :cleared
    :undecided => :open
  }
}
