// The library as other programs see it. Start at `compare`.
pub module

import json
import time { Date }
import ./src/calendar
import ./src/claims
import ./src/history
import ./src/insurers
import ./src/kinds
import ./src/ladder
import ./src/names
import ./src/policies
import ./src/protection
import ./src/replay
import ./src/standings

// An insurer's terms.
pub type Insurer = insurers.Insurer
pub type Ladder = ladder.Ladder
pub type Rungs = ladder.Rungs
pub type Rung = ladder.Rung
pub type StepBacks = ladder.StepBacks
pub type Level = ladder.Level
pub type Percent = ladder.Percent
pub type Protection = protection.Protection
pub type Allowance = protection.Allowance
pub type Months = calendar.Months
pub type ClaimTerms = kinds.ClaimTerms
pub type Term = kinds.Term

// A client's history.
pub type History = history.History
pub type Policy = policies.Policy
pub type VehicleChange = policies.VehicleChange
pub type Claim = claims.Claim
pub type Fault = claims.Fault
pub type Kind = kinds.Kind
pub type Amount = claims.Amount
pub type Money = claims.Money
pub type Name = names.Name

// The answer.
pub type Comparison = standings.Comparison
pub type Standing = standings.Standing
pub type Outcome = replay.Outcome
pub type Step = replay.Step
pub type NotedClaim = claims.NotedClaim
pub type PolicyYear = policies.PolicyYear
pub type Outlook = claims.Outlook

// What `Claim.effect` gives. That takes no account of an insurer's `claim_terms`.
pub type Effect = claims.Effect

// Why something was refused.
pub type HistoryProblem = history.Problem
pub type InsurerProblem = insurers.Problem
pub type LadderProblem = ladder.Problem

// Reads a JSON list of insurers, and checks each one's terms.
pub fn parse_insurers(source: [u8]) -> List<Insurer> fails json.Error | InsurerProblem {
  insurers.parse(source)
}

// Gives each of the client's entitlements that has begun by `date`, under every insurer's ladder.
pub fn compare(terms: [Insurer], client: History, date: Date) -> List<Comparison>
    fails HistoryProblem {
  // So all that's proved of `standings.compare` holds here too.
  claim succeeds == (standings.compare(terms, client, date) succeeds)
  claim if succeeds { result == standings.compare(terms, client, date) }

  standings.compare(terms, client, date)
}
