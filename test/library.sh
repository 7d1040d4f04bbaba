#!/bin/sh
# Adds the library to another project, as a user would, and calls it from there.
set -eu

project=$(cd "$(dirname "$0")/.." && pwd)
stet new office tool empty
cd office
stet add "$project" broker/ncd
cp "$project/examples/insurers.json" "$project/examples/client.json" src/

cat > src/main.stet <<'END'
import json
import time { Date }
import broker/ncd { Claim, ClaimTerms, History, Insurer, Kind, NotedClaim, Protection, Term }

const insurers_json: [u8] = embed "insurers.json"
const client_json: [u8] = embed "client.json"

fn main() {
  client = json.decode_strict<History>(client_json)
  date = Date { year: 2027, month: 1, day: 7 }
  for car in ncd.compare(ncd.parse_insurers(insurers_json), client, date) {
    for standing in car.standings {
      Console.print("{car.vehicle}, {standing.insurer}: {standing.worst.level} to {standing.best.level}")
    }
  }

  // A caller can give a kind, a pending recovery and a term as values, and read what they did.
  claim_terms = ClaimTerms { weather: Term.pauses }
  insurer = Insurer { ..ncd.parse_insurers(insurers_json)[2], claim_terms }
  flood = Claim {
    id: "C5", vehicle: "Mini", date, fault: :at_fault, kind: Kind.weather, recovery_pending: true,
  }

  cars = ncd.compare([insurer], History { ..client, claims: [flood] }, date)
  for step in cars[1].standings[0].worst.steps.filter(step => step.is_paused) {
    cause: NotedClaim = step.noted[0]
    Console.print("{step.year.start}: {cause.id}, {cause.kind}, {cause.term}")
  }

  // Protection holds the level unless the caller sets keeps_earning.
  holding = Protection { min_level: 3, claims: 1, window_months: 36 }
  for protection in [holding, Protection { ..holding, keeps_earning: true }] {
    kestrel = Insurer { ..ncd.parse_insurers(insurers_json)[1], protection }
    golf = ncd.compare([kestrel], client, date)[0]
    for step in golf.standings[0].worst.steps.filter(step => not step.forgiven.is_empty()) {
      Console.print("{step.year.start}: {step.opening} -> {step.closing}")
    }
  }

  // It can read when a car's cover ended, and which policy takes its bonus away.
  for year in [2022, 2024] {
    for car in ncd.compare([], client, Date { ..date, year }) {
      if car.uncovered_from is some(from) { Console.print("{car.vehicle}: uncovered from {from}") }
      if car.next_policy is some(next) { Console.print("{car.vehicle}: next is {next.id}") }
      if car.taken_by() is some(next) { Console.print("for {next.vehicle} on {next.first_day}") }
    }
  }
}
END

stet run src/main.stet > out
diff - out <<'END'
Golf, Harbour Mutual: 5 to 5
Golf, Kestrel Direct: 4 to 7
Golf, Plain Cover: 0 to 3
Mini, Harbour Mutual: 1 to 2
Mini, Kestrel Direct: 1 to 4
Mini, Plain Cover: 2 to 2
2026-09-01: C5, weather, pauses
2024-03-01: 6 -> 6
2024-03-01: 6 -> 7
Fiesta: next is P2
for Golf on 2022-03-01
Mini: next is P4
Mini: uncovered from 2023-06-01
Mini: next is P4
END

# A claim that's built from values gets an answer up to its cost, and none for a penny more.
cat > src/main.stet <<'END'
import json
import time { Date }
import broker/ncd { Claim, History, Money }

const client_json: [u8] = embed "client.json"

fn main() {
  client = json.decode_strict<History>(client_json)
  for pennies in 29999..=30001 {
    item = Claim { ..client.claims[1], cost: 900, recoveries: [600, Money.units(pennies)] }
    _ = ncd.compare([], History { ..client, claims: [item] }, Date { year: 2027, month: 1, day: 7 })
    Console.print("answered for {item.recoveries[1]}")
  }
}
END

if stet run src/main.stet > out 2> err; then exit 1; fi
grep -q '`where` clause' err
diff - out <<'END'
answered for 299.99
answered for 300.00
END
