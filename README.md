# No-Claims Discount Ladder

Replays a driver's policies and claims under each insurer's own discount ladder, and shows the level
at renewal for each car, at best and at worst if a claim is open. It's a library, with a small
command that drives it.

## The command

    stet build
    tmp/main examples/insurers.json examples/client.json --on 2027-01-07

```text
Golf (entitlement since 2018-03-01), at renewal on 2027-03-01
Claim C3 of 2026-10-02 is open.
Insurer         Best              Worst
Harbour Mutual  level 5, 65% off  level 5, 65% off
Kestrel Direct  level 7, 70% off  level 4, 55% off
Plain Cover     level 3, 50% off  level 0, 0% off

Mini (entitlement since 2021-06-01), at renewal on 2027-09-01
Insurer         Standing
Harbour Mutual  level 2, 40% off
Kestrel Direct  level 4, 55% off
Plain Cover     level 2, 35% off
```

It shows the renewal that ends the policy year running on the date, which is today unless you give
`--on`. A car without cover gets the level that new cover would begin with on that date. Add
`--explain` to see each year's step. It exits with 1 for a mistake in a file, 2 for a wrong option
or a file that can't be read, and 3 if output was lost.

## What you enter

Both files are JSON, and the ones in examples/ are a good start. A field marked ? may be left out.
The first file is a list of insurers:

| Field | Meaning |
|-|-|
| `name` | The insurer. |
| `ladder` | One entry for each level, from 0 up. `discount` is a percentage. `step_back` lists the level after 1 claim in a year, after 2, and so on, and its last entry stands for any more. |
| `lapse_months` | A gap in cover of this many whole months returns the level to 0. |
| `protection`? | Forgives up to `claims` claims in any `window_months` months, in a protected year that begins at `min_level` or above. |

The second is one client, with a list of the names of their `vehicles`, and their `policies` and
`claims`?, in any order:

| A policy's field | Meaning |
|-|-|
| `id`, `vehicle` | Your reference, and the vehicle that it begins on. |
| `first_day`, `last_day` | Both are covered, so a year is 2026-03-01 to 2027-02-28. A longer policy renews on each anniversary. |
| `protected`? | `true` if the client bought protection. |
| `bonus_from`? | Another vehicle, whose entitlement this policy takes over. Without it, a policy continues its own vehicle's entitlement, or begins one at level 0. |
| `vehicle_changes`? | Changes of car during the policy, oldest first, as in `[{"date": "2026-09-01", "vehicle": "Polo"}]`. The entitlement goes with the policy. |

| A claim's field | Meaning |
|-|-|
| `id`, `vehicle`, `date` | Your reference, and the vehicle and date of the incident. |
| `fault` | `at_fault`, `not_at_fault` or `undecided`. |
| `cost`?, `recoveries`? | What the insurer paid, and a list of the amounts that it got back from other parties. If they reach the cost, the claim doesn't count, whatever its fault. |

NOTES.md has the finer rules, and the questions that the brief left open.

## The library

Start at `compare` in src/standings.stet. It takes values and a date, and touches no file or clock.
Only src/main.stet and src/report.stet belong to the command. From a file in src/:

```stet
import json
import time { Date }
import ./history { History }
import ./insurers
import ./standings

pub fn print_levels(insurers_json: [u8], client_json: [u8], date: Date) {
  client = json.decode_strict<History>(client_json)
  for car in standings.compare(insurers.parse(insurers_json), client, date) {
    for standing in car.standings {
      Console.print("{car.vehicle}, {standing.insurer}: at least level {standing.worst.level}")
    }
  }
}
```

## What's proved

These hold for every ladder that's accepted, and every entitlement. Most are in src/laws.stet.

- An entitlement never supports two vehicles on the same day, and each policy earns for exactly one
  entitlement.
- No window, wherever it starts, holds more of an entitlement's forgiven claims than the insurer
  allows.
- Adding a fully recovered claim to an entitlement leaves its level the same, and adding any claim
  never raises it.
- However its open claims are settled, its level is between the worst and the best.
- Its level is never more than its full, claim-free years. With no claims that count and no gap that
  reaches the insurer's limit, it's exactly that many, up to the top of the ladder.
- The replay gives the level that the rules in src/levels.stet describe.

## What's only tested

- Which entitlement a policy or a claim belongs to, and which histories and ladders are refused.
- Where policy years begin and end, and how months are counted. The proofs take both as given.
- Looking up the discount, reading the files, and what the command prints.

Generated histories are also compared with a separate month-by-month model. Indexes and arithmetic
that aren't proved safe are checked at run time. The time taken grows with the square of a history's
size: 5,000 policies with a claim each take under a second, and 50,000 take half a minute.
