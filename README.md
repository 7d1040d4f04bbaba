# No-Claims Discount Ladder

Replays a driver's policies and claims under each insurer's own discount ladder, and shows the level
at renewal for each car, at best and at worst if a claim is open. It's a library, with a small
command that drives it.

## The command

    stet build
    tmp/main examples/insurers.json examples/client.json --on 2027-01-07

```text
Golf (entitlement since 2018-03-01), at renewal on 2027-03-01
Claim C3 of 2026-10-02 is open.
Insurer         Best              Worst
Harbour Mutual  level 5, 65% off  level 5, 65% off
Kestrel Direct  level 7, 70% off  level 4, 55% off
Plain Cover     level 3, 50% off  level 0, 0% off

Mini (entitlement since 2021-06-01), at renewal on 2027-09-01
Claim C4 of 2026-11-20 is awaiting recovery.
Insurer         Best              Worst
Harbour Mutual  level 2, 40% off  level 1, 30% off
Kestrel Direct  level 4, 55% off  level 1, 25% off
Plain Cover     level 2, 35% off  level 2, 35% off
```

It shows the renewal that ends the policy year running on the date, which is today unless you give
`--on`. A car without cover gets the level that new cover would begin with on that date, and isn't
listed if it has no entitlement left. If a car has taken over another entitlement, its earlier one
is listed as a spare, with the level that it would bring to a policy on that date, and the last
policy to have used it by then. That's the id to give in `bonus_from_policy`.

Add `--explain` to see each year's step. It gives the number of claims that count with that insurer,
and in brackets those whose term isn't `by_fault`, unless they're fully recovered:

    2026-09-01 to 2027-09-01  1 -> 1  paused (C4 theft: pauses)

The command exits with 1 for a mistake in a file, 2 for a wrong option or a file that can't be read,
and 3 if output was lost.

## What you enter

Both files are JSON, and the ones in examples/ are a good start. A field marked ? may be left out.
The first file is a list of insurers:

| Field | Meaning |
|-|-|
| `name` | The insurer. |
| `ladder` | One entry for each level, from 0 up. `discount` is a percentage. `step_back` lists the level after 1 claim in a year, after 2, and so on, and its last entry stands for any more. |
| `lapse_months` | A gap in cover of this many whole months returns the level to 0. |
| `protection`? | Forgives up to `claims` claims in any `window_months` months, in a protected year that begins at `min_level` or above. A year in which every claim that counts is forgiven holds its level, unless `keeps_earning`? is `true`. |
| `claim_terms`? | A term for each kind of claim, as in `{"glass": "ignored", "theft": "pauses"}`. A kind that's left out is `by_fault`. |

| Term | What a claim of that kind does |
|-|-|
| `by_fault` | It counts if it was the client's fault, and otherwise does nothing. |
| `counts` | Whatever its fault, it steps back, uses up protection and can be forgiven. |
| `pauses` | Whatever its fault, its policy year earns no level. It doesn't step back or use protection. |
| `ignored` | Nothing, whatever its fault. |

`keeps_earning` goes inside `protection`, and is `true` or `false` (the default):

    "protection": {"min_level": 3, "claims": 1, "window_months": 36, "keeps_earning": true}

With it, a year in which every claim that counts is forgiven goes up one level, however many there
were, to the top of the ladder at most. They still use up protection. Like any other year, it earns
nothing if it has under 365 days or a claim that pauses.

    2025-03-01 to 2026-03-01  4 -> 5  1 claim, 1 forgiven

The second file is one client, with a list of the names of their `vehicles`, and their `policies`
and `claims`?, in any order:

| A policy's field | Meaning |
|-|-|
| `id`, `vehicle` | Your reference, and the vehicle that it begins on. |
| `first_day`, `last_day` | Both are covered, so a year is 2026-03-01 to 2027-02-28. A longer policy renews on each anniversary. A year needs 365 days to earn a level. |
| `protected`? | `true` if the client bought protection. |
| `bonus_from`? | Another vehicle, whose entitlement this policy takes over. If that has several unused ones, it's the most recently used. |
| `bonus_from_policy`? | In place of `bonus_from`, the id of an earlier policy on any vehicle, whose entitlement this one takes over. It has to have ended, and no other policy may have continued it. With neither field, a policy continues its own vehicle's entitlement, or begins one at level 0. |
| `vehicle_changes`? | Changes of car during the policy, oldest first, as in `[{"date": "2026-09-01", "vehicle": "Polo"}]`. The entitlement goes with the policy. |

| A claim's field | Meaning |
|-|-|
| `id`, `vehicle`, `date` | Your reference, and the vehicle and date of the incident. |
| `fault` | `at_fault`, `not_at_fault` or `undecided`. |
| `kind`? | `accident` (the default), `glass`, `theft`, `fire`, `vandalism`, `weather` or `uninsured_driver`. |
| `cost`?, `recoveries`? | What the insurer paid, and a list of the amounts that it got back from other parties. If they reach the cost, the claim leaves no trace, whatever its fault or term. |
| `recovery_pending`? | `true` if the cost is still being sought from another party. It doesn't need a `cost`. |

Until it's fully recovered, a claim is open if it's `undecided` or has `recovery_pending`. At best,
every open claim is fully recovered. At worst, nothing more is recovered, an undecided claim is at
fault, and a decided fault stays as it is.

NOTES.md has the finer rules.

## The library

ncd.stet is the way in. Its `compare` takes values and a date, and touches no file or clock. Only
src/main.stet and src/report.stet belong to the command. In your own project, run
`stet add THIS_FOLDER broker/ncd`, and then:

```stet
import json
import time { Date }
import broker/ncd { History }

pub fn print_levels(insurers_json: [u8], client_json: [u8], date: Date) {
  client = json.decode_strict<History>(client_json)
  for car in ncd.compare(ncd.parse_insurers(insurers_json), client, date) {
    if car.is_spare { continue }
    for standing in car.standings {
      Console.print("{car.vehicle}, {standing.insurer}: at least level {standing.worst.level}")
    }
  }
}
```

Give terms as `ClaimTerms { theft: :pauses }`. Each `Step` of an outcome says whether its year
`is_paused`, and its `noted` lists the claims that the workings put in brackets. Give protection as
`Protection { min_level: 3, claims: 1, window_months: 36, keeps_earning: true }`.

## What's proved

These hold of `compare`, for every history and ladder that's accepted and every date, whenever the
call returns. Those that a client would ask about are in src/guarantees.stet and src/laws.stet.

**Entitlements**
- An entitlement never supports two vehicles on the same day, and each policy earns for exactly one
  entitlement.
- A policy with `bonus_from_policy` comes straight after the one that it names, in that one's
  entitlement, and only once it has ended. Any other policy only takes an entitlement over from the
  vehicle that it renews or names in `bonus_from`.
- Each claim reaches exactly one entitlement: the one that insured its vehicle on its date.
- A car that's insured on the date is listed with a renewal after it. An entitlement is a spare just
  when another is listed for the same car with a later renewal.

**Years**
- Each day of a policy is in exactly one of its years, and no other day is. A year is full just when
  it has at least 365 days, and none has more than 366.
- Each claim that counts with an insurer, and is dated before the renewal, is counted in exactly one
  year. A year is paused just when it has none of those, but has a claim that pauses.

**Levels and discounts**
- Each level, lapse and year of the workings is the one that the rules in src/levels.stet describe.
- The discount is that level's own, and a higher level never has a smaller one.
- No window, wherever it starts, holds more of an entitlement's forgiven claims than the insurer
  allows.
- Adding a fully recovered claim to a history changes no level, discount or year of the workings,
  whatever its kind and term. Adding any claim never raises a level or a discount.
- Adding a claim that an insurer ignores changes nothing with that insurer but the brackets in its
  workings.
- Adding a claim that pauses leaves its year's opening level as it was. That year ends where it
  would have, or holds its level if it has a pause and no unforgiven claim that counts. Each year
  counts as many claims as before and forgives the same ones, unless the level that wasn't earned
  leaves it below `min_level`.
- However the open claims are decided or recovered, each level and discount is between the worst and
  the best, so long as no kind or decided fault changes. If a car lists no open claim, its best and
  worst are the same.
- A claim-free year of 365 days or more earns a level, up to the top of the ladder, and a shorter
  one leaves the level where it was.
- A year in which every claim that counts is forgiven holds its level. With `keeps_earning` it earns
  one instead, up to the top of the ladder, if it has 365 days or more and no claim that pauses.
- Turning `keeps_earning` on never lowers a level or a discount, at renewal or in any year. Each
  year counts as many claims as before and forgives the same ones, unless the extra levels lift it
  to `min_level`.
- A level is never more than the entitlement's full years that are claim-free or, with
  `keeps_earning`, would be but for forgiven claims. With no claims that count or pause, and no gap
  that reaches the insurer's limit, it's exactly that many, up to the top of the ladder.

**Refusals**
- `Ladder.new` refuses just the ladders that reward a claim or punish a higher level.
- A history is refused if it repeats a vehicle or an id, names an unlisted vehicle, has a vehicle on
  two policies on any day, has a policy with both `bonus_from` and `bonus_from_policy`, or has a
  claim without cover. Any other is accepted if it has no transfer, by either field. If it has one,
  only its policies decide. So adding a covered claim with a new id never gets one refused.

Of the command, it's proved that unless it panics, it exits with 0 just when its output was written,
and with 3 just when writing it failed. That includes `--help`.

## What's only tested

- That every policy is given its turn, in the order that NOTES.md gives. It's proved that on its
  turn a policy without `bonus_from_policy` takes the most recently used free entitlement, and that
  a policy is refused just if it's a transfer with nothing to take. But a slip in giving out the
  turns could still refuse a sound transfer. It could also hand the wrong entitlement to a policy
  without `bonus_from_policy`, or restart it at level 0.
- That new cover for a car would begin at the level that it's shown without cover.
- Looking up a kind's term in `claim_terms`, and copying a claim's id, date and kind into `noted`.
- The order of the cars in the answer, and which reason a refusal gives.
- Reading the files, the check of `min_level`, today's date, and all that the command prints.

The proofs take the rules in src/levels.stet, and the meaning of `Policy.insures`, as given. To
check those too, generated histories are compared with two separate models. One goes month by month.
The other goes day by day, with changes of vehicle, policies that begin on the same day, month ends,
leap days and dates in the middle of a policy, and the printed table and each year's reason are
compared with it as well.

Indexes and arithmetic that aren't proved safe are checked at run time. The time taken grows with
the square of a history's size: 5,000 policies with a claim each take under a second, and 50,000
take half a minute.
