# No-Claims Discount Ladder

The same driving history earns a different no-claims discount with every insurer. This program lets
a broker compare them. You enter each insurer's terms, and a client's policies and claims. It shows
the discount that each car would have at renewal with each insurer. It's a library, with a small
command that drives it.

These are the words that it uses:

- A **level** is a place on an insurer's **ladder**, and each level has its discount. A client
  starts at level 0, climbs one level for each claim-free year, and steps back after a claim. After
  too long a gap in cover, the level **lapses** to 0.
- An **entitlement** is one no-claims record, which is handed on from policy to policy. **Bonus** is
  another word for the same thing. It can move to another car, but it supports only one at a time,
  so a client with two insured cars has two entitlements.
- A **spare** is an entitlement that's out of use because its car has taken another.
- **Protection** is something that a client buys with a policy. The insurer then forgives a limited
  number of claims, which don't step the level back.
- A claim is **open** while its fault is undecided, or its cost is still being sought from another
  party. The program then shows both the best and the worst outcome.

## Comparing insurers

Run these commands in this folder. The first file has three insurers' terms, and the second has a
client's history.

    stet build
    tmp/main examples/insurers.json examples/client.json --on 2027-01-07

```text
Golf (entitlement since 2018-03-01), at renewal on 2027-03-01
Claim C3 of 2026-10-02 is open.
Insurer         Best              Worst
Harbour Mutual  level 5, 65% off  level 5, 65% off
Kestrel Direct  level 7, 70% off  level 4, 55% off
Plain Cover     level 3, 50% off  level 0, 0% off

Mini (entitlement since 2021-06-01), at renewal on 2027-09-01
Claim C4 of 2026-11-20 is awaiting recovery.
Insurer         Best              Worst
Harbour Mutual  level 2, 40% off  level 1, 30% off
Kestrel Direct  level 4, 55% off  level 1, 25% off
Plain Cover     level 2, 35% off  level 2, 35% off
```

Each entitlement has a heading and a table. The table gives the level at the renewal that ends the
policy year running on the date, which is today unless you give `--on`. Here the Golf gets 70% off
with Kestrel Direct if claim C3 is fully recovered, and 55% off if it isn't.

Add `--explain` to see the workings, which have a line for each policy year. The line gives the
level before and after, and the reason, such as the number of claims that count with that insurer.
In brackets are the claims whose term isn't `by_fault` (see below), unless they're fully recovered:

    2026-09-01 to 2027-09-01  1 -> 1  paused (C4 theft: pauses)

The command exits with 1 for a mistake in a file, 2 for a wrong option or a file that can't be read,
and 3 if output was lost.

## What you enter

Both files are JSON, and the ones in examples/ are a good start. A field marked ? may be left out.
The first file is a list of insurers:

| Field | Meaning |
|-|-|
| `name` | The insurer. |
| `ladder` | One entry for each level, from 0 up. `discount` is a percentage. `step_back` lists the level after 1 claim in a year, after 2, and so on, and its last entry stands for any more. |
| `lapse_months` | A gap in cover of this many whole months returns the level to 0. |
| `protection`? | Forgives up to `claims` claims in any `window_months` months, in a protected year that begins at `min_level` or above. A year in which every claim that counts is forgiven holds its level, unless `keeps_earning`? is `true`. |
| `claim_terms`? | A term for each kind of claim, as in `{"glass": "ignored", "theft": "pauses"}`. A kind that's left out is `by_fault`. |

| Term | What a claim of that kind does |
|-|-|
| `by_fault` | It counts if it was the client's fault, and otherwise does nothing. |
| `counts` | Whatever its fault, it steps back, uses up protection and can be forgiven. |
| `pauses` | Whatever its fault, its policy year earns no level. It doesn't step back or use protection. |
| `ignored` | Nothing, whatever its fault. |

`keeps_earning` goes inside `protection`, and is `true` or `false` (the default):

    "protection": {"min_level": 3, "claims": 1, "window_months": 36, "keeps_earning": true}

With it, a year in which every claim that counts is forgiven goes up one level, however many there
were, to the top of the ladder at most. They still use up protection. Like any other year, it earns
nothing if it has under 365 days or a claim that pauses. A year that does earn is explained like
this:

    2025-03-01 to 2026-03-01  4 -> 5  1 claim, 1 forgiven

The second file is one client, with a list of the names of their `vehicles`, and their `policies`
and `claims`?, in any order:

| A policy's field | Meaning |
|-|-|
| `id`, `vehicle` | Your reference, and the vehicle that it begins on. |
| `first_day`, `last_day` | Both are covered, so a year is 2026-03-01 to 2027-02-28. A longer policy renews on each anniversary. A year needs 365 days to earn a level. |
| `protected`? | `true` if the client bought protection. |
| `bonus_from`? | Another vehicle, whose entitlement this policy takes over. If that has several unused ones, it's the most recently used. |
| `bonus_from_policy`? | In place of `bonus_from`, the id of an earlier policy on any vehicle, whose entitlement this one takes over. It has to have ended, and no other policy may have continued it. With neither field, a policy continues its own vehicle's entitlement, or begins one at level 0. |
| `vehicle_changes`? | Changes of car during the policy, oldest first, as in `[{"date": "2026-09-01", "vehicle": "Polo"}]`. The entitlement goes with the policy. |

| A claim's field | Meaning |
|-|-|
| `id`, `vehicle`, `date` | Your reference, and the vehicle and date of the incident. |
| `fault` | `at_fault`, `not_at_fault` or `undecided`. |
| `kind`? | `accident` (the default), `glass`, `theft`, `fire`, `vandalism`, `weather` or `uninsured_driver`. |
| `cost`?, `recoveries`? | The claim's final cost to the insurer, and a list of the amounts that it got back from other parties. If they add up to the cost, the claim leaves no trace, whatever its fault or term. A claim whose recoveries add up to more is refused, so leave out any surplus, such as interest. |
| `recovery_pending`? | `true` if the cost is still being sought from another party. It doesn't need a `cost`. |

Until it's fully recovered, a claim is open if it's `undecided` or has `recovery_pending`. At best,
every open claim is fully recovered. At worst, nothing more is recovered, an undecided claim is at
fault, and a decided fault stays as it is.

**Leave out `cost` and `recoveries` until the final cost is known.** Once the recoveries equal the
cost that you entered, the claim is taken as fully recovered, even if it's `undecided` or has
`recovery_pending`. So 100 paid so far and 100 recovered would show no open claim and no worst
outcome, though the level could still fall when the cost rises.

NOTES.md has the finer rules.

## Less common headings

A car without cover gets the level that new cover would begin with on the date, and isn't listed if
it has no entitlement left. It's "without cover from" the day after its last day of cover before the
date, under any policy. If the entitlement shown went out of use earlier than that, a line gives its
own date, from which a lapse is counted:

    Mini (entitlement since 2021-01-01), without cover from 2026-01-07, if insured again on 2026-01-07
    This entitlement has been unused from 2022-01-01 (policy M1).

A spare is listed with the level that it would bring to a policy on the date, and the last policy to
have used it by then. That's the id to give in `bonus_from_policy`:

    Spare entitlement since 2018-01-01, unused from 2025-01-01, as of 2025-03-01
    It was last used on Golf (policy P1), which has taken another since.

If the entitlement's next policy after the date begins on another car, or takes up a spare, the
heading says so, whether or not its own car is insured:

    Policy P1 takes this entitlement for Polo on 2026-02-01.

## The library

ncd.stet is the way in. Its `compare` takes values and a date, and touches no file or clock. Only
src/main.stet and src/report.stet belong to the command. In your own project, run
`stet add THIS_FOLDER broker/ncd`, and then:

```stet
import json
import time { Date }
import broker/ncd { History }

pub fn print_levels(insurers_json: [u8], client_json: [u8], date: Date) {
  client = json.decode_strict<History>(client_json)
  for car in ncd.compare(ncd.parse_insurers(insurers_json), client, date) {
    if car.is_spare { continue }
    for standing in car.standings {
      Console.print("{car.vehicle}, {standing.insurer}: at least level {standing.worst.level}")
    }
  }
}
```

Give terms as `ClaimTerms { theft: :pauses }`. Each `Step` of an outcome says whether its year
`is_paused`, and its `noted` lists the claims that the workings put in brackets. Give protection as
`Protection { min_level: 3, claims: 1, window_months: 36, keeps_earning: true }`.

A `Comparison`'s `uncovered_from` is the date from which its car is without cover, or none if that's
insured. Its `renewal` and `policy_id` are the entitlement's own. Its `next_policy` is the
entitlement's first to begin after the date, and `taken_by()` gives that just when the heading
would.

`Claim.effect()` says whether a claim `counts`, is `cleared` or is `open` under the term `by_fault`.
Only `open` holds for every insurer, so a `cleared` claim can still count with one. To ask about an
insurer, give its `claim_terms` to `counts(outlook, terms)` and `pauses(outlook, terms)`.

A `Claim` can't hold recoveries of more than its cost. Reading such a claim from JSON fails, and
building one from values panics.

## How long it takes

The time grows with the square of a history's size, and depends on its shape and on the machine. As
a rough guide, 5,000 policies with a claim each take a fraction of a second. Histories of 50,000
have taken from about 10 seconds to over a minute.

## What's proved

SPEC.md has three rules, and each is proved. That means that it holds in every answer, for any
history and any insurer, and not just in the cases that someone has tried.

1. One entitlement never supports two cars on the same day.
2. Protection never forgives more of an entitlement's claims than the insurer allows within its
   window, whichever day you count the window from.
3. A claim that's fully recovered from another party leaves every level and discount exactly where
   it would have been without that claim.

The proofs are about the calculation. Reading your files and printing the answer are only tested,
and so is the order in which policies choose their entitlements. Nothing checks that the terms you
entered are really the insurer's.

The full list follows. It holds of every answer that `compare` gives, on any date. It isn't proved
that `compare` always answers: some indexes and arithmetic are checked at run time, and could panic.
To read the laws themselves, start at src/guarantees.stet.

Below, a year is a policy year. It's *full* if it has 365 days or more, and *claim-free* if none of
its claims counts or pauses.

**Entitlements**
- An entitlement never supports two vehicles on the same day, and each policy earns for exactly one
  entitlement.
- A policy with `bonus_from_policy` is the next to use the named policy's entitlement, and begins
  after that one has ended. Any other policy only takes an entitlement over from the vehicle that
  it renews or names in `bonus_from`.
- Each claim reaches exactly one entitlement: the one that insured its vehicle on its date.
- A car that's insured on the date is listed with a renewal after it. An entitlement is a spare just
  when another is listed for the same car with a later renewal.
- A listed car has an `uncovered_from` just when it isn't insured on the date. It was insured on the
  day before that, and on no day from then to the date.
- `taken_by()` gives an entitlement's first policy to begin after the date, just when that begins on
  another car or takes a spare. Printing these two in a heading is only tested.

**Years**
- Each day of a policy is in exactly one of its years, and no other day is. No year has more than
  366 days.
- Each claim that counts with an insurer, and is dated before the renewal, is counted in exactly one
  year. A year is paused just when it has none of those, but has a claim that pauses.

**Levels and discounts**
- Each level, step back and lapse follows the rules as src/levels.stet states them.
- The discount is the ladder's for that level, and a higher level never has a smaller one.
- A full, claim-free year earns a level, up to the top of the ladder. A shorter claim-free year
  leaves the level where it was.
- The level is never more than the number of full, claim-free years. With `keeps_earning`, that
  includes the years that would be claim-free but for forgiven claims.
- If no claim counts or pauses, and no gap reaches the insurer's limit, the level is exactly the
  number of full years, up to the top of the ladder.

**Claims**
- Adding a claim to a history never raises a level or a discount.
- Adding a fully recovered claim changes no level, discount or year of the workings, whatever its
  kind and term.
- Adding a claim that an insurer ignores changes no level, discount or protection with that insurer.
- Adding a claim that pauses costs its year no more than the level that it would have earned, and
  uses no protection. But without that level, a later year may begin below `min_level`, so that its
  claims aren't forgiven.
- However the open claims are decided or recovered, each level and discount is between the worst and
  the best. That doesn't cover any other change, such as to a kind or a decided fault, or a rise in
  the cost of a claim that was fully recovered.
- If a car lists no open claim, its best and worst are the same.

**Protection**
- A claim is only forgiven in a protected year, and by an insurer that offers protection.
- No window, wherever it starts, holds more of an entitlement's forgiven claims than the insurer
  allows.
- If a year has claims that count, and all are forgiven, it holds its level. With `keeps_earning` it
  earns one instead, up to the top of the ladder, if it's full and has no claim that pauses.
- Turning `keeps_earning` on never lowers a level or a discount, at renewal or in any year. Each
  year counts as many claims as before. It forgives the same ones too, unless the extra levels lift
  it to `min_level`.

**Refusals**
- `Ladder.new` refuses a ladder just when a claim raises the level, more claims land higher than
  fewer, or a higher level lands lower or has a smaller discount.
- A history is refused if it repeats a vehicle or an id, names an unlisted vehicle, has a vehicle on
  two policies on any day, has a policy with both `bonus_from` and `bonus_from_policy`, or has a
  claim without cover.
- Otherwise, `compare` can only refuse a history that has a transfer, by either of those fields.
- No answer is given for a claim whose recoveries add up to more than its cost. That's checked
  whenever a `Claim` is read, built or changed.
- Adding any other covered claim with a new id never gets a history refused.

**The command**
- Unless it panics, it exits with 0 just when its output was written, and with 3 just when writing
  it failed. That includes `--help`.

## What's only tested

- The proofs start from rules that are themselves only tested. Those say which claims count, pause,
  are open or are fully recovered (src/claims.stet), which fit a protection window
  (src/protection.stet), what a year or a gap does to the level (src/levels.stet and
  src/ladder.stet), and when a policy covers a car (`Policy.insures`).
- Only tests show that each kind of claim gets the term that `claim_terms` gives it. What's proved
  about claims that count, pause or are ignored relies on that.
- Only tests show that policies choose their entitlements in the order that NOTES.md gives. A slip
  there could refuse a sound transfer. It could also hand the wrong entitlement to a policy without
  `bonus_from_policy`, or restart it at level 0. Each choice by itself is proved: such a policy
  takes the most recently used free entitlement, and only a transfer with none to take is refused.
- Only tests show that new cover for a car would begin at the level that it's shown without cover.
- The id, date and kind of each claim in the workings' brackets (`noted`) are only tested. So are
  the order of the cars in the answer, and which reason a refusal gives.
- Reading the files, finding today's date and all that the command prints are only tested.
- Only tests show that a file is refused if its `min_level` is above the ladder's top. An `Insurer`
  that's built from values isn't checked for that at all.

The tests compare generated histories with two separate models. The one in src/monthly.tests goes
month by month. The one in src/daily.tests goes day by day, with changes of vehicle, policies that
begin on the same day, month ends, leap days and dates in the middle of a policy. The printed
headings, the table and each year's reason are compared with that one too. The command's own tests
are in src/main.tests and, by subject, in src/command/.
