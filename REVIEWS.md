# Reviews

## 2027-01-07, at commit 3ce45ea

**No bug found.**

### What I tried
- 10,000 generated histories, each under three insurers, against a model of my own in Python. They
  had transfers of both sorts, changes of car, spares, policies that begin on one day, leap days,
  the edges of gaps and windows, every term, open claims and `keeps_earning`. All 8,069 answers
  agreed word for word under `--explain`, and both refused the other 1,931.
- 15,000 damaged or cut-short files. None panicked, and each syntax error gave the right line, once.
- About 100 odd inputs by hand: repeated fields, nulls, huge numbers, a recovery a penny short, bad
  dates, control characters, other encodings, swapped files and the same document twice. Also a
  link, a pipe, a full disk, a closed output and several time zones.
- The owner's 24 cases, which pass, and README.md's library example from another project.
- Size: 5,000 policies with a claim each took 0.1 s, and 50,000 took 10 s. Ten cars with 60 years
  each, under 500 insurers, took 0.4 s.

### For the owner to decide
Each of these follows a rule or a gap that README.md or NOTES.md gives, but could cost a client.
I've left out what you settled after the last review. The insurer is Kestrel Direct from
examples/, with `"keeps_earning": true`. In 1 to 5, the date is 2026-01-07.

1. **A claim that's still being pursued can show no Worst column.** Cover runs from 2021-03-01 to
   2026-02-28, unprotected. A claim of 2025-06-10 is `undecided` and has `recovery_pending`, with
   100 paid so far and 100 recovered. It's taken as fully recovered, so the client is shown level 5
   and no open claim. When the cost rises to 2,000, her worst is level 2. You asked for that rule,
   but nothing warns against entering a cost that isn't final. Should something?
2. **`keeps_earning` earns nothing in two kinds of year** (the open question in NOTES.md). With that
   cover protected, and an at-fault claim on 2025-06-10, the year goes from level 4 to 5. Add a
   glass claim on 2025-08-01, which pauses, or end the cover on 2026-02-27, and it stays at 4. The
   ticket makes no exception, and an earlier one says that a pause changes no level in a year with
   a claim that counts. But going up would make the accident leave her better off. Is 4 right?
3. **A renewal can leave a car's better bonus behind.** The Golf is insured from 2016-03-01 to
   2024-02-29. A Mini's first policy, from 2024-03-01 to 2025-02-28, changes to the Golf on
   2025-02-20. The Golf's next year, from 2025-03-01, continues the Mini's entitlement and renews on
   level 2. Its own level 7 is listed as a spare, unless the policy has `bonus_from_policy`.
4. **A bonus that's promised to another car is still offered.** The Golf is insured from 2020-01-01
   to 2025-12-31, and a Polo policy from 2026-02-01 has `"bonus_from": "Golf"`. The Golf is shown
   level 6 "if insured again on 2026-01-07", with no word of the Polo. Entering a year of that cover
   gets the history refused. Should the heading mention the coming transfer?
5. **One day of cover restarts a gap.** After cover from 2014 to 2020, a policy for 2023-07-01 alone
   keeps level 7 through five years without any other, though the limit is 36 months.
6. **A library caller's `min_level` isn't checked.** A file with one above the ladder's top is
   refused. But `Protection { min_level: 30, … }` is accepted as a value, and forgives nothing.

## 2027-01-08, at commit ea80e81

**One small bug: a heading can give the wrong date for the end of a car's cover.** I found no wrong
level or discount.

### The bug: a car is shown "without cover" for years in which it was insured
A client moves her Golf's bonus to her Mini, whose own year becomes a spare. Four years later she
changes the Mini for a Polo. Run this with examples/insurers.json and `--on 2026-01-07`:

    {"vehicles": ["Golf", "Mini", "Polo"], "policies": [
     {"id": "G1", "vehicle": "Golf", "first_day": "2015-01-01", "last_day": "2021-12-31"},
     {"id": "M1", "vehicle": "Mini", "first_day": "2021-01-01", "last_day": "2021-12-31"},
     {"id": "M2", "vehicle": "Mini", "first_day": "2022-01-01", "last_day": "2026-12-31",
      "bonus_from": "Golf", "vehicle_changes": [{"date": "2026-01-07", "vehicle": "Polo"}]}]}

**The right answer:** the Mini is without cover from 2026-01-07. It was insured on every day from
2021-01-01 to 2026-01-06, and `--on 2026-01-06` shows it so. Only its old entitlement has been
unused since 2022-01-01. NOTES.md's rule 10 says that an insured car is never shown as without
cover, and a broker who copied this line would declare four uninsured years that never happened.

**What the program did:** it exited with 0, and printed this above the right levels:

    Mini (entitlement since 2021-01-01), without cover from 2022-01-01, if insured again on 2026-01-07

The same happens when the bonus leaves by a new policy's `bonus_from`. In generated histories, 62 of
3,312 such headings gave a date on or after which the car had cover.

### What I tried
The last review compared answers with a model. I checked what's printed against the history itself,
and tried the errors about fields, where it had tried those about syntax.
- 2,458 generated histories with transfers, changes of car and open claims. For each of 3,312 cars
  without cover and 431 spares, I added the cover that its heading offers, and it began at the levels
  shown. Shuffling the lists never changed the output.
- 26 kinds of value in every place of both files, with LF and with CRLF (9,204 runs). None panicked,
  no value of the wrong type was accepted but a quoted amount or percentage, and each error about a
  field gave the right line and field.
- About 90 more by hand: amounts with exponents, commas or 400 digits, other ways to write a date,
  escaped or misplaced field names, wide and right-to-left names, odd options, a folder, and the
  program piped into itself.
- The library from another project: saving a history as JSON and reading it back, insurers in
  reverse, empty lists, the calendar's first and last days, and printing its refusals.
- Other shapes of large input, with `--explain`. 5,000 cars, 5,000 one-day policies, 5,000 changes
  of car and a ladder of 1,000 levels each took under 0.4 s. 50,000 cars took 39 s, and 50,000
  one-day policies 32 s, which is a little over README.md's half a minute.

### For the owner to decide
The six cases above are still open. Two more:

7. **Recoveries far above the cost are accepted, and wipe the claim out.** With Kestrel Direct, cover
   runs from 2021-03-01 to 2026-02-28, with an at-fault claim on 2025-06-10 that cost 2000. On
   2026-01-07, a recovery of 500 gives level 2. Typed in pence, as 50000, it gives level 5, with no
   warning. Should recoveries above the cost be refused?
8. **An unknown field isn't always named.** `keeps_earning` beside `protection`, and not inside it,
   is refused with `line 19: "[1]": the name at column 25 isn't allowed here`. The place is right,
   but it's a likely slip, and the message doesn't say what's wrong. Is that enough?
