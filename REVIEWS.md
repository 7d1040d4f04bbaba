# Reviews

## 2027-01-07, at commit 3ce45ea

**No bug found.**

### What I tried
- 10,000 generated histories, each under three insurers, against a model of my own in Python. They
  had transfers of both sorts, changes of car, spares, policies that begin on one day, leap days,
  the edges of gaps and windows, every term, open claims and `keeps_earning`. All 8,069 answers
  agreed word for word under `--explain`, and both refused the other 1,931.
- 15,000 damaged or cut-short files. None panicked, and each syntax error gave the right line, once.
- About 100 odd inputs by hand: repeated fields, nulls, huge numbers, a recovery a penny short, bad
  dates, control characters, other encodings, swapped files and the same document twice. Also a
  link, a pipe, a full disk, a closed output and several time zones.
- The owner's 24 cases, which pass, and README.md's library example from another project.
- Size: 5,000 policies with a claim each took 0.1 s, and 50,000 took 10 s. Ten cars with 60 years
  each, under 500 insurers, took 0.4 s.

### For the owner to decide
Each of these follows a rule or a gap that README.md or NOTES.md gives, but could cost a client.
I've left out what you settled after the last review. The insurer is Kestrel Direct from
examples/, with `"keeps_earning": true`. In 1 to 5, the date is 2026-01-07.

1. **A claim that's still being pursued can show no Worst column.** Cover runs from 2021-03-01 to
   2026-02-28, unprotected. A claim of 2025-06-10 is `undecided` and has `recovery_pending`, with
   100 paid so far and 100 recovered. It's taken as fully recovered, so the client is shown level 5
   and no open claim. When the cost rises to 2,000, her worst is level 2. You asked for that rule,
   but nothing warns against entering a cost that isn't final. Should something?
2. **`keeps_earning` earns nothing in two kinds of year** (the open question in NOTES.md). With that
   cover protected, and an at-fault claim on 2025-06-10, the year goes from level 4 to 5. Add a
   glass claim on 2025-08-01, which pauses, or end the cover on 2026-02-27, and it stays at 4. The
   ticket makes no exception, and an earlier one says that a pause changes no level in a year with
   a claim that counts. But going up would make the accident leave her better off. Is 4 right?
3. **A renewal can leave a car's better bonus behind.** The Golf is insured from 2016-03-01 to
   2024-02-29. A Mini's first policy, from 2024-03-01 to 2025-02-28, changes to the Golf on
   2025-02-20. The Golf's next year, from 2025-03-01, continues the Mini's entitlement and renews on
   level 2. Its own level 7 is listed as a spare, unless the policy has `bonus_from_policy`.
4. **A bonus that's promised to another car is still offered.** The Golf is insured from 2020-01-01
   to 2025-12-31, and a Polo policy from 2026-02-01 has `"bonus_from": "Golf"`. The Golf is shown
   level 6 "if insured again on 2026-01-07", with no word of the Polo. Entering a year of that cover
   gets the history refused. Should the heading mention the coming transfer?
5. **One day of cover restarts a gap.** After cover from 2014 to 2020, a policy for 2023-07-01 alone
   keeps level 7 through five years without any other, though the limit is 36 months.
6. **A library caller's `min_level` isn't checked.** A file with one above the ladder's top is
   refused. But `Protection { min_level: 30, … }` is accepted as a value, and forgives nothing.
