# Notes

## Open questions about the spec
None.

## Rules that must always hold
1. One earned entitlement never supports two vehicles at the same time, however a policy names it.
2. Protection forgives only the allowed number of claims within its window.
3. A claim fully recovered from another party leaves the level exactly where it would have been
   without that claim, whatever its kind and the insurer's terms.
4. However my open claims are decided or recovered, my level with each insurer is between the worst
   and the best that I was shown.
5. A claim never leaves me better off, and I never get a level that I haven't driven a year for.
6. A gap in cover costs me my level only when it reaches that insurer's limit.
7. Each of my claims reaches exactly one entitlement, and each day of my cover is in exactly one
   policy year.
8. If I'm shown no open claim, there's no worse outcome than the one that I'm shown.
9. A higher level never gives me a smaller discount.
10. A car is never shown as without cover on a day when it was insured, and a car without cover is
    shown only the level that new cover would give it.
11. A policy that names an earlier one continues just that policy's entitlement, or the history is
    refused.
12. A claim-free policy year of 365 days or more always earns a level, up to the top of the ladder,
    and a shorter one never does. A year with a claim that counts or pauses isn't claim-free.
13. A claim that an insurer ignores never changes my level or protection with that insurer, and one
    that pauses never steps me back in its year or uses my protection.
14. A forgiven claim uses up my protection just the same, whether or not its year earns a level.
15. `keeps_earning` never gives me a lower level than the same insurer would give me without it.
16. Recoveries of more than a claim's cost never get me an answer.
17. If an entitlement's next policy is on another car, I'm told so.

## Other rules
- Every insurer replays the whole history from level 0, as if it had written every policy.
- A policy year of under 365 days earns nothing, though its claims count and it ends a gap. Short
  years don't add up, so enter a change of car in mid-year under `vehicle_changes`.
- A claim counts in the policy year of its date, however late it's settled or recovered. An earlier
  `--on` date uses all that's known now, including claims later in that policy year.
- The recorded fault is trusted, so under `by_fault` a `not_at_fault` claim doesn't count even if it
  wasn't recovered. Settling a claim changes neither its kind nor a fault that was already decided.
- An undecided claim is fully recovered at best, even without `recovery_pending`. With it, it's
  still listed as open, and not as awaiting recovery.
- A part recovery changes nothing. A cost of 0 is refused, and so are recoveries with no cost.
- Every claim that counts uses up protection, even one that wasn't forgiven or was made before
  protection was bought.
- A year in which every claim that counts is forgiven holds the level where it was. With
  `keeps_earning`, it ends where it would have without those claims.
- A level earned under `keeps_earning` can leave a client at `min_level` after a later step back, so
  that a claim is forgiven that otherwise wouldn't be. Its window still has to have room.
- If only some of a year's claims are forgiven, the rest step back as if they were the only ones.
- A pause uses no protection, but it can keep the level below `min_level`, so that a later year's
  claim isn't forgiven.
- Each entitlement has its own protection window, which a lapse doesn't clear. A claim leaves the
  window on the day that `window_months` whole months have passed.
- A gap in cover costs nothing until it reaches the insurer's limit, and then everything. Gaps and
  protection windows are counted in whole months, and not in days.
- Where a month lacks a date, it falls on the first of the next. A year from 29 February renews on
  1 March.
- Without `bonus_from_policy`, a policy takes the most recently used of a car's unused entitlements,
  even if an older one is worth more.
- A car whose only entitlement has moved to another starts again at level 0. A transfer is refused
  while the entitlement is in use.
- Among policies that begin on one day, those with `bonus_from_policy` go first, then those with
  `bonus_from`, then renewals. Ties go in the order of their ids as text, so P10 is before P9.
- A transfer from the policy's own vehicle is treated as any other.
- If a named policy's entitlement has been continued more than once, the refusal gives the policy
  that came straight after the named one.
- A heading names the car that the entitlement is on at the date, even if it changes before renewal.
  A coming change under `vehicle_changes` gets no line, though a next policy on the new car does.
- A history is refused if it repeats a vehicle or an id, names an unlisted vehicle, has a vehicle on
  two policies at once, or has a claim without cover. Names have to match exactly.
- A ladder is refused if a claim raises the level, if more claims land higher than fewer, or if a
  higher level lands lower or has a smaller discount. Rules 4 and 5 depend on that.
- A file is refused if its `min_level` is above the ladder's top.
- An unknown field in either file is refused by its name, with any control characters escaped.
- A message about a file's syntax, or one of its fields, begins with the line and gives it once.
  One about a ladder or a history that doesn't hold together gives names or ids instead.
- A value that isn't JSON, as in `"keeps_earning": yes`, is a syntax error, which names no field.
- Two insurers may have the same name, and each gets its own row.
