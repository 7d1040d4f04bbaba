# Notes

## Open questions about the spec
None.

## Rules that must always hold
1. One earned entitlement never supports two vehicles at the same time, however a policy names it.
2. A policy that names an earlier one continues just that policy's entitlement, or the history is
   refused.
3. If an entitlement's next policy is on another car, I'm told so.
4. A car is never shown as without cover on a day when it was insured, and a car without cover is
   shown only the level that new cover would give it.
5. Each of my claims reaches exactly one entitlement, and each day of my cover is in exactly one
   policy year.
6. I never get a level that I haven't driven a year for. A policy year with no claim that counts or
   pauses always earns one if it has 365 days or more, up to the top of the ladder. A shorter year
   never does.
7. A gap in cover costs me my level only when it reaches that insurer's limit.
8. A higher level never gives me a smaller discount.
9. A claim never leaves me better off.
10. A claim fully recovered from another party leaves the level exactly where it would have been
    without that claim, whatever its kind and the insurer's terms.
11. Recoveries of more than a claim's cost never get me an answer.
12. A claim that an insurer ignores never changes my level or protection with that insurer, and one
    that pauses never steps me back in its year or uses my protection.
13. However my open claims are decided or recovered, my level with each insurer is between the worst
    and the best that I was shown. If I'm shown no open claim, there's no worse outcome.
14. Protection forgives only the allowed number of claims within its window. Every claim that counts
    uses it up, whether or not it was forgiven or its year earned a level, and even if it was made
    before protection was bought.
15. `keeps_earning` never gives me a lower level than the same insurer would give me without it.

## Other rules

### Years and gaps
- Every insurer replays the whole history from level 0, as if it had written every policy.
- A short policy year's claims count, and even one day of cover ends a gap. Short years don't add
  up, so enter a change of car in mid-year under `vehicle_changes`.
- Where a month lacks a date, it falls on the first of the next. A year from 29 February renews on
  1 March.

### Claims
- A claim counts in the policy year of its date, however late it's settled or recovered. An earlier
  `--on` date uses all that's known now, including claims later in that policy year.
- A part recovery changes nothing. A cost of 0 is refused, and so are recoveries with no cost.
- An undecided claim with `recovery_pending` is listed as open, and not as awaiting recovery.

### Protection
- Each entitlement has its own protection window, which a lapse doesn't clear. A claim leaves the
  window on the day that `window_months` whole months have passed.
- If only some of a year's claims are forgiven, the rest step back as if they were the only ones.

### Entitlements
- Without `bonus_from_policy`, a policy takes the most recently used of a car's unused entitlements,
  even if an older one is worth more.
- A car whose only entitlement has moved to another starts again at level 0.
- A transfer is refused while the entitlement is in use. It may be from the policy's own vehicle.
- Among policies that begin on one day, those with `bonus_from_policy` go first, then those with
  `bonus_from`, then renewals. Ties go in the order of their ids as text, so P10 is before P9.
- A heading names the car that the entitlement is on at the date, even if it changes before renewal.
  A coming change under `vehicle_changes` gets no line, though a next policy on the new car does.

### Files
- Names have to match exactly. Two insurers may have the same name, and each gets its own row.
- An unknown field in either file is refused by its name, with any control characters escaped.
- A message about a file's syntax, or one of its fields, begins with the line and gives it once. A
  syntax error, such as a bare `yes`, names no field. A message about a ladder or a history that
  doesn't hold together gives names or ids instead.
