# Notes

## Open questions about the spec
SPEC.md is a brief, so these were decided here. Each can change a client's level.

- **Which claims use up protection?** Every claim that counts does, even one that wasn't forgiven or
  was made before protection was bought, as in the wording "no more than 2 claims in 5 years". If
  only forgiven claims did, one more claim could leave a client better off.
- **Does a year with a forgiven claim earn a level?** No. The level is held where it was.
- **Does a claim count if it wasn't the client's fault, but wasn't recovered?** No, the recorded
  fault is trusted. One that insurers hold against the client anyway, such as a theft, has to be
  entered as `at_fault`.
- **What does a gap in cover cost?** Nothing, until it reaches the insurer's limit, and then
  everything. No insurer here takes off one level for each year away.
- **Is 1 March to 28 February a full year, if a leap day comes next?** Only on a policy that began
  on 29 February, since months are counted from the policy's first day. So 2020-02-29 to 2024-02-28
  earns four levels as one policy, but three as four policies, the last of which is a day short.
- **Which entitlement does a policy take, if its car has several unused ones?** The most recently
  used, even if an older one is worth more, and a policy can't name another. So a car with a spare
  at level 7 can renew at level 1. The alternative is to let `bonus_from` name a policy.
- **Can a ladder reward a claim?** No. One is refused if a claim raises the level, if more claims
  land higher than fewer, or if a higher level lands lower or has a smaller discount. Rules 4 and 5
  depend on that.

## Rules that must always hold
1. One earned entitlement never supports two vehicles at the same time.
2. Protection forgives only the allowed number of claims within its window.
3. A claim fully recovered from another party leaves the level exactly where it would have been
   without that claim.
4. However my open claims are decided, my level is between the worst and the best that I was shown.
5. A claim never leaves me better off, and I never get a level that I haven't driven a year for.
6. A gap in cover costs me my level only when it reaches that insurer's limit.
7. Each of my claims reaches exactly one entitlement, and each day of my cover is in exactly one
   policy year.
8. If I'm shown no open claim, there's no worse outcome than the one that I'm shown.
9. A higher level never gives me a smaller discount.
10. An insured car is never shown as without cover, and a car without cover is shown only the level
    that new cover would give it.

## Other rules
- Every insurer replays the whole history from level 0, as if it had written every policy.
- A policy year of under 12 months earns nothing, though its claims count and it ends a gap. Short
  years don't add up, so enter a change of car in mid-year under `vehicle_changes`.
- A claim counts in the policy year of its date, however late it's settled or recovered. An earlier
  `--on` date uses all that's known now, including claims later in that policy year.
- A part recovery changes nothing. A cost of 0 is refused, and so are recoveries with no cost.
- If only some of a year's claims are forgiven, the rest step back as if they were the only ones.
- Each entitlement has its own protection window, which a lapse doesn't clear. A claim leaves the
  window on the day that `window_months` whole months have passed.
- Where a month lacks a date, it falls on the first of the next. A year from 29 February renews on
  1 March.
- A car whose only entitlement has moved to another starts again at level 0. A transfer goes before
  a renewal on the same day, and is refused while the entitlement is in use.
- Two transfers from one car on the same day go in the order of their ids as text, so P10 is before
  P9. A `bonus_from` that names the policy's own vehicle is treated as any other transfer.
- A heading names the car that the entitlement is on at the date, even if it changes before renewal.
- A history is refused if it repeats a vehicle or an id, names an unlisted vehicle, has a vehicle on
  two policies at once, or has a claim without cover. Names have to match exactly.
- An unknown field in either file is refused, and so is a `min_level` above the ladder's top.
- Two insurers may have the same name, and each gets its own row.
