# Notes

## Open questions about the spec
SPEC.md is a brief, so these were decided here. Each can change a client's level.

- **Which claims use up protection?** Every claim that counts does, even one that wasn't forgiven or
  was made before protection was bought, as in the wording "no more than 2 claims in 5 years". If
  only forgiven claims did, one more claim could leave a client better off.
- **Does a year with a forgiven claim earn a level?** No. The level is held where it was.
- **Does a claim count if it wasn't the client's fault, but wasn't recovered?** No, the recorded
  fault is trusted. One that insurers hold against the client anyway, such as a theft, has to be
  entered as `at_fault`.
- **What does a gap in cover cost?** Nothing, until it reaches the insurer's limit, and then
  everything. No insurer here takes off one level for each year away.

## Rules that must always hold
1. One earned entitlement never supports two vehicles at the same time.
2. Protection forgives only the allowed number of claims within its window.
3. A claim fully recovered from another party leaves the level exactly where it would have been
   without that claim.
4. However my open claims are decided, my level is between the worst and the best that I was shown.
5. A claim never leaves me better off, and I never get a level that I haven't driven a year for.
6. A gap in cover costs me my level only when it reaches that insurer's limit.
