// Pairs off the entitlements of two histories that have the same policies.
part of guarantees

// Whether two entitlements have the same policies, each with its own history's claims.
spec fn is_pair(a: Entitlement, a_claims: [Claim], b: Entitlement, b_claims: [Claim]) -> Bool {
  a.policies == b.policies and has_its_claims(a, a_claims) and has_its_claims(b, b_claims)
}

spec fn are_pairs(
  a: [Entitlement],
  a_claims: [Claim],
  b: [Entitlement],
  b_claims: [Claim],
) -> Bool {
  a.size == b.size and every at in 0..a.size { is_pair(a[at], a_claims, b[at], b_claims) }
}

proof fn begun_are_pairs(
  a: [Entitlement],
  a_claims: [Claim],
  b: [Entitlement],
  b_claims: [Claim],
  date: Date,
) {
  require are_pairs(a, a_claims, b, b_claims)

  claim are_pairs(begun_by(a, date), a_claims, begun_by(b, date), b_claims)

  if a.size > 0 {
    begun_are_pairs(a[..a.size - 1], a_claims, b[..b.size - 1], b_claims, date)
  }
}
