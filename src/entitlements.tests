import ./samples { client, crash, policy }

// Lists each entitlement's policies.
fn chains(take policies: List<Policy>) -> List<Text> {
  from_history(client(policies)).map(found => found.policies.map(policy => policy.id).join(" "))
}

test "each car keeps its own entitlement, across a gap and in any order" {
  policies: List<Policy> = [
    policy("Golf", "2024-01-01", "2024-12-31"),
    policy("Mini", "2020-06-01", "2021-05-31"),
    policy("Golf", "2020-01-01", "2020-12-31"),
    policy("Golf", "2021-01-01", "2021-12-31"),
  ]
  expect chains(policies) == ["Golf/2020-01-01 Golf/2021-01-01 Golf/2024-01-01", "Mini/2020-06-01"]
  expect chains([]) == []
}

test "a claim belongs to its own car's entitlement" {
  history = client(
    [policy("Golf", "2020-01-01", "2022-12-31"), policy("Mini", "2020-06-01", "2021-05-31")],
    [crash("Golf", "2022-02-02"), crash("Mini", "2020-07-07"), crash("Golf", "2020-07-07")],
  )
  claims = from_history(history).map(found => found.claims.map(item => item.id).join(" "))
  expect claims == ["Golf/2020-07-07 Golf/2022-02-02", "Mini/2020-07-07"]
}

test "the history is checked first" {
  expect from_history(client([], [crash("Golf", "2020-07-07")])) fails :claim_without_cover(_)
}
