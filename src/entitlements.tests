import ./samples { changed_to, client, crash, policy }

// Lists each entitlement's policies.
fn chains(take policies: List<Policy>) -> List<Text> {
  from_history(client(policies)).map(found => found.policies.map(policy => policy.id).join(" "))
}

test "each car keeps its own entitlement, across a gap and in any order" {
  policies: List<Policy> = [
    policy("Golf", "2024-01-01", "2024-12-31"),
    policy("Mini", "2020-06-01", "2021-05-31"),
    policy("Golf", "2020-01-01", "2020-12-31"),
    policy("Golf", "2021-01-01", "2021-12-31"),
  ]
  expect chains(policies) == ["Golf/2020-01-01 Golf/2021-01-01 Golf/2024-01-01", "Mini/2020-06-01"]
  expect chains([]) == []
}

test "a claim belongs to its own car's entitlement" {
  history = client(
    [policy("Golf", "2020-01-01", "2022-12-31"), policy("Mini", "2020-06-01", "2021-05-31")],
    [crash("Golf", "2022-02-02"), crash("Mini", "2020-07-07"), crash("Golf", "2020-07-07")],
  )
  claims = from_history(history).map(found => found.claims.map(item => item.id).join(" "))
  expect claims == ["Golf/2020-07-07 Golf/2022-02-02", "Mini/2020-07-07"]
}

test "the history is checked first" {
  expect from_history(client([], [crash("Golf", "2020-07-07")])) fails :claim_without_cover(_)
}

fn year_of(vehicle: Str, year: Int, take bonus_from: claims.Name? = none) -> Policy {
  Policy { ..policy(vehicle, "{year}-01-01", "{year}-12-31"), id: "{vehicle}{year}", bonus_from }
}

test "a transfer moves the entitlement, and the old car starts again" {
  expect chains([year_of("Golf", 2020), year_of("Golf", 2021), year_of("Mini", 2021, "Golf")])
    == ["Golf2020 Mini2021", "Golf2021"]
}

test "two cars can swap entitlements" {
  before: List<Policy> = [year_of("Golf", 2020), year_of("Mini", 2020)]
  expect chains(before + [year_of("Golf", 2021, "Mini"), year_of("Mini", 2021, "Golf")])
    == ["Golf2020 Mini2021", "Mini2020 Golf2021"]
}

test "an entitlement can't be taken while it's in use, even for a day" {
  golf = policy("Golf", "2020-01-01", "2021-01-01")
  expect chains([golf, year_of("Mini", 2021, "Golf")]) fails :no_free_entitlement(
    "Mini2021",
    "Golf",
  )
}

test "an entitlement can't be taken twice, or from a car that has none" {
  moved: List<Policy> = [year_of("Golf", 2020), year_of("Mini", 2021, "Golf")]
  expect chains(moved + [year_of("Polo", each(2021, 2023), "Golf")]) fails :no_free_entitlement(
    _,
    "Golf",
  )
  expect chains([year_of("Mini", 2021, "Golf")]) fails :no_free_entitlement("Mini2021", "Golf")
  expect chains([year_of("Mini", 2021, "Gold")]) fails :unknown_vehicle("Gold")
}

test "a car renews its latest entitlement, and one that was set aside can still be moved" {
  policies: List<Policy> = [
    year_of("Golf", 2020),
    year_of("Mini", 2020),
    year_of("Golf", 2021, "Mini"),
    year_of("Golf", 2022),
    Policy { ..policy("Polo", "2022-06-01", "2023-05-31"), id: "Polo2022", bonus_from: "Golf" },
  ]
  expect chains(policies) == ["Golf2020 Polo2022", "Mini2020 Golf2021 Golf2022"]
}

test "an entitlement follows a change of vehicle, and leaves the old car with none" {
  changed = changed_to("Mini", "2020-09-01", year_of("Golf", 2020))
  expect chains([changed, year_of("Golf", 2021), year_of("Mini", 2021)])
    == ["Golf2020 Mini2021", "Golf2021"]
}
