import ./names { Name }
import ./samples { changed_to, client, crash, policy }

// Lists each entitlement's policies.
fn chains(take policies: List<Policy>) -> List<Text> {
  from_history(client(policies)).map(found => found.policies.map(policy => policy.id).join(" "))
}

test "each car keeps its own entitlement, across a gap and in any order" {
  policies: List<Policy> = [
    policy("Golf", "2024-01-01", "2024-12-31"),
    policy("Mini", "2020-06-01", "2021-05-31"),
    policy("Golf", "2020-01-01", "2020-12-31"),
    policy("Golf", "2021-01-01", "2021-12-31"),
  ]
  expect chains(policies) == ["Golf/2020-01-01 Golf/2021-01-01 Golf/2024-01-01", "Mini/2020-06-01"]
  expect chains([]) == []
}

test "a claim belongs to its own car's entitlement" {
  history = client(
    [policy("Golf", "2020-01-01", "2022-12-31"), policy("Mini", "2020-06-01", "2021-05-31")],
    [crash("Golf", "2022-02-02"), crash("Mini", "2020-07-07"), crash("Golf", "2020-07-07")],
  )
  claims = from_history(history).map(found => found.claims.map(item => item.id).join(" "))
  expect claims == ["Golf/2020-07-07 Golf/2022-02-02", "Mini/2020-07-07"]
}

test "the history is checked first" {
  expect from_history(client([], [crash("Golf", "2020-07-07")])) fails :claim_without_cover(_)
}

fn year_of(vehicle: Str, year: Int, take bonus_from: Name? = none) -> Policy {
  Policy { ..policy(vehicle, "{year}-01-01", "{year}-12-31"), id: "{vehicle}{year}", bonus_from }
}

test "a transfer moves the entitlement, and the old car starts again" {
  expect chains([year_of("Golf", 2020), year_of("Golf", 2021), year_of("Mini", 2021, "Golf")])
    == ["Golf2020 Mini2021", "Golf2021"]
}

test "two cars can swap entitlements" {
  before: List<Policy> = [year_of("Golf", 2020), year_of("Mini", 2020)]
  expect chains(before + [year_of("Golf", 2021, "Mini"), year_of("Mini", 2021, "Golf")])
    == ["Golf2020 Mini2021", "Mini2020 Golf2021"]
}

test "an entitlement can't be taken while it's in use, even for a day" {
  golf = policy("Golf", "2020-01-01", "2021-01-01")
  expect chains([golf, year_of("Mini", 2021, "Golf")]) fails :no_free_entitlement(
    "Mini2021",
    "Golf",
  )
}

test "an entitlement can't be taken twice, or from a car that has none" {
  moved: List<Policy> = [year_of("Golf", 2020), year_of("Mini", 2021, "Golf")]
  expect chains(moved + [year_of("Polo", each(2021, 2023), "Golf")]) fails :no_free_entitlement(
    _,
    "Golf",
  )
  expect chains([year_of("Mini", 2021, "Golf")]) fails :no_free_entitlement("Mini2021", "Golf")
  expect chains([year_of("Mini", 2021, "Gold")]) fails :unknown_vehicle("Gold")
}

test "a car renews its latest entitlement, and one that was set aside can still be moved" {
  policies: List<Policy> = [
    year_of("Golf", 2020),
    year_of("Mini", 2020),
    year_of("Golf", 2021, "Mini"),
    year_of("Golf", 2022),
    Policy { ..policy("Polo", "2022-06-01", "2023-05-31"), id: "Polo2022", bonus_from: "Golf" },
  ]
  expect chains(policies) == ["Golf2020 Polo2022", "Mini2020 Golf2021 Golf2022"]
}

test "an entitlement follows a change of vehicle, and leaves the old car with none" {
  changed = changed_to("Mini", "2020-09-01", year_of("Golf", 2020))
  expect chains([changed, year_of("Golf", 2021), year_of("Mini", 2021)])
    == ["Golf2020 Mini2021", "Golf2021"]
}

fn naming(take named: Name, vehicle: Str, year: Int) -> Policy {
  Policy { ..year_of(vehicle, year), bonus_from_policy: named }
}

// The Mini takes the Golf's entitlement, which leaves its own as a spare.
fn with_spare() -> List<Policy> {
  [year_of("Golf", 2020), year_of("Mini", 2020), year_of("Mini", 2021, "Golf")]
}

test "a policy can name a spare, whether or not it begins on the day of a renewal" {
  year = each(2021, 2022, 2023)
  expect chains(with_spare() + [year_of("Mini", 2022), naming("Mini2020", "Polo", year)])
    == ["Golf2020 Mini2021 Mini2022", "Mini2020 Polo{year}"]
}

test "a policy can name an earlier one on its own car" {
  expect chains(with_spare() + [naming("Mini2020", "Mini", 2022)])
    == ["Golf2020 Mini2021", "Mini2020 Mini2022"]
}

test "on one day, a named bonus goes first, then a transfer from a car, then a renewal" {
  same_day: List<Policy> = [
    Policy { ..year_of("Mini", 2022), id: "A" },
    Policy { ..year_of("Golf", 2022, "Mini"), id: "B" },
    Policy { ..naming("Mini2021", "Polo", 2022), id: "C" },
  ]
  expect chains(with_spare() + same_day) == ["Golf2020 Mini2021 C", "Mini2020 B", "A"]
}

test "a named policy has to exist" {
  expect chains(
    with_spare() + [naming(each("Mini", "mini2020"), "Polo", 2022)]
  ) fails :named_policy_unknown("Polo2022", _)
}

test "a policy can't name one that overlaps it by a day, a later one or itself" {
  golf = Policy { ..policy("Golf", "2020-01-01", "2021-01-01"), id: "Golf2020" }
  polo = naming(each("Golf2020", "Mini2023", "Polo2021"), "Polo", 2021)
  expect chains([golf, year_of("Mini", 2023), polo]) fails :named_policy_not_ended("Polo2021", _)
}

test "a policy can't name one that has been continued, and is told which came next" {
  later: List<Policy> = [year_of("Mini", 2022), naming("Golf2020", "Polo", each(2022, 2025))]
  expect chains(with_spare() + later) fails :named_policy_continued(_, "Golf2020", "Mini2021")
}

test "of two policies that name the same one on one day, the later id is refused" {
  rivals: List<Policy> = [naming("Mini2020", "Polo", 2022), naming("Mini2020", "Golf", 2022)]
  expect chains(with_spare() + rivals) fails :named_policy_continued("Polo2022", _, "Golf2022")
}

test "a policy can't name both a car and a policy, even if they agree" {
  both = Policy { ..naming("Golf2020", "Mini", 2021), bonus_from: "Golf" }
  expect chains([year_of("Golf", 2020), both]) fails :two_bonus_sources("Mini2021")
}
