import ./samples { acme, changed_to, client, crash, day, policy }

fn two_cars() -> History {
  client(
    [
      changed_to("Polo", "2023-03-01", policy("Golf", "2018-01-01", "2024-12-31")),
      policy("Mini", "2021-06-01", "2023-05-31"),
    ],
    [crash("Polo", "2024-02-02", :undecided)],
  )
}

fn Comparison.levels(self) -> List<(Int, Int)> {
  @standings.map(standing => (standing.best.level, standing.worst.level))
}

test "each car has its own standing with each insurer" {
  strict = Insurer { ..acme(), name: "Strict", lapse_months: 6 }
  [polo, mini] = compare([acme(), strict], two_cars(), day("2024-06-01")) else panic("two cars")
  expect (polo.vehicle, polo.since, polo.renewal) == ("Polo", day("2018-01-01"), day("2025-01-01"))
  expect polo.levels() == [(5, 3), (5, 3)]
  expect polo.open_claims.map(item => item.id) == ["Polo/2024-02-02"]
  expect (mini.vehicle, mini.renewal) == ("Mini", day("2023-06-01"))
  expect mini.levels() == [(2, 2), (0, 0)]
  expect mini.open_claims.is_empty()
}

test "an earlier date leaves out later policies, vehicles and years" {
  [golf] = compare([acme()], two_cars(), day("2021-05-31")) else panic("one car")
  expect (golf.vehicle, golf.renewal) == ("Golf", day("2022-01-01"))
  expect golf.levels() == [(4, 4)]
  expect golf.open_claims.is_empty()
  expect compare([acme()], two_cars(), day("2017-12-31")).is_empty()
}

test "a claim is listed as open just when it's before the renewal, even if it's after the date" {
  (date, listed, worst) = each(("2022-12-31", 1, 2), ("2023-01-01", 0, 5))
  history = client([policy("Golf", "2018-01-01", "2024-12-31")], [crash("Golf", date, :undecided)])
  [golf] = compare([acme()], history, day("2022-06-01")) else panic("one car")
  expect golf.open_claims.size == listed
  expect golf.levels() == [(5, worst)]
}

test "an entitlement gives the last policy to have used it by the date" {
  (date, id) = each(("2022-12-31", "Golf/2020-01-01"), ("2023-01-01", "Golf/2023-01-01"))
  history =
    client([policy("Golf", "2020-01-01", "2020-12-31"), policy("Golf", "2023-01-01", "2023-12-31")])
  expect compare([], history, day(date)).map(found => found.policy_id) == [id]
}
