import ./samples { changed_to, client, crash, day, policy }

fn golf() -> Policy { policy("Golf", "2020-03-01", "2021-02-28") }

test "renewals, second cars and covered claims are accepted" {
  others = [policy("Golf", "2021-03-01", "2022-02-28"), policy("Mini", "2020-03-01", "2021-02-28")]
  client([golf()] + others, [crash("Golf", "2020-03-01"), crash("Mini", "2021-02-28")]).check()
  client([]).check()
}

test "nothing may be listed twice" {
  twins = History { vehicles: ["Golf", "Golf"], policies: [] }
  expect twins.check() fails :repeated_vehicle("Golf")
  expect client([golf(), golf()]).check() fails :repeated_policy("Golf/2020-03-01")

  dent = crash("Golf", "2020-06-01")
  expect client([golf()], [dent, dent]).check() fails :repeated_claim("Golf/2020-06-01")
}

test "a misspelled vehicle is refused" {
  expect client([policy("Gold", "2020-03-01", "2021-02-28")]).check() fails :unknown_vehicle("Gold")
  expect client([golf()], [crash("golf", "2020-06-01")]).check() fails :unknown_vehicle("golf")
}

test "a vehicle can't be on two policies, even for a day" {
  history = client([policy("Golf", "2021-02-28", "2022-02-27"), golf()])
  expect history.check() fails :insured_twice("Golf", Date { year: 2021, month: 2, day: 28 })
}

test "a claim needs cover for its own vehicle on its own date" {
  item = each(crash("Golf", "2020-02-29"), crash("Golf", "2021-03-01"), crash("Mini", "2020-06-01"))
  expect client([golf()], [item]).check() fails :claim_without_cover(_)
}

test "a policy can't change to a vehicle that's insured already, or unknown" {
  mini = policy("Mini", "2020-01-01", "2020-09-01")
  expect client([changed_to("Mini", "2020-09-01", golf()), mini]).check() fails :insured_twice(
    "Mini",
    _,
  )
  expect client([changed_to("Mino", "2020-09-01", golf())]).check() fails :unknown_vehicle("Mino")
  client([changed_to("Mini", "2020-09-02", golf()), mini]).check()
}
