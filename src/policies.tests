import ./samples { changed_to, day, policy }

fn renewals(first_day: Str, last_day: Str) -> Text {
  years = policy("Golf", first_day, last_day).years()
  years.map(year => if year.is_full { "{year.renewal}" } else { "{year.renewal} short" }).join(", ")
}

test "a policy is renewed on each anniversary" {
  expect renewals("2020-03-01", "2021-02-28") == "2021-03-01"
  expect renewals("2020-03-01", "2022-08-31") == "2021-03-01, 2022-03-01, 2022-09-01 short"
}

test "a year that lacks a day is short" {
  expect renewals("2020-03-01", "2021-02-27") == "2021-02-28 short"
  expect renewals("2020-03-01", "2020-03-01") == "2020-03-02 short"
  expect renewals("9999-01-01", "9999-12-30") == "9999-12-31 short"
}

test "a policy from a leap day returns to it" {
  expect renewals("2020-02-29", "2024-02-28") == "2021-03-01, 2022-03-01, 2023-03-01, 2024-02-29"
}

test "the 365 days before a leap day are a full year, whenever the policy began" {
  expect renewals("2020-02-29", "2024-02-28").ends_with("2023-03-01, 2024-02-29")
  expect renewals("2023-03-01", "2024-02-28") == "2024-02-29"
  expect renewals("2023-03-01", "2024-02-27") == "2024-02-28 short"
}

test "a policy insures its own vehicle, on its first and last days too" {
  golf = policy("Golf", "2020-03-01", "2021-02-28")
  expect golf.insures("Golf", day(each("2020-03-01", "2021-02-28")))
  expect not golf.insures("Golf", day(each("2020-02-29", "2021-03-01")))
  expect not golf.insures("Mini", day("2020-06-01"))
}

test "a policy with impossible dates is refused" {
  start = `{"id":"P1","vehicle":"Golf","first_day":"2020-03-01","last_day":`
  last_day = each("2020-02-29", "2021-02-29", "9999-12-31")
  expect json.decode<Policy>("{start}\"{last_day}\"}") fails json.Error { .. }
}

test "a change of vehicle moves the cover on its date" {
  changed = changed_to("Mini", "2020-09-01", policy("Golf", "2020-03-01", "2021-02-28"))
  expect changed.insures("Golf", day("2020-08-31"))
    and not changed.insures("Mini", day("2020-08-31"))
  expect changed.insures("Mini", day("2020-09-01"))
    and not changed.insures("Golf", day("2020-09-01"))
}

test "a change outside the policy, or out of order, is refused" {
  start = `{"id":"P1","vehicle":"Golf","first_day":"2020-03-01","last_day":"2021-02-28",`
  dates = each("2020-03-01", "2021-03-01", "2020-06-01 2020-06-01", "2020-07-01 2020-06-01")
  changes = dates.words().map(date => `{"vehicle":"Mini","date":"` + date + `"}`).join(",")
  expect json.decode<Policy>(start + `"vehicle_changes":[` + changes + "]}") fails json.Error {
    path: "",
    ..,
  }
}
