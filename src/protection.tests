import ./samples { day }

fn forgivable_of(claims: Allowance, dates: Str) -> Text {
  terms = Protection { min_level: 4, claims, window_months: 36 }
  terms.forgivable(dates.words().map(word => day(word))).map(date => "{date}").join(" ")
}

test "only the allowed number are forgivable, even on one day" {
  expect forgivable_of(2, "2020-01-01 2020-06-01 2021-01-01") == "2020-01-01 2020-06-01"
  expect forgivable_of(1, "2020-01-01 2020-01-01") == "2020-01-01"
  expect forgivable_of(1, "") == ""
}

test "a claim leaves the window on its anniversary" {
  expect forgivable_of(1, "2020-05-10 2023-05-09") == "2020-05-10"
  expect forgivable_of(1, "2020-05-10 2023-05-10") == "2020-05-10 2023-05-10"
}

test "a claim that wasn't forgiven still uses the allowance" {
  expect forgivable_of(1, "2020-01-01 2022-01-01 2024-01-01") == "2020-01-01"
}
