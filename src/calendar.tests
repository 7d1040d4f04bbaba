import ./samples { day }

test "a month is whole on the same date of the next" {
  expect whole_months(day("2024-03-15"), day("2024-04-14")) == 0
  expect whole_months(day("2024-03-15"), day("2024-04-15")) == 1
  expect whole_months(day("2024-03-15"), day("2026-03-14")) == 23
  expect whole_months(day("2024-03-15"), day("2026-03-15")) == 24
}

test "a date that a month lacks falls on the first of the next" {
  expect whole_months(day("2025-01-31"), day("2025-02-28")) == 0
  expect whole_months(day("2025-01-31"), day("2025-03-01")) == 1
  expect anniversary(day("2024-02-29"), 1) == day("2025-03-01")
  expect anniversary(day("2024-02-29"), 4) == day("2028-02-29")
}
