// Short ways to write the values that many tests need.
import time { Date }
import ./policies { Policy }

pub fn day(text: Str) -> Date { Date.parse(text) else panic("a test has a bad date") }

pub fn policy(vehicle: Str, first_day: Str, last_day: Str) -> Policy {
  Policy {
    id: "{vehicle}/{first_day}",
    vehicle,
    first_day: day(first_day),
    last_day: day(last_day),
  }
}
