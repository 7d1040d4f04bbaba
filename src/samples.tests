// Short ways to write the values that many tests need.
import time { Date }
import ./claims { Claim, Fault }
import ./history { History }
import ./policies { Policy }

pub fn day(text: Str) -> Date { Date.parse(text) else panic("a test has a bad date") }

pub fn policy(vehicle: Str, first_day: Str, last_day: Str) -> Policy {
  Policy {
    id: "{vehicle}/{first_day}",
    vehicle,
    first_day: day(first_day),
    last_day: day(last_day),
  }
}

pub fn crash(vehicle: Str, date: Str, fault: Fault = :at_fault) -> Claim {
  Claim { id: "{vehicle}/{date}", vehicle, date: day(date), fault }
}

pub fn client(take policies: List<Policy>, take claims: List<Claim> = []) -> History {
  History { vehicles: ["Golf", "Mini", "Polo"], policies, claims }
}
