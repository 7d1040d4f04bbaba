// Short ways to write the values that many tests need.
import time { Date }
import ./claims { Claim, Fault }
import ./history { History }
import ./insurers { Insurer }
import ./kinds { Kind }
import ./ladder { Ladder, Rung }
import ./names { Name }
import ./policies { Policy, VehicleChange }
import ./protection { Protection }

pub fn day(text: Str) -> Date { Date.parse(text) else panic("a test has a bad date") }

pub fn policy(vehicle: Str, first_day: Str, last_day: Str) -> Policy {
  Policy {
    id: "{vehicle}/{first_day}",
    vehicle,
    first_day: day(first_day),
    last_day: day(last_day),
  }
}

pub fn cover(id: Str, vehicle: Str, first_day: Str, last_day: Str) -> Policy {
  Policy { ..policy(vehicle, first_day, last_day), id }
}

pub fn in_2026(id: Str, vehicle: Str, take bonus_from_policy: Name? = none) -> Policy {
  Policy { ..cover(id, vehicle, "2026-03-01", "2027-02-28"), bonus_from_policy }
}

pub fn changed_to(vehicle: Str, date: Str, take before: Policy) -> Policy {
  change = VehicleChange { date: day(date), vehicle }
  Policy { ..before, vehicle_changes: before.vehicle_changes + [change] }
}

pub fn crash(vehicle: Str, date: Str, fault: Fault = :at_fault) -> Claim {
  Claim { id: "{vehicle}/{date}", vehicle, date: day(date), fault }
}

pub fn incident(id: Str, vehicle: Str, date: Str, fault: Fault, kind: Kind = :accident) -> Claim {
  Claim { ..crash(vehicle, date, fault), id, kind }
}

pub fn client(take policies: List<Policy>, take claims: List<Claim> = []) -> History {
  History { vehicles: ["Golf", "Mini", "Polo"], policies, claims }
}

pub fn golf_and_mini() -> List<Policy> {
  [cover("G1", "Golf", "2018-03-01", "2025-02-28"), cover("M1", "Mini", "2024-03-01", "2025-02-28")]
}

// The Golf's seven years move to the Mini, whose own year becomes a spare.
pub fn golf_sold() -> List<Policy> {
  moved = Policy { ..cover("M2", "Mini", "2025-03-01", "2026-02-28"), bonus_from: "Golf" }
  golf_and_mini() + [moved]
}

// Has levels 0 to 5, and takes off two for each claim. From level 4, it forgives 1 claim in 3
// years.
pub fn acme() -> Insurer {
  ladder = Ladder.new([
    Rung { discount: 0, step_back: [0] },
    Rung { discount: 30, step_back: [0] },
    Rung { discount: 40, step_back: [0] },
    Rung { discount: 50, step_back: [1, 0] },
    Rung { discount: 60, step_back: [2, 0] },
    Rung { discount: 65, step_back: [3, 1, 0] },
  ])
  protection = Protection { min_level: 4, claims: 1, window_months: 36 }
  Insurer { name: "Acme", ladder, lapse_months: 24, protection }
}
