import ./claims { Claim }
import ./insurers { Insurer }
import ./kinds { ClaimTerms, Kind }
import ./policies { Policy }
import ./samples { acme, client, crash, day, policy }

fn blameless(id: Str, date: Str, kind: Kind) -> Claim {
  Claim { ..crash("Golf", date, :not_at_fault), id, kind }
}

// The workings for 2026, without their blank lines or the year's dates.
fn workings_for(take claims: List<Claim>) -> List<Text> {
  claim_terms = ClaimTerms { glass: :ignored, theft: :pauses, fire: :counts }
  history = client([policy("Golf", "2026-01-01", "2026-12-31")], claims)
  [golf] = standings.compare([Insurer { ..acme(), claim_terms }], history, day("2026-01-01"))
    else panic("one car")
  text = workings(golf.standings[0]).join("").replace("2026-01-01 to 2027-01-01", "")
  text.lines().map(each => "{each.trim()}")
}

test "the brackets go by date and then by id as text, and leave out by_fault and the recovered" {
  claims: List<Claim> = [
    blameless("C1", "2026-12-31", :fire),
    blameless("C9", "2026-01-01", :theft),
    blameless("C10", "2026-01-01", :glass),
    blameless("C2", "2026-05-05", :weather),
    Claim { ..blameless("C3", "2026-05-05", :fire), cost: 900, recoveries: [900] },
  ]
  expect workings_for(claims)
    == ["Acme", "0 -> 0  1 claim (C10 glass: ignored, C9 theft: pauses, C1 fire: counts)"]
}

test "the workings are split just when their lines differ, even if only in the brackets" {
  pending = Claim { ..blameless("C1", "2026-05-05", :glass), recovery_pending: true }
  expect workings_for([pending]) == [
    "Acme, at best",
    "0 -> 1  claim-free",
    "Acme, at worst",
    "0 -> 1  claim-free (C1 glass: ignored)",
  ]
  expect workings_for([Claim { ..pending, kind: :accident }]) == ["Acme", "0 -> 1  claim-free"]
}

test "an id in the brackets can't control the terminal, or add a line" {
  lines = workings_for([blameless("{Char(u8(27))}[2J\nC1", "2026-05-05", :glass)])
  expect lines.size == 2 and not lines[1].bytes.has(27)
}

test "nor can a name in the lines about an entitlement's last and next policies" {
  name = "{Char(u8(27))}[2J\n"
  golf = policy("Golf", "2020-01-01", "2020-12-31")
  date = day("2026-01-01")
  car = Comparison {
    ..standings.compare([], client([golf]), date)[0],
    policy_id: name,
    next_policy: Policy { ..golf, id: name, vehicle: name },
    uncovered_from: date,
  }

  text = heading(car, date)
  expect text.lines().size == 3 and not text.bytes.has(27)
}
