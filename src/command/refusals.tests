// What the command says about a mistake in a file.
import server/scenarios { CommandResult }
import ../ladder { Rung }
import ../main { run }
import ../policies { Policy }
import ../samples { cover, day, golf_sold, in_2026, incident }
import ./inputs {
  InsurerEntry, client_file, edited, example_client, example_insurers, insurers_file, kestrel,
}

fn refusal(file: Str, message: Str) -> CommandResult {
  CommandResult { exit_code: 1, stderr: "ncd: {file}: {message}\n" }
}

test "a mistake in an insurer's terms exits with 1, and says where it is" with scenarios {
  (right, wrong, message) = each(
    ("[4, 2, 0]", "[4, 5]", "Kestrel Direct: level 7 steps back less far for more claims"),
    ("62.5", "625", `line 29: "[1].ladder[5].discount": must be 0 to 100`),
  )
  expect run(edited(example_insurers, right, wrong), example_client) == refusal("insurers", message)
}

test "a discount that shrinks is refused, with its insurer's name" with scenarios {
  tern = InsurerEntry {
    name: "Tern",
    lapse_months: 24,
    ladder: [
      Rung { discount: 0, step_back: [0] },
      Rung { discount: 20, step_back: [0] },
      Rung { discount: 3, step_back: [1, 0] },
      Rung { discount: 40, step_back: [2, 1] },
    ],
  }

  expect run(insurers_file([kestrel, tern]), client_file([in_2026("G1", "Golf")]))
    == refusal("insurers", "Tern: level 2 has a smaller discount than the level below it")
}

test "a mistake in a history exits with 1, and says where it is" with scenarios {
  (right, wrong, message) = each(
    ("2023-05-31", "2020-05-31", `line 7: "policies[2]": ends before it begins`),
    (
      "2022-02-28",
      "2022-03-01",
      "policy P2 takes its bonus from Fiesta, which has none that's out of use by then",
    ),
  )
  expect run(example_insurers, edited(example_client, right, wrong)) == refusal("client", message)
}

test "policies that overlap by a day are refused, with the date" with scenarios {
  client = client_file([cover("G1", "Golf", "2025-03-01", "2026-03-01"), in_2026("G2", "Golf")])
  expect run(insurers_file([kestrel]), client)
    == refusal("client", "Golf is on two policies on 2026-03-01")
}

test "a claim on the day after cover ended is refused, with its id" with scenarios {
  late = incident("C7", "Golf", "2026-03-01", :at_fault)
  client = client_file([cover("G1", "Golf", "2025-03-01", "2026-02-28")], [late])
  expect run(insurers_file([kestrel]), client)
    == refusal("client", "no policy covers the vehicle of claim C7 on its date")
}

test "a named bonus that can't be taken exits with 1, and says why" with scenarios {
  polo = in_2026("P1", "Polo", "M2")
  takes = "takes its bonus from policy"
  (refused, reason) = each(
    (in_2026("P1", "Polo", "M9"), "{takes} M9, which doesn't exist"),
    (
      Policy { ..polo, first_day: day("2026-02-28"), last_day: day("2027-02-27") },
      "{takes} M2, which hasn't ended before P1 begins",
    ),
    (in_2026("P1", "Polo", "G1"), "{takes} G1, whose entitlement policy M2 has already continued"),
    (in_2026("P1", "Polo", "M1"), "{takes} M1, whose entitlement policy K1 has already continued"),
    (Policy { ..polo, bonus_from: "Mini" }, "can't have both bonus_from and bonus_from_policy"),
  )
  client = client_file(golf_sold() + [in_2026("K1", "Ka", "M1"), refused])
  expect run(insurers_file([kestrel]), client) == refusal("client", "policy P1 {reason}")
}

test "recoveries above the cost exit with 1, even by a penny or after the date" with scenarios {
  fields = each(
    `"fault": "at_fault", "cost": 2000, "recoveries": [50000]`,
    `"fault": "not_at_fault", "cost": 2000, "recoveries": [1500, 500, 0.01]`,
  )
  date = each("2026-01-07", "2010-01-01")
  client = edited(example_client, `"fault": "at_fault", "cost": 3200`, fields)
  expect run(example_insurers, client, "--on {date}")
    == refusal("client", `line 13: "claims[1]": has recoveries of more than its cost`)
}

test "a claim of an unknown kind exits with 1, and gives the line and the field" with scenarios {
  kinds = "accident, glass, theft, fire, vandalism, weather or uninsured_driver"
  client = edited(example_client, `"C3",`, `"C3", "kind": "windscreen",`)
  expect run(example_insurers, client)
    == refusal("client", "line 14: \"claims[2].kind\": must be {kinds}")
}

test "any other value for keeps_earning exits with 1, and gives the line and the field"
    with scenarios {
  value = each(`"yes"`, `"true"`, "1", "0", "null", "[]", `{}`)
  reason = if value == "null" { "is null" } else { "must be true or false" }
  terms = edited(example_insurers, `"min_level": 4`, "\"min_level\": 4, \"keeps_earning\": {value}")
  expect run(terms, example_client)
    == refusal("insurers", "line 5: \"[0].protection.keeps_earning\": {reason}")
}

test "a misspelled field or a syntax error gives its line once" with scenarios {
  misspelled = `line 6: "policies[1]": protectd isn't allowed here. Did you mean protected?`
  (right, wrong, message) = each(
    ("protected", "protectd", misspelled),
    (`protected":`, "protectd\":\n", misspelled),
    ("true", "tru", "line 6: must be JSON, but has a syntax error at column 43"),
  )
  expect run(example_insurers, edited(example_client, right, wrong)) == refusal("client", message)
}

test "so does a syntax error among the insurers" with scenarios {
  expect run(edited(example_insurers, "62.5", "62.5."), example_client)
    == refusal("insurers", "line 29: must be JSON, but has a syntax error at column 20")
}

test "an unknown field is named, even if it's like no known one" with scenarios {
  terms = edited(example_insurers, `"ladder"`, `"keeps_earning": true, "ladder"`)
  expect run(terms, example_client)
    == refusal("insurers", `line 8: "[0]": keeps_earning isn't allowed here`)

  client = edited(example_client, `"cost": 3200`, `"cost": 3200, "excess": 250`)
  expect run(example_insurers, client)
    == refusal("client", `line 13: "claims[1]": excess isn't allowed here`)
}

test "an odd name is given whole and in quotes, and can't control the terminal" with scenarios {
  long = "long ".repeat(40)
  (written, shown) = each(
    ("", `"" isn't allowed here`),
    ("line 3: at line 3, ", `"line 3: at line 3, " isn't allowed here`),
    (`co\u00fbt total`, `"coût total" isn't allowed here`),
    (`\"a\\\"b\\`, `"\"a\\\"b\\" isn't allowed here`),
    (`\u001b[2J\n\u007f\u009b\u202e`, `"\u001b[2J\n\x7f\xc2\x9b\xe2\x80\xae" isn't allowed here`),
    (`recoveries\t`, `"recoveries\t" isn't allowed here. Did you mean recoveries?`),
    (`recoverie\u001b`, `"recoverie\u001b" isn't allowed here. Did you mean recoveries?`),
    (`x\"ecoveries`, `"x\"ecoveries" isn't allowed here. Did you mean recoveries?`),
    (long, "\"{long}\" isn't allowed here"),
  )
  client = edited(example_client, `"fault": "at_fault", "cost": 3200`, "\"{written}\": 0")
  expect run(example_insurers, client) == refusal("client", "line 13: \"claims[1]\": {shown}")
}

test "an unknown or repeated kind in claim_terms, or an unknown term, exits with 1" with scenarios {
  (terms, message) = each(
    (`"thfet": "counts"`, `"[0].claim_terms.thfet": thfet isn't allowed here. Did you mean theft?`),
    (`"windscreen": "counts"`, `"[0].claim_terms.windscreen": windscreen isn't allowed here`),
    (`"line 1": "counts"`, `"[0].claim_terms": "line 1" isn't allowed here`),
    (`"theft": "holds"`, `"[0].claim_terms.theft": must be by_fault, counts, pauses or ignored`),
    (`"fire": "counts", "fire": "pauses"`, `"[0].claim_terms.fire": appears twice`),
    (`"fire": "by_fault", "fire": "by_fault"`, `"[0].claim_terms.fire": appears twice`),
  )

  // The file is on one line, apart from these terms.
  file = edited(insurers_file([kestrel]), `"ladder"`, "\"claim_terms\": \{\n{terms}},\n\"ladder\"")
  expect run(file, example_client) == refusal("insurers", "line 2: {message}")
}

test "an unknown kind can't control the terminal" with scenarios {
  terms = edited(insurers_file([kestrel]), `"ladder"`, `"claim_terms": {"\u001b[2J": 0}, "ladder"`)
  ended = run(terms, example_client)
  expect ended.exit_code == 1 and not ended.stderr.bytes.has(27)
}
