const two_rungs = `
  [{"name": "Acme", "lapse_months": 24,
    "protection": {"min_level": 1, "claims": 2, "window_months": 60},
    "ladder": [{"discount": 0, "step_back": [0]}, {"discount": 32.5, "step_back": [1, 0]}]}]
  `

test "an insurer's terms are read" {
  [acme] = parse(two_rungs) else panic("there's one insurer")
  expect acme.name == "Acme" and acme.lapse_months == 24
  expect acme.protection == Protection { min_level: 1, claims: 2, window_months: 60 }
  expect acme.ladder.discount(1) == 32.5
  expect acme.claim_terms == ClaimTerms {}
}

test "its protection keeps earning only if it says so" {
  (given, expected) =
    each(("", false), (`, "keeps_earning": false`, false), (`, "keeps_earning": true`, true))
  expect parse(two_rungs.replace("60", "60{given}"))[0].protection?.keeps_earning == expected
}

test "its terms for kinds of claim are read" {
  given = `"claim_terms": {"glass": "ignored", "theft": "pauses"}, "ladder"`
  expect parse(two_rungs.replace(`"ladder"`, given))[0].claim_terms
    == ClaimTerms { glass: :ignored, theft: :pauses }
}

test "terms that make no sense are refused, with the insurer's name" {
  expect parse(two_rungs.replace("[1, 0]", "[2]")) fails Problem.bad_ladder(
    "Acme",
    :claim_raises_level(1),
  )
  expect parse(
    two_rungs.replace(`"min_level": 1`, `"min_level": 2`)
  ) fails Problem.protection_out_of_reach("Acme")
}

test "a number out of range, an empty row or a misspelled field is refused" {
  (right, wrong) =
    each(("32.5", "101"), ("24", "0"), ("[0]", "[-1]"), ("[0]", "[]"), ("protection", "protect"))
  expect parse(two_rungs.replace(right, wrong)) fails json.Error { .. }
}
