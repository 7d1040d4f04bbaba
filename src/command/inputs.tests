// The files that the command's tests give it. A sound one is built from values or comes from
// examples/, and a faulty one is a sound one that has been `edited`.
import json { Json }
import ../claims { Claim }
import ../history { History }
import ../kinds { ClaimTerms }
import ../ladder { Rung }
import ../policies { Policy }

pub const example_insurers: [u8] = embed "../../examples/insurers.json"
pub const example_client: [u8] = embed "../../examples/client.json"

// An insurer as a file has it. A field that's none is left out.
pub data InsurerEntry is Json {
  name: Text,
  lapse_months: Int,
  protection: ProtectionEntry? = none,
  claim_terms: ClaimTerms? = none,
  ladder: List<Rung>,
}

// The defaults are Kestrel's.
pub data ProtectionEntry {
  min_level: Int = 3,
  claims: Int = 1,
  window_months: Int = 36,
  keeps_earning: Bool? = none,
}

pub const kestrel = InsurerEntry {
  name: "Kestrel Direct",
  lapse_months: 36,
  protection: ProtectionEntry {},
  ladder: [
    Rung { discount: 0, step_back: [0] },
    Rung { discount: 25, step_back: [0] },
    Rung { discount: 35, step_back: [0] },
    Rung { discount: 45, step_back: [1, 0] },
    Rung { discount: 55, step_back: [2, 0] },
    Rung { discount: 62.5, step_back: [3, 1, 0] },
    Rung { discount: 67.5, step_back: [3, 1, 0] },
    Rung { discount: 70, step_back: [4, 2, 0] },
  ],
}

pub fn insurers_file(entries: List<InsurerEntry>) -> Text { json.encode(entries) }

// A file with just the first few insurers of the example.
pub fn first_insurers(count: Int) -> Text {
  var entries = json.decode<List<json.RawJson>>(example_insurers)
  entries.truncate(count)
  json.encode(entries)
}

pub fn client_file(take policies: List<Policy>, take claims: List<Claim> = []) -> Text {
  json.encode(History { vehicles: ["Golf", "Ka", "Mini", "Polo"], policies, claims })
}

// Fails the test if there's nothing to replace.
pub fn edited(file: [u8], before: Str, after: Str) -> List<u8> {
  expect file.contains(before)
  file.replace(before, after)
}
