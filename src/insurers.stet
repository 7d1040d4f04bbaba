// Each insurer's terms.
import json { Json }
import ./calendar { Months }
import ./kinds { ClaimTerms }
import ./ladder { Ladder, Rungs }
import ./names { Name }
import ./protection { Protection }

pub data Insurer {
  name: Name,
  ladder: Ladder,
  lapse_months: Months,            // a gap in cover this long loses the entitlement's level
  protection: Protection? = none,  // none if the insurer doesn't offer it
  claim_terms: ClaimTerms = ClaimTerms {},
}

// An insurer as it's written in a file, before its ladder has been checked.
data Entry is Json {
  name: Name,
  ladder: Rungs,
  lapse_months: Months,
  protection: Protection? = none,
  claim_terms: ClaimTerms = ClaimTerms {},
}

pub type Problem = bad_ladder(name: Text, ladder.Problem) | protection_out_of_reach(name: Text)

Problem is Shown {
  fn text(self) -> Text {
    match self {
      :bad_ladder(name, problem) => "{name}: {problem}"
      :protection_out_of_reach(name) => "{name}: protection's min_level is above the top level"
    }
  }
}

// Reads a JSON list of insurers. A misspelled field is refused, since it could drop a term.
pub fn parse(source: [u8]) -> List<Insurer> {
  json.decode_strict<List<Entry>>(source).map(entry => entry.to_insurer())
}

fn Entry.to_insurer(self) -> Insurer {
  checked = Ladder.new(@ladder) catch problem { fail Problem.bad_ladder(@name, problem) }
  if @protection is some(terms) and terms.min_level > checked.top() {
    fail Problem.protection_out_of_reach(@name)
  }

  Insurer {
    name: @name,
    ladder: checked,
    lapse_months: @lapse_months,
    protection: @protection,
    claim_terms: @claim_terms,
  }
}
