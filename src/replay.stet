// Walks one entitlement through one insurer's ladder, a policy year at a time.
import time { Date }
import ./calendar
import ./claims { Claim, Outlook }
import ./entitlements { Entitlement }
import ./insurers { Insurer }
import ./ladder { Level, Percent }
import ./policies { PolicyYear }

// What one policy year did to the level.
pub data Step {
  year: PolicyYear,
  had_lapsed: Bool,  // whether the gap before this year was too long
  opening: Level,
  claims: Int,  // how many of the year's claims count
  closing: Level,
}

pub data Outcome {
  steps: List<Step>,
  renewal: Date,
  has_lapsed: Bool,  // whether the gap between the last step and the renewal is too long
  level: Level,
  discount: Percent,
}

// Gives the level at the end of the policy year that's running on `date`. If none is, it gives the
// level that new cover would begin with on that date.
pub fn outcome(
  insurer: Insurer,
  entitlement: Entitlement,
  date: Date,
  outlook: Outlook,
) -> Outcome {
  years = entitlement.years_begun_by(date)
  steps = walk(insurer, years, counted_dates(entitlement.claims, outlook))
  renewal = if years.last() is some(year) and year.renewal > date { year.renewal } else { date }
  (level, has_lapsed) = carried_over(insurer, steps, renewal)
  Outcome { steps, renewal, has_lapsed, level, discount: insurer.ladder.discount(level) }
}

// This is all that the walk learns of the claims, so one that doesn't count leaves no trace.
fn counted_dates(claims: [Claim], outlook: Outlook) -> List<Date> {
  claims.filter(item => item.counts(outlook)).map(item => item.date)
}

fn walk(insurer: Insurer, years: [PolicyYear], claim_dates: [Date]) -> List<Step> {
  var steps = List<Step>()
  for year in years {
    (opening, had_lapsed) = carried_over(insurer, steps, year.start)
    claims = claim_dates.count(date => year.includes(date))
    closing = if claims > 0 {
      insurer.ladder.step_back(opening, claims)
    } else if year.is_full {
      insurer.ladder.climb(opening)
    } else {
      opening
    }

    steps.push(Step { year, had_lapsed, opening, claims, closing })
  }

  steps
}

// The level that's left on `date` after these steps, and whether a gap has lost it.
fn carried_over(insurer: Insurer, steps: [Step], date: Date) -> (Level, Bool) {
  last = steps.last() else return (0, false)
  has_lapsed = calendar.whole_months(last.year.renewal, date) >= insurer.lapse_months
  (if has_lapsed { 0 } else { last.closing }, has_lapsed)
}
