// Each insurer's terms.
import ./claims { Name }
import ./ladder { Ladder }

pub type Months = Int where it >= 1

pub data Insurer {
  name: Name,
  ladder: Ladder,
  lapse_months: Months,  // a gap in cover this long loses the entitlement's level
}
