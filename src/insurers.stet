// Each insurer's terms.
import ./calendar { Months }
import ./claims { Name }
import ./ladder { Ladder }
import ./protection { Protection }

pub data Insurer {
  name: Name,
  ladder: Ladder,
  lapse_months: Months,            // a gap in cover this long loses the entitlement's level
  protection: Protection? = none,  // none if the insurer doesn't offer it
}
