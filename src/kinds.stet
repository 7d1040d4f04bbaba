// The kinds of claim, and the term that an insurer sets for each.
import json { Json }

pub type Kind = accident | glass | theft | fire | vandalism | weather | uninsured_driver

// Only `by_fault` depends on whose fault the claim was.
pub type Term =
  | by_fault  // it counts if it was the client's fault
  | counts    // it steps back, uses up protection and can be forgiven
  | pauses    // its policy year earns no level, and that's all
  | ignored

pub data ClaimTerms is Json {
  accident: Term = :by_fault,
  glass: Term = :by_fault,
  theft: Term = :by_fault,
  fire: Term = :by_fault,
  vandalism: Term = :by_fault,
  weather: Term = :by_fault,
  uninsured_driver: Term = :by_fault,
}

pub fn ClaimTerms.for_kind(self, kind: Kind) -> Term {
  match kind {
    :accident => @accident
    :glass => @glass
    :theft => @theft
    :fire => @fire
    :vandalism => @vandalism
    :weather => @weather
    :uninsured_driver => @uninsured_driver
  }
}
