// What the broker calls an insurer, a vehicle, a policy or a claim.
pub type Name = Text where not it.is_blank(), "can't be blank"
