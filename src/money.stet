pub module

// An exact sum in the voyage's currency, in whole cents.
pub type Money = Decimal(2)

// A sum that someone enters.
pub type Amount = Money where it >= 0, "can't be negative"
