// An exact sum in the voyage's currency, in whole cents.
pub type Money = Decimal(2)

// A sum that someone enters.
pub type Amount = Money where it >= 0, "can't be negative"

// Running totals by name. A name that nothing was added to has a total of 0.
pub type Totals { by_name: Map<Text, Money> }

pub fn Totals.new() -> Totals {
  claim every name: Text { result.total(name) == 0 }

  Totals { by_name: Map() }
}

pub fn Totals.add(edit self, name: Str, amount: Money) {
  claim every other: Text {
    @total(other).units
      == (old self).total(other).units + if other == name { amount.units } else { 0 }
  }

  @by_name[name] = @total(name) + amount
}

pub fn Totals.set(edit self, name: Str, amount: Money) {
  claim every other: Text {
    @total(other) == if other == name { amount } else { (old self).total(other) }
  }

  @by_name[name] = amount
}

pub fn Totals.total(self, name: Str) -> Money { @by_name.get(name) else 0 }
