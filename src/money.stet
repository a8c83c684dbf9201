import format
import json { Json }

// An exact sum in the voyage's currency, in whole cents.
pub type Money = Decimal(2)

// It's written and read as any Decimal is, but 500.000 is refused, since in much of Europe that's
// half a million.
pub Money is Json {
  fn put_to(self, edit out: json.Out, _: format.Levels) { out.put_units(@units, 2) }

  fn get_from<I: format.Reader of json.In>(edit input: I, _: format.Levels) -> Money? {
    written = input.own(own => {
      var ahead = copy own
      json.get<json.RawJson>(edit ahead)
    })

    cents = try input.units(2)
    if has_three_places(try written) {
      input.is_unlike("has three digits after its point, so it could mean thousands")
      return none
    }

    Money.units(cents)
  }
}

// The number, which may be in quotes, has exactly three digits after its point and no exponent.
fn has_three_places(written: json.RawJson) -> Bool {
  number = json.unquote(written.text()) else written.text()
  places = number.cut('.').1 else return false
  places.size == 3 and places.bytes.all(digit => digit.is_digit())
}

// A sum that someone enters.
pub type Amount = Money where it >= 0, "can't be negative"

// Running totals by name. A name that nothing was added to has a total of 0.
pub type Totals { by_name: Map<Text, Money> }

pub fn Totals.new() -> Totals {
  claim every name: Text { result.total(name) == 0 }

  Totals { by_name: Map() }
}

pub fn Totals.add(edit self, name: Str, amount: Money) {
  claim every other: Text {
    @total(other).units
      == (old self).total(other).units + if other == name { amount.units } else { 0 }
  }

  @by_name[name] = @total(name) + amount
}

pub fn Totals.set(edit self, name: Str, amount: Money) {
  claim every other: Text {
    @total(other) == if other == name { amount } else { (old self).total(other) }
  }

  @by_name[name] = amount
}

pub fn Totals.total(self, name: Str) -> Money { @by_name.get(name) else 0 }
