// What the shipping line enters about one voyage. Its parts refer to each other by name.
pub module

import json { Json }
import ./money { Amount }

pub data Voyage {
  name: Text,
  currency: Text,
  ports: List<Text>,    // In the order of calling, from the port of departure.
  parties: List<Text>,  // Everyone who owns property, paid an expense or left a deposit.
  vessel: Property,
  cargo: List<Cargo> = [],
  incidents: List<Incident> = [],  // In the order that they happened.
  deposits: List<Deposit> = [],
}

// `value` is what it would be worth, undamaged, at the end of its journey.
pub data Property { name: Text, owner: Text, value: Amount }

pub data Cargo {
  name: Text,
  owner: Text,
  value: Amount,
  loaded_at: Text? = none,  // None means the port of departure.
  unloaded_at: Text,
}

pub data Incident {
  name: Text,
  after: Text,  // The last port at which the ship had finished loading and unloading.
  sacrifices: List<Sacrifice> = [],
  accidents: List<Accident> = [],
  expenses: List<Expense> = [],
}

// Damage that was done on purpose to save the voyage. `allowed` is the adjuster's ruling on how
// much of it qualifies. It has no default, so that a missing ruling is never guessed.
pub data Sacrifice { property: Text, amount: Amount, allowed: Amount }
  where allowed <= amount, "more is allowed than was lost"

// Damage that nobody chose. It can never qualify, so it has no ruling.
pub data Accident { property: Text, amount: Amount }

// Money that was spent to save the voyage. `allowed` is the ruling, as for a sacrifice.
pub data Expense { name: Text, paid_by: Text, amount: Amount, allowed: Amount }
  where allowed <= amount, "more is allowed than was spent"

// Security that has been collected from a party, and is still held.
pub data Deposit { party: Text, amount: Amount }

pub Voyage is Json

// Unknown fields are refused, since a misspelled "deposits" would otherwise be dropped silently.
pub fn Voyage.from_json(source: [u8]) -> Voyage fails json.Error {
  json.decode_strict<Voyage>(source)
}
