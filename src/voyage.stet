// What the shipping line enters about one voyage. Its parts refer to each other by name.
part proofs/voyage

import json { Json }
import ./money { Amount }
import ./terms/rules { counted_incidents, is_past_adventure, keeps_to_its_route, owns, was_aboard }

pub data Voyage {
  name: Text,
  currency: Text,
  ports: List<Text>,    // In the order of calling, from the port of departure.
  parties: List<Text>,  // Everyone who owns or insures property, paid an expense or left a deposit.
  vessel: Property,
  cargo: List<Cargo> = [],
  incidents: List<Incident> = [],  // In the order that they happened.
  deposits: List<Deposit> = [],
  insurance: List<Cover> = [],

  // A consignment whose undamaged value is less than this contributes nothing, except to an
  // incident that allows something for its sacrifice.
  exempt_below: Amount = 0,
}

// `value` is what it would be worth, undamaged, at the end of its journey.
pub data Property { name: Text, owner: Text, value: Amount }

pub data Cargo {
  name: Text,
  owner: Text,
  value: Amount,
  loaded_at: Text? = none,  // None means the port of departure.
  unloaded_at: Text,
}

pub data Incident {
  name: Text,
  after: Text,  // The last port at which the ship had finished loading and unloading.
  sacrifices: List<Sacrifice> = [],
  accidents: List<Accident> = [],
  expenses: List<Expense> = [],
}

// Damage that was done on purpose to save the voyage. `allowed` is the adjuster's ruling on how
// much of it qualifies. It has no default, so that a missing ruling is never guessed.
pub data Sacrifice { property: Text, amount: Amount, allowed: Amount }
  where allowed <= amount, "more is allowed than was lost"

// Damage that nobody chose. It can never qualify, so it has no ruling.
pub data Accident { property: Text, amount: Amount }

// Money that was spent to save the voyage. `allowed` is the ruling, as for a sacrifice.
pub data Expense { name: Text, paid_by: Text, amount: Amount, allowed: Amount }
  where allowed <= amount, "more is allowed than was spent"

// Security that has been collected from a party, and is still held.
pub data Deposit { party: Text, amount: Amount }

// One insurer's cover on the vessel or on a consignment. `claim_paid` is what that insurer has
// already paid the owner for the property's sacrifices.
pub data Cover { property: Text, insurer: Text, insured_for: Amount, claim_paid: Amount = 0 }
  where claim_paid <= insured_for, "the claim paid is more than it's insured for"

pub Voyage is Json

// Unknown fields are refused, since a misspelled "deposits" would otherwise be dropped silently.
pub fn Voyage.from_json(source: [u8]) -> Voyage fails json.Error {
  json.decode_strict<Voyage>(source)
}

// A port's position on the route, from 0.
internal fn Voyage.position(self, port: Str) -> Int {
  @ports.find_where(each => each == port) else panic("ports are validated before they're used")
}

internal fn Voyage.loading_position(self, cargo: Cargo) -> Int {
  if cargo.loaded_at is some(port) { @position(port) } else { 0 }
}

internal fn Voyage.is_aboard(self, cargo: Cargo, incident: Incident) -> Bool {
  claim result == was_aboard(self, cargo, incident)

  @loading_position(cargo) <= @position(incident.after) < @position(cargo.unloaded_at)
}

internal fn Cargo.property(self) -> Property {
  Property { name: @name, owner: @owner, value: @value }
}

// The vessel, and then all of the cargo.
internal fn Voyage.properties(self) -> List<Property> {
  [@vessel] + @cargo.map(cargo => cargo.property())
}

// Each property's owner, by the property's name.
internal fn Voyage.owners(self) -> Map<Text, Text> {
  claim every name, owner in result { owns(self, owner, name) }
  claim result.has(@vessel.name) and every cargo in @cargo { result.has(cargo.name) }

  Map.of(@properties(), property => (property.name, property.owner))
}

// The position of the port at which the incident's common adventure ends. That's where the last of
// its cargo is unloaded, or the next port if it had none, which may be one past the route's end.
fn Voyage.adventure_end(self, incident: Incident) -> Int {
  claim every call in 0..@ports.size {
    (result <= call)
      == (@ports[..call].has(incident.after) and every cargo in @cargo {
        if was_aboard(self, cargo, incident) { @ports[..call + 1].has(cargo.unloaded_at) }
      })
  }

  var end = @position(incident.after) + 1
  for cargo in @cargo {
    if @is_aboard(cargo, incident) { end = max(end, @position(cargo.unloaded_at)) }
  }

  end
}

// How many of the voyage's incidents had happened when the adventure of the one at `at` ended.
internal fn Voyage.incidents_by_adventure_end(self, at: Size) -> Size {
  require at < @incidents.size
  proved require keeps_to_its_route(self)
  claim result == counted_incidents(self, at)

  end = @adventure_end(@incidents[at])
  rest = @incidents[at..]
  count = rest.partition_point(later => @position(later.after) < end)

  // The incidents follow the route, so none before the one that was found is past the end.
  prove every i in 0..count { not is_past_adventure(self, @incidents[at], rest[i]) } by {
    calls_are_in_order(self, at + i, at + count - 1)
  }

  at + count
}
