// Why nothing that happens after an incident's cargo is ashore changes a share of it, and why
// leaving that out hides no damage to the cargo.
import ./apportionment { Apportionment }
import ./rules {
  contributes, counted_damage, counted_incidents, damage_to, differ_only_after_delivery,
  has_delivered, is_past_adventure, is_valid, keeps_to_its_route, made_good_from, made_good_to,
  saved_value, stake, total_damage, was_aboard,
}
import ./valuation { Valuation, lists_what_contributes, values_cargo_on_arrival }
import ./voyage { Cargo, Incident, Voyage }

// Each incident follows a call that's no earlier than those of the incidents before it.
pub proof fn calls_are_in_order(voyage: Voyage, first: Int, later: Int) {
  require keeps_to_its_route(voyage), 0 <= first <= later < voyage.incidents.size
  claim voyage.ports.find(voyage.incidents[first].after) is some(a)
    and voyage.ports.find(voyage.incidents[later].after) is some(b)
    and a <= b
  decreases later

  if first < later { calls_are_in_order(voyage, first, later - 1) }
}

// No incident counts toward the values once the cargo has been delivered.
proof fn delivery_ends_the_adventure(voyage: Voyage, at: Int, count: Int) {
  require keeps_to_its_route(voyage), 0 <= at < count <= voyage.incidents.size
  require every later in voyage.incidents[count..] {
    has_delivered(voyage, voyage.incidents[at], later)
  }

  claim counted_incidents(voyage, at) <= count

  if count < voyage.incidents.size {
    calls_are_in_order(voyage, at, count)
    prove is_past_adventure(voyage, voyage.incidents[at], voyage.incidents[count])
  }
}

// Both voyages count the same incidents, so they give a party the same value.
proof fn same_stakes(one: Voyage, other: Voyage, at: Int, count: Int, party: Text) {
  require keeps_to_its_route(one),
    keeps_to_its_route(other),
    differ_only_after_delivery(one, other, at, count)
  claim stake(one, at, party) == stake(other, at, party)

  delivery_ends_the_adventure(one, at, count)
  delivery_ends_the_adventure(other, at, count)
  prove every i in 0..count { one.incidents[i] == other.incidents[i] }
  prove every i in at..count {
    is_past_adventure(one, one.incidents[at], one.incidents[i])
      == is_past_adventure(other, other.incidents[at], other.incidents[i])
  }

  prove counted_incidents(one, at) == counted_incidents(other, at)
  end = counted_incidents(one, at)
  prove one.incidents[..end] == other.incidents[..end]
  prove one.incidents[at..end] == other.incidents[at..end]
  prove every name: Text {
    saved_value(one, at, name, 0) == saved_value(other, at, name, 0)
  }
}

// The same losses and the same values are split the same way.
pub proof fn same_shares(
  one: Voyage,
  other: Voyage,
  first: Apportionment,
  second: Apportionment,
  at: Int,
  count: Int,
) {
  require keeps_to_its_route(one),
    keeps_to_its_route(other),
    differ_only_after_delivery(one, other, at, count)
  require first.shares_out(one.incidents[at]), first.follows(one, at), first.splits_by_value()
  require second.shares_out(other.incidents[at]),
    second.follows(other, at),
    second.splits_by_value()
  claim first.shares == second.shares

  prove every party in one.parties { stake(one, at, party) == stake(other, at, party) } by {
    same_stakes(one, other, at, count, party)
  }

  prove first.allowed == second.allowed
  prove first.shares.map(share => share.contributing_value.units)
    == second.shares.map(share => share.contributing_value.units)
}

// A valid voyage damages only what's aboard, and no two properties share a name.
proof fn is_unharmed_ashore(voyage: Voyage, cargo: Cargo, incident: Incident) {
  require is_valid(voyage), voyage.cargo.has(cargo), voyage.incidents.has(incident)
  require not was_aboard(voyage, cargo, incident)
  claim damage_to(cargo.name, incident) == 0 and made_good_to(cargo.name, incident) == 0
}

// The cargo is ashore for every incident from the adventure's end on.
proof fn is_unharmed_after_adventure(voyage: Voyage, cargo: Cargo, at: Int) {
  require is_valid(voyage), voyage.cargo.has(cargo), 0 <= at < voyage.incidents.size
  require was_aboard(voyage, cargo, voyage.incidents[at])
  claim counted_damage(voyage, at, cargo.name) == total_damage(voyage, cargo.name)
  claim made_good_from(voyage, at, cargo.name)
    == voyage.incidents[at..].sum(later => made_good_to(cargo.name, later))

  end = counted_incidents(voyage, at)
  prove every i in end..voyage.incidents.size {
    damage_to(cargo.name, voyage.incidents[i]) == 0
      and made_good_to(cargo.name, voyage.incidents[i]) == 0
  } by {
    prove is_past_adventure(voyage, voyage.incidents[at], voyage.incidents[end])
    calls_are_in_order(voyage, end, i)
    is_unharmed_ashore(voyage, cargo, voyage.incidents[i])
  }
}

pub proof fn no_cargo_damage_is_left_out(lines: [Valuation], voyage: Voyage, at: Int) {
  require is_valid(voyage), lists_what_contributes(lines, voyage, at)
  claim values_cargo_on_arrival(lines, voyage, at)

  carried = voyage.cargo.filter(cargo => contributes(voyage, cargo, voyage.incidents[at]))
  prove every i in 1..lines.size {
    lines[i].damage.units == total_damage(voyage, lines[i].property)
      and lines[i].made_good.units
        == voyage.incidents[at..].sum(later => made_good_to(lines[i].property, later))
  } by {
    is_unharmed_after_adventure(voyage, carried[i - 1], at)
  }
}
