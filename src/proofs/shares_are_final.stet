// Why nothing that happens after an incident's cargo is ashore changes a share of it.
import ../apportionment { Apportionment }
import ../terms/rules {
  counted_incidents, differ_only_after_delivery, has_delivered, is_past_adventure,
  keeps_to_its_route, saved_value, stake,
}
import ../voyage { Voyage, calls_are_in_order }

// No incident counts toward the values once the cargo has been delivered.
proof fn delivery_ends_the_adventure(voyage: Voyage, at: Int, count: Int) {
  require keeps_to_its_route(voyage), 0 <= at < count <= voyage.incidents.size
  require every later in voyage.incidents[count..] {
    has_delivered(voyage, voyage.incidents[at], later)
  }

  claim counted_incidents(voyage, at) <= count

  if count < voyage.incidents.size {
    calls_are_in_order(voyage, at, count)
    prove is_past_adventure(voyage, voyage.incidents[at], voyage.incidents[count])
  }
}

// Both voyages count the same incidents, so they give a party the same value.
proof fn same_stakes(one: Voyage, other: Voyage, at: Int, count: Int, party: Text) {
  require keeps_to_its_route(one),
    keeps_to_its_route(other),
    differ_only_after_delivery(one, other, at, count)
  claim stake(one, at, party) == stake(other, at, party)

  delivery_ends_the_adventure(one, at, count)
  delivery_ends_the_adventure(other, at, count)
  prove every i in 0..count { one.incidents[i] == other.incidents[i] }
  prove every i in at..count {
    is_past_adventure(one, one.incidents[at], one.incidents[i])
      == is_past_adventure(other, other.incidents[at], other.incidents[i])
  }

  prove counted_incidents(one, at) == counted_incidents(other, at)
  end = counted_incidents(one, at)
  prove one.incidents[..end] == other.incidents[..end]
  prove one.incidents[at..end] == other.incidents[at..end]
  prove every name: Text {
    saved_value(one, at, name, 0) == saved_value(other, at, name, 0)
  }
}

// The same losses and the same values are split the same way.
pub proof fn same_shares(
  one: Voyage,
  other: Voyage,
  first: Apportionment,
  second: Apportionment,
  at: Int,
  count: Int,
) {
  require keeps_to_its_route(one),
    keeps_to_its_route(other),
    differ_only_after_delivery(one, other, at, count)
  require first.shares_out(one.incidents[at]), first.follows(one, at), first.splits_by_value()
  require second.shares_out(other.incidents[at]),
    second.follows(other, at),
    second.splits_by_value()
  claim first.shares == second.shares

  prove every party in one.parties { stake(one, at, party) == stake(other, at, party) } by {
    same_stakes(one, other, at, count, party)
  }

  prove first.allowed == second.allowed
  prove first.shares.map(share => share.contributing_value.units)
    == second.shares.map(share => share.contributing_value.units)
}
