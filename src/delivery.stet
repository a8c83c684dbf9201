// Why nothing that happens after an incident's cargo is ashore changes a share of it.
import ./apportionment { Apportionment }
import ./rules {
  counted_incidents, credit, differ_only_after_delivery, has_delivered, is_in_order,
  is_past_adventure, is_valid, keeps_to_its_route, saved_value, stake, was_aboard,
}
import ./voyage { Voyage }

// Each incident follows a call that's no earlier than those of the incidents before it.
proof fn calls_are_in_order(voyage: Voyage, first: Int, later: Int) {
  require keeps_to_its_route(voyage), 0 <= first <= later < voyage.incidents.size
  claim voyage.ports.find(voyage.incidents[first].after) is some(a)
    and voyage.ports.find(voyage.incidents[later].after) is some(b)
    and a <= b
  decreases later

  prove is_in_order(voyage, later)

  if first < later { calls_are_in_order(voyage, first, later - 1) }
}

proof fn delivery_ends_the_adventure(voyage: Voyage, at: Int, count: Int) {
  require keeps_to_its_route(voyage), 0 <= at < count <= voyage.incidents.size
  require every later in voyage.incidents[count..] {
    has_delivered(voyage, voyage.incidents[at], later)
  }

  claim counted_incidents(voyage, at) <= count

  if count < voyage.incidents.size {
    calls_are_in_order(voyage, at, count)
    prove has_delivered(voyage, voyage.incidents[at], voyage.incidents[count])
    prove is_past_adventure(voyage, voyage.incidents[at], voyage.incidents[count])
  }
}

proof fn same_stakes(one: Voyage, other: Voyage, at: Int, count: Int, party: Text) {
  require keeps_to_its_route(one),
    keeps_to_its_route(other),
    differ_only_after_delivery(one, other, at, count)
  claim stake(one, at, party) == stake(other, at, party)

  delivery_ends_the_adventure(one, at, count)
  delivery_ends_the_adventure(other, at, count)
  prove every i in 0..count { one.incidents[i] == other.incidents[i] }
  prove every i in at..count {
    is_past_adventure(one, one.incidents[at], one.incidents[i])
      == is_past_adventure(other, other.incidents[at], other.incidents[i])
  }

  prove counted_incidents(one, at) == counted_incidents(other, at)
  end = counted_incidents(one, at)
  prove one.incidents[..end] == other.incidents[..end]
  prove one.incidents[at..end] == other.incidents[at..end]
  prove every name: Text {
    saved_value(one, at, name, 0) == saved_value(other, at, name, 0)
  }
}

pub proof fn same_shares(
  one: Voyage,
  other: Voyage,
  first: Apportionment,
  second: Apportionment,
  at: Int,
  count: Int,
) {
  require keeps_to_its_route(one),
    keeps_to_its_route(other),
    differ_only_after_delivery(one, other, at, count)
  require first.shares_out(one.incidents[at]), first.follows(one, at), first.splits_by_value()
  require second.shares_out(other.incidents[at]),
    second.follows(other, at),
    second.splits_by_value()
  claim first.shares == second.shares

  prove one.incidents[at] == other.incidents[at]
  prove every party in one.parties { stake(one, at, party) == stake(other, at, party) } by {
    same_stakes(one, other, at, count, party)
  }

  prove every party in one.parties {
    credit(one, one.incidents[at], party) == credit(other, other.incidents[at], party)
  }

  prove first.allowed == second.allowed
  prove first.shares.map(share => share.contributing_value.units)
    == second.shares.map(share => share.contributing_value.units)
  prove first.shares.map(share => share.contribution)
    == second.shares.map(share => share.contribution)
  prove every i, share in first.shares { share == second.shares[i] }
}
