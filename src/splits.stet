// Splits amounts in proportion, and to the cent.
part terms/splits, proofs/splits

import ./money { Money, Totals }
import ./terms/rules { parts_of }

// Returns a part for each weight, or none if there's something to split and no weight to split it
// by. Odd cents go to the parts that rounding cut most, and in a tie to the one that's first.
pub fn split(amount: Money, weights: [Int]) -> List<Money>? {
  claim amount == 0 or result == amount.split_by_weights(weights)
  claim if result is some(parts) {
    parts.map(part => part.units) == parts_of(amount.units, weights)
  }

  if amount == 0 { return List.filled(weights.size, Money(0)) }
  amount.split_by_weights(weights)
}

pub data Member { group: Text, weight: Money }

// Splits each group's amount among its members, and returns their parts in the members' order.
pub fn split_in_groups(amounts: Totals, members: [Member]) -> List<Money> {
  claim result.size == members.size
  claim every i, member in members {
    parts_of(amounts.total(member.group).units, weights_in(members, member.group))
        .get(members[..i].count(each => each.group == member.group))
      == result[i].units
  }

  var weights = Map<Text, List<Int>>(), places = List<Int>()
  for at, member in members {
    invariant every name: Text {
      (weights.get(name) else []) == weights_in(members[..at], name)
    }

    invariant places.size == at and every i in 0..at {
      places[i] == members[..i].count(each => each.group == members[i].group)
    }

    edit group = weights.get_or_insert(member.group, [])
    places.push(group.size)
    group.push(member.weight.units)
  }

  var parts = Map<Text, List<Money>>()
  for name, group in weights {
    invariant every done, found in parts {
      found.map(part => part.units)
        == parts_of(amounts.total(done).units, weights_in(members, done))
    }

    prove group == weights_in(members, name)
    parts[name] =
      split(amounts.total(name), group) else panic("a group with no weight has nothing to split")
  }

  List.filled_by(members.size, i => parts[members[i].group][places[i]])
}
