// Splits several amounts at once, each among the members of its own group.
part terms/groups, proofs/groups

import ./money { Money, Totals }
import ./terms/rules { parts_of }

pub data Member { group: Text, weight: Money }

// Returns each member's part of its group's amount, in the members' order. Odd cents go to the
// parts that rounding cut most, and in a tie to the member that's listed first.
pub fn split_in_groups(amounts: Totals, members: [Member]) -> List<Money> {
  claim result.size == members.size
  claim every i, member in members {
    parts_of(amounts.total(member.group).units, weights_in(members, member.group))
        .get(members[..i].count(each => each.group == member.group))
      == result[i].units
  }

  var weights = Map<Text, List<Int>>(), places = List<Int>()
  for at, member in members {
    invariant every name: Text {
      (weights.get(name) else []) == weights_in(members[..at], name)
    }

    invariant places.size == at and every i in 0..at {
      places[i] == members[..i].count(each => each.group == members[i].group)
    }

    edit group = weights.get_or_insert(member.group, [])
    places.push(group.size)
    group.push(member.weight.units)
  }

  var parts = Map<Text, List<Money>>()
  for name, group in weights {
    invariant every done, found in parts {
      found.map(part => part.units)
        == parts_of(amounts.total(done).units, weights_in(members, done))
    }

    prove group == weights_in(members, name)
    parts[name] = split(amounts.total(name), group)
  }

  List.filled_by(members.size, i => parts[members[i].group][places[i]])
}

fn split(amount: Money, weights: [Int]) -> List<Money> {
  claim result.map(part => part.units) == parts_of(amount.units, weights)

  if amount == 0 { return List.filled(weights.size, Money(0)) }
  amount.split_by_weights(weights) else panic("a group with no weight has nothing to split")
}
