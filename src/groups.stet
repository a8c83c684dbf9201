// Splits several amounts at once, each among the members of its own group.
import ./money { Money, Totals }

pub data Member { group: Text, weight: Money }

// Returns each member's part of its group's amount, in the members' order. Odd cents go to the
// parts that rounding cut most, and in a tie to the member that's listed first.
pub fn split_in_groups(amounts: Totals, members: [Member]) -> List<Money> {
  var weights = Map<Text, List<Int>>(), places = List<Int>()
  for member in members {
    edit group = weights.get_or_insert(member.group, [])
    places.push(group.size)
    group.push(member.weight.units)
  }

  var parts = Map<Text, List<Money>>()
  for name, group in weights { parts[name] = split(amounts.total(name), group) }
  List.filled_by(members.size, i => parts[members[i].group][places[i]])
}

fn split(amount: Money, weights: [Int]) -> List<Money> {
  if amount == 0 { return List.filled(weights.size, Money(0)) }
  amount.split_by_weights(weights) else panic("a group with no weight has nothing to split")
}
