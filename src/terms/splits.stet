// The term in which the claims describe a group.
part of splits

pub spec fn weights_in(members: [Member], group: Text) -> List<Int> {
  members.filter(member => member.group == group).map(member => member.weight.units)
}
