// Why each cover gets its own part of a split, and why a property's covers never take more than
// there is.
import ./groups { Member, weights_in }
import ./insurance { lists_covers_then_owners }
import ./rules { cover_weights, has_sound_covers, has_unique_names, total_insured, value_of }
import ./voyage { Cover, Voyage }

// A cover's group is its property's covers and then just one owner, and it has the same place
// there.
pub proof fn covers_have_parts(members: [Member], voyage: Voyage, i: Int) {
  require has_unique_names(voyage),
    has_sound_covers(voyage),
    lists_covers_then_owners(members, voyage)
  require 0 <= i < voyage.insurance.size

  spec property = voyage.insurance[i].property
  claim weights_in(members, property) == cover_weights(voyage, property)
  claim members[..i].count(each => each.group == property)
    == voyage.insurance[..i].count(each => each.property == property)

  count = voyage.insurance.size
  same_covers(members[..i], voyage.insurance[..i], property)
  same_covers(members[..count], voyage.insurance, property)
  owners = members[count..]
  place = if voyage.vessel.name == property {
    0
  } else {
    1 + (voyage.cargo.find_where(cargo => cargo.name == property) else 0)
  }

  prove every k in 1..owners.size { owners[k].group == voyage.cargo[k - 1].name }
  only_member(owners, place, property)
  prove owners[place].weight.units
    == max(value_of(voyage, property) - total_insured(voyage, property), 0)
  prove members == members[..count] + owners
  prove weights_in(members, property)
    == weights_in(members[..count], property) + weights_in(owners, property)
}

proof fn same_covers(members: [Member], covers: [Cover], property: Text) {
  require members.size == covers.size
  require every i, cover in covers {
    members[i].group == cover.property and members[i].weight == cover.insured_for
  }

  claim weights_in(members, property)
    == covers.filter(cover => cover.property == property).map(cover => cover.insured_for.units)
  claim members.count(each => each.group == property)
    == covers.count(each => each.property == property)

  if covers.size > 0 {
    same_covers(members[..covers.size - 1], covers[..covers.size - 1], property)
  }
}

proof fn only_member(members: [Member], place: Int, group: Text) {
  require 0 <= place < members.size,
    every k, member in members { (member.group == group) == (k == place) }
  claim weights_in(members, group) == [members[place].weight.units]

  if place < members.size - 1 { only_member(members[..members.size - 1], place, group) }
}
