// Why each cover gets its own part of a split, and why a property's covers never take more than
// there is.
part of insurance

import ../apportionment { Apportionment }
import ../recovery { excess_part, recovery_was_paid }
import ../splits { Member, parts_are_fair, weights_in }
import ../terms/rules {
  contributes, cover_part, cover_weights, first_recovery, has_room_for_owners, has_sound_covers,
  has_unique_names, insures_in_proportion, is_exempt, is_proportional, left_unpaid, parts_of,
  sum_over_covers, total_insured, total_made_good, value_of,
}
import ../voyage { Cargo, Voyage }
import ./lists { parts_add_up, place_in_filter, same_selection }

// A cover's group is its property's covers and then just one owner, and it has the same place
// there.
proof fn cover_is_in_its_group(members: [Member], voyage: Voyage, i: Int, property: Text) {
  require has_unique_names(voyage),
    has_sound_covers(voyage),
    lists_covers_then_owners(members, voyage)
  require 0 <= i < voyage.insurance.size, voyage.insurance[i].property == property
  claim weights_in(members, property) == cover_weights(voyage, property)
  claim members[..i].count(each => each.group == property)
    == voyage.insurance[..i].count(each => each.property == property)

  count = voyage.insurance.size
  same_selection(
    members[..count],
    member => member.group == property,
    member => member.weight.units,
    voyage.insurance,
    cover => cover.property == property,
    cover => cover.insured_for.units,
  )
  owners = members[count..]
  place = if voyage.vessel.name == property {
    0
  } else {
    1 + (voyage.cargo.find_where(cargo => cargo.name == property) else 0)
  }

  only_member(owners, place, property)
}

proof fn only_member(members: [Member], place: Int, group: Text) {
  require 0 <= place < members.size,
    every k, member in members { (member.group == group) == (k == place) }
  claim weights_in(members, group) == [members[place].weight.units]

  if place < members.size - 1 { only_member(members[..members.size - 1], place, group) }
}

proof fn part_is_proportional(voyage: Voyage, i: Int, cents: Int) {
  require has_room_for_owners(voyage), 0 <= i < voyage.insurance.size, 0 <= cents <= Int.max_value()

  spec cover = voyage.insurance[i]
  spec whole = max(value_of(voyage, cover.property), total_insured(voyage, cover.property))
  claim is_proportional(cover_part(voyage, i, cents), cents, cover.insured_for.units, whole)

  weights = cover_weights(voyage, cover.property)
  place = voyage.insurance[..i].count(earlier => earlier.property == cover.property)
  place_in_filter(voyage.insurance, i, each => each.property == cover.property)
  prove weights.get(place) == cover.insured_for.units
  prove weights.sum() == whole
  prove cover_part(voyage, i, cents) == parts_of(cents, weights)[place]
  if whole > 0 { parts_are_fair(cents, weights) }
}

pub proof fn parts_are_proportional(voyage: Voyage) {
  require has_room_for_owners(voyage)
  claim insures_in_proportion(voyage)

  prove every i, cover in voyage.insurance {
    whole = max(value_of(voyage, cover.property), total_insured(voyage, cover.property))
    every cents in 0..=Int.max_value() {
      is_proportional(cover_part(voyage, i, cents), cents, cover.insured_for.units, whole)
    }
  } by {
    prove every cents in 0..=Int.max_value() {
      is_proportional(
        cover_part(voyage, i, cents),
        cents,
        cover.insured_for.units,
        max(value_of(voyage, cover.property), total_insured(voyage, cover.property)),
      )
    } by {
      part_is_proportional(voyage, i, cents)
    }
  }
}

// If no cover takes more than its part of an amount, they don't together take more than the amount.
proof fn within_the_amount(voyage: Voyage, property: Text, cents: Int, figure: fn(Int) -> Int) {
  require has_room_for_owners(voyage), cents >= 0
  require every i, cover in voyage.insurance {
    if cover.property == property { figure(i) <= cover_part(voyage, i, cents) }
  }

  claim sum_over_covers(voyage, property, figure) <= cents

  parts = parts_of(cents, cover_weights(voyage, property))
  parts_add_up(
    voyage.insurance,
    cover => cover.property == property,
    i => cover_part(voyage, i, cents),
    parts,
  )
  prove parts.sum() <= cents
}

pub proof fn covers_are_within_limits(incident: Apportionment, voyage: Voyage) {
  require has_room_for_owners(voyage), every line in incident.valuations { line.contribution >= 0 }
  claim keeps_covers_within_limits(incident, voyage)

  prove every property: Text {
    sum_over_covers(voyage, property, i => borne_in(incident, voyage, i))
      <= contribution_of(incident, property)
  } by {
    within_the_amount(
      voyage,
      property,
      contribution_of(incident, property),
      i => borne_in(incident, voyage, i),
    )
  }
}

pub proof fn recoveries_are_within_limits(
  accounts: [CoverAccount],
  voyage: Voyage,
  incidents: [Apportionment],
) {
  require has_room_for_owners(voyage),
    lists_every_cover(accounts, voyage),
    bills_every_cover(accounts, voyage, incidents)
  claim recovers_only_what_was_paid(accounts, voyage)
  claim keeps_only_what_is_unpaid(accounts, voyage)

  amounts = accounts.map(account => account.recovers)
  prove every i, account in accounts {
    0 <= account.recovers <= voyage.insurance[i].claim_paid
  } by {
    recovery_was_paid(amounts, voyage, i)
  }

  prove every property: Text {
    0
      <= total_made_good(voyage, property) - recovered_on(accounts, property)
      <= left_unpaid(voyage, property)
  } by {
    within_the_amount(
      voyage,
      property,
      total_made_good(voyage, property),
      i => first_recovery(voyage, i),
    )
    prove recovered_on(accounts, property)
      == sum_over_covers(voyage, property, i => first_recovery(voyage, i))
        + sum_over_covers(voyage, property, i => excess_part(amounts, voyage, i))
  }
}

// An exempt consignment has no valuation, and no other property has its name.
proof fn exempt_cargo_contributes_nothing(
  incident: Apportionment,
  voyage: Voyage,
  at: Int,
  cargo: Cargo,
) {
  require has_unique_names(voyage), incident.itemizes(voyage, at)
  require voyage.cargo.has(cargo), is_exempt(voyage, cargo, voyage.incidents[at])
  claim contribution_of(incident, cargo.name) == 0

  sharing = voyage.cargo.filter(each => contributes(voyage, each, voyage.incidents[at]))
  prove every each in sharing { each.name != cargo.name }
}

pub proof fn exempt_covers_bear_nothing(voyage: Voyage, incidents: [Apportionment]) {
  require has_unique_names(voyage),
    every at, incident in incidents { incident.itemizes(voyage, at) }
  require has_room_for_owners(voyage), incidents.size == voyage.incidents.size
  claim bears_nothing_for_the_exempt(voyage, incidents)

  prove every i, cover in voyage.insurance {
    every cargo in voyage.cargo {
      every at, incident in incidents {
        if cargo.name == cover.property and is_exempt(voyage, cargo, voyage.incidents[at]) {
          borne_in(incident, voyage, i) == 0
        }
      }
    }
  } by {
    exempt_cargo_contributes_nothing(incident, voyage, at, cargo)
  }
}
