// Why a property's covers can always take all of its excess, and none takes more than it paid.
part of recovery

import ../money { Money }
import ../splits { Member, parts_are_fair, weights_in }
import ../terms/rules {
  excess_of, first_recovery, is_proportional, max_list_size, parts_of, sum_over_covers,
  total_claims_paid, total_made_good, total_sacrificed, unrecovered,
}
import ../voyage { Voyage }
import ./lists { parts_add_up, place_in_filter }

// No more is made good than was sacrificed, so the excess is within what's still to be recovered.
proof fn excess_was_paid(voyage: Voyage, property: Text) {
  claim 0 <= total_made_good(voyage, property) <= total_sacrificed(voyage, property)
  claim excess_of(voyage, property)
    <= sum_over_covers(voyage, property, i => unrecovered(voyage, i))

  // The claims paid are what the first recoveries return, and what's still unrecovered.
  prove sum_over_covers(voyage, property, i => unrecovered(voyage, i))
    == total_claims_paid(voyage, property)
      - sum_over_covers(voyage, property, i => first_recovery(voyage, i))
}

// There's a member for each cover, whose weight is what it still hasn't recovered.
spec fn lists_the_unrecovered(members: [Member], voyage: Voyage) -> Bool {
  members.size == voyage.insurance.size and every i, member in members {
    member.group == voyage.insurance[i].property and member.weight.units == unrecovered(voyage, i)
  }
}

proof fn one_excess_is_shared(amounts: [Money], members: [Member], voyage: Voyage, property: Text) {
  require lists_the_unrecovered(members, voyage), members.size <= max_list_size
  require every i, member in members {
    if member.group == property {
      parts_of(excess_of(voyage, property), weights_in(members, property))
          .get(members[..i].count(each => each.group == property))
        == excess_part(amounts, voyage, i)
    }
  }

  require excess_of(voyage, property) <= Int.max_value()

  spec excess = excess_of(voyage, property)
  spec whole = sum_over_covers(voyage, property, k => unrecovered(voyage, k))
  claim sum_over_covers(voyage, property, i => excess_part(amounts, voyage, i)) == excess
  claim every i, member in members {
    if member.group == property {
      is_proportional(excess_part(amounts, voyage, i), excess, unrecovered(voyage, i), whole)
    }
  }

  weights = weights_in(members, property)
  prove every i, member in members {
    if member.group == property {
      weights.get(members[..i].count(each => each.group == property)) == unrecovered(voyage, i)
    }
  } by {
    place_in_filter(members, i, each => each.group == property)
  }

  parts_add_up(members, each => each.group == property, k => unrecovered(voyage, k), weights)
  excess_was_paid(voyage, property)
  parts_are_fair(excess, weights)
  parts_add_up(
    members,
    each => each.group == property,
    i => excess_part(amounts, voyage, i),
    parts_of(excess, weights),
  )
}

proof fn excess_is_shared(amounts: [Money], members: [Member], voyage: Voyage) {
  require lists_the_unrecovered(members, voyage), amounts.size == members.size <= max_list_size
  require every i, member in members {
    excess_of(voyage, member.group) <= Int.max_value()
      and parts_of(excess_of(voyage, member.group), weights_in(members, member.group))
          .get(members[..i].count(each => each.group == member.group))
        == excess_part(amounts, voyage, i)
  }

  claim are_recoveries(amounts, voyage)

  prove every property: Text {
    sum_over_covers(voyage, property, i => excess_part(amounts, voyage, i))
      == excess_of(voyage, property)
  } by {
    excess_was_paid(voyage, property)
    if members.any(member => member.group == property) {
      one_excess_is_shared(amounts, members, voyage, property)
    }
  }

  prove every i, cover in voyage.insurance {
    is_proportional(
      excess_part(amounts, voyage, i),
      excess_of(voyage, cover.property),
      unrecovered(voyage, i),
      sum_over_covers(voyage, cover.property, k => unrecovered(voyage, k)),
    )
  } by {
    one_excess_is_shared(amounts, members, voyage, cover.property)
  }
}

// A part of the excess is within what its cover hasn't recovered, as the whole of it is.
pub proof fn recovery_was_paid(amounts: [Money], voyage: Voyage, i: Int) {
  require are_recoveries(amounts, voyage), 0 <= i < amounts.size
  claim 0 <= amounts[i] <= voyage.insurance[i].claim_paid

  excess_was_paid(voyage, voyage.insurance[i].property)
}
