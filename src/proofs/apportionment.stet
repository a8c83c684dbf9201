// Why only those with something at stake contribute, and why each party's contribution is spread
// fairly over its properties.
part of apportionment

import ../splits { Member, parts_are_fair, weights_in }
import ../terms/rules { contributes, credit, is_valid, max_list_size, parts_of }
import ../valuation { Valuation, lists_what_contributes }
import ../voyage { Incident, Voyage }
import ./lists { parts_are_in_order, same_selection }

proof fn no_credit_is_negative(voyage: Voyage, incident: Incident) {
  claim every party: Text { credit(voyage, incident, party) >= 0 }
}

// A party with a contribution has some value, and so some property that contributes.
pub proof fn only_contributors_pay(incident: Apportionment, voyage: Voyage, at: Int) {
  require incident.follows(voyage, at), incident.shares_out(voyage.incidents[at])
  claim every share in incident.shares {
    share.contribution == 0 or share.party == voyage.vessel.owner or any cargo in voyage.cargo {
      cargo.owner == share.party and contributes(voyage, cargo, voyage.incidents[at])
    }
  }
}

proof fn own_lines_have_parts(lines: [Valuation], members: [Member], share: Share) {
  require members.size == lines.size
  require every i, member in members {
    member.group == lines[i].owner and member.weight == lines[i].contributing_value
  }

  require every i, member in members {
    if member.group == share.party {
      parts_of(share.contribution.units, weights_in(members, share.party))
          .get(members[..i].count(each => each.group == share.party))
        == lines[i].contribution.units
    }
  }

  claim share.is_split_among(lines)

  same_selection(
    members,
    member => member.group == share.party,
    member => member.weight.units,
    lines,
    line => line.owner == share.party,
    line => line.contributing_value.units,
  )
  parts_are_in_order(
    lines,
    line => line.owner == share.party,
    line => line.contribution.units,
    parts_of(share.contribution.units, weights_in(members, share.party)),
  )
}

// A party with no value contributes nothing, so there's always some weight to split by.
proof fn share_is_spread_fairly(share: Share, lines: [Valuation]) {
  require share.is_split_among(lines),
    lines.size <= max_list_size,
    every line in lines { line.contributing_value >= 0 }
  require share.contributing_value.units
    == lines.sum(line => if line.owner == share.party { line.contributing_value.units } else { 0 })
  require share.contribution == 0 or (share.contribution > 0 and share.contributing_value > 0)
  claim share.is_spread_fairly(lines)
  claim every line in lines {
    if line.owner == share.party {
      line.contribution >= 0 and (line.contribution == 0 or line.contributing_value > 0)
    }
  }

  own = lines.filter(line => line.owner == share.party)
  weights = own.map(line => line.contributing_value.units)
  prove weights.sum() == share.contributing_value.units
  parts_are_fair(share.contribution.units, weights)
}

proof fn lines_are_fair(lines: [Valuation], shares: [Share], voyage: Voyage, at: Int) {
  require is_valid(voyage), lists_what_contributes(lines, voyage, at)
  require lines.size <= max_list_size, shares.size == voyage.parties.size
  require every line in lines { line.contributing_value >= 0 }
  require every i, share in shares {
    share.party == voyage.parties[i]
      and share.is_split_among(lines)
      and share.contributing_value.units == lines.sum(line => if line.owner == share.party {
        line.contributing_value.units
      } else {
        0
      })
      and (share.contribution == 0 or (share.contribution > 0 and share.contributing_value > 0))
  }

  claim every share in shares { share.is_spread_fairly(lines) }
  claim every line in lines {
    line.contribution >= 0 and (line.contribution == 0 or line.contributing_value > 0)
  }

  prove every share in shares {
    share.is_spread_fairly(lines) and every line in lines {
      if line.owner == share.party {
        line.contribution >= 0 and (line.contribution == 0 or line.contributing_value > 0)
      }
    }
  } by {
    share_is_spread_fairly(share, lines)
  }

  prove every line in lines { voyage.parties.has(line.owner) }
}
