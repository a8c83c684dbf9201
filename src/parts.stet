// Why the parts of a split add up, once they're spread over a list of several groups.
import ./apportionment { Share }
import ./groups { Member, weights_in }
import ./rules { is_proportional, is_valid, parts_of }
import ./valuation { Valuation, lists_what_contributes }
import ./voyage { Voyage }

// The parts add up, and each is in proportion, so long as there's some weight to split by.
pub proof fn parts_are_fair(cents: Int, weights: [Int]) {
  require 0 <= cents <= Int.max_value(),
    weights.size <= 1 << 48,
    every weight in weights { 0 <= weight <= Int.max_value() }
  require cents == 0 or weights.sum() > 0
  claim parts_of(cents, weights).sum() == cents
  claim every i, part in parts_of(cents, weights) {
    is_proportional(part, cents, weights[i], weights.sum())
  }
}

// A member's place in its group is where a filter puts it.
pub proof fn place_in_filter<T: Exact>(items: [T], i: Int, is_member: fn(T) -> Bool) {
  require 0 <= i < items.size, is_member(items[i])
  claim items.filter(is_member).get(items[..i].count(is_member)) == items[i]

  if i < items.size - 1 { place_in_filter(items[..items.size - 1], i, is_member) }
}

// If each member has the part for its place in the group, the group's figures are those parts.
pub proof fn parts_are_in_order<T: Exact>(
  items: [T],
  is_member: fn(T) -> Bool,
  figure: fn(T) -> Int,
  parts: [Int],
) {
  require items.count(is_member) <= parts.size
  require every i, item in items {
    if is_member(item) { parts.get(items[..i].count(is_member)) == figure(item) }
  }

  claim items.filter(is_member).map(figure) == parts[..items.count(is_member)]

  if items.size > 0 {
    parts_are_in_order(items[..items.size - 1], is_member, figure, parts)
  }
}

pub proof fn own_lines_have_parts(lines: [Valuation], members: [Member], share: Share) {
  require members.size == lines.size
  require every i, member in members {
    member.group == lines[i].owner and member.weight == lines[i].contributing_value
  }

  require every i, member in members {
    if member.group == share.party {
      parts_of(share.contribution.units, weights_in(members, share.party))
          .get(members[..i].count(each => each.group == share.party))
        == lines[i].contribution.units
    }
  }

  claim share.is_split_among(lines)

  same_group(lines, members, share.party)

  parts_are_in_order(
    lines,
    line => line.owner == share.party,
    line => line.contribution.units,
    parts_of(share.contribution.units, weights_in(members, share.party)),
  )
}

proof fn same_group(lines: [Valuation], members: [Member], party: Text) {
  require members.size == lines.size
  require every i, member in members {
    member.group == lines[i].owner and member.weight == lines[i].contributing_value
  }

  claim weights_in(members, party)
    == lines.filter(line => line.owner == party).map(line => line.contributing_value.units)
  claim members.count(each => each.group == party) == lines.count(line => line.owner == party)

  if lines.size > 0 {
    same_group(lines[..lines.size - 1], members[..lines.size - 1], party)
  }
}

// A party with no value contributes nothing, so there's always some weight to split by.
proof fn share_is_spread_fairly(share: Share, lines: [Valuation]) {
  require share.is_split_among(lines),
    lines.size <= 1 << 48,
    every line in lines { line.contributing_value >= 0 }
  require share.contributing_value.units
    == lines.sum(line => if line.owner == share.party { line.contributing_value.units } else { 0 })
  require share.contribution == 0 or (share.contribution > 0 and share.contributing_value > 0)
  claim share.is_spread_fairly(lines)
  claim every line in lines {
    if line.owner == share.party {
      line.contribution >= 0 and (line.contribution == 0 or line.contributing_value > 0)
    }
  }

  own = lines.filter(line => line.owner == share.party)
  weights = own.map(line => line.contributing_value.units)
  prove weights.sum() == share.contributing_value.units
  parts_are_fair(share.contribution.units, weights)
}

pub proof fn lines_are_fair(
  aboard: [Valuation],
  lines: [Valuation],
  shares: [Share],
  voyage: Voyage,
  at: Int,
) {
  require is_valid(voyage), lists_what_contributes(aboard, voyage, at)
  require lines.size == aboard.size <= 1 << 48, shares.size == voyage.parties.size
  require every i, line in lines {
    line == Valuation { ..aboard[i], contribution: line.contribution }
  }

  require every line in aboard { line.contributing_value >= 0 }
  require every i, share in shares {
    share.party == voyage.parties[i]
      and share.is_split_among(lines)
      and share.contributing_value.units == aboard.sum(line => if line.owner == share.party {
        line.contributing_value.units
      } else {
        0
      })
      and (share.contribution == 0 or (share.contribution > 0 and share.contributing_value > 0))
  }

  claim lists_what_contributes(lines, voyage, at)
  claim every share in shares { share.is_spread_fairly(lines) }
  claim every line in lines {
    line.contribution >= 0 and (line.contribution == 0 or line.contributing_value > 0)
  }

  prove every share in shares {
    share.is_spread_fairly(lines) and every line in lines {
      if line.owner == share.party {
        line.contribution >= 0 and (line.contribution == 0 or line.contributing_value > 0)
      }
    }
  } by {
    share_is_spread_fairly(share, lines)
  }

  prove every line in aboard { voyage.parties.has(line.owner) }
}
