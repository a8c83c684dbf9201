// The terms in which the claims describe one incident's apportionment.
part of apportionment

import ../money { Money }
import ../valuation {
  Valuation, lists_what_contributes, lists_what_is_exempt, values_every_sacrifice,
}
import ../voyage { Incident, Voyage }
import ./rules { allowed_losses, credit, is_proportional, parts_of, stake }

// The contributions add up to the incident's allowed losses, and each is in proportion to its
// value.
pub spec fn Apportionment.shares_out(self, incident: Incident) -> Bool {
  @allowed.units == allowed_losses(incident)
    and @shares.sum(share => share.contribution.units) == @allowed.units
    and @shares.sum(share => share.contributing_value.units) == @contributing_value.units
    and every share in @shares {
      is_proportional(
        share.contribution.units, @allowed.units, share.contributing_value.units,
        @contributing_value.units,
      )
    }
}

// The contributions are the standard library's split of the allowed losses by the parties' values.
pub spec fn Apportionment.splits_by_value(self) -> Bool {
  weights = @shares.map(share => share.contributing_value.units)
  @shares.is_empty()
    or (@allowed.split_by_weights(weights) is some(parts)
      and parts == @shares.map(share => share.contribution))
}

// Each party's contribution is split among its properties, and no property's part is negative.
pub spec fn Apportionment.splits_among_properties(self) -> Bool {
  (every share in @shares {
    share.is_split_among(@valuations) and share.is_spread_fairly(@valuations)
  })
    and every line in @valuations {
      line.contribution >= 0 and (line.contribution == 0 or line.contributing_value > 0)
    }
}

// The contributions of the party's properties are the standard library's split of its own.
pub spec fn Share.is_split_among(self, lines: [Valuation]) -> Bool {
  own = lines.filter(line => line.owner == @party)
  own.map(line => line.contribution.units)
    == parts_of(@contribution.units, own.map(line => line.contributing_value.units))
}

// They add up to the party's contribution, and each is in proportion to its value.
pub spec fn Share.is_spread_fairly(self, lines: [Valuation]) -> Bool {
  own = lines.filter(line => line.owner == @party)
  own.sum(line => line.contribution.units) == @contribution.units and every line in own {
    is_proportional(
      line.contribution.units, @contribution.units, line.contributing_value.units,
      @contributing_value.units,
    )
  }
}

// If any loss was allowed, each party has a share, with the contributing value and the credit that
// the voyage gives it. Otherwise nobody has one.
pub spec fn Apportionment.follows(self, voyage: Voyage, at: Int) -> Bool {
  0 <= at < voyage.incidents.size
    and @shares.size
      == (if allowed_losses(voyage.incidents[at]) > 0 { voyage.parties.size } else { 0 })
    and every i, share in @shares {
      share.party == voyage.parties[i]
        and share.contributing_value.units == stake(voyage, at, share.party)
        and share.allowed.units == credit(voyage, voyage.incidents[at], share.party)
    }
}

// Whatever has an allowed sacrifice has a valuation, and each party contributes on the sum of its
// own valuations.
pub spec fn Apportionment.charges_the_sacrificed(self, voyage: Voyage, at: Int) -> Bool {
  values_every_sacrifice(@valuations, voyage, at) and every share in @shares {
    share.contributing_value.units == @valuations.sum(line => if line.owner == share.party {
      line.contributing_value.units
    } else {
      0
    })
  }
}

// Each loss has its line. So does each property aboard, among either the valuations or the exempt,
// but only if any loss was allowed.
pub spec fn Apportionment.itemizes(self, voyage: Voyage, at: Int) -> Bool {
  incident = voyage.incidents.get(at) else return false
  @incident == incident.name
    and lists_every_loss(@losses, incident)
    and if allowed_losses(incident) > 0 {
      lists_what_contributes(@valuations, voyage, at)
        and lists_what_is_exempt(@exempt, voyage, incident)
    } else {
      @valuations.is_empty() and @exempt.is_empty()
    }
}

// The sacrifices, the expenses and then the accidents are each shown in full, with their rulings.
spec fn lists_every_loss(lines: [Loss], incident: Incident) -> Bool {
  first_expense = incident.sacrifices.size
  first_accident = first_expense + incident.expenses.size
  lines.size == first_accident + incident.accidents.size
    and (every i, loss in incident.sacrifices {
      lines[i].shows(:sacrifice, loss.property, loss.amount, loss.allowed)
    })
    and (every i, loss in incident.expenses {
      lines[first_expense + i].shows(:expense, loss.name, loss.amount, loss.allowed)
    })
    and every i, loss in incident.accidents {
      lines[first_accident + i].shows(:accident, loss.property, loss.amount, 0)
    }
}

spec fn Loss.shows(self, kind: LossKind, name: Text, amount: Money, allowed: Money) -> Bool {
  @kind == kind and @name == name and @amount == amount and @allowed == allowed
}

// The party contributes more than the value that it contributes on.
pub spec fn Apportionment.overcharges(self, party: Text) -> Bool {
  @shares.any(share => share.party == party and share.contribution > share.contributing_value)
}

pub spec fn Apportionment.has_nothing_negative(self) -> Bool {
  (every line in @valuations { 0 <= line.contributing_value <= line.sound_value })
    and every share in @shares {
      share.contributing_value >= 0 and share.contribution >= 0 and share.allowed >= 0
    }
}

// The contributions are the standard library's split of the loss by the values. They add up to it,
// and each is in proportion.
spec fn are_fair_shares(shares: [Share], loss: Money) -> Bool {
  whole = shares.sum(share => share.contributing_value.units)
  loss.split_by_weights(shares.map(share => share.contributing_value.units))
      == shares.map(share => share.contribution)
    and shares.sum(share => share.contribution.units) == loss.units
    and every share in shares {
      share.contribution >= 0
        and is_proportional(
          share.contribution.units, loss.units, share.contributing_value.units, whole,
        )
    }
}
