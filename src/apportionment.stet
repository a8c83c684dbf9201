// Shares each incident's allowed losses among the parties.
part terms/apportionment, proofs/apportionment

import ./damage { made_good_in }
import ./money { Money, Totals }
import ./splits { Member, parts_are_fair, split, split_in_groups }
import ./terms/rules {
  credit, expense_credit, is_valid, made_good_to, sacrifice_credit, saved_nothing,
}
import ./valuation {
  Appraisal, Exemption, Valuation, appraisals_are_stakes, appraise, appraised_for,
  contributors_among, lines_show_stakes, no_stake_is_negative, sacrifices_are_valued,
  show_appraisals, sort_aboard, values_are_in_range,
}
import ./voyage { Incident, Property, Voyage }

// An incident with no allowed loss shares nothing. It has its losses, but no valuations, exempt
// consignments or shares, and its contributing value is 0.
pub data Apportionment {
  incident: Text,
  allowed: Money,
  contributing_value: Money,
  losses: List<Loss>,
  valuations: List<Valuation>,   // One for each property that was aboard and isn't exempt.
  exempt: List<Exemption> = [],  // One for each consignment that was aboard and is exempt.
  shares: List<Share>,           // One for each of the voyage's parties, in their order.
}

pub type LossKind = sacrifice | expense | accident

// `name` is that of the damaged property, or of the expense.
pub data Loss { kind: LossKind, name: Text, amount: Money, allowed: Money }

pub data Share {
  party: Text,
  contributing_value: Money,
  contribution: Money,
  allowed: Money,  // The party's own allowed sacrifices and expenses.
}

// Losses were allowed, but everything that could have contributed to them is worthless.
pub data NothingSaved { incident: Text }

pub NothingSaved is Shown {
  fn text(self) -> Text {
    "no value is left to contribute to the losses allowed for \"{@incident}\""
  }
}

// Apportions each of a valid voyage's incidents, in their order.
pub fn apportion_all(voyage: Voyage) -> List<Apportionment> fails NothingSaved {
  proved require is_valid(voyage)

  var incidents = List<Apportionment>()
  for at in 0..voyage.incidents.size { incidents.push(apportion(voyage, at)) }
  incidents
}

// Apportions the incident at index `at` of a valid voyage.
fn apportion(voyage: Voyage, at: Size) -> Apportionment fails NothingSaved {
  require at < voyage.incidents.size
  proved require is_valid(voyage)
  claim fails == saved_nothing(voyage, at)
  claim if succeeds { result.shares_out(voyage.incidents[at]) }
  claim if succeeds { result.splits_by_value() }
  claim if succeeds { result.splits_among_properties() }
  claim if succeeds { result.follows(voyage, at) }
  claim if succeeds { result.charges_the_sacrificed(voyage, at) }
  claim if succeeds { result.itemizes(voyage, at) }
  claim if succeeds { result.has_nothing_negative() }

  incident = voyage.incidents[at]
  allowed = incident.sacrifices.sum(sacrifice => sacrifice.allowed)
    + incident.expenses.sum(expense => expense.allowed)
  if allowed == 0 {
    return Apportionment {
      incident: incident.name,
      allowed,
      contributing_value: 0,
      losses: losses(incident),
      valuations: [],
      exempt: [],
      shares: [],
    }
  }

  (contributors, exempt) = sort_aboard(voyage, at)
  appraisals = appraise(contributors, voyage, at)
  proof appraisals_are_stakes(appraisals, voyage, at)
  proof no_stake_is_negative(voyage, at)
  proof no_credit_is_negative(voyage, incident)

  values = values_by_owner(appraisals)
  credits = allowed_by_party(contributors, voyage, at)
  shares = share_out(allowed, voyage.parties, values, credits)
    else fail NothingSaved { incident: incident.name }

  lines = spread_over_properties(shares, appraisals)
  proof lines_show_stakes(lines, appraisals, voyage, at)
  proof values_are_in_range(lines, voyage, at)
  proof lines_are_fair(lines, shares, voyage, at)
  proof sacrifices_are_valued(lines, voyage, at)
  Apportionment {
    incident: incident.name,
    allowed,
    contributing_value: shares.sum(share => share.contributing_value),
    losses: losses(incident),
    valuations: lines,
    exempt,
    shares,
  }
}

// Splits the allowed losses among the parties by their values. Returns none if they're all 0.
fn share_out(allowed: Money, parties: [Text], values: Totals, credits: Totals) -> List<Share>? {
  proved require allowed > 0, every party in parties { values.total(party) >= 0 }
  claim (result is none) == every party in parties { values.total(party) == 0 }
  claim if result is some(shares) { are_fair_shares(shares, allowed) }
  claim if result is some(shares) {
    shares.size == parties.size and every i, share in shares {
      share.party == parties[i]
        and share.contributing_value == values.total(share.party)
        and share.allowed == credits.total(share.party)
    }
  }

  weights = parties.map(party => values.total(party).units)
  contributions = try split(allowed, weights)
  proof parts_are_fair(allowed.units, weights)
  shares = List.filled_by(parties.size, i => Share {
    party: parties[i],
    contributing_value: Money.units(weights[i]),
    contribution: contributions[i],
    allowed: credits.total(parties[i]),
  })

  prove shares.map(share => share.contributing_value.units) == weights
  prove shares.map(share => share.contribution) == contributions
  shares
}

// Splits each party's contribution among its properties, by their contributing values.
fn spread_over_properties(shares: [Share], appraisals: [Appraisal]) -> List<Valuation> {
  proved require shares.all_distinct(share => share.party)
  claim show_appraisals(result, appraisals)
  claim every share in shares { share.is_split_among(result) }

  var contributions = Totals()
  for at, share in shares {
    invariant every name: Text {
      contributions.total(name) == 0 or shares[..at].any(each => each.party == name)
    }

    invariant every each in shares[..at] { contributions.total(each.party) == each.contribution }

    contributions.add(share.party, share.contribution)
  }

  members =
    appraisals.map(each => Member { group: each.property.owner, weight: each.contributing_value })
  parts = split_in_groups(contributions, members)
  lines = List.filled_by(appraisals.size, i => appraisals[i].with_contribution(parts[i]))
  prove every share in shares { share.is_split_among(lines) } by {
    own_lines_have_parts(lines, members, share)
  }

  lines
}

fn values_by_owner(appraisals: [Appraisal]) -> Totals {
  claim every party: Text {
    result.total(party).units == appraised_for(appraisals, party)
  }

  var values = Totals()
  for each in appraisals { values.add(each.property.owner, each.contributing_value) }
  values
}

// A sacrifice is credited to the property's owner, and an expense to whoever paid it. Whatever has
// an allowed sacrifice is among the contributors.
fn allowed_by_party(contributors: [Property], voyage: Voyage, at: Size) -> Totals {
  require at < voyage.incidents.size
  proved require contributors == contributors_among(voyage.cargo, voyage, voyage.incidents[at])
  claim every party: Text {
    result.total(party).units == credit(voyage, voyage.incidents[at], party)
  }

  incident = voyage.incidents[at]
  made_good = made_good_in(voyage.incidents[at..at + 1])
  prove every name: Text { made_good.total(name).units == made_good_to(name, incident) }

  var allowed = Totals()
  for property in contributors { allowed.add(property.owner, made_good.total(property.name)) }
  prove every party: Text {
    allowed.total(party).units == contributors.sum(each => if each.owner == party {
      made_good_to(each.name, incident)
    } else {
      0
    })
  }

  for done, expense in incident.expenses {
    invariant every party: Text {
      allowed.total(party).units
        == sacrifice_credit(voyage, incident, party)
          + expense_credit(incident.expenses[..done], party)
    }

    allowed.add(expense.paid_by, expense.allowed)
  }

  allowed
}

fn losses(incident: Incident) -> List<Loss> {
  claim lists_every_loss(result, incident)

  sacrifices = incident.sacrifices.map(loss => {
    Loss { kind: :sacrifice, name: loss.property, amount: loss.amount, allowed: loss.allowed }
  })

  expenses = incident.expenses.map(loss => {
    Loss { kind: :expense, name: loss.name, amount: loss.amount, allowed: loss.allowed }
  })

  accidents = incident.accidents.map(loss => {
    Loss { kind: :accident, name: loss.property, amount: loss.amount, allowed: 0 }
  })

  sacrifices + expenses + accidents
}
