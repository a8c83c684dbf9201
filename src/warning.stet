// Works out the warning, which names each party that contributes more than its property is worth.
part terms/warning, proofs/warning

import ./apportionment { Apportionment }
import ./money { Totals }
import ./settlement { Account }
import ./terms/rules { is_valid, worth_at_risk }
import ./valuation { Valuation }
import ./voyage { Voyage }

// Names the parties who contribute more than their property is worth, in one incident or over the
// whole voyage.
pub fn charged_above_value(
  voyage: Voyage,
  incidents: [Apportionment],
  accounts: [Account],
) -> List<Text> {
  proved require is_valid(voyage), has_all_valuations(incidents, voyage)
  claim names_the_overcharged(result, voyage, incidents, accounts)

  worth = worth_by_owner(voyage, incidents)
  overcharged = overcharged_in_one(incidents)
  accounts
    .filter(
      account => account.contribution > worth.total(account.party) or overcharged.has(account.party)
    )
    .map(account => account.party)
}

// A party's total worth can hide these, since it includes cargo that was ashore at the time.
fn overcharged_in_one(incidents: [Apportionment]) -> Set<Text> {
  claim every party: Text {
    result.has(party) == incidents.any(incident => incident.overcharges(party))
  }

  var parties = Set<Text>()
  for incident in incidents {
    for share in incident.shares {
      if share.contribution > share.contributing_value { parties.add(share.party) }
    }
  }

  parties
}

// Only property that had a loss to share is counted, and just once, at its first value, which is
// its highest. The voyage is only there for the proof.
fn worth_by_owner(_voyage: Voyage, incidents: [Apportionment]) -> Totals {
  proved require is_valid(_voyage), has_all_valuations(incidents, _voyage)
  claim every party: Text {
    result.total(party).units == worth_at_risk(_voyage, incidents.size, party)
  }

  var counted = Set<Text>(), worth = Totals()
  for at, incident in incidents {
    // So far, just the property that shared an earlier allowed loss has been counted.
    invariant holds_those_at_risk(counted, _voyage, at)

    // And each owner's total is the worth of that property.
    invariant every party: Text {
      worth.total(party).units == worth_at_risk(_voyage, at, party)
    }

    if incident.allowed == 0 { continue }

    spec before = counted
    proof names_differ(incident.valuations, _voyage, at)
    prove every party: Text {
      worth_at_risk(_voyage, at + 1, party)
        == worth_at_risk(_voyage, at, party) + uncounted_worth(incident.valuations, counted, party)
    } by {
      worth_grows(incident.valuations, counted, _voyage, at, party)
    }

    count_once(incident.valuations, edit counted, edit worth)
    proof counted_after(incident.valuations, before, counted, _voyage, at)
  }

  worth
}

// Adds each property to its owner's worth, unless it has been counted already.
fn count_once(lines: [Valuation], edit counted: Set<Text>, edit worth: Totals) {
  proved require lines.all_distinct(line => line.property)
  claim every name: Text {
    counted.has(name) == ((old counted).has(name) or lines.any(line => line.property == name))
  }

  claim every party: Text {
    worth.total(party).units
      == (old worth).total(party).units + uncounted_worth(lines, old counted, party)
  }

  for at, line in lines {
    invariant every name: Text {
      counted.has(name)
        == ((old counted).has(name) or lines[..at].any(each => each.property == name))
    }

    invariant every party: Text {
      worth.total(party).units
        == (old worth).total(party).units + uncounted_worth(lines[..at], old counted, party)
    }

    if counted.add(line.property) { worth.add(line.owner, line.contributing_value) }
  }
}
