// Works out the warning, which names each party that contributes more than its property is worth.
import ./apportionment { Apportionment }
import ./money { Totals }
import ./settlement { Account }
import ./terms/rules {
  allowed_losses, contributes, first_loss, first_loss_shared, is_valid, saved_value, worth_at_risk,
}
import ./valuation { Valuation, lists_what_contributes }
import ./voyage { Voyage }

pub spec fn names_the_overcharged(
  names: [Text],
  voyage: Voyage,
  incidents: [Apportionment],
  accounts: [Account],
) -> Bool {
  names
    == accounts
      .filter(
        account => account.contribution.units
            > worth_at_risk(voyage, voyage.incidents.size, account.party)
          or incidents.any(incident => incident.overcharges(account.party))
      )
      .map(account => account.party)
}

// The voyage is only there for the proof.
pub fn charged_above_value(
  _voyage: Voyage,
  worth: Totals,
  incidents: [Apportionment],
  accounts: [Account],
) -> List<Text> {
  proved require every party: Text {
    worth.total(party).units == worth_at_risk(_voyage, _voyage.incidents.size, party)
  }

  claim names_the_overcharged(result, _voyage, incidents, accounts)
  claim every account in accounts {
    if incidents.any(incident => incident.overcharges(account.party)) { result.has(account.party) }
  }

  overcharged = overcharged_in_one(incidents)
  accounts
    .filter(
      account => account.contribution > worth.total(account.party) or overcharged.has(account.party)
    )
    .map(account => account.party)
}

// A party's total worth can hide these, since it includes cargo that was ashore at the time.
fn overcharged_in_one(incidents: [Apportionment]) -> Set<Text> {
  claim every party: Text {
    result.has(party) == incidents.any(incident => incident.overcharges(party))
  }

  var parties = Set<Text>()
  for incident in incidents {
    for share in incident.shares {
      if share.contribution > share.contributing_value { parties.add(share.party) }
    }
  }

  parties
}

// Only property that had a loss to share is counted, and just once, at its first value, which is
// its highest. The voyage is only there for the proof.
pub fn worth_by_owner(_voyage: Voyage, incidents: [Apportionment]) -> Totals {
  proved require is_valid(_voyage), incidents.size == _voyage.incidents.size
  proved require every at, incident in incidents {
    incident.allowed.units == allowed_losses(_voyage.incidents[at])
      and (incident.allowed == 0 or lists_what_contributes(incident.valuations, _voyage, at))
  }

  claim every party: Text {
    result.total(party).units == worth_at_risk(_voyage, incidents.size, party)
  }

  var counted = Set<Text>(), worth = Totals()
  for at, incident in incidents {
    // So far, just the property that shared an earlier allowed loss has been counted.
    invariant holds_those_at_risk(counted, _voyage, at)

    // And each owner's total is the worth of that property.
    invariant every party: Text {
      worth.total(party).units == worth_at_risk(_voyage, at, party)
    }

    if incident.allowed == 0 { continue }

    spec before = counted
    proof names_differ(incident.valuations, _voyage, at)
    prove every party: Text {
      worth_at_risk(_voyage, at + 1, party)
        == worth_at_risk(_voyage, at, party) + uncounted_worth(incident.valuations, counted, party)
    } by {
      worth_grows(incident.valuations, counted, _voyage, at, party)
    }

    count_once(incident.valuations, edit counted, edit worth)
    proof counted_after(incident.valuations, before, counted, _voyage, at)
  }

  worth
}

// Adds each property to its owner's worth, unless it has been counted already.
fn count_once(lines: [Valuation], edit counted: Set<Text>, edit worth: Totals) {
  proved require lines.all_distinct(line => line.property)
  claim every name: Text {
    counted.has(name) == ((old counted).has(name) or lines.any(line => line.property == name))
  }

  claim every party: Text {
    worth.total(party).units
      == (old worth).total(party).units + uncounted_worth(lines, old counted, party)
  }

  for at, line in lines {
    invariant every name: Text {
      counted.has(name)
        == ((old counted).has(name) or lines[..at].any(each => each.property == name))
    }

    invariant every party: Text {
      worth.total(party).units
        == (old worth).total(party).units + uncounted_worth(lines[..at], old counted, party)
    }

    if counted.add(line.property) { worth.add(line.owner, line.contributing_value) }
  }
}

spec fn uncounted_worth(lines: [Valuation], counted: Set<Text>, party: Text) -> Int {
  lines.sum(line => if line.owner == party and not counted.has(line.property) {
    line.contributing_value.units
  } else {
    0
  })
}

// A property's name is in the set if it shared an allowed loss in the first `count` incidents.
spec fn holds_those_at_risk(names: Set<Text>, voyage: Voyage, count: Int) -> Bool {
  names.has(voyage.vessel.name) == (first_loss(voyage) < count) and every cargo in voyage.cargo {
    names.has(cargo.name) == (first_loss_shared(voyage, cargo) < count)
  }
}

proof fn names_differ(lines: [Valuation], voyage: Voyage, at: Int) {
  require is_valid(voyage), lists_what_contributes(lines, voyage, at)
  claim lines.all_distinct(line => line.property)

  carried = voyage.cargo.filter(cargo => contributes(voyage, cargo, voyage.incidents[at]))
  prove carried.all_distinct(cargo => cargo.name)
}

// An incident adds the worth of just the property for which it's the first.
proof fn worth_grows(lines: [Valuation], counted: Set<Text>, voyage: Voyage, at: Int, party: Text) {
  require lists_what_contributes(lines, voyage, at), holds_those_at_risk(counted, voyage, at)
  require allowed_losses(voyage.incidents[at]) > 0
  claim worth_at_risk(voyage, at + 1, party)
    == worth_at_risk(voyage, at, party) + uncounted_worth(lines, counted, party)

  carried = voyage.cargo.filter(cargo => contributes(voyage, cargo, voyage.incidents[at]))
  prove uncounted_worth(lines[1..], counted, party) == carried.sum(cargo => {
    if cargo.owner == party and not counted.has(cargo.name) {
      saved_value(voyage, at, cargo.name, cargo.value.units)
    } else {
      0
    }
  })

  prove every cargo in voyage.cargo {
    (first_loss_shared(voyage, cargo) == at)
      == (contributes(voyage, cargo, voyage.incidents[at]) and not counted.has(cargo.name))
  }

  prove uncounted_worth(lines[1..], counted, party) == voyage.cargo.sum(cargo => {
    if cargo.owner == party and first_loss_shared(voyage, cargo) == at {
      saved_value(voyage, at, cargo.name, cargo.value.units)
    } else {
      0
    }
  })

  prove uncounted_worth(lines, counted, party)
    == uncounted_worth(lines[..1], counted, party) + uncounted_worth(lines[1..], counted, party)
}

// No two properties share a name, so counting one never hides another.
proof fn counted_after(
  lines: [Valuation],
  before: Set<Text>,
  after: Set<Text>,
  voyage: Voyage,
  at: Int,
) {
  require is_valid(voyage),
    lists_what_contributes(lines, voyage, at),
    holds_those_at_risk(before, voyage, at),
    allowed_losses(voyage.incidents[at]) > 0
  require every name: Text {
    after.has(name) == (before.has(name) or lines.any(line => line.property == name))
  }

  claim holds_those_at_risk(after, voyage, at + 1)

  carried = voyage.cargo.filter(cargo => contributes(voyage, cargo, voyage.incidents[at]))
  prove every cargo in carried { lines.any(line => line.property == cargo.name) }
  prove every cargo in voyage.cargo {
    lines.any(line => line.property == cargo.name)
      == contributes(voyage, cargo, voyage.incidents[at])
  }
}
