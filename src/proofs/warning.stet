// Why counting each property once gives its owner's worth over the whole voyage, and why the
// warning leaves nobody out.
part of warning

import ../apportionment { Apportionment }
import ../settlement { Account }
import ../terms/rules {
  allowed_losses, contributes, first_loss_shared, is_valid, saved_value, worth_at_risk,
}
import ../valuation { Valuation, lists_what_contributes }
import ../voyage { Voyage }

proof fn names_differ(lines: [Valuation], voyage: Voyage, at: Int) {
  require is_valid(voyage), lists_what_contributes(lines, voyage, at)
  claim lines.all_distinct(line => line.property)

  carried = voyage.cargo.filter(cargo => contributes(voyage, cargo, voyage.incidents[at]))
  prove carried.all_distinct(cargo => cargo.name)
}

// An incident adds the worth of just the property for which it's the first.
proof fn worth_grows(lines: [Valuation], counted: Set<Text>, voyage: Voyage, at: Int, party: Text) {
  require lists_what_contributes(lines, voyage, at), holds_those_at_risk(counted, voyage, at)
  require allowed_losses(voyage.incidents[at]) > 0
  claim worth_at_risk(voyage, at + 1, party)
    == worth_at_risk(voyage, at, party) + uncounted_worth(lines, counted, party)

  carried = voyage.cargo.filter(cargo => contributes(voyage, cargo, voyage.incidents[at]))
  prove uncounted_worth(lines[1..], counted, party) == carried.sum(cargo => {
    if cargo.owner == party and not counted.has(cargo.name) {
      saved_value(voyage, at, cargo.name, cargo.value.units)
    } else {
      0
    }
  })

  prove every cargo in voyage.cargo {
    (first_loss_shared(voyage, cargo) == at)
      == (contributes(voyage, cargo, voyage.incidents[at]) and not counted.has(cargo.name))
  }

  prove uncounted_worth(lines[1..], counted, party) == voyage.cargo.sum(cargo => {
    if cargo.owner == party and first_loss_shared(voyage, cargo) == at {
      saved_value(voyage, at, cargo.name, cargo.value.units)
    } else {
      0
    }
  })

  prove uncounted_worth(lines, counted, party)
    == uncounted_worth(lines[..1], counted, party) + uncounted_worth(lines[1..], counted, party)
}

// No two properties share a name, so counting one never hides another.
proof fn counted_after(
  lines: [Valuation],
  before: Set<Text>,
  after: Set<Text>,
  voyage: Voyage,
  at: Int,
) {
  require is_valid(voyage),
    lists_what_contributes(lines, voyage, at),
    holds_those_at_risk(before, voyage, at),
    allowed_losses(voyage.incidents[at]) > 0
  require every name: Text {
    after.has(name) == (before.has(name) or lines.any(line => line.property == name))
  }

  claim holds_those_at_risk(after, voyage, at + 1)

  carried = voyage.cargo.filter(cargo => contributes(voyage, cargo, voyage.incidents[at]))
  prove every cargo in carried { lines.any(line => line.property == cargo.name) }
  prove every cargo in voyage.cargo {
    lines.any(line => line.property == cargo.name)
      == contributes(voyage, cargo, voyage.incidents[at])
  }
}

pub proof fn overcharged_are_named(
  names: [Text],
  voyage: Voyage,
  incidents: [Apportionment],
  accounts: [Account],
) {
  require names_the_overcharged(names, voyage, incidents, accounts)
  claim every account in accounts {
    if incidents.any(incident => incident.overcharges(account.party)) { names.has(account.party) }
  }
}
