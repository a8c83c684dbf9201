// The terms in which the claims describe the warning.
part of warning

import ../apportionment { Apportionment }
import ../settlement { Account }
import ../valuation { Valuation, lists_what_contributes }
import ../voyage { Voyage }
import ./rules { allowed_losses, first_loss, first_loss_shared, worth_at_risk }

pub spec fn names_the_overcharged(
  names: [Text],
  voyage: Voyage,
  incidents: [Apportionment],
  accounts: [Account],
) -> Bool {
  names
    == accounts
      .filter(
        account => account.contribution.units
            > worth_at_risk(voyage, voyage.incidents.size, account.party)
          or incidents.any(incident => incident.overcharges(account.party))
      )
      .map(account => account.party)
}

spec fn uncounted_worth(lines: [Valuation], counted: Set<Text>, party: Text) -> Int {
  lines.sum(line => if line.owner == party and not counted.has(line.property) {
    line.contributing_value.units
  } else {
    0
  })
}

// A property's name is in the set if it shared an allowed loss in the first `count` incidents.
spec fn holds_those_at_risk(names: Set<Text>, voyage: Voyage, count: Int) -> Bool {
  names.has(voyage.vessel.name) == (first_loss(voyage) < count) and every cargo in voyage.cargo {
    names.has(cargo.name) == (first_loss_shared(voyage, cargo) < count)
  }
}

// Each incident that has an allowed loss values all of the property that shares it.
pub spec fn has_all_valuations(incidents: [Apportionment], voyage: Voyage) -> Bool {
  incidents.size == voyage.incidents.size and every at, incident in incidents {
    incident.allowed.units == allowed_losses(voyage.incidents[at])
      and (incident.allowed == 0 or lists_what_contributes(incident.valuations, voyage, at))
  }
}
