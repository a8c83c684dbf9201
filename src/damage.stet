// Adds up the damage to each property over some of the voyage's incidents.
import ./money { Money, Totals }
import ./terms/rules { damage_to, made_good_to, sacrificed_of }
import ./voyage { Incident, Sacrifice }

// All the damage, whatever its cause or its ruling.
pub fn damage_in(incidents: [Incident]) -> Totals {
  claim every name: Text {
    result.total(name).units == incidents.sum(incident => damage_to(name, incident))
  }

  add_up(incidents, sacrifice => sacrifice.amount, with_accidents: true)
}

// The full amount of the sacrifices, whatever their rulings.
pub fn sacrificed_in(incidents: [Incident]) -> Totals {
  claim every name: Text {
    result.total(name).units == incidents.sum(incident => sacrificed_of(name, incident))
  }

  add_up(incidents, sacrifice => sacrifice.amount, with_accidents: false)
}

// What's allowed for the sacrifices.
pub fn made_good_in(incidents: [Incident]) -> Totals {
  claim every name: Text {
    result.total(name).units == incidents.sum(incident => made_good_to(name, incident))
  }

  add_up(incidents, sacrifice => sacrifice.allowed, with_accidents: false)
}

fn add_up(
  incidents: [Incident],
  figure: pure fn(Sacrifice) -> Money,
  with_accidents: Bool,
) -> Totals {
  claim every name: Text {
    result.total(name).units == incidents.sum(incident => {
      incident.sacrifices.sum(loss => if loss.property == name { figure(loss).units } else { 0 })
        + if with_accidents {
          incident.accidents.sum(loss => if loss.property == name { loss.amount.units } else { 0 })
        } else {
          0
        }
    })
  }

  var totals = Totals()
  for incident in incidents {
    for sacrifice in incident.sacrifices { totals.add(sacrifice.property, figure(sacrifice)) }
    if with_accidents {
      for accident in incident.accidents { totals.add(accident.property, accident.amount) }
    }
  }

  totals
}
