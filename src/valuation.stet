// Works out the value on which each property contributes to an incident.
part proofs/valuation

import ./money { Money, Totals }
import ./rules {
  contributes, counted_damage, is_exempt, keeps_to_its_route, made_good_from, made_good_to, owns,
  saved_value, stake, total_damage, value_of, was_aboard,
}
import ./voyage { Incident, Sacrifice, Voyage, damage_in }

// The figures are taken where the incident's common adventure ends, and leave out anything later.
pub data Valuation {
  property: Text,
  owner: Text,
  sound_value: Money,
  damage: Money,     // Since the voyage began, whatever its cause.
  made_good: Money,  // Sacrifices that were allowed in this incident or a later one.
  contributing_value: Money,
  contribution: Money,  // This property's part of its owner's contribution.
}

// A consignment that was aboard, but is worth too little to contribute, and has no allowed
// sacrifice in the incident.
pub data Exemption { property: Text, owner: Text, sound_value: Money }

// The line is that of the given property in the incident at `at`, and its figures add up.
spec fn Valuation.describes(
  self,
  voyage: Voyage,
  at: Int,
  name: Text,
  owner: Text,
  value: Money,
) -> Bool {
  @property == name
    and @owner == owner
    and @sound_value == value
    and @damage.units == counted_damage(voyage, at, name)
    and @made_good.units == made_good_from(voyage, at, name)
    and @contributing_value.units == @sound_value.units - @damage.units + @made_good.units
}

// There's a line for the vessel, then one for each consignment that contributes, and no other.
pub spec fn lists_what_contributes(lines: [Valuation], voyage: Voyage, at: Int) -> Bool {
  incident = voyage.incidents.get(at) else return false
  vessel = voyage.vessel
  carried = voyage.cargo.filter(cargo => contributes(voyage, cargo, incident))
  lines.size == 1 + carried.size
    and lines[0].describes(voyage, at, vessel.name, vessel.owner, vessel.value)
    and every i, cargo in carried {
      lines[1 + i].describes(voyage, at, cargo.name, cargo.owner, cargo.value)
    }
}

// There's a line for each exempt consignment that was aboard, and no other.
pub spec fn lists_what_is_exempt(lines: [Exemption], voyage: Voyage, incident: Incident) -> Bool {
  spared = voyage.cargo.filter(
    cargo => was_aboard(voyage, cargo, incident) and is_exempt(voyage, cargo, incident)
  )

  lines.size == spared.size and every i, cargo in spared {
    lines[i].property == cargo.name
      and lines[i].owner == cargo.owner
      and lines[i].sound_value == cargo.value
  }
}

// Every allowed sacrifice's property has a line, whatever it's worth.
pub spec fn values_every_sacrifice(lines: [Valuation], voyage: Voyage, at: Int) -> Bool {
  incident = voyage.incidents.get(at) else return false
  every sacrifice in incident.sacrifices {
    sacrifice.allowed == 0 or any line in lines { line.is_for(sacrifice, voyage, at) }
  }
}

// The sacrificed property contributes on what was saved of it, which includes what's allowed.
internal spec fn Valuation.is_for(self, sacrifice: Sacrifice, voyage: Voyage, at: Int) -> Bool {
  @property == sacrifice.property
    and owns(voyage, @owner, @property)
    and @contributing_value.units == saved_value(voyage, at, @property, value_of(voyage, @property))
    and @contributing_value >= sacrifice.allowed
}

// Each consignment's line has all of its damage on the voyage, and all that's made good to it in
// the incident at `at` or a later one.
pub spec fn values_cargo_on_arrival(lines: [Valuation], voyage: Voyage, at: Int) -> Bool {
  0 <= at < voyage.incidents.size and every i in 1..lines.size {
    lines[i].damage.units == total_damage(voyage, lines[i].property)
      and lines[i].made_good.units
        == voyage.incidents[at..].sum(later => made_good_to(lines[i].property, later))
  }
}

// Values everything that contributes to the incident at index `at` of a valid voyage. The
// contributions are left at 0, since they're worked out from these values.
//
// Property contributes on what arrives at the end of the common adventure. What's made good is
// added back, or the owner of sacrificed goods would be paid in full and be the only one to lose
// nothing.
pub fn valuations(voyage: Voyage, at: Size) -> List<Valuation> {
  require at < voyage.incidents.size
  proved require keeps_to_its_route(voyage)
  claim lists_what_contributes(result, voyage, at)
  claim every party: Text {
    result.sum(each => if each.owner == party { each.contributing_value.units } else { 0 })
      == stake(voyage, at, party)
  }

  // The cargo is all ashore by then, so this leaves out only what happens to the vessel.
  end = voyage.incidents_by_adventure_end(at)
  damage = damage_in(voyage.incidents[..end])

  // Earlier sacrifices are left out, since those goods were already gone and weren't at risk.
  made_good = made_good_in(voyage.incidents[at..end])
  properties = voyage.contributors(voyage.incidents[at])
  prove every party: Text {
    properties.sum(each => if each.owner == party {
      saved_value(voyage, at, each.name, each.value.units)
    } else {
      0
    }) == stake(voyage, at, party)
  }

  valued = properties.map(property => Valuation {
    property: property.name,
    owner: property.owner,
    sound_value: property.value,
    damage: damage.total(property.name),
    made_good: made_good.total(property.name),
    contributing_value: property.value
      - damage.total(property.name)
      + made_good.total(property.name),
    contribution: 0,
  })

  prove every i, each in valued {
    each.owner == properties[i].owner
      and each.contributing_value.units
        == saved_value(voyage, at, properties[i].name, properties[i].value.units)
  }

  valued
}

// The exempt consignments that were aboard for the incident, in the order that they were entered.
pub fn exemptions(voyage: Voyage, incident: Incident) -> List<Exemption> {
  claim lists_what_is_exempt(result, voyage, incident)

  made_good = incident.made_good()
  voyage.cargo
    .filter(cargo => voyage.exempts(cargo, made_good) and voyage.is_aboard(cargo, incident))
    .map(cargo => Exemption { property: cargo.name, owner: cargo.owner, sound_value: cargo.value })
}

// What's allowed for each property's sacrifices in the incidents.
pub fn made_good_in(incidents: [Incident]) -> Totals {
  claim every name: Text {
    result.total(name).units == incidents.sum(incident => made_good_to(name, incident))
  }

  var made_good = Totals()
  for incident in incidents {
    for sacrifice in incident.sacrifices { made_good.add(sacrifice.property, sacrifice.allowed) }
  }

  made_good
}
