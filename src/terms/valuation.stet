// The terms in which the claims describe an incident's valuations and exemptions.
part of valuation

import ../money { Money }
import ../voyage { Cargo, Incident, Property, Sacrifice, Voyage }
import ./rules {
  contributes, counted_damage, is_exempt, made_good_from, made_good_to, owns, saved_value,
  total_damage, value_of, was_aboard,
}

// The line is that of the given property in the incident at `at`, and its figures add up.
spec fn Valuation.describes(
  self,
  voyage: Voyage,
  at: Int,
  name: Text,
  owner: Text,
  value: Money,
) -> Bool {
  @property == name
    and @owner == owner
    and @sound_value == value
    and @damage.units == counted_damage(voyage, at, name)
    and @made_good.units == made_good_from(voyage, at, name)
    and @contributing_value.units == @sound_value.units - @damage.units + @made_good.units
}

// There's a line for the vessel, then one for each consignment that contributes, and no other.
pub spec fn lists_what_contributes(lines: [Valuation], voyage: Voyage, at: Int) -> Bool {
  incident = voyage.incidents.get(at) else return false
  vessel = voyage.vessel
  carried = voyage.cargo.filter(cargo => contributes(voyage, cargo, incident))
  lines.size == 1 + carried.size
    and lines[0].describes(voyage, at, vessel.name, vessel.owner, vessel.value)
    and every i, cargo in carried {
      lines[1 + i].describes(voyage, at, cargo.name, cargo.owner, cargo.value)
    }
}

// There's a line for each exempt consignment that was aboard, and no other.
pub spec fn lists_what_is_exempt(lines: [Exemption], voyage: Voyage, incident: Incident) -> Bool {
  spared = voyage.cargo.filter(
    cargo => was_aboard(voyage, cargo, incident) and is_exempt(voyage, cargo, incident)
  )

  lines.size == spared.size and every i, cargo in spared {
    lines[i].property == cargo.name
      and lines[i].owner == cargo.owner
      and lines[i].sound_value == cargo.value
  }
}

// Every allowed sacrifice's property has a line, whatever it's worth.
pub spec fn values_every_sacrifice(lines: [Valuation], voyage: Voyage, at: Int) -> Bool {
  incident = voyage.incidents.get(at) else return false
  every sacrifice in incident.sacrifices {
    sacrifice.allowed == 0 or any line in lines { line.is_for(sacrifice, voyage, at) }
  }
}

// The sacrificed property contributes on what was saved of it, which includes what's allowed.
internal spec fn Valuation.is_for(self, sacrifice: Sacrifice, voyage: Voyage, at: Int) -> Bool {
  @property == sacrifice.property
    and owns(voyage, @owner, @property)
    and @contributing_value.units == saved_value(voyage, at, @property, value_of(voyage, @property))
    and @contributing_value >= sacrifice.allowed
}

// Each consignment's line has all of its damage on the voyage, and all that's made good to it in
// the incident at `at` or a later one.
pub spec fn values_cargo_on_arrival(lines: [Valuation], voyage: Voyage, at: Int) -> Bool {
  0 <= at < voyage.incidents.size and every i in 1..lines.size {
    lines[i].damage.units == total_damage(voyage, lines[i].property)
      and lines[i].made_good.units
        == voyage.incidents[at..].sum(later => made_good_to(lines[i].property, later))
  }
}

// The vessel, and then those of the consignments that contribute.
pub spec fn contributors_among(
  cargo: [Cargo],
  voyage: Voyage,
  incident: Incident,
) -> List<Property> {
  sharing = cargo.filter(each => contributes(voyage, each, incident))
  [voyage.vessel] + sharing.map(each => each.property())
}

// Each property has an appraisal for the incident at `at`, and its figures add up.
pub spec fn are_appraisals(
  appraisals: [Appraisal],
  properties: [Property],
  voyage: Voyage,
  at: Int,
) -> Bool {
  appraisals.size == properties.size and every i, each in appraisals {
    each.property == properties[i]
      and each.damage.units == counted_damage(voyage, at, each.property.name)
      and each.made_good.units == made_good_from(voyage, at, each.property.name)
      and each.contributing_value.units
        == each.property.value.units - each.damage.units + each.made_good.units
  }
}

// Each line has the property and the figures of its appraisal.
pub spec fn show_appraisals(lines: [Valuation], appraisals: [Appraisal]) -> Bool {
  lines.size == appraisals.size and every i, line in lines {
    line.property == appraisals[i].property.name
      and line.owner == appraisals[i].property.owner
      and line.sound_value == appraisals[i].property.value
      and line.damage == appraisals[i].damage
      and line.made_good == appraisals[i].made_good
      and line.contributing_value == appraisals[i].contributing_value
  }
}

pub spec fn appraised_for(appraisals: [Appraisal], party: Text) -> Int {
  appraisals.sum(each => if each.property.owner == party {
    each.contributing_value.units
  } else {
    0
  })
}
