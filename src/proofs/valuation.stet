// Why no value is negative, why sacrificed goods are always valued, and why stopping at the
// adventure's end hides no damage to the cargo.
part of valuation

import ../terms/rules {
  contributes, counted_damage, counted_incidents, damage_to, is_past_adventure, is_valid,
  made_good_from, made_good_to, saved_value, stake, total_damage, was_aboard,
}
import ../voyage { Cargo, Incident, Sacrifice, Voyage, calls_are_in_order }
import ./lists { place_in_filter }

// No more is made good than was lost, and no more is counted than was lost on the whole voyage.
proof fn made_good_is_within_damage(voyage: Voyage, at: Int) {
  require 0 <= at < voyage.incidents.size
  claim every name: Text {
    0
      <= made_good_from(voyage, at, name)
      <= counted_damage(voyage, at, name)
      <= total_damage(voyage, name)
  }
}

// Validation keeps each property's damage within its value.
pub proof fn no_stake_is_negative(voyage: Voyage, at: Int) {
  require is_valid(voyage), 0 <= at < voyage.incidents.size
  claim every party: Text { stake(voyage, at, party) >= 0 }

  made_good_is_within_damage(voyage, at)
}

pub proof fn values_are_in_range(lines: [Valuation], voyage: Voyage, at: Int) {
  require is_valid(voyage), lists_what_contributes(lines, voyage, at)
  claim every line in lines { 0 <= line.contributing_value <= line.sound_value }

  made_good_is_within_damage(voyage, at)
}

// A sacrifice is of something that was aboard, and what's allowed for it lifts any exemption.
proof fn sacrifice_is_valued(lines: [Valuation], voyage: Voyage, at: Int, sacrifice: Sacrifice) {
  require is_valid(voyage), lists_what_contributes(lines, voyage, at)
  require voyage.incidents[at].sacrifices.has(sacrifice), sacrifice.allowed > 0
  claim any line in lines { line.is_for(sacrifice, voyage, at) }

  name = sacrifice.property
  incident = voyage.incidents[at]
  made_good_is_within_damage(voyage, at)
  prove made_good_to(name, incident) >= sacrifice.allowed.units
  prove made_good_from(voyage, at, name) >= made_good_to(name, incident)
  if name != voyage.vessel.name {
    cargo = voyage.cargo.find_where(cargo => cargo.name == name) else 0
    prove contributes(voyage, voyage.cargo[cargo], incident)
    place_in_filter(voyage.cargo, cargo, each => contributes(voyage, each, incident))
    place = voyage.cargo[..cargo].count(each => contributes(voyage, each, incident))
    prove lines[1 + place].is_for(sacrifice, voyage, at)
  }
}

pub proof fn sacrifices_are_valued(lines: [Valuation], voyage: Voyage, at: Int) {
  require is_valid(voyage), lists_what_contributes(lines, voyage, at)
  claim values_every_sacrifice(lines, voyage, at)

  prove every sacrifice in voyage.incidents[at].sacrifices {
    if sacrifice.allowed > 0 {
      any line in lines { line.is_for(sacrifice, voyage, at) }
    }
  } by {
    sacrifice_is_valued(lines, voyage, at, sacrifice)
  }
}

// A valid voyage damages only what's aboard, and no two properties share a name.
proof fn is_unharmed_ashore(voyage: Voyage, cargo: Cargo, incident: Incident) {
  require is_valid(voyage), voyage.cargo.has(cargo), voyage.incidents.has(incident)
  require not was_aboard(voyage, cargo, incident)
  claim damage_to(cargo.name, incident) == 0 and made_good_to(cargo.name, incident) == 0
}

// The cargo is ashore for every incident from the adventure's end on.
proof fn is_unharmed_after_adventure(voyage: Voyage, cargo: Cargo, at: Int) {
  require is_valid(voyage), voyage.cargo.has(cargo), 0 <= at < voyage.incidents.size
  require was_aboard(voyage, cargo, voyage.incidents[at])
  claim counted_damage(voyage, at, cargo.name) == total_damage(voyage, cargo.name)
  claim made_good_from(voyage, at, cargo.name)
    == voyage.incidents[at..].sum(later => made_good_to(cargo.name, later))

  end = counted_incidents(voyage, at)
  prove every i in end..voyage.incidents.size {
    damage_to(cargo.name, voyage.incidents[i]) == 0
      and made_good_to(cargo.name, voyage.incidents[i]) == 0
  } by {
    prove is_past_adventure(voyage, voyage.incidents[at], voyage.incidents[end])
    calls_are_in_order(voyage, end, i)
    is_unharmed_ashore(voyage, cargo, voyage.incidents[i])
  }
}

pub proof fn no_cargo_damage_is_left_out(lines: [Valuation], voyage: Voyage, at: Int) {
  require is_valid(voyage), lists_what_contributes(lines, voyage, at)
  claim values_cargo_on_arrival(lines, voyage, at)

  carried = voyage.cargo.filter(cargo => contributes(voyage, cargo, voyage.incidents[at]))
  prove every i in 1..lines.size {
    lines[i].damage.units == total_damage(voyage, lines[i].property)
      and lines[i].made_good.units
        == voyage.incidents[at..].sum(later => made_good_to(lines[i].property, later))
  } by {
    is_unharmed_after_adventure(voyage, carried[i - 1], at)
  }
}

// A party's appraisals add up to its contributing value.
pub proof fn appraisals_are_stakes(appraisals: [Appraisal], voyage: Voyage, at: Int) {
  require 0 <= at < voyage.incidents.size

  spec properties = contributors_among(voyage.cargo, voyage, voyage.incidents[at])

  require are_appraisals(appraisals, properties, voyage, at)

  claim every party: Text { appraised_for(appraisals, party) == stake(voyage, at, party) }

  prove every party: Text {
    properties.sum(each => if each.owner == party {
      saved_value(voyage, at, each.name, each.value.units)
    } else {
      0
    }) == stake(voyage, at, party)
  }

  prove every i, each in appraisals {
    each.property.owner == properties[i].owner
      and each.contributing_value.units
        == saved_value(voyage, at, properties[i].name, properties[i].value.units)
  }
}

// So do the lines that show them, and those are the lines that the incident should have.
pub proof fn lines_show_stakes(
  lines: [Valuation],
  appraisals: [Appraisal],
  voyage: Voyage,
  at: Int,
) {
  require 0 <= at < voyage.incidents.size, show_appraisals(lines, appraisals)

  spec properties = contributors_among(voyage.cargo, voyage, voyage.incidents[at])

  require are_appraisals(appraisals, properties, voyage, at)

  claim lists_what_contributes(lines, voyage, at)
  claim every party: Text {
    lines.sum(line => if line.owner == party { line.contributing_value.units } else { 0 })
      == appraised_for(appraisals, party)
  }
}
