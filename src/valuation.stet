// Works out the value on which each property contributes to an incident.
part terms/valuation, proofs/valuation

import ./damage { damage_in, made_good_in }
import ./money { Money }
import ./terms/rules { keeps_to_its_route }
import ./voyage { Property, Voyage }

// The figures are taken where the incident's common adventure ends, and leave out anything later.
pub data Valuation {
  property: Text,
  owner: Text,
  sound_value: Money,
  damage: Money,     // Since the voyage began, whatever its cause.
  made_good: Money,  // Sacrifices that were allowed in this incident or a later one.
  contributing_value: Money,
  contribution: Money,  // This property's part of its owner's contribution.
}

// A consignment that was aboard, but is worth too little to contribute, and has no allowed
// sacrifice in the incident.
pub data Exemption { property: Text, owner: Text, sound_value: Money }

// What a property contributes on. It becomes a Valuation once its contribution is known.
pub data Appraisal {
  property: Property,
  damage: Money,
  made_good: Money,
  contributing_value: Money,
}

pub fn Appraisal.with_contribution(self, contribution: Money) -> Valuation {
  Valuation {
    property: @property.name,
    owner: @property.owner,
    sound_value: @property.value,
    damage: @damage,
    made_good: @made_good,
    contributing_value: @contributing_value,
    contribution,
  }
}

// Sorts the property that was aboard for the incident at `at` into what contributes and what's
// exempt. Both are in the order entered, and the vessel is the first that contributes.
pub fn sort_aboard(voyage: Voyage, at: Size) -> (List<Property>, List<Exemption>) {
  require at < voyage.incidents.size
  claim result.0 == contributors_among(voyage.cargo, voyage, voyage.incidents[at])
  claim lists_what_is_exempt(result.1, voyage, voyage.incidents[at])

  incident = voyage.incidents[at]
  made_good = made_good_in(voyage.incidents[at..at + 1])

  var contributors: List<Property> = [voyage.vessel], exempt = List<Exemption>()
  for done, cargo in voyage.cargo {
    invariant contributors == contributors_among(voyage.cargo[..done], voyage, incident)

    if not voyage.is_aboard(cargo, incident) { continue }
    if cargo.value < voyage.exempt_below and made_good.total(cargo.name) == 0 {
      exempt.push(Exemption { property: cargo.name, owner: cargo.owner, sound_value: cargo.value })
    } else {
      contributors.push(cargo.property())
    }
  }

  (contributors, exempt)
}

// Values the properties that contribute to the incident at `at` of a valid voyage.
//
// Property contributes on what arrives at the end of the common adventure. What's made good is
// added back, or the owner of sacrificed goods would be paid in full and be the only one to lose
// nothing.
pub fn appraise(contributors: [Property], voyage: Voyage, at: Size) -> List<Appraisal> {
  require at < voyage.incidents.size
  proved require keeps_to_its_route(voyage)
  claim are_appraisals(result, contributors, voyage, at)

  // The cargo is all ashore by then, so this leaves out only what happens to the vessel.
  end = voyage.incidents_by_adventure_end(at)
  damage = damage_in(voyage.incidents[..end])

  // Earlier sacrifices are left out, since those goods were already gone and weren't at risk.
  made_good = made_good_in(voyage.incidents[at..end])
  contributors.map(property => {
    lost = damage.total(property.name)
    restored = made_good.total(property.name)
    Appraisal {
      property,
      damage: lost,
      made_good: restored,
      contributing_value: property.value - lost + restored,
    }
  })
}
