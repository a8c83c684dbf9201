// Works out what each cover bears of its property's contributions, and recovers of its sacrifices.
part terms/insurance, proofs/insurance

import ./apportionment { Apportionment }
import ./damage { made_good_in }
import ./money { Money, Totals }
import ./recovery { recoveries }
import ./splits { Member, split_in_groups }
import ./terms/rules {
  cover_part, has_room_for_owners, has_sound_covers, has_unique_names, total_insured,
}
import ./voyage { Voyage }

// A cover's position over the whole voyage, which is one line of its insurer's bill.
pub data CoverAccount {
  property: Text,
  owner: Text,
  insurer: Text,
  insured_for: Money,
  bears: Money,     // Of the property's contributions to all of the incidents.
  recovers: Money,  // Of what's allowed for the property's sacrifices.
}

// Returns an account for each of a valid voyage's covers, in their order.
pub fn cover_accounts(voyage: Voyage, incidents: [Apportionment]) -> List<CoverAccount> {
  proved require has_unique_names(voyage), has_sound_covers(voyage)
  claim lists_every_cover(result, voyage)
  claim bills_every_cover(result, voyage, incidents)
  claim has_room_for_owners(voyage)

  if voyage.insurance.is_empty() { return [] }

  members = covers_then_owners(voyage)
  borne = add_up_borne(voyage, members, incidents)
  made_good = made_good_in(voyage.incidents)
  recovered = recoveries(voyage, made_good, split_among_covers(voyage, members, made_good))
  owners = voyage.owners()
  List.filled_by(voyage.insurance.size, i => {
    cover = voyage.insurance[i]
    CoverAccount {
      property: cover.property,
      owner: owners[cover.property],
      insurer: cover.insurer,
      insured_for: cover.insured_for,
      bears: borne[i],
      recovers: recovered[i],
    }
  })
}

// Those who share a property's figures are its covers, and its owner for the value that's
// uninsured. The covers come first, so that they keep their indexes, and win a tie for an odd cent.
fn covers_then_owners(voyage: Voyage) -> List<Member> {
  claim lists_covers_then_owners(result, voyage)

  var insured = Totals()
  for cover in voyage.insurance { insured.add(cover.property, cover.insured_for) }
  prove every name: Text { insured.total(name).units == total_insured(voyage, name) }

  covers =
    voyage.insurance.map(cover => Member { group: cover.property, weight: cover.insured_for })
  owners = voyage.properties().map(property => Member {
    group: property.name,
    weight: max(property.value - insured.total(property.name), 0),
  })

  covers + owners
}

// Splits each property's amount. The covers' parts come first. The voyage is only there for the
// proof.
fn split_among_covers(_voyage: Voyage, members: [Member], amounts: Totals) -> List<Money> {
  proved require has_unique_names(_voyage),
    has_sound_covers(_voyage),
    lists_covers_then_owners(members, _voyage)
  claim result.size == members.size
  claim every i, cover in _voyage.insurance {
    result[i].units == cover_part(_voyage, i, amounts.total(cover.property).units)
  }

  parts = split_in_groups(amounts, members)
  prove every i, cover in _voyage.insurance {
    parts[i].units == cover_part(_voyage, i, amounts.total(cover.property).units)
  } by {
    cover_is_in_its_group(members, _voyage, i, cover.property)
  }

  parts
}

// What each cover bears in all. The sum insured limits each incident's part, and not the total.
fn add_up_borne(voyage: Voyage, members: [Member], incidents: [Apportionment]) -> List<Money> {
  proved require has_unique_names(voyage),
    has_sound_covers(voyage),
    lists_covers_then_owners(members, voyage)
  claim result.size == voyage.insurance.size
  claim every i, total in result {
    total.units == incidents.sum(incident => borne_in(incident, voyage, i))
  }

  var borne = List.filled(voyage.insurance.size, Money(0))
  for at, incident in incidents {
    invariant borne.size == voyage.insurance.size and every i, total in borne {
      total.units == incidents[..at].sum(each => borne_in(each, voyage, i))
    }

    // A damage report mustn't cost a pass over the covers.
    if incident.valuations.is_empty() { continue }

    parts = split_among_covers(voyage, members, contributions_by_property(incident))
    for i, cover in voyage.insurance { borne[i] += min(parts[i], cover.insured_for) }
  }

  borne
}

fn contributions_by_property(incident: Apportionment) -> Totals {
  claim every name: Text { result.total(name).units == contribution_of(incident, name) }

  var contributions = Totals()
  for line in incident.valuations { contributions.add(line.property, line.contribution) }
  contributions
}

// Returns each party's insurance debit, and then its credit.
pub fn debits_and_credits(covers: [CoverAccount]) -> (Totals, Totals) {
  claim every party: Text { result.0.total(party).units == debit_of(covers, party) }
  claim every party: Text { result.1.total(party).units == credit_of(covers, party) }

  var debits = Totals(), credits = Totals()
  for cover in covers {
    debits.add(cover.insurer, cover.bears)
    credits.add(cover.owner, cover.bears)
    debits.add(cover.owner, cover.recovers)
    credits.add(cover.insurer, cover.recovers)
  }

  (debits, credits)
}
