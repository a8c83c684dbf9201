// Works out what each cover bears of its property's contributions, and recovers of its sacrifices.
part proofs/insurance

import ./apportionment { Apportionment }
import ./groups { Member, split_in_groups }
import ./money { Money, Totals }
import ./recovery { are_recoveries, recoveries }
import ./terms/rules {
  cover_part, has_sound_covers, has_unique_names, left_unpaid, made_good_to, owns, sum_over_covers,
  total_insured, total_made_good,
}
import ./valuation { made_good_in }
import ./voyage { Voyage }

// A cover's position over the whole voyage, which is one line of its insurer's bill.
pub data CoverAccount {
  property: Text,
  owner: Text,
  insurer: Text,
  insured_for: Money,
  bears: Money,     // Of the property's contributions to all of the incidents.
  recovers: Money,  // Of what's allowed for the property's sacrifices.
}

// What the party's covers bear, and what its own insurers recover.
pub spec fn debit_of(covers: [CoverAccount], party: Text) -> Int {
  covers.sum(cover => if cover.insurer == party { cover.bears.units } else { 0 })
    + covers.sum(cover => if cover.owner == party { cover.recovers.units } else { 0 })
}

// What the party's own insurers bear, and what its covers recover.
pub spec fn credit_of(covers: [CoverAccount], party: Text) -> Int {
  covers.sum(cover => if cover.owner == party { cover.bears.units } else { 0 })
    + covers.sum(cover => if cover.insurer == party { cover.recovers.units } else { 0 })
}

// There's an account for each of the voyage's covers, and it names the property's real owner.
pub spec fn lists_every_cover(accounts: [CoverAccount], voyage: Voyage) -> Bool {
  accounts.size == voyage.insurance.size and every i, cover in voyage.insurance {
    accounts[i].property == cover.property
      and accounts[i].insurer == cover.insurer
      and accounts[i].insured_for == cover.insured_for
      and owns(voyage, accounts[i].owner, cover.property)
  }
}

pub spec fn contribution_of(incident: Apportionment, property: Text) -> Int {
  incident.valuations.sum(line => if line.property == property {
    line.contribution.units
  } else {
    0
  })
}

// What the cover at index `i` bears in one incident.
pub spec fn borne_in(incident: Apportionment, voyage: Voyage, i: Int) -> Int {
  cover = voyage.insurance.get(i) else return 0
  min(cover_part(voyage, i, contribution_of(incident, cover.property)), cover.insured_for.units)
}

// Each cover bears its part in each incident, and recovers its part of the voyage's sacrifices.
pub spec fn bills_every_cover(
  accounts: [CoverAccount],
  voyage: Voyage,
  incidents: [Apportionment],
) -> Bool {
  are_recoveries(accounts.map(account => account.recovers), voyage)
    and every i, account in accounts {
      account.bears.units == incidents.sum(incident => borne_in(incident, voyage, i))
    }
}

// No cover bears more in the incident than it's insured for. A property's covers together bear no
// more than its contribution, so what's left for its owner is never negative.
pub spec fn keeps_covers_within_limits(incident: Apportionment, voyage: Voyage) -> Bool {
  (every i, cover in voyage.insurance {
    0 <= borne_in(incident, voyage, i) <= cover.insured_for.units
  })
    and every property: Text {
      sum_over_covers(voyage, property, i => borne_in(incident, voyage, i))
        <= contribution_of(incident, property)
    }
}

// No insurer recovers more than it paid, and a property's covers together recover no more than was
// allowed for its sacrifices.
pub spec fn recovers_only_what_was_paid(accounts: [CoverAccount], voyage: Voyage) -> Bool {
  accounts.size == voyage.insurance.size
    and (every i, account in accounts { 0 <= account.recovers <= voyage.insurance[i].claim_paid })
    and every property: Text {
      recovered_on(accounts, property) <= total_made_good(voyage, property)
    }
}

// What's allowed for a property's sacrifices goes to its owner, less what its covers recover.
pub spec fn keeps_only_what_is_unpaid(accounts: [CoverAccount], voyage: Voyage) -> Bool {
  every property: Text {
    total_made_good(voyage, property) - recovered_on(accounts, property)
      <= left_unpaid(voyage, property)
  }
}

pub spec fn recovered_on(accounts: [CoverAccount], property: Text) -> Int {
  accounts.sum(account => if account.property == property { account.recovers.units } else { 0 })
}

// A cover on a small consignment bears nothing in an incident that allows no sacrifice of it.
pub spec fn bears_nothing_for_the_exempt(voyage: Voyage, incidents: [Apportionment]) -> Bool {
  incidents.size == voyage.incidents.size and every i, cover in voyage.insurance {
    every cargo in voyage.cargo {
      if cargo.name == cover.property and cargo.value < voyage.exempt_below {
        every at, incident in incidents {
          made_good_to(cargo.name, voyage.incidents[at]) > 0 or borne_in(incident, voyage, i) == 0
        }
      }
    }
  }
}

// There's a member for each cover, and then one for each property's uninsured value.
pub spec fn lists_covers_then_owners(members: [Member], voyage: Voyage) -> Bool {
  count = voyage.insurance.size
  members.size == count + 1 + voyage.cargo.size
    and (every i, cover in voyage.insurance {
      members[i].group == cover.property and members[i].weight == cover.insured_for
    })
    and stands_for_owner(members[count], voyage, voyage.vessel.name, voyage.vessel.value)
    and every i, cargo in voyage.cargo {
      stands_for_owner(members[count + 1 + i], voyage, cargo.name, cargo.value)
    }
}

spec fn stands_for_owner(member: Member, voyage: Voyage, property: Text, value: Money) -> Bool {
  member.group == property
    and member.weight.units == max(value.units - total_insured(voyage, property), 0)
}

// Returns an account for each of a valid voyage's covers, in their order.
pub fn cover_accounts(voyage: Voyage, incidents: [Apportionment]) -> List<CoverAccount> {
  proved require has_unique_names(voyage), has_sound_covers(voyage)
  claim lists_every_cover(result, voyage)
  claim bills_every_cover(result, voyage, incidents)
  claim voyage.insurance.size < 1 << 48  // So a list of weights has room for the owner's too.

  if voyage.insurance.is_empty() { return [] }

  members = covers_then_owners(voyage)
  borne = add_up_borne(voyage, members, incidents)
  made_good = made_good_in(voyage.incidents)
  recovered = recoveries(voyage, made_good, split_among_covers(voyage, members, made_good))
  owners = voyage.owners()
  List.filled_by(voyage.insurance.size, i => {
    cover = voyage.insurance[i]
    CoverAccount {
      property: cover.property,
      owner: owners[cover.property],
      insurer: cover.insurer,
      insured_for: cover.insured_for,
      bears: borne[i],
      recovers: recovered[i],
    }
  })
}

// Those who share a property's figures are its covers, and its owner for the value that's
// uninsured. The covers come first, so that they keep their indexes, and win a tie for an odd cent.
fn covers_then_owners(voyage: Voyage) -> List<Member> {
  claim lists_covers_then_owners(result, voyage)

  var insured = Totals()
  for cover in voyage.insurance { insured.add(cover.property, cover.insured_for) }
  prove every name: Text { insured.total(name).units == total_insured(voyage, name) }

  covers =
    voyage.insurance.map(cover => Member { group: cover.property, weight: cover.insured_for })
  owners = voyage.properties().map(property => Member {
    group: property.name,
    weight: max(property.value - insured.total(property.name), 0),
  })

  covers + owners
}

// Splits each property's amount. The covers' parts come first. The voyage is only there for the
// proof.
fn split_among_covers(_voyage: Voyage, members: [Member], amounts: Totals) -> List<Money> {
  proved require has_unique_names(_voyage),
    has_sound_covers(_voyage),
    lists_covers_then_owners(members, _voyage)
  claim result.size == members.size
  claim every i, cover in _voyage.insurance {
    result[i].units == cover_part(_voyage, i, amounts.total(cover.property).units)
  }

  parts = split_in_groups(amounts, members)
  prove every i, cover in _voyage.insurance {
    parts[i].units == cover_part(_voyage, i, amounts.total(cover.property).units)
  } by {
    cover_is_in_its_group(members, _voyage, i)
  }

  parts
}

// What each cover bears in all. The sum insured limits each incident's part, and not the total.
fn add_up_borne(voyage: Voyage, members: [Member], incidents: [Apportionment]) -> List<Money> {
  proved require has_unique_names(voyage),
    has_sound_covers(voyage),
    lists_covers_then_owners(members, voyage)
  claim result.size == voyage.insurance.size
  claim every i, total in result {
    total.units == incidents.sum(incident => borne_in(incident, voyage, i))
  }

  var borne = List.filled(voyage.insurance.size, Money(0))
  for at, incident in incidents {
    invariant borne.size == voyage.insurance.size and every i, total in borne {
      total.units == incidents[..at].sum(each => borne_in(each, voyage, i))
    }

    // A damage report mustn't cost a pass over the covers.
    if incident.valuations.is_empty() { continue }

    parts = split_among_covers(voyage, members, contributions_by_property(incident))
    for i, cover in voyage.insurance { borne[i] += min(parts[i], cover.insured_for) }
  }

  borne
}

fn contributions_by_property(incident: Apportionment) -> Totals {
  claim every name: Text { result.total(name).units == contribution_of(incident, name) }

  var contributions = Totals()
  for line in incident.valuations { contributions.add(line.property, line.contribution) }
  contributions
}

// Returns each party's insurance debit, and then its credit.
pub fn debits_and_credits(covers: [CoverAccount]) -> (Totals, Totals) {
  claim every party: Text { result.0.total(party).units == debit_of(covers, party) }
  claim every party: Text { result.1.total(party).units == credit_of(covers, party) }

  var debits = Totals(), credits = Totals()
  for cover in covers {
    debits.add(cover.insurer, cover.bears)
    credits.add(cover.owner, cover.bears)
    debits.add(cover.owner, cover.recovers)
    credits.add(cover.insurer, cover.recovers)
  }

  (debits, credits)
}
