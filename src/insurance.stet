// Works out what each cover bears of its property's contributions, and recovers of its sacrifices.
import ./apportionment { Apportionment }
import ./groups { Member, split_in_groups }
import ./money { Money, Totals }
import ./rules { owns }
import ./valuation { made_good_in }
import ./voyage { Voyage }

// A cover's position over the whole voyage, which is one line of its insurer's bill.
pub data CoverAccount {
  property: Text,
  owner: Text,
  insurer: Text,
  insured_for: Money,
  bears: Money,  // Its part of the property's contributions to all of the incidents.
  // Its part of what's allowed for the property's sacrifices, up to its claim paid.
  recovers: Money,
}

// What the party's covers bear, and what its own insurers recover.
pub spec fn debit_of(covers: [CoverAccount], party: Text) -> Int {
  covers.sum(cover => if cover.insurer == party { cover.bears.units } else { 0 })
    + covers.sum(cover => if cover.owner == party { cover.recovers.units } else { 0 })
}

// What the party's own insurers bear, and what its covers recover.
pub spec fn credit_of(covers: [CoverAccount], party: Text) -> Int {
  covers.sum(cover => if cover.owner == party { cover.bears.units } else { 0 })
    + covers.sum(cover => if cover.insurer == party { cover.recovers.units } else { 0 })
}

// There's an account for each of the voyage's covers, and it names the property's real owner.
pub spec fn lists_every_cover(accounts: [CoverAccount], voyage: Voyage) -> Bool {
  accounts.size == voyage.insurance.size and every i, cover in voyage.insurance {
    accounts[i].property == cover.property
      and accounts[i].insurer == cover.insurer
      and accounts[i].insured_for == cover.insured_for
      and owns(voyage, accounts[i].owner, cover.property)
  }
}

// Returns an account for each of a valid voyage's covers, in their order.
pub fn cover_accounts(voyage: Voyage, incidents: [Apportionment]) -> List<CoverAccount> {
  claim lists_every_cover(result, voyage)

  if voyage.insurance.is_empty() { return [] }

  members = covers_then_owners(voyage)
  borne = add_up_borne(voyage, members, incidents)
  made_good = split_in_groups(made_good_in(voyage.incidents), members)
  owners = voyage.owners()
  List.filled_by(voyage.insurance.size, i => {
    cover = voyage.insurance[i]
    CoverAccount {
      property: cover.property,
      owner: owners[cover.property],
      insurer: cover.insurer,
      insured_for: cover.insured_for,
      bears: borne[i],
      recovers: min(made_good[i], cover.claim_paid),
    }
  })
}

// Those who share a property's figures are its covers, and its owner for the value that's
// uninsured. The covers come first, so that they keep their indexes, and win a tie for an odd cent.
fn covers_then_owners(voyage: Voyage) -> List<Member> {
  var insured = Totals()
  for cover in voyage.insurance { insured.add(cover.property, cover.insured_for) }

  covers =
    voyage.insurance.map(cover => Member { group: cover.property, weight: cover.insured_for })
  owners = voyage.properties().map(property => Member {
    group: property.name,
    weight: max(property.value - insured.total(property.name), 0),
  })

  covers + owners
}

// What each cover bears in all. The sum insured limits each incident's part, and not the total.
fn add_up_borne(voyage: Voyage, members: [Member], incidents: [Apportionment]) -> List<Money> {
  var borne = List.filled(voyage.insurance.size, Money(0))
  for incident in incidents {
    // A damage report mustn't cost a pass over the covers.
    if incident.valuations.is_empty() { continue }

    parts = split_in_groups(contributions_by_property(incident), members)
    for i, cover in voyage.insurance { borne[i] += min(parts[i], cover.insured_for) }
  }

  borne
}

fn contributions_by_property(incident: Apportionment) -> Totals {
  var contributions = Totals()
  for line in incident.valuations { contributions.add(line.property, line.contribution) }
  contributions
}

// Returns each party's insurance debit, and then its credit.
pub fn debits_and_credits(covers: [CoverAccount]) -> (Totals, Totals) {
  claim every party: Text { result.0.total(party).units == debit_of(covers, party) }
  claim every party: Text { result.1.total(party).units == credit_of(covers, party) }

  var debits = Totals(), credits = Totals()
  for at, cover in covers {
    invariant every party: Text { debits.total(party).units == debit_of(covers[..at], party) }
    invariant every party: Text { credits.total(party).units == credit_of(covers[..at], party) }

    debits.add(cover.insurer, cover.bears)
    credits.add(cover.owner, cover.bears)
    debits.add(cover.owner, cover.recovers)
    credits.add(cover.insurer, cover.recovers)
  }

  (debits, credits)
}
