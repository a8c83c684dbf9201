// The terms in which the claims describe the covers' accounts.
part of insurance

import ../apportionment { Apportionment }
import ../money { Money }
import ../recovery { are_recoveries }
import ../splits { Member }
import ../voyage { Voyage }
import ./rules {
  cover_part, left_unpaid, made_good_to, owns, sum_over_covers, total_insured, total_made_good,
}

// What the party's covers bear, and what its own insurers recover.
pub spec fn debit_of(covers: [CoverAccount], party: Text) -> Int {
  covers.sum(cover => if cover.insurer == party { cover.bears.units } else { 0 })
    + covers.sum(cover => if cover.owner == party { cover.recovers.units } else { 0 })
}

// What the party's own insurers bear, and what its covers recover.
pub spec fn credit_of(covers: [CoverAccount], party: Text) -> Int {
  covers.sum(cover => if cover.owner == party { cover.bears.units } else { 0 })
    + covers.sum(cover => if cover.insurer == party { cover.recovers.units } else { 0 })
}

// There's an account for each of the voyage's covers, and it names the property's real owner.
pub spec fn lists_every_cover(accounts: [CoverAccount], voyage: Voyage) -> Bool {
  accounts.size == voyage.insurance.size and every i, cover in voyage.insurance {
    accounts[i].property == cover.property
      and accounts[i].insurer == cover.insurer
      and accounts[i].insured_for == cover.insured_for
      and owns(voyage, accounts[i].owner, cover.property)
  }
}

pub spec fn contribution_of(incident: Apportionment, property: Text) -> Int {
  incident.valuations.sum(line => if line.property == property {
    line.contribution.units
  } else {
    0
  })
}

// What the cover at index `i` bears in one incident.
pub spec fn borne_in(incident: Apportionment, voyage: Voyage, i: Int) -> Int {
  cover = voyage.insurance.get(i) else return 0
  min(cover_part(voyage, i, contribution_of(incident, cover.property)), cover.insured_for.units)
}

// Each cover bears its part in each incident, and recovers its part of the voyage's sacrifices.
pub spec fn bills_every_cover(
  accounts: [CoverAccount],
  voyage: Voyage,
  incidents: [Apportionment],
) -> Bool {
  are_recoveries(accounts.map(account => account.recovers), voyage)
    and every i, account in accounts {
      account.bears.units == incidents.sum(incident => borne_in(incident, voyage, i))
    }
}

// No cover bears more in the incident than it's insured for. A property's covers together bear no
// more than its contribution, so what's left for its owner is never negative.
pub spec fn keeps_covers_within_limits(incident: Apportionment, voyage: Voyage) -> Bool {
  (every i, cover in voyage.insurance {
    0 <= borne_in(incident, voyage, i) <= cover.insured_for.units
  })
    and every property: Text {
      sum_over_covers(voyage, property, i => borne_in(incident, voyage, i))
        <= contribution_of(incident, property)
    }
}

// No insurer recovers more than it paid, and a property's covers together recover no more than was
// allowed for its sacrifices.
pub spec fn recovers_only_what_was_paid(accounts: [CoverAccount], voyage: Voyage) -> Bool {
  accounts.size == voyage.insurance.size
    and (every i, account in accounts { 0 <= account.recovers <= voyage.insurance[i].claim_paid })
    and every property: Text {
      recovered_on(accounts, property) <= total_made_good(voyage, property)
    }
}

// What's allowed for a property's sacrifices goes to its owner, less what its covers recover.
pub spec fn keeps_only_what_is_unpaid(accounts: [CoverAccount], voyage: Voyage) -> Bool {
  every property: Text {
    total_made_good(voyage, property) - recovered_on(accounts, property)
      <= left_unpaid(voyage, property)
  }
}

pub spec fn recovered_on(accounts: [CoverAccount], property: Text) -> Int {
  accounts.sum(account => if account.property == property { account.recovers.units } else { 0 })
}

// A cover on a small consignment bears nothing in an incident that allows no sacrifice of it.
pub spec fn bears_nothing_for_the_exempt(voyage: Voyage, incidents: [Apportionment]) -> Bool {
  incidents.size == voyage.incidents.size and every i, cover in voyage.insurance {
    every cargo in voyage.cargo {
      if cargo.name == cover.property and cargo.value < voyage.exempt_below {
        every at, incident in incidents {
          made_good_to(cargo.name, voyage.incidents[at]) > 0 or borne_in(incident, voyage, i) == 0
        }
      }
    }
  }
}

// There's a member for each cover, and then one for each property's uninsured value.
pub spec fn lists_covers_then_owners(members: [Member], voyage: Voyage) -> Bool {
  count = voyage.insurance.size
  members.size == count + 1 + voyage.cargo.size
    and (every i, cover in voyage.insurance {
      members[i].group == cover.property and members[i].weight == cover.insured_for
    })
    and stands_for_owner(members[count], voyage, voyage.vessel.name, voyage.vessel.value)
    and every i, cargo in voyage.cargo {
      stands_for_owner(members[count + 1 + i], voyage, cargo.name, cargo.value)
    }
}

spec fn stands_for_owner(member: Member, voyage: Voyage, property: Text, value: Money) -> Bool {
  member.group == property
    and member.weight.units == max(value.units - total_insured(voyage, property), 0)
}
