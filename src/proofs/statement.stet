// Why the steps of `adjust`, taken together, meet the claims that no one of them makes.
part of statement

import ../apportionment { only_contributors_pay }
import ../insurance {
  bills_every_cover, covers_are_within_limits, exempt_covers_bear_nothing,
  keeps_covers_within_limits, parts_are_proportional, recoveries_are_within_limits,
}
import ../settlement { books_balance }
import ../terms/rules { contributes, has_room_for_owners, is_valid }
import ../valuation { no_cargo_damage_is_left_out, values_cargo_on_arrival }
import ../voyage { Voyage }
import ../warning { overcharged_are_named }

// What it requires is what each step claims of its own figures.
pub proof fn does_no_harm(statement: Statement, voyage: Voyage) {
  require is_valid(voyage), has_room_for_owners(voyage)
  require statement.shares_out(voyage),
    statement.follows(voyage),
    statement.splits_among_properties(),
    statement.itemizes(voyage)
  require every incident in statement.incidents { incident.has_nothing_negative() }
  require bills_every_cover(statement.covers, voyage, statement.incidents)
  require statement.settles(voyage), statement.warns_the_overcharged(voyage)
  claim statement.counts_all_cargo_damage(voyage)
  claim statement.spares_the_exempt(voyage)
  claim statement.bills_the_insurers(voyage)
  claim statement.overcharges_no_insurer(voyage)
  claim statement.overpays_no_insurer(voyage)
  claim statement.pays_no_owner_twice(voyage)
  claim statement.balances(voyage)
  claim statement.hides_no_overcharge(voyage)
  claim statement.has_nothing_negative()

  incidents = statement.incidents
  prove every at, incident in incidents {
    values_cargo_on_arrival(incident.valuations, voyage, at)
  } by {
    if not incident.valuations.is_empty() {
      no_cargo_damage_is_left_out(incident.valuations, voyage, at)
    }
  }

  prove every at, incident in incidents {
    every share in incident.shares {
      share.contribution == 0 or share.party == voyage.vessel.owner or any cargo in voyage.cargo {
        cargo.owner == share.party and contributes(voyage, cargo, voyage.incidents[at])
      }
    }
  } by {
    only_contributors_pay(incident, voyage, at)
  }

  parts_are_proportional(voyage)
  exempt_covers_bear_nothing(voyage, incidents)
  recoveries_are_within_limits(statement.covers, voyage, incidents)
  prove every incident in incidents { keeps_covers_within_limits(incident, voyage) } by {
    covers_are_within_limits(incident, voyage)
  }

  prove every cover in statement.covers { cover.bears >= 0 and cover.recovers >= 0 }

  books_balance(voyage, incidents, statement.covers, statement.accounts)

  // A share's contributing value is its party's stake, so one that's above that is warned of.
  prove every incident in incidents {
    every i, share in incident.shares {
      share.contribution <= share.contributing_value
        or statement.charged_above_value.has(share.party)
    }
  } by {
    overcharged_are_named(statement.charged_above_value, voyage, incidents, statement.accounts)
    prove i < statement.accounts.size and share.party == statement.accounts[i].party
  }
}
