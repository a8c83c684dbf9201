// Turns a voyage into a statement of who pays and who receives.
part terms/statement

import json { Json }
import ./apportionment { Apportionment, NothingSaved, apportion, only_contributors_pay }
import ./insurance {
  CoverAccount, cover_accounts, covers_are_within_limits, exempt_covers_bear_nothing,
  keeps_covers_within_limits, parts_are_proportional, recoveries_are_within_limits,
}
import ./settlement { Account, books_balance, settle }
import ./terms/rules { can_be_adjusted, contributes, is_valid }
import ./validation { Invalid, validate }
import ./valuation { no_cargo_damage_is_left_out, values_cargo_on_arrival }
import ./voyage { Voyage }
import ./warning { charged_above_value, worth_by_owner }

pub data Statement {
  voyage: Text,
  currency: Text,
  incidents: List<Apportionment>,  // One for each of the voyage's incidents, in their order.
  covers: List<CoverAccount>,      // One for each of the voyage's covers, in their order.
  accounts: List<Account>,         // One for each of the voyage's parties, in their order.

  // The parties who contribute more than their property is worth, in one incident or over the
  // whole voyage. The adjuster should look again.
  charged_above_value: List<Text>,
}

pub Statement is Json

// Checks the voyage, shares each incident's losses, and settles the parties' accounts.
pub fn adjust(voyage: Voyage) -> Statement fails Invalid | NothingSaved {
  claim succeeds == can_be_adjusted(voyage)
  claim (fails Invalid) == not is_valid(voyage)
  claim if succeeds { result.shares_out(voyage) }
  claim if succeeds { result.splits_by_value() }
  claim if succeeds { result.splits_among_properties() }
  claim if succeeds { result.follows(voyage) }
  claim if succeeds { result.charges_the_sacrificed(voyage) }
  claim if succeeds { result.spares_the_exempt(voyage) }
  claim if succeeds { result.charges_each_incident_once(voyage) }
  claim if succeeds { result.bills_the_insurers(voyage) }
  claim if succeeds { result.overcharges_no_insurer(voyage) }
  claim if succeeds { result.overpays_no_insurer(voyage) }
  claim if succeeds { result.pays_no_owner_twice(voyage) }
  claim if succeeds { result.settles(voyage) }
  claim if succeeds { result.balances(voyage) }
  claim if succeeds { result.itemizes(voyage) }
  claim if succeeds { result.counts_all_cargo_damage(voyage) }
  claim if succeeds { result.warns_the_overcharged(voyage) }
  claim if succeeds { result.hides_no_overcharge(voyage) }
  claim if succeeds { result.has_nothing_negative() }

  validate(voyage)

  var incidents = List<Apportionment>()
  for at in 0..voyage.incidents.size { incidents.push(apportion(voyage, at)) }

  prove every at, incident in incidents {
    values_cargo_on_arrival(incident.valuations, voyage, at)
  } by {
    if not incident.valuations.is_empty() {
      no_cargo_damage_is_left_out(incident.valuations, voyage, at)
    }
  }

  prove every at, incident in incidents {
    every share in incident.shares {
      share.contribution == 0 or share.party == voyage.vessel.owner or any cargo in voyage.cargo {
        cargo.owner == share.party and contributes(voyage, cargo, voyage.incidents[at])
      }
    }
  } by {
    only_contributors_pay(incident, voyage, at)
  }

  covers = cover_accounts(voyage, incidents)
  proof parts_are_proportional(voyage)
  proof exempt_covers_bear_nothing(voyage, incidents)
  proof recoveries_are_within_limits(covers, voyage, incidents)
  prove every incident in incidents { keeps_covers_within_limits(incident, voyage) } by {
    covers_are_within_limits(incident, voyage)
  }

  prove every cover in covers { cover.bears >= 0 and cover.recovers >= 0 }

  accounts = settle(voyage, incidents, covers)
  proof books_balance(voyage, incidents, covers, accounts)

  // Whoever has a share has an account, and so can be named in the warning.
  prove every incident in incidents {
    every i, share in incident.shares { i < accounts.size and share.party == accounts[i].party }
  }

  warned = charged_above_value(voyage, worth_by_owner(voyage, incidents), incidents, accounts)

  // A share's contributing value is its party's stake, so one that's above that is warned of.
  prove every incident in incidents {
    every share in incident.shares {
      share.contribution <= share.contributing_value or warned.has(share.party)
    }
  }

  Statement {
    voyage: voyage.name,
    currency: voyage.currency,
    incidents,
    covers,
    accounts,
    charged_above_value: warned,
  }
}

pub fn Statement.json(self) -> Text { json.pretty(json.encode(self)) + "\n" }
