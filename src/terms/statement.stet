// The terms in which `adjust`'s claims describe a whole statement.
part of statement

import ../insurance {
  bears_nothing_for_the_exempt, bills_every_cover, keeps_covers_within_limits,
  keeps_only_what_is_unpaid, lists_every_cover, recovers_only_what_was_paid,
}
import ../valuation { values_cargo_on_arrival }
import ../voyage { Voyage }
import ../warning { names_the_overcharged }
import ./rules { insures_in_proportion, made_good_to, stake, was_aboard }

// Each incident's allowed losses are shared to the cent, and in proportion.
pub spec fn Statement.shares_out(self, voyage: Voyage) -> Bool {
  @incidents.size == voyage.incidents.size
    and every at, incident in @incidents { incident.shares_out(voyage.incidents[at]) }
}

// Each party contributes on the value that was saved for it, and is credited with its own losses.
pub spec fn Statement.follows(self, voyage: Voyage) -> Bool {
  every at, incident in @incidents { incident.follows(voyage, at) }
}

// The odd cents depend on nothing but the allowed losses and the contributing values.
pub spec fn Statement.splits_by_value(self) -> Bool {
  every incident in @incidents { incident.splits_by_value() }
}

// Each party's contribution is split among its properties to the cent, and in proportion.
pub spec fn Statement.splits_among_properties(self) -> Bool {
  every incident in @incidents { incident.splits_among_properties() }
}

// Sacrificed goods share the incident that allows their sacrifice, without exception. That their
// part is in proportion is in `shares_out` and `splits_among_properties`.
pub spec fn Statement.charges_the_sacrificed(self, voyage: Voyage) -> Bool {
  every at, incident in @incidents { incident.charges_the_sacrificed(voyage, at) }
}

// Nobody is charged for an incident in which they had nothing aboard, or only exempt cargo. No
// insurer bears anything for a consignment in an incident in which it's exempt.
pub spec fn Statement.spares_the_exempt(self, voyage: Voyage) -> Bool {
  @incidents.size == voyage.incidents.size
    and (every at, incident in @incidents {
      every share in incident.shares {
        share.contribution == 0 or share.party == voyage.vessel.owner or any cargo in voyage.cargo {
          cargo.owner == share.party
            and was_aboard(voyage, cargo, voyage.incidents[at])
            and (cargo.value >= voyage.exempt_below
              or made_good_to(cargo.name, voyage.incidents[at]) > 0)
        }
      }
    })
    and bears_nothing_for_the_exempt(voyage, @incidents)
}

// Nobody is charged twice for an incident of one name on one passage.
pub spec fn Statement.charges_each_incident_once(self, voyage: Voyage) -> Bool {
  @incidents.size == voyage.incidents.size and every at, incident in @incidents {
    every earlier in 0..at {
      @incidents[earlier].incident != incident.incident
        or voyage.incidents[earlier].after != voyage.incidents[at].after
    }
  }
}

// Each cover bears and recovers its proportional part, up to its limits.
pub spec fn Statement.bills_the_insurers(self, voyage: Voyage) -> Bool {
  bills_every_cover(@covers, voyage, @incidents) and insures_in_proportion(voyage)
}

// No insurer is asked for more than it covers, and no owner is relieved of more than it
// contributes.
pub spec fn Statement.overcharges_no_insurer(self, voyage: Voyage) -> Bool {
  every incident in @incidents { keeps_covers_within_limits(incident, voyage) }
}

// No insurer profits from a claim, and no owner gives up more than was made good to it.
pub spec fn Statement.overpays_no_insurer(self, voyage: Voyage) -> Bool {
  recovers_only_what_was_paid(@covers, voyage)
}

// No owner profits from a sacrifice, by being paid for it by both the fund and its insurers.
pub spec fn Statement.pays_no_owner_twice(self, voyage: Voyage) -> Bool {
  keeps_only_what_is_unpaid(@covers, voyage)
}

// Each party's allowed losses, insurance and deposits are offset in full.
pub spec fn Statement.settles(self, voyage: Voyage) -> Bool {
  @accounts.size == voyage.parties.size
    and every i, account in @accounts { account.settles(voyage, @incidents, @covers, i) }
}

// No money appears or vanishes.
pub spec fn Statement.balances(self, voyage: Voyage) -> Bool {
  @accounts.sum(account => account.pays.units)
      + voyage.deposits.sum(deposit => deposit.amount.units)
    == @accounts.sum(account => account.receives.units)
}

// The labels, and the lines for single losses, properties and covers, are those of the voyage.
pub spec fn Statement.itemizes(self, voyage: Voyage) -> Bool {
  @voyage == voyage.name
    and @currency == voyage.currency
    and lists_every_cover(@covers, voyage)
    and every at, incident in @incidents { incident.itemizes(voyage, at) }
}

// Only the vessel's figures are cut off at an adventure's end. Cargo's are those of the whole
// voyage.
pub spec fn Statement.counts_all_cargo_damage(self, voyage: Voyage) -> Bool {
  every at, incident in @incidents { values_cargo_on_arrival(incident.valuations, voyage, at) }
}

// The warning names just the parties who contribute more than their property is worth, over the
// whole voyage or in one incident.
pub spec fn Statement.warns_the_overcharged(self, voyage: Voyage) -> Bool {
  names_the_overcharged(@charged_above_value, voyage, @incidents, @accounts)
}

// No incident charges a party more than what was saved for it without a warning, whatever else
// happens on the voyage.
pub spec fn Statement.hides_no_overcharge(self, voyage: Voyage) -> Bool {
  every at, incident in @incidents {
    every share in incident.shares {
      share.contribution.units <= stake(voyage, at, share.party)
        or @charged_above_value.has(share.party)
    }
  }
}

// Nobody profits from a share of a loss, or owes anything for a credit or a deposit.
pub spec fn Statement.has_nothing_negative(self) -> Bool {
  (every incident in @incidents { incident.has_nothing_negative() })
    and (every cover in @covers { cover.bears >= 0 and cover.recovers >= 0 })
    and every account in @accounts {
      account.contribution >= 0
        and account.allowed >= 0
        and account.insurance_debit >= 0
        and account.insurance_credit >= 0
        and account.deposit >= 0
        and account.pays >= 0
        and account.receives >= 0
    }
}

// The statements have the same contributions, by party and by property, and the same warning. A
// party's accounts differ only if it's the owner or the insurer for a cover in one of them.
pub spec fn Statement.agrees_apart_from_insurance(self, other: Statement) -> Bool {
  @incidents.size == other.incidents.size
    and (every at, incident in @incidents {
      incident.shares == other.incidents[at].shares
        and incident.valuations == other.incidents[at].valuations
    })
    and @charged_above_value == other.charged_above_value
    and @accounts.size == other.accounts.size
    and every i, account in @accounts {
      account.contribution == other.accounts[i].contribution
        and (account == other.accounts[i]
          or @has_cover_with(account.party)
          or other.has_cover_with(account.party))
    }
}

pub spec fn Statement.has_cover_with(self, party: Text) -> Bool {
  @covers.any(cover => cover.owner == party or cover.insurer == party)
}
