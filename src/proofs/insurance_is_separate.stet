// Why a voyage's insurance changes no contribution, and no bill but those of owners and insurers.
import ../apportionment { Share }
import ../insurance { credit_of, debit_of }
import ../statement { Statement }
import ../terms/rules { counted_incidents, differ_only_in_insurance, is_valid, worth_at_risk }
import ../valuation { Valuation, lists_what_contributes }
import ../voyage { Voyage }
import ./lists { place_in_filter, same_selection }
import ./shares_are_final { same_shares }

// The claims of `adjust` that decide every figure before insurance.
pub spec fn is_statement_of(statement: Statement, voyage: Voyage) -> Bool {
  is_valid(voyage)
    and statement.shares_out(voyage)
    and statement.splits_by_value()
    and statement.splits_among_properties()
    and statement.follows(voyage)
    and statement.settles(voyage)
    and statement.itemizes(voyage)
    and statement.warns_the_overcharged(voyage)
}

proof fn same_values(one: Voyage, other: Voyage, at: Int) {
  require differ_only_in_insurance(one, other)
  claim counted_incidents(one, at) == counted_incidents(other, at)
}

// The lines have the same owners and values, so each share is split among them in the same way.
proof fn same_parts(first: [Valuation], second: [Valuation], share: Share, i: Int) {
  require first.size == second.size, share.is_split_among(first), share.is_split_among(second)
  require every k, line in first {
    line.owner == second[k].owner and line.contributing_value == second[k].contributing_value
  }

  require 0 <= i < first.size, first[i].owner == share.party
  claim first[i].contribution == second[i].contribution

  same_selection(
    first,
    line => line.owner == share.party,
    line => line.contributing_value.units,
    second,
    line => line.owner == share.party,
    line => line.contributing_value.units,
  )
  place_in_filter(first, i, line => line.owner == share.party)
}

proof fn same_lines(one: Voyage, other: Voyage, first: [Valuation], second: [Valuation], at: Int) {
  require differ_only_in_insurance(one, other), is_valid(one)
  require lists_what_contributes(first, one, at), lists_what_contributes(second, other, at)
  claim first.size == second.size
  claim every k, line in first {
    line == Valuation { ..second[k], contribution: line.contribution }
  }

  claim every line in first { one.parties.has(line.owner) }

  same_values(one, other, at)
}

proof fn same_incident(one: Voyage, other: Voyage, first: Statement, second: Statement, at: Int) {
  require differ_only_in_insurance(one, other),
    is_statement_of(first, one),
    is_statement_of(second, other)
  require 0 <= at < one.incidents.size
  claim first.incidents[at].shares == second.incidents[at].shares
  claim first.incidents[at].valuations == second.incidents[at].valuations

  a = first.incidents[at]
  b = second.incidents[at]
  same_shares(one, other, a, b, at, one.incidents.size)
  if a.allowed > 0 {
    same_lines(one, other, a.valuations, b.valuations, at)
    prove every i, line in a.valuations { line.contribution == b.valuations[i].contribution } by {
      owner = one.parties.find(line.owner) else 0
      same_parts(a.valuations, b.valuations, a.shares[owner], i)
    }
  }
}

proof fn same_worth(one: Voyage, other: Voyage, party: Text) {
  require differ_only_in_insurance(one, other)
  claim worth_at_risk(one, one.incidents.size, party)
    == worth_at_risk(other, other.incidents.size, party)

  prove every at: Int { counted_incidents(one, at) == counted_incidents(other, at) }
}

proof fn nothing_without_a_cover(statement: Statement, party: Text) {
  claim statement.has_cover_with(party)
    or (debit_of(statement.covers, party) == 0 and credit_of(statement.covers, party) == 0)
}

pub proof fn same_apart_from_insurance(
  one: Voyage,
  other: Voyage,
  first: Statement,
  second: Statement,
) {
  require differ_only_in_insurance(one, other),
    is_statement_of(first, one),
    is_statement_of(second, other)
  claim first.agrees_apart_from_insurance(second)

  prove every at, incident in first.incidents {
    incident.shares == second.incidents[at].shares
      and incident.valuations == second.incidents[at].valuations
  } by {
    same_incident(one, other, first, second, at)
  }

  prove every i, account in first.accounts {
    account.party == second.accounts[i].party
      and account.contribution == second.accounts[i].contribution
      and account.allowed == second.accounts[i].allowed
      and account.deposit == second.accounts[i].deposit
  }

  prove every party: Text {
    worth_at_risk(one, one.incidents.size, party)
      == worth_at_risk(other, other.incidents.size, party)
  } by {
    same_worth(one, other, party)
  }

  same_selection(
    first.accounts,
    account => account.contribution.units > worth_at_risk(one, one.incidents.size, account.party)
      or first.incidents.any(incident => incident.overcharges(account.party)),
    account => account.party,
    second.accounts,
    account => account.contribution.units
        > worth_at_risk(other, other.incidents.size, account.party)
      or second.incidents.any(incident => incident.overcharges(account.party)),
    account => account.party,
  )
  prove every i, account in first.accounts {
    account == second.accounts[i]
      or first.has_cover_with(account.party)
      or second.has_cover_with(account.party)
  } by {
    nothing_without_a_cover(first, account.party)
    nothing_without_a_cover(second, account.party)
  }
}
