// Sets each party's contributions against what it's owed, to find what it pays or receives.
part terms/settlement, proofs/settlement

import ./apportionment { Apportionment, Share }
import ./insurance { CoverAccount, debits_and_credits }
import ./money { Money, Totals }
import ./terms/rules { deposited }
import ./voyage { Voyage }

// A party's position over the whole voyage. Everyone settles with one fund, which starts out
// holding the deposits.
pub data Account {
  party: Text,
  contribution: Money,
  allowed: Money,           // The party's own allowed sacrifices and expenses.
  insurance_debit: Money,   // What its covers bear, and what its own insurers recover.
  insurance_credit: Money,  // What its own insurers bear, and what its covers recover.
  deposit: Money,
  pays: Money,
  receives: Money,
}

// Returns an account for each of the voyage's parties, in their order.
pub fn settle(voyage: Voyage, incidents: [Apportionment], covers: [CoverAccount]) -> List<Account> {
  claim result.size == voyage.parties.size
  claim every i, account in result { account.settles(voyage, incidents, covers, i) }

  contributions = add_up_shares(incidents, voyage.parties.size, share => share.contribution)
  allowed = add_up_shares(incidents, voyage.parties.size, share => share.allowed)
  (debits, credits) = debits_and_credits(covers)
  deposits = deposits_by_party(voyage)
  List.filled_by(
    voyage.parties.size,
    i => Account(
      voyage.parties[i],
      contributions[i],
      allowed[i],
      debits.total(voyage.parties[i]),
      credits.total(voyage.parties[i]),
      deposits.total(voyage.parties[i]),
    ),
  )
}

// Each party's total of one figure. It goes by incident, so one with no shares takes no time.
fn add_up_shares(
  incidents: [Apportionment],
  party_count: Size,
  figure: pure fn(Share) -> Money,
) -> List<Money> {
  claim result.size == party_count
  claim every i, total in result { total.units == total_of(incidents, i, figure) }

  var totals = List.filled(party_count, Money(0))
  for incident in incidents {
    for i, share in incident.shares { totals[i] += figure(share) }
  }

  totals
}

fn deposits_by_party(voyage: Voyage) -> Totals {
  claim every party: Text { result.total(party).units == deposited(voyage, party) }

  var deposits = Totals()
  for deposit in voyage.deposits { deposits.add(deposit.party, deposit.amount) }
  deposits
}

fn Account.new(
  party: Str,
  contribution: Money,
  allowed: Money,
  insurance_debit: Money,
  insurance_credit: Money,
  deposit: Money,
) -> Account {
  // The credits are taken off one by one, since their sum may not fit.
  owed = contribution + insurance_debit - allowed - insurance_credit - deposit
  Account {
    party,
    contribution,
    allowed,
    insurance_debit,
    insurance_credit,
    deposit,
    pays: max(owed, 0),
    receives: max(-owed, 0),
  }
}
