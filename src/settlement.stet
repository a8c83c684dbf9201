// Sets each party's contributions against what it's owed, to find what it pays or receives.
part proofs/settlement

import ./apportionment { Apportionment, Share }
import ./insurance { CoverAccount, credit_of, debit_of, debits_and_credits }
import ./money { Money, Totals }
import ./terms/rules { deposited }
import ./voyage { Voyage }

// A party's position over the whole voyage. Everyone settles with one fund, which starts out
// holding the deposits.
pub data Account {
  party: Text,
  contribution: Money,
  allowed: Money,           // The party's own allowed sacrifices and expenses.
  insurance_debit: Money,   // What its covers bear, and what its own insurers recover.
  insurance_credit: Money,  // What its own insurers bear, and what its covers recover.
  deposit: Money,
  pays: Money,
  receives: Money,
}

// The account adds up the party's shares, covers and deposits, and the party pays or receives the
// difference.
internal spec fn Account.settles(
  self,
  voyage: Voyage,
  incidents: [Apportionment],
  covers: [CoverAccount],
  i: Int,
) -> Bool {
  0 <= i < voyage.parties.size
    and @party == voyage.parties[i]
    and @contribution.units
      == incidents.sum(incident => incident.shares.get(i)?.contribution.units else 0)
    and @allowed.units == incidents.sum(incident => incident.shares.get(i)?.allowed.units else 0)
    and @insurance_debit.units == debit_of(covers, @party)
    and @insurance_credit.units == credit_of(covers, @party)
    and @deposit.units == deposited(voyage, @party)
    and @adds_up()
    and min(@pays, @receives) == 0
}

internal spec fn Account.adds_up(self) -> Bool {
  @pays.units - @receives.units
    == @contribution.units
      + @insurance_debit.units
      - @allowed.units
      - @insurance_credit.units
      - @deposit.units
}

// Returns an account for each of the voyage's parties, in their order.
pub fn settle(voyage: Voyage, incidents: [Apportionment], covers: [CoverAccount]) -> List<Account> {
  claim result.size == voyage.parties.size
  claim every i, account in result { account.settles(voyage, incidents, covers, i) }

  contributions = add_up_shares(incidents, voyage.parties.size, share => share.contribution)
  allowed = add_up_shares(incidents, voyage.parties.size, share => share.allowed)
  (debits, credits) = debits_and_credits(covers)
  deposits = deposits_by_party(voyage)
  List.filled_by(
    voyage.parties.size,
    i => Account(
      voyage.parties[i],
      contributions[i],
      allowed[i],
      debits.total(voyage.parties[i]),
      credits.total(voyage.parties[i]),
      deposits.total(voyage.parties[i]),
    ),
  )
}

// Each party's total of one figure. It goes by incident, so one with no shares takes no time.
fn add_up_shares(
  incidents: [Apportionment],
  party_count: Size,
  figure: pure fn(Share) -> Money,
) -> List<Money> {
  claim result.size == party_count
  claim every i, total in result { total.units == total_of(incidents, i, figure) }

  var totals = List.filled(party_count, Money(0))
  for incident in incidents {
    for i, share in incident.shares { totals[i] += figure(share) }
  }

  totals
}

spec fn total_of(incidents: [Apportionment], i: Int, figure: fn(Share) -> Money) -> Int {
  incidents.sum(incident => if incident.shares.get(i) is some(share) {
    figure(share).units
  } else {
    0
  })
}

fn deposits_by_party(voyage: Voyage) -> Totals {
  claim every party: Text { result.total(party).units == deposited(voyage, party) }

  var deposits = Totals()
  for deposit in voyage.deposits { deposits.add(deposit.party, deposit.amount) }
  deposits
}

fn Account.new(
  party: Str,
  contribution: Money,
  allowed: Money,
  insurance_debit: Money,
  insurance_credit: Money,
  deposit: Money,
) -> Account {
  // The credits are taken off one by one, since their sum may not fit.
  owed = contribution + insurance_debit - allowed - insurance_credit - deposit
  Account {
    party,
    contribution,
    allowed,
    insurance_debit,
    insurance_credit,
    deposit,
    pays: max(owed, 0),
    receives: max(-owed, 0),
  }
}
