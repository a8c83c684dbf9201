// The terms in which the claims describe a party's account.
part of settlement

import ../apportionment { Apportionment, Share }
import ../insurance { CoverAccount, credit_of, debit_of }
import ../money { Money }
import ../voyage { Voyage }
import ./rules { deposited }

// The account adds up the party's shares, covers and deposits, and the party pays or receives the
// difference.
internal spec fn Account.settles(
  self,
  voyage: Voyage,
  incidents: [Apportionment],
  covers: [CoverAccount],
  i: Int,
) -> Bool {
  0 <= i < voyage.parties.size
    and @party == voyage.parties[i]
    and @contribution.units
      == incidents.sum(incident => incident.shares.get(i)?.contribution.units else 0)
    and @allowed.units == incidents.sum(incident => incident.shares.get(i)?.allowed.units else 0)
    and @insurance_debit.units == debit_of(covers, @party)
    and @insurance_credit.units == credit_of(covers, @party)
    and @deposit.units == deposited(voyage, @party)
    and @adds_up()
    and min(@pays, @receives) == 0
}

internal spec fn Account.adds_up(self) -> Bool {
  @pays.units - @receives.units
    == @contribution.units
      + @insurance_debit.units
      - @allowed.units
      - @insurance_credit.units
      - @deposit.units
}

spec fn total_of(incidents: [Apportionment], i: Int, figure: fn(Share) -> Money) -> Int {
  incidents.sum(incident => if incident.shares.get(i) is some(share) {
    figure(share).units
  } else {
    0
  })
}
