// The terms in which the claims describe what the covers recover.
part of recovery

import ../money { Money }
import ../voyage { Voyage }
import ./rules { excess_of, first_recovery, is_proportional, sum_over_covers, unrecovered }

// Each cover has its first recovery, and a part of its property's excess that's in proportion to
// what it still hasn't recovered. Those parts add up to the excess.
pub spec fn are_recoveries(amounts: [Money], voyage: Voyage) -> Bool {
  amounts.size == voyage.insurance.size
    and (every i, cover in voyage.insurance {
      is_proportional(
        excess_part(amounts, voyage, i),
        excess_of(voyage, cover.property),
        unrecovered(voyage, i),
        sum_over_covers(voyage, cover.property, k => unrecovered(voyage, k)),
      )
    })
    and every property: Text {
      sum_over_covers(voyage, property, i => excess_part(amounts, voyage, i))
        == excess_of(voyage, property)
    }
}

pub spec fn excess_part(amounts: [Money], voyage: Voyage, i: Int) -> Int {
  (amounts.get(i)?.units else 0) - first_recovery(voyage, i)
}
