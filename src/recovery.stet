// Works out what each cover recovers of what's allowed for its property's sacrifices.
part terms/recovery, proofs/recovery

import ./damage { sacrificed_in }
import ./money { Money, Totals }
import ./splits { Member, split_in_groups }
import ./terms/rules { cover_part, excess_of, first_recovery, total_claims_paid, total_made_good }
import ./voyage { Voyage }

// `parts` starts with each cover's part of what's made good, before any limit.
//
// The excess is never more than the covers still have to recover, since no more is made good than
// was sacrificed. So none of them ends up with more than it paid.
pub fn recoveries(voyage: Voyage, made_good: Totals, parts: [Money]) -> List<Money> {
  proved require every name: Text { made_good.total(name).units == total_made_good(voyage, name) }
  proved require parts.size >= voyage.insurance.size,
    every i, cover in voyage.insurance {
      parts[i].units == cover_part(voyage, i, total_made_good(voyage, cover.property))
    }

  claim are_recoveries(result, voyage)

  covers = voyage.insurance
  first = List.filled_by(covers.size, i => min(parts[i], covers[i].claim_paid))
  members = List.filled_by(covers.size, i => {
    Member { group: covers[i].property, weight: covers[i].claim_paid - first[i] }
  })

  extra = split_in_groups(excess_by_property(voyage, made_good, first), members)
  amounts = List.filled_by(covers.size, i => first[i] + extra[i])
  proof excess_is_shared(amounts, members, voyage)
  amounts
}

// How much more than is unpaid each insured property's owner would keep after the first recoveries.
fn excess_by_property(voyage: Voyage, made_good: Totals, first: [Money]) -> Totals {
  proved require every name: Text { made_good.total(name).units == total_made_good(voyage, name) }
  proved require first.size == voyage.insurance.size,
    every i, amount in first { amount.units == first_recovery(voyage, i) }
  claim every cover in voyage.insurance {
    result.total(cover.property).units == excess_of(voyage, cover.property)
  }

  var paid = Totals(), recovered = Totals()
  for cover in voyage.insurance { paid.add(cover.property, cover.claim_paid) }
  prove every name: Text { paid.total(name).units == total_claims_paid(voyage, name) }
  for at, cover in voyage.insurance {
    invariant every name: Text {
      recovered.total(name).units
        == range_list(0, at)
          .sum(i => if voyage.insurance.get(i) is some(each) and each.property == name {
            first_recovery(voyage, i)
          } else {
            0
          })
    }

    recovered.add(cover.property, first[at])
  }

  sacrificed = sacrificed_in(voyage.incidents)
  var excess = Totals()
  for cover in voyage.insurance {
    kept = made_good.total(cover.property) - recovered.total(cover.property)
    unpaid = max(sacrificed.total(cover.property) - paid.total(cover.property), 0)
    excess.set(cover.property, max(kept - unpaid, 0))
  }

  excess
}
