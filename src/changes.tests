// Makes one change to a generated voyage, and checks what that does to its statement.
import ../general_average { Expense, Invalid, Money, NothingSaved, Voyage, adjust }
import ./model { Call, Peril, Quarters, Story }

test "insuring a property changes only the bills of its owner and its insurers" (
  story: Story,
  pick: u8,
) {
  voyage = story.voyage()
  insured = adjust(voyage) catch NothingSaved(_) { return }
  if insured.covers.is_empty() { return }
  property = insured.covers[Int(pick) % insured.covers.size].property
  dropped = insured.covers.filter(cover => cover.property == property)
  other = adjust(Voyage {
    ..voyage,
    insurance: voyage.insurance.filter(cover => cover.property != property),
  })

  expect other.incidents == insured.incidents
  expect other.charged_above_value == insured.charged_above_value
  for i, account in insured.accounts {
    if dropped.any(cover => cover.owner == account.party or cover.insurer == account.party) {
      continue
    }

    expect other.accounts[i] == account
  }
}

test "an incident with no losses changes no account or warning" (story: Story, leg: Call) {
  statement = adjust(story.voyage()) catch NothingSaved(_) { return }
  eventful = Story { ..story, perils: story.perils + [Peril { leg, events: [] }] }
  other = adjust(eventful.voyage())
  expect other.accounts == statement.accounts
  expect other.charged_above_value == statement.charged_above_value
}

test "what happens after its cargo is ashore changes nothing in an incident" (story: Story) {
  statement = adjust(story.voyage()) catch NothingSaved(_) { return }
  perils = story.perils.sorted_by(peril => peril.leg)
  for at, peril in perils {
    carried = story.cargo.filter(goods => goods.first_leg() <= peril.leg <= goods.last_leg())
    before_delivery = perils.filter(
      other => other.leg <= peril.leg or carried.any(goods => other.leg <= goods.last_leg())
    )

    quieter = adjust(Story { ..story, perils: before_delivery }.voyage())
    expect quieter.incidents[at] == statement.incidents[at]
  }
}

test "an incident is refused wherever it's pasted in again" (story: Story, pick: u8, place: u8) {
  var voyage = story.voyage()
  if voyage.incidents.is_empty() { return }
  pasted = voyage.incidents[Int(pick) % voyage.incidents.size]
  voyage.incidents.insert(Int(place) % (voyage.incidents.size + 1), pasted)
  expect adjust(voyage) fails Invalid.repeated_incident(pasted.name, pasted.after)
}

test "an expense is refused wherever it's pasted into its incident again" (
  story: Story,
  pick: u8,
  place: u8,
  ruling: Quarters,
) {
  voyage = story.voyage()
  for at, incident in voyage.incidents {
    if incident.expenses.is_empty() { continue }
    expense = incident.expenses[Int(pick) % incident.expenses.size]
    pasted = Expense { ..expense, allowed: Money.units(expense.amount.units * ruling / 4) }
    var doubled = copy voyage
    doubled.incidents[at].expenses.insert(Int(place) % (incident.expenses.size + 1), pasted)
    expect adjust(doubled) fails Invalid.repeated_expense(pasted.name, incident.name)
  }
}
