import ../general_average { adjust }
import ./figures { balances, bears, property_contributions }
import ./samples { cover, insured_tow, towed_for, tug }
import ./voyage { Accident, Cargo, Deposit, Incident }

test "with no covers, the owners pay for their own property" {
  statement = adjust(insured_tow([]))
  expect property_contributions(statement.incidents[0]) == [300, 90, 60, 150]
  expect balances(statement) == [-300, 150, 150, 0, 0]
  expect statement.covers.is_empty()
  expect statement.accounts.all(each => each.insurance_debit == 0 and each.insurance_credit == 0)
}

test "a cover bears its insured part, and an owner's deposit comes back to the owner" {
  var voyage = insured_tow([
    cover("North", "coffee", 330),
    cover("North", "timber", 400),
    cover("South", "cocoa", 100),
  ])

  voyage.deposits.push(Deposit { party: "Acme", amount: 100 })
  statement = adjust(voyage)
  expect bears(statement) == [90, 120, 30]
  expect statement.accounts[1].insurance_credit == 120
  expect balances(statement) == [-300, -70, 30, 210, 30]
}

test "covers above the value share all of it, and an insurer's deposit is the insurer's" {
  var voyage = insured_tow([cover("North", "timber", 500), cover("South", "timber", 250)])
  voyage.deposits.push(Deposit { party: "South", amount: 80 })
  statement = adjust(voyage)
  expect bears(statement) == [100, 50]
  expect balances(statement) == [-300, 150, 0, 100, -30]
}

test "cents are rounded by party, then by property, and then by cover" {
  statement = adjust(towed_for(100.10, insured_tow([cover("North", "cocoa", 100)])))
  expect statement.accounts.map(each => each.contribution) == [50.05, 25.03, 25.02, 0, 0]
  expect property_contributions(statement.incidents[0]) == [50.05, 15.02, 10.01, 25.02]
  expect balances(statement) == [-50.05, 20.02, 25.02, 5.01, 0]
}

test "in a tie, the odd cent goes to the cover that's listed first, whoever its insurer is" {
  covers = [cover("South", "timber", 250), cover("North", "timber", 250)]
  expect bears(adjust(towed_for(0.04, insured_tow(covers)))) == [0.01, 0]
}

test "a cover bears at most its sum insured in each incident, and the warning ignores it" {
  var voyage = towed_for(3_000, insured_tow([cover("North", "timber", 400)]))
  statement = adjust(voyage)
  expect property_contributions(statement.incidents[0])[3] == 750
  expect balances(statement) == [-1_500, 750, 350, 400, 0]
  expect statement.charged_above_value == ["Line", "Acme", "Baltic"]

  voyage.incidents.push(Incident { name: "Second tow", after: "A", expenses: [tug(600)] })
  expect balances(adjust(voyage)) == [-1_800, 900, 380, 520, 0]
}

test "the owner's weight is taken from the undamaged value, and cargo ashore bears nothing" {
  var voyage =
    towed_for(700, insured_tow([cover("North", "timber", 400), cover("South", "sugar", 400)]))
  voyage.incidents[0].accidents.push(Accident { property: "timber", amount: 250 })
  voyage.cargo.push(Cargo {
    name: "sugar",
    owner: "Acme",
    value: 400,
    loaded_at: "B",
    unloaded_at: "C",
  })

  statement = adjust(voyage)
  expect property_contributions(statement.incidents[0]) == [400, 120, 80, 100]
  expect balances(statement) == [-300, 200, 20, 80, 0]
  expect statement.covers[1] == CoverAccount {
    property: "sugar",
    owner: "Acme",
    insurer: "South",
    insured_for: 400,
    bears: 0,
    recovers: 0,
  }
}

test "an insurer may own property, and a vessel's cover takes over none of its owner's expenses" {
  statement = adjust(insured_tow([cover("Acme", "vessel", 500), cover("Line", "coffee", 300)]))
  expect statement.accounts.map(each => each.insurance_debit) == [90, 150, 0, 0, 0]
  expect statement.accounts.map(each => each.insurance_credit) == [150, 90, 0, 0, 0]
  expect balances(statement) == [-360, 210, 150, 0, 0]
}

test "a cover for nothing bears nothing, even on cargo that's worth nothing" {
  var voyage = insured_tow([cover("North", "timber", 0), cover("North", "cocoa", 0)])
  voyage.cargo[1].value = 0
  expect bears(adjust(voyage)) == [0, 0]
}

// Line's allowed losses and its credit are each three fifths of the largest sum.
test "an account doesn't overflow when its allowed losses and its credit are both huge" {
  tenth = Money.units(Int.max_value() / 10)
  var voyage = Voyage { ..insured_tow([cover("North", "vessel", tenth)]), cargo: [] }
  voyage.incidents =
    List.filled_by(6, i => Incident { name: "Tow {i}", after: "A", expenses: [tug(tenth)] })
  expect balances(adjust(voyage)) == [-tenth * 6, 0, 0, tenth * 6, 0]
}
