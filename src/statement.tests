import ../general_average { adjust }
import ./apportionment { NothingSaved }
import ./figures { balances }
import ./money { Money }
import ./samples { parcels_with, storm, tow, tow_with_parcels }
import ./settlement { Account }
import ./validation { Invalid }
import ./voyage { Accident, Deposit, Expense, Incident, Sacrifice }

test "allowed losses and deposits are set against each contribution" {
  expect balances(adjust(storm())) == [30_000, 5_000, -50_000, -4_000]
  expect adjust(storm()).accounts[2] == Account {
    party: "Baltic Timber",
    contribution: 20_000,
    allowed: 70_000,
    insurance_debit: 0,
    insurance_credit: 0,
    deposit: 0,
    pays: 0,
    receives: 50_000,
  }
}

test "a party's deposits add up, and the excess comes back" {
  var voyage = storm()
  voyage.deposits.push(Deposit { party: "Acme Coffee", amount: 5_000.01 })
  expect balances(adjust(voyage)) == [30_000, -0.01, -50_000, -4_000]
}

test "each incident is shared by what was aboard for it" {
  var voyage = storm()
  pumps = Expense { name: "pumps", paid_by: "Blue Line", amount: 10_800, allowed: 10_800 }
  voyage.incidents.insert(0, Incident { name: "Leak", after: "Santos", expenses: [pumps] })
  expect balances(adjust(voyage)) == [25_200, 7_000, -48_000, -3_200]
}

test "incidents after different ports may have the same name" {
  var voyage = tow()
  voyage.incidents.push(Incident { ..voyage.incidents[0], after: "B" })
  expect adjust(voyage).accounts.map(account => account.contribution) == [900, 150, 150]
}

test "incidents whose names differ only in case are each shared" {
  first = tow_with_parcels().incidents[0]
  voyage = parcels_with([first, Incident { ..first, name: "tow" }])
  expect balances(adjust(voyage)) == [-520, 260, 260, 0, 0, 0]
}

test "parties whose names only look alike each have an account" {
  var voyage = parcels_with(tow_with_parcels().incidents)
  voyage.parties += ["M\u{fc}ller", "Mu\u{308}ller"]
  expect adjust(voyage).accounts.map(account => account.party) == voyage.parties
  expect balances(adjust(voyage)) == [-260, 130, 130, 0, 0, 0, 0, 0]
}

test "expenses that differ in name, payer or amount are each shared" {
  var voyage = tow_with_parcels()
  tug = voyage.incidents[0].expenses[0]
  voyage.incidents[0].expenses = [tug, Expense { ..tug, name: "second tug" }]
  expect balances(adjust(voyage)) == [-520, 260, 260, 0, 0]
  voyage.incidents[0].expenses = [tug, Expense { ..tug, paid_by: "North" }]
  expect balances(adjust(voyage)) == [0, 260, 260, 0, -520]
  voyage.incidents[0].expenses = [tug, Expense { ..tug, amount: 520.01 }]
  expect balances(adjust(voyage)) == [-520, 260, 260, 0, 0]
}

test "repeated deposits, sacrifices and accidents add up" {
  var voyage = tow_with_parcels()
  voyage.deposits = List.filled(2, Deposit { party: "Acme", amount: 100 })
  expect balances(adjust(voyage)) == [-260, -70, 130, 0, 0]

  voyage.incidents[0].sacrifices =
    List.filled(2, Sacrifice { property: "coffee", amount: 40, allowed: 40 })
  voyage.incidents[0].accidents = List.filled(2, Accident { property: "timber", amount: 250 })
  expect balances(adjust(voyage)) == [-120, -80, 0, 0, 0]
}

test "with no incident, the deposits are returned" {
  expect balances(adjust(Voyage { ..storm(), incidents: [] })) == [0, -15_000, 0, -4_000]
}

test "with no value left, allowing nothing gives a statement that returns the deposits" {
  var voyage = storm()
  voyage.incidents[0].sacrifices.clear()
  voyage.incidents[0].accidents = [
    Accident { property: "Petrel", amount: 600_000 },
    Accident { property: "coffee", amount: 250_000 },
    Accident { property: "timber", amount: 200_000 },
  ]

  expect adjust(voyage) fails NothingSaved { incident: "Storm in Biscay" }
  voyage.incidents[0].expenses[0].allowed = 0
  expect balances(adjust(voyage)) == [0, -15_000, 0, -4_000]
}

test "an invalid voyage gets no statement" {
  expect adjust(Voyage { ..storm(), parties: [] }) fails Invalid.unknown_party("Blue Line")
}

test "whoever's goods are thrown overboard, everyone ends up the same" (cents: u16) {
  var voyage = storm()
  amount = Money.units(cents)
  var outcomes = List<List<Money>>()
  for (property, owner) in [("Petrel", 0), ("coffee", 1), ("timber", 2)] {
    voyage.incidents[0].sacrifices = [Sacrifice { property, amount, allowed: amount }]
    var costs = balances(adjust(voyage))
    costs[owner] += amount
    outcomes.push(costs)
  }

  expect outcomes.all(costs => costs == outcomes[0])
}
