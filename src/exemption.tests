// A consignment that's worth less than `exempt_below` contributes nothing, except to an incident
// that allows something for its sacrifice.
import ../general_average { adjust }
import ./apportionment { Apportionment, Loss, NothingSaved }
import ./figures { balances, values }
import ./money { Amount }
import ./samples { cover, parcels_with, tow_with_parcels, towed_for, tug }
import ./valuation { Exemption }
import ./voyage { Accident, Deposit, Expense, Incident, Sacrifice, Voyage }

fn exempt_names(incident: Apportionment) -> List<Text> {
  incident.exempt.map(line => line.property)
}

fn exempting(exempt_below: Amount) -> Voyage { Voyage { ..tow_with_parcels(), exempt_below } }

test "a small consignment contributes nothing, whatever else its owner ships" {
  statement = adjust(tow_with_parcels())
  expect balances(statement) == [-260, 130, 130, 0, 0]
  expect values(statement.incidents[0]) == "vessel 1000.00, coffee 500.00, timber 500.00"
  expect statement.incidents[0].contributing_value == 2_000
  expect statement.incidents[0].exempt == [
    Exemption { property: "samples", owner: "Acme", sound_value: 40 },
    Exemption { property: "books", owner: "Costa", sound_value: 40 },
  ]
}

test "a consignment is exempt only if it's worth less than the setting" {
  expect adjust(exempting(40.01)) == adjust(tow_with_parcels())
  statement = adjust(exempting(each(40, 0)))
  expect balances(statement) == [-270, 135, 125, 10, 0]
  expect statement.incidents[0].exempt.is_empty()
}

test "with no setting, even worthless cargo has a valuation" {
  var voyage = exempting(0)
  voyage.cargo[3].value = 0
  incident = adjust(voyage).incidents[0]
  expect values(incident).ends_with("books 0.00") and incident.exempt.is_empty()
}

test "an exempt owner's deposit comes back, and its cover stays on the bill" {
  var voyage = tow_with_parcels()
  voyage.deposits.push(Deposit { party: "Costa", amount: 15 })
  voyage.insurance.push(cover("North", "books", 40))
  statement = adjust(voyage)
  expect balances(statement) == [-260, 130, 130, -15, 0]
  expect statement.covers.map(each => (each.property, each.bears, each.recovers))
    == [("books", 0, 0)]
}

test "damage makes no consignment exempt, and an exempt one's damage is still listed" {
  var voyage = towed_for(380, tow_with_parcels())
  voyage.incidents[0].accidents = [
    Accident { property: "timber", amount: 480 },
    Accident { property: "books", amount: 10 },
  ]

  statement = adjust(voyage)
  expect statement.incidents[0].losses[1..] == [
    Loss { kind: :accident, name: "timber", amount: 480, allowed: 0 },
    Loss { kind: :accident, name: "books", amount: 10, allowed: 0 },
  ]

  expect values(statement.incidents[0]) == "vessel 1000.00, coffee 500.00, timber 20.00"
  expect statement.incidents[0].exempt.map(line => line.sound_value) == [40, 40]
  expect balances(statement) == [-130, 125, 5, 0, 0]
}

test "the vessel is never exempt, and the voyage is refused if that leaves no value" {
  var voyage = exempting(2_000)
  statement = adjust(voyage)
  expect statement.accounts[0].contribution == 520
  expect exempt_names(statement.incidents[0]) == ["coffee", "samples", "timber", "books"]
  expect balances(statement) == [0, 0, 0, 0, 0]

  voyage.vessel.value = 0
  expect adjust(voyage) fails NothingSaved { incident: "Tow" }
}

test "exempt cargo keeps the adventure going" {
  var voyage = tow_with_parcels()
  voyage.cargo[3].unloaded_at = "C"
  accident = Accident { property: "vessel", amount: 700 }
  voyage.incidents.push(Incident { name: "Squall", after: "B", accidents: [accident] })
  statement = adjust(voyage)
  expect values(statement.incidents[0]) == "vessel 300.00, coffee 500.00, timber 500.00"
  expect balances(statement) == [-400, 200, 200, 0, 0]
  expect statement.incidents[1].exempt.is_empty()
}

test "a small consignment that's loaded later isn't listed" {
  var voyage = tow_with_parcels()
  voyage.cargo[3].loaded_at = "B"
  voyage.cargo[3].unloaded_at = "C"
  statement = adjust(voyage)
  expect exempt_names(statement.incidents[0]) == ["samples"]
  expect balances(statement) == [-260, 130, 130, 0, 0]
}

// The tug is 470, and all 40 of the books is sacrificed in the same incident.
fn books_overboard(allowed: Amount) -> Voyage {
  require allowed <= 40

  var voyage = towed_for(470, tow_with_parcels())
  voyage.incidents[0].sacrifices = [Sacrifice { property: "books", amount: 40, allowed }]
  voyage
}

test "small goods bear their share of the incident that allows their sacrifice" {
  statement = adjust(books_overboard(40))
  expect balances(statement) == [-220, 125, 125, -30, 0]
  books = statement.incidents[0].valuations[3]
  expect (books.property, books.contributing_value, books.contribution) == ("books", 40, 10)
  expect exempt_names(statement.incidents[0]) == ["samples"]
}

test "a cover on small goods that are sacrificed bears their share" {
  statement = adjust(Voyage { ..books_overboard(40), insurance: [cover("North", "books", 40, 40)] })
  expect statement.covers.map(each => (each.bears, each.recovers)) == [(10, 40)]
  expect balances(statement) == [-220, 125, 125, 0, -30]
}

test "small goods that are sacrificed stay exempt in other incidents" {
  var voyage = books_overboard(40)
  pumps = Expense { name: "pumps", paid_by: "Line", amount: 200, allowed: 200 }
  voyage.incidents.insert(0, Incident { name: "Pumping", after: "A", expenses: [pumps] })
  statement = adjust(voyage)
  expect exempt_names(statement.incidents[0]) == ["samples", "books"]
  expect balances(statement) == [-320, 175, 175, -30, 0]
}

test "small goods that are sacrificed in part share that incident, and are exempt in the next" {
  var tow = towed_for(490, tow_with_parcels()).incidents[0]
  tow.sacrifices = [Sacrifice { property: "books", amount: 20, allowed: 20 }]
  pumping = Incident { name: "Pumping", after: "A", expenses: [tug(200)] }
  statement = adjust(parcels_with([tow, pumping], [cover("North", "books", 40, 20)]))
  books = statement.incidents[0].valuations[3]
  expect (books.property, books.contributing_value, books.contribution) == ("books", 40, 10)
  expect exempt_names(statement.incidents[1]) == ["samples", "books"]
  expect statement.covers.map(each => (each.bears, each.recovers)) == [(10, 20)]
  expect balances(statement) == [-340, 175, 175, 0, -10, 0]
}

test "a sacrifice lifts the exemption only if something is allowed for it" {
  statement = adjust(books_overboard(0))
  expect exempt_names(statement.incidents[0]) == ["samples", "books"]
  expect balances(statement) == [-235, 117.50, 117.50, 0, 0]
  expect exempt_names(adjust(books_overboard(0.01)).incidents[0]) == ["samples"]
}

test "small goods that are sacrificed count for the warning like any others" {
  var voyage = books_overboard(40)
  expect adjust(voyage).charged_above_value.is_empty()
  voyage.incidents[0].expenses = [tug(2_051)]
  expect adjust(voyage).charged_above_value == ["Line", "Acme", "Baltic", "Costa"]
}

test "small goods that are sacrificed can be the only value that's left to share the loss" {
  var voyage = Voyage { ..books_overboard(40), exempt_below: 2_000 }
  voyage.vessel.value = 0
  expect balances(adjust(voyage)) == [-470, 0, 0, 470, 0]
}

fn jettisoning(property: Str) -> Voyage {
  var voyage = tow_with_parcels()
  voyage.incidents[0].sacrifices = [Sacrifice { property, amount: 40, allowed: 40 }]
  voyage
}

test "a small consignment's sacrifice is made good, to its owner or to an insurer that paid" {
  var voyage = books_overboard(40)
  voyage.insurance.push(cover("North", "books", 30, 30))
  expect balances(adjust(voyage)) == [-220, 125, 125, -7.50, -22.50]
}

test "everyone ends up the same whichever of the goods that contribute are thrown overboard" {
  (property, owner) = each(("vessel", 0), ("coffee", 1), ("timber", 2))
  var costs = balances(adjust(jettisoning(property)))
  costs[owner] += 40
  expect costs == [-240, 140, 140, 0, 0]
}

test "an owner's small consignment that's sacrificed adds to its other cargo's value" {
  statement = adjust(jettisoning("samples"))
  expect statement.accounts.map(each => each.contribution) == [274.51, 148.24, 137.25, 0, 0]
  expect exempt_names(statement.incidents[0]) == ["books"]
}

// Acme contributes 255 to each tow. That's above its coffee's 500, but not the 540 that it ships.
test "exempt cargo adds nothing to its owner's worth for the warning" {
  var voyage = towed_for(1_020, tow_with_parcels())
  voyage.incidents.push(Incident { ..voyage.incidents[0], name: "Second tow" })
  expect adjust(voyage).charged_above_value == ["Line", "Acme", "Baltic"]
}

test "the setting doesn't count toward the largest sum" {
  expect adjust(exempting(92_233_720_368_547_758.07)) == adjust(exempting(2_000))
}
