// An owner keeps no more for a property's sacrifices than its insurers have left unpaid.
import ./money { Amount, Money }
import ./samples { cover, parcels_with }
import ./statement { Statement, adjust }
import ./voyage { Accident, Cover, Incident, Sacrifice, Voyage }

// What Line, Acme, Baltic, Costa, North and South pay, with what they receive as a negative number.
fn balances(statement: Statement) -> List<Money> {
  statement.accounts.map(account => account.pays - account.receives)
}

fn recovers(statement: Statement) -> List<Money> { statement.covers.map(each => each.recovers) }

fn jettison(name: Str, amount: Amount, allowed: Amount) -> Incident {
  Incident { name, after: "A", sacrifices: [Sacrifice { property: "timber", amount, allowed }] }
}

fn adjusted(incidents: [Incident], insurance: [Cover]) -> Statement {
  adjust(parcels_with(incidents, insurance))
}

// In place of the tug, 400 of the timber is sacrificed. Each insurer covers it for 500.
fn after_claims(allowed: Amount, claims: [(Str, Amount)]) -> Statement {
  covers = claims.map(((insurer, paid)) => cover(insurer, "timber", 500, paid))
  adjusted([jettison("Tow", 400, allowed)], covers)
}

test "an insurer that paid the whole loss recovers it, though another also covers the goods" {
  statement = after_claims(400, [("North", 400), ("South", 0)])
  expect statement.covers.map(each => (each.bears, each.recovers)) == [(50, 400), (50, 0)]
  expect balances(statement) == [200, 100, 0, 0, -350, 50]
}

test "an owner keeps what its insurers have left unpaid" {
  statement = after_claims(400, [("North", 200), ("South", 0)])
  expect recovers(statement) == [200, 0]
  expect balances(statement) == [200, 100, -200, 0, -150, 50]
}

test "a single cover that paid more than its part recovers that too, and bears no more" {
  statement = adjusted([jettison("Tow", 400, 400)], [cover("North", "timber", 400, 400)])
  expect statement.covers.map(each => (each.bears, each.recovers)) == [(80, 400)]
  expect balances(statement) == [200, 100, 20, 0, -320, 0]

  less = adjusted([jettison("Tow", 400, 400)], [cover("North", "timber", 400, 320)])
  expect balances(less) == [200, 100, -60, 0, -240, 0]
}

test "the vessel's cover recovers an excess too" {
  sacrifice = Sacrifice { property: "vessel", amount: 400, allowed: 400 }
  tow = Incident { name: "Tow", after: "A", sacrifices: [sacrifice] }
  statement = adjusted([tow], [cover("North", "vessel", 500, 400)])
  expect statement.covers.map(each => (each.bears, each.recovers)) == [(100, 400)]
  expect balances(statement) == [100, 100, 100, 0, -300, 0]
}

test "each property's excess is worked out alone, even if they have one owner and one insurer" {
  var tow = jettison("Tow", 200, 200)
  tow.sacrifices.insert(0, Sacrifice { property: "coffee", amount: 200, allowed: 200 })
  var voyage =
    parcels_with([tow], [cover("North", "coffee", 250, 200), cover("North", "timber", 250)])
  voyage.cargo[2].owner = "Acme"
  statement = adjust(voyage)
  expect statement.covers.map(each => (each.bears, each.recovers)) == [(50, 200), (50, 0)]
  expect balances(statement) == [200, -100, 0, 0, -100, 0]
}

test "the excess is split by what each cover has paid and not yet recovered" {
  statement = after_claims(300, [("North", 250), ("South", 150), ("Costa", 0)])
  expect recovers(statement) == [175, 125, 0]
  expect balances(statement)[2] == 0
}

test "an owner's limit counts the part of the sacrifice that wasn't allowed" {
  statement = after_claims(300, [("North", 300), ("South", 0)])
  expect recovers(statement) == [200, 0]
  expect balances(statement)[2] == -100
}

test "an owner's limit counts every sacrifice on the voyage, and no accident" {
  covers = [cover("North", "timber", 500, 300), cover("South", "timber", 500)]
  var gale = jettison("Gale", 100, 0)
  expect recovers(adjusted([jettison("Tow", 300, 300), gale], covers)) == [200, 0]
  gale.sacrifices.clear()
  gale.accidents.push(Accident { property: "timber", amount: 100 })
  expect recovers(adjusted([jettison("Tow", 300, 300), gale], covers)) == [300, 0]
}

test "claims above the loss leave the owner nothing, and recover no more than was allowed" {
  expect recovers(after_claims(300, [("North", 500), ("South", 500), ("Costa", 0)]))
    == [150, 150, 0]
}

test "an odd cent of the excess goes to the part cut most, and in a tie to the first cover" {
  expect recovers(after_claims(0.03, [("South", 300), ("North", 300), ("Costa", 0)]))
    == [0.02, 0.01, 0]
  expect recovers(after_claims(0.03, [("South", 300), ("North", 300.01), ("Costa", 0)]))
    == [0.01, 0.02, 0]
}
