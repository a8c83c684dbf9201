// A cover recovers its part of what's allowed for a sacrifice, and then any excess.
import ../general_average { Statement, adjust }
import ./figures { balances, bears, property_contributions, recovers }
import ./money { Amount }
import ./samples { cover, insured_tow, jettison, parcels_with }
import ./voyage { Accident, Cover, Incident, Sacrifice, Voyage }

// In place of the tug, 400 of the timber is sacrificed, and North covers it for 400.
fn after_jettison(claim_paid: Amount) -> Statement {
  voyage = insured_tow([cover("North", "timber", 400, claim_paid)])
  adjust(Voyage { ..voyage, incidents: [jettison("Tow", 400, 400)] })
}

test "an insurer that paid the claim recovers its part of the sacrifice" {
  statement = after_jettison(320)
  expect property_contributions(statement.incidents[0])[3] == 100
  expect bears(statement) == [80] and recovers(statement) == [320]
  expect statement.accounts.map(each => each.insurance_debit) == [0, 0, 320, 80, 0]
  expect statement.accounts.map(each => each.insurance_credit) == [0, 0, 80, 320, 0]
  expect balances(statement) == [200, 100, -60, -240, 0]
}

test "an insurer recovers no more than it paid, and the owner keeps the rest" {
  expect balances(after_jettison(100)) == [200, 100, -280, -20, 0]
  expect balances(after_jettison(0)) == [200, 100, -380, 80, 0]
}

test "what one insurer doesn't recover goes to the owner, up to what's left unpaid" {
  voyage = insured_tow([cover("North", "timber", 250), cover("South", "timber", 250, 250)])
  expect recovers(adjust(Voyage { ..voyage, incidents: [jettison("Gale", 450, 400)] })) == [0, 200]
  expect recovers(adjust(Voyage { ..voyage, incidents: [jettison("Gale", 400, 400)] })) == [0, 250]
}

test "only what's allowed for a sacrifice is recovered, and never an expense or an accident" {
  var voyage = insured_tow([cover("North", "timber", 500, 500), cover("North", "vessel", 900, 900)])
  voyage.incidents[0].accidents.push(Accident { property: "timber", amount: 100 })
  expect recovers(adjust(voyage)) == [0, 0]
  voyage.incidents.push(jettison("Gale", 400, 150))
  expect recovers(adjust(voyage)) == [150, 0]
}

test "a voyage's sacrifices are split once, so that odd cents don't add up" {
  voyage = insured_tow([cover("North", "timber", 250, 250)])
  incidents: List<Incident> = [jettison("Gale", 200, 0.01), jettison("Storm", 200, 0.01)]
  expect recovers(adjust(Voyage { ..voyage, incidents })) == [0.01]
}

// The rest are about the excess: an owner keeps no more than its insurers have left unpaid.

fn adjusted(incidents: [Incident], insurance: [Cover]) -> Statement {
  adjust(parcels_with(incidents, insurance))
}

// In place of the tug, 400 of the timber is sacrificed. Each insurer covers it for 500.
fn after_claims(allowed: Amount, claims: [(Str, Amount)]) -> Statement {
  covers = claims.map(((insurer, paid)) => cover(insurer, "timber", 500, paid))
  adjusted([jettison("Tow", 400, allowed)], covers)
}

test "an insurer that paid the whole loss recovers it, though another also covers the goods" {
  statement = after_claims(400, [("North", 400), ("South", 0)])
  expect statement.covers.map(each => (each.bears, each.recovers)) == [(50, 400), (50, 0)]
  expect balances(statement) == [200, 100, 0, 0, -350, 50]
}

test "an owner keeps what its insurers have left unpaid" {
  statement = after_claims(400, [("North", 200), ("South", 0)])
  expect recovers(statement) == [200, 0]
  expect balances(statement) == [200, 100, -200, 0, -150, 50]
}

test "a single cover that paid more than its part recovers that too, and bears no more" {
  statement = adjusted([jettison("Tow", 400, 400)], [cover("North", "timber", 400, 400)])
  expect statement.covers.map(each => (each.bears, each.recovers)) == [(80, 400)]
  expect balances(statement) == [200, 100, 20, 0, -320, 0]

  less = adjusted([jettison("Tow", 400, 400)], [cover("North", "timber", 400, 320)])
  expect balances(less) == [200, 100, -60, 0, -240, 0]
}

test "the vessel's cover recovers an excess too" {
  sacrifice = Sacrifice { property: "vessel", amount: 400, allowed: 400 }
  tow = Incident { name: "Tow", after: "A", sacrifices: [sacrifice] }
  statement = adjusted([tow], [cover("North", "vessel", 500, 400)])
  expect statement.covers.map(each => (each.bears, each.recovers)) == [(100, 400)]
  expect balances(statement) == [100, 100, 100, 0, -300, 0]
}

test "each property's excess is worked out alone, even if they have one owner and one insurer" {
  var tow = jettison("Tow", 200, 200)
  tow.sacrifices.insert(0, Sacrifice { property: "coffee", amount: 200, allowed: 200 })
  var voyage =
    parcels_with([tow], [cover("North", "coffee", 250, 200), cover("North", "timber", 250)])
  voyage.cargo[2].owner = "Acme"
  statement = adjust(voyage)
  expect statement.covers.map(each => (each.bears, each.recovers)) == [(50, 200), (50, 0)]
  expect balances(statement) == [200, -100, 0, 0, -100, 0]
}

test "the excess is split by what each cover has paid and not yet recovered" {
  statement = after_claims(300, [("North", 250), ("South", 150), ("Costa", 0)])
  expect recovers(statement) == [175, 125, 0]
  expect balances(statement)[2] == 0
}

test "an owner's limit counts the part of the sacrifice that wasn't allowed" {
  statement = after_claims(300, [("North", 300), ("South", 0)])
  expect recovers(statement) == [200, 0]
  expect balances(statement)[2] == -100
}

test "an owner's limit counts every sacrifice on the voyage, and no accident" {
  covers = [cover("North", "timber", 500, 300), cover("South", "timber", 500)]
  var gale = jettison("Gale", 100, 0)
  expect recovers(adjusted([jettison("Tow", 300, 300), gale], covers)) == [200, 0]
  gale.sacrifices.clear()
  gale.accidents.push(Accident { property: "timber", amount: 100 })
  expect recovers(adjusted([jettison("Tow", 300, 300), gale], covers)) == [300, 0]
}

test "claims above the loss leave the owner nothing, and recover no more than was allowed" {
  expect recovers(after_claims(300, [("North", 500), ("South", 500), ("Costa", 0)]))
    == [150, 150, 0]
}

test "an odd cent of the excess goes to the part cut most, and in a tie to the first cover" {
  expect recovers(after_claims(0.03, [("South", 300), ("North", 300), ("Costa", 0)]))
    == [0.02, 0.01, 0]
  expect recovers(after_claims(0.03, [("South", 300), ("North", 300.01), ("Costa", 0)]))
    == [0.01, 0.02, 0]
}
