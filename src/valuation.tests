import ./samples { storm }
import ./voyage { Accident, Incident, Sacrifice }

fn appraised(voyage: Voyage, at: Size) -> List<Appraisal> {
  appraise(sort_aboard(voyage, at).0, voyage, at)
}

fn appraised_values(voyage: Voyage, at: Size) -> Text {
  appraised(voyage, at).map(each => "{each.property.name} {each.contributing_value}").join(", ")
}

test "an accident is deducted, a sacrifice is added back, and unloaded cargo is left out" {
  expect appraised_values(storm(), 0) == "Petrel 600000.00, coffee 200000.00, timber 200000.00"
  expect appraised(storm(), 0)[2].with_contribution(20_000) == Valuation {
    property: "timber",
    owner: "Baltic Timber",
    sound_value: 200_000,
    damage: 70_000,
    made_good: 70_000,
    contributing_value: 200_000,
    contribution: 20_000,
  }
}

test "only the allowed part of a sacrifice is added back" {
  var voyage = storm()
  voyage.incidents[0].sacrifices[0].allowed = 45_000
  expect appraised(voyage, 0)[2].contributing_value == 175_000
}

test "cargo counts from its loading port until its unloading port" {
  var voyage = storm()
  voyage.cargo[0].loaded_at = "Lisbon"
  voyage.incidents.insert(0, Incident { name: "Fire", after: "Santos" })
  voyage.incidents.push(Incident { name: "Grounding", after: "Rotterdam" })
  expect appraised_values(voyage, 0) == "Petrel 600000.00, timber 200000.00, sugar 80000.00"
  expect appraised_values(voyage, 1) == "Petrel 600000.00, coffee 200000.00, timber 200000.00"
  expect appraised_values(voyage, 2) == "Petrel 600000.00"
}

test "sacrificed goods contribute to their own incident and earlier ones, but not later ones" {
  var voyage = storm()
  voyage.incidents.push(Incident {
    name: "Grounding",
    after: "Lisbon",
    sacrifices: [Sacrifice { property: "coffee", amount: 200_000, allowed: 200_000 }],
  })

  expect appraised_values(voyage, 0) == "Petrel 600000.00, coffee 200000.00, timber 200000.00"
  expect appraised_values(voyage, 1) == "Petrel 600000.00, coffee 200000.00, timber 130000.00"
  expect appraised(voyage, 0).map(each => each.made_good) == [0, 200_000, 70_000]
  expect appraised(voyage, 1).map(each => each.made_good) == [0, 200_000, 0]
}

test "a later accident lowers the value for an earlier incident" {
  var voyage = storm()
  accident = Accident { property: "Petrel", amount: 100_000 }
  voyage.incidents.push(Incident { name: "Collision", after: "Lisbon", accidents: [accident] })
  expect appraised(voyage, 0)[0].contributing_value == 500_000
}
