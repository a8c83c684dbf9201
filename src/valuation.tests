import ./samples { storm }
import ./voyage { Accident, Incident, Sacrifice }

fn valued(voyage: Voyage, at: Size) -> List<Valuation> {
  valuations(sort_aboard(voyage, at).0, voyage, at)
}

fn values(voyage: Voyage, at: Size) -> Text {
  valued(voyage, at).map(each => "{each.property} {each.contributing_value}").join(", ")
}

test "an accident is deducted, a sacrifice is added back, and unloaded cargo is left out" {
  expect values(storm(), 0) == "Petrel 600000.00, coffee 200000.00, timber 200000.00"
  expect valued(storm(), 0)[2] == Valuation {
    property: "timber",
    owner: "Baltic Timber",
    sound_value: 200_000,
    damage: 70_000,
    made_good: 70_000,
    contributing_value: 200_000,
    contribution: 0,
  }
}

test "only the allowed part of a sacrifice is added back" {
  var voyage = storm()
  voyage.incidents[0].sacrifices[0].allowed = 45_000
  expect valued(voyage, 0)[2].contributing_value == 175_000
}

test "cargo counts from its loading port until its unloading port" {
  var voyage = storm()
  voyage.cargo[0].loaded_at = "Lisbon"
  voyage.incidents.insert(0, Incident { name: "Fire", after: "Santos" })
  voyage.incidents.push(Incident { name: "Grounding", after: "Rotterdam" })
  expect values(voyage, 0) == "Petrel 600000.00, timber 200000.00, sugar 80000.00"
  expect values(voyage, 1) == "Petrel 600000.00, coffee 200000.00, timber 200000.00"
  expect values(voyage, 2) == "Petrel 600000.00"
}

test "sacrificed goods contribute to their own incident and earlier ones, but not later ones" {
  var voyage = storm()
  voyage.incidents.push(Incident {
    name: "Grounding",
    after: "Lisbon",
    sacrifices: [Sacrifice { property: "coffee", amount: 200_000, allowed: 200_000 }],
  })

  expect values(voyage, 0) == "Petrel 600000.00, coffee 200000.00, timber 200000.00"
  expect values(voyage, 1) == "Petrel 600000.00, coffee 200000.00, timber 130000.00"
  expect valued(voyage, 0).map(each => each.made_good) == [0, 200_000, 70_000]
  expect valued(voyage, 1).map(each => each.made_good) == [0, 200_000, 0]
}

test "a later accident lowers the value for an earlier incident" {
  var voyage = storm()
  accident = Accident { property: "Petrel", amount: 100_000 }
  voyage.incidents.push(Incident { name: "Collision", after: "Lisbon", accidents: [accident] })
  expect valued(voyage, 0)[0].contributing_value == 500_000
}
