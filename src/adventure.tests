// An incident's values are taken where its common adventure ends.
import ../general_average { adjust }
import ./apportionment { Apportionment, Loss, NothingSaved }
import ./figures { party_contributions }
import ./money { Amount, Money }
import ./samples { tow }
import ./validation { Invalid }
import ./voyage { Accident, Cargo, Incident, Sacrifice, Voyage }

fn vessel_accident(name: Str, after: Str, amount: Amount) -> Incident {
  Incident { name, after, accidents: [Accident { property: "vessel", amount }] }
}

fn tow_then_wreck(after: Str) -> Voyage {
  var voyage = tow()
  voyage.incidents.push(vessel_accident("Wreck", after, 1_000))
  voyage
}

// The vessel's damage, what's made good of it, and the value that it contributes on.
fn vessel_line(incident: Apportionment) -> List<Money> {
  line = incident.valuations[0]
  [line.damage, line.made_good, line.contributing_value]
}

test "a wreck after delivery stays with the vessel's owner" {
  statement = adjust(tow_then_wreck(each("B", "C")))
  expect party_contributions(statement.incidents[0]) == [300, 150, 150]
  expect vessel_line(statement.incidents[0]) == [0, 0, 1_000]
  expect statement.accounts[0].receives == 300
  expect statement.incidents[1] == Apportionment {
    incident: "Wreck",
    allowed: 0,
    contributing_value: 0,
    losses: [Loss { kind: :accident, name: "vessel", amount: 1_000, allowed: 0 }],
    valuations: [],
    shares: [],
  }
}

test "a wreck counts while any of the incident's cargo is still aboard" {
  var voyage = tow_then_wreck("B")
  voyage.cargo[1].unloaded_at = "C"
  expect party_contributions(adjust(voyage).incidents[0]) == [0, 300, 300]
}

test "cargo keeps the adventure going even if it's worthless by then" {
  var voyage = tow_then_wreck("B")
  voyage.cargo[1].unloaded_at = "C"
  voyage.incidents[0].accidents.push(Accident { property: "timber", amount: 500 })
  expect party_contributions(adjust(voyage).incidents[0]) == [0, 600, 0]
}

test "a sacrifice of the vessel for later cargo is neither deducted nor made good" {
  var voyage = tow()
  voyage.parties.push("Costa")
  voyage.cargo.push(Cargo {
    name: "sugar",
    owner: "Costa",
    value: 400,
    loaded_at: "B",
    unloaded_at: "C",
  })

  voyage.incidents.push(Incident {
    ..vessel_accident("Grounding", "B", 100),
    sacrifices: [Sacrifice { property: "vessel", amount: 300, allowed: 200 }],
  })

  statement = adjust(voyage)
  expect vessel_line(statement.incidents[0]) == [0, 0, 1_000]
  expect party_contributions(statement.incidents[0]) == [300, 150, 150, 0]
  expect vessel_line(statement.incidents[1]) == [400, 200, 800]
  expect party_contributions(statement.incidents[1]) == [133.33, 0, 0, 66.67]
  expect statement.accounts[0].receives == 366.67
}

test "damage to the vessel counts up to delivery, and no further" {
  var voyage = tow()
  voyage.incidents += [vessel_accident("Dent", "A", 200), vessel_accident("Wreck", "B", 800)]
  shared = adjust(voyage).incidents[0]
  expect vessel_line(shared) == [200, 0, 800]
  expect party_contributions(shared) == [266.67, 166.67, 166.66]
}

test "with no cargo aboard, the adventure ends with the passage" {
  statement = adjust(Voyage { ..tow_then_wreck("B"), cargo: [] })
  expect vessel_line(statement.incidents[0]) == [0, 0, 1_000]
  expect party_contributions(statement.incidents[0]) == [600, 0, 0]
  expect statement.accounts.all(account => account.pays == 0 and account.receives == 0)
  expect statement.charged_above_value.is_empty()
  expect adjust(Voyage { ..tow_then_wreck("A"), cargo: [] }) fails NothingSaved { incident: "Tow" }
}

test "incidents after the last port are on one passage" {
  var voyage = tow_then_wreck("C")
  voyage.incidents[0].after = "C"
  expect adjust(voyage) fails NothingSaved { incident: "Tow" }
}

test "damage above the vessel's value is refused, even if part of it comes after delivery" {
  var voyage = tow_then_wreck("B")
  voyage.incidents.insert(1, vessel_accident("Dent", "A", 0.01))
  expect adjust(voyage) fails Invalid.damage_exceeds_value("vessel")
}
