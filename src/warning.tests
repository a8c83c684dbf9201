import ../general_average { adjust }
import ./money { Amount }
import ./samples { storm }
import ./voyage { Expense, Incident }

fn storm_then_salvage(award: Amount) -> Voyage {
  var voyage = storm()
  salvage = Expense { name: "salvage", paid_by: "Blue Line", amount: award, allowed: award }
  voyage.incidents.push(Incident { name: "Grounding", after: "Lisbon", expenses: [salvage] })
  voyage
}

// The storm takes 10% of each value, and 837,000 is 90% of the 930,000 that's left after it.
test "a party is named if its contributions together exceed its property's worth" {
  expect adjust(storm_then_salvage(837_000)).charged_above_value.is_empty()
  expect adjust(storm_then_salvage(837_001)).charged_above_value == ["Blue Line", "Acme Coffee"]
}

test "all of a party's property counts toward its worth" {
  var voyage = storm_then_salvage(837_001)
  voyage.cargo[1].owner = "Acme Coffee"
  expect adjust(voyage).charged_above_value == ["Blue Line"]
}

// Happens while the sugar is still aboard, which it isn't for the storm.
fn leak(allowed: Amount) -> Incident {
  pumps = Expense { name: "pumps", paid_by: "Blue Line", amount: 1, allowed }
  Incident { name: "Leak", after: "Santos", expenses: [pumps] }
}

test "property adds to its owner's worth only if it was aboard for some allowed loss" {
  var voyage = storm_then_salvage(837_001)
  voyage.cargo[2].owner = "Acme Coffee"
  expect adjust(voyage).charged_above_value == ["Blue Line", "Acme Coffee"]
  voyage.incidents.insert(0, each(Incident { name: "Near miss", after: "Santos" }, leak(0)))
  expect adjust(voyage).charged_above_value == ["Blue Line", "Acme Coffee"]
  voyage.incidents[0] = leak(1)
  expect adjust(voyage).charged_above_value == ["Blue Line"]
}

// With a tug of 930,000, the storm takes all of each value. The leak then puts everyone over for
// the whole voyage, except for the owner of the sugar.
test "a party is named if one incident exceeds what it had aboard, whatever else it shipped" {
  var voyage = storm()
  voyage.cargo[2].owner = "Acme Coffee"
  voyage.incidents.insert(0, leak(1))
  voyage.incidents[1].expenses[0].amount = 1_000_000
  voyage.incidents[1].expenses[0].allowed = 930_000
  expect adjust(voyage).charged_above_value == ["Blue Line", "Baltic Timber"]
  voyage.incidents[1].expenses[0].allowed = 930_000.05
  expect adjust(voyage).charged_above_value == ["Blue Line", "Acme Coffee", "Baltic Timber"]
}
