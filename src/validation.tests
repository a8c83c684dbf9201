import ./samples { cover, storm }
import ./voyage { Accident }

// Changes the sample voyage, and returns why it's then refused.
fn refusal(change: fn(edit Voyage)) -> Text {
  var voyage = storm()
  change(edit voyage)
  validate(voyage) catch e { return e.text() }
  "accepted"
}

test "the sample is accepted" { validate(storm()) }

test "a name is used only once" {
  expect refusal(v => v.ports.push("Santos"))
    == `the port "Santos" is listed twice, so give each call its own name`
  expect refusal(v => v.parties.push("Blue Line")) == `the party "Blue Line" is listed twice`
  expect refusal(v => v.cargo[2].name = "coffee") == `two properties are named "coffee"`
  expect refusal(v => v.cargo[2].name = "Petrel") == `two properties are named "Petrel"`
}

test "no name begins or ends with a space, a tab or a no-break space" {
  space = each(" ", "\t", "\u{a0}")
  name: Text = each("{space}x", "x{space}", "{space}")
  stray = "the name \"{name}\" begins or ends with a space, a tab or a no-break space"
  expect refusal(v => v.ports[1] = name) == stray
  expect refusal(v => v.parties[1] = name) == stray
  expect refusal(v => v.vessel.name = name) == stray
  expect refusal(v => v.cargo[1].name = name) == stray
  expect refusal(v => v.incidents[0].name = name) == stray
  expect refusal(v => v.incidents[0].expenses[0].name = name) == stray
}

// In UTF-8, "à" ends with the same byte as a no-break space, and "£" begins with the same one.
test "other names are accepted, and so is a space in the voyage's labels" {
  name = each("", "a b", "a\tb", "a\u{a0}b", "Città", "£")
  expect refusal(v => v.parties.push(name)) == "accepted"
  expect refusal(v => v.name = " Petrel ") == "accepted"
  expect refusal(v => v.currency = "EUR ") == "accepted"
}

test "every port is on the route" {
  unknown = `"Oslo" isn't one of the ports`
  expect refusal(v => v.cargo[0].loaded_at = "Oslo") == unknown
  expect refusal(v => v.cargo[0].unloaded_at = "Oslo") == unknown
  expect refusal(v => v.incidents[0].after = "Oslo") == unknown
  expect refusal(v => v.ports.clear()) == `"Rotterdam" isn't one of the ports`
}

test "every party is listed" {
  unknown = `"blue line" isn't one of the parties`
  expect refusal(v => v.vessel.owner = "blue line") == unknown
  expect refusal(v => v.cargo[2].owner = "blue line") == unknown
  expect refusal(v => v.deposits[1].party = "blue line") == unknown
  expect refusal(v => v.incidents[0].expenses[0].paid_by = "blue line") == unknown
}

test "cargo is unloaded after it's loaded" {
  too_soon = `"sugar" has to be unloaded at a later port than it's loaded`
  expect refusal(v => v.cargo[2].loaded_at = each("Lisbon", "Rotterdam")) == too_soon
  expect refusal(v => v.cargo[2].unloaded_at = "Santos") == too_soon
}

test "incidents follow the route" {
  expect refusal(v => v.incidents.push(Incident { name: "Fire", after: "Lisbon" })) == "accepted"
  expect refusal(v => v.incidents.push(Incident { name: "Fire", after: "Santos" }))
    == `"Fire" is listed after an incident that happened later`
}

test "only what's aboard can be damaged" {
  name = each("sugar", "gold")
  absent = "nothing named \"{name}\" was aboard for \"Storm in Biscay\""
  expect refusal(v => v.incidents[0].sacrifices[0].property = name) == absent
  expect refusal(v => v.incidents[0].accidents[0].property = name) == absent
}

test "cargo can't be damaged before it's loaded" {
  expect refusal(v => {
    v.cargo[1].loaded_at = "Lisbon"
    v.incidents[0].after = "Santos"
  }) == `nothing named "timber" was aboard for "Storm in Biscay"`
}

fn fire_in_timber(cents: Size) -> Incident {
  accident = Accident { property: "timber", amount: Money.units(cents) }
  Incident { name: "Fire", after: "Lisbon", accidents: [accident] }
}

test "the damage from all incidents together can't exceed the value" {
  expect refusal(v => v.incidents.push(fire_in_timber(130_000_00))) == "accepted"
  expect refusal(v => v.incidents.push(fire_in_timber(130_000_01)))
    == `the damage to "timber" is more than its value`
}

test "the vessel can't be damaged for more than its value either" {
  wreck = Accident { property: "Petrel", amount: 600_000 }
  expect refusal(v => v.incidents[0].accidents.push(wreck)) == "accepted"
  expect refusal(v => v.incidents[0].accidents.push(Accident { ..wreck, amount: 600_000.01 }))
    == `the damage to "Petrel" is more than its value`
}

test "amounts that can't be added up are refused" {
  most = Money.units(Int.max_value())
  too_large = "the amounts add up to more than 92,233,720,368,547,758.07"
  expect refusal(v => v.vessel.value = most - 705_000) == "accepted"
  expect refusal(v => v.vessel.value = most - 704_999.99) == too_large
  expect refusal(v => v.incidents[0].accidents[0].amount = most) == too_large
}

test "the vessel can be covered, but not by its owner" {
  expect refusal(v => v.insurance = [cover("Acme Coffee", "Petrel", 1)]) == "accepted"
  expect refusal(v => v.insurance = [cover("Blue Line", "Petrel", 1)])
    == `"Blue Line" owns "Petrel", so can't cover it`
}

test "an insurer may cover several properties, and a property may have several insurers" {
  expect refusal(v => v.insurance = [
    cover("Blue Line", "coffee", 1),
    cover("Blue Line", "timber", 1),
    cover("Costa Sugar", "coffee", 1),
  ]) == "accepted"
}

test "a cover's two amounts count toward the largest sum" {
  most = Money.units(Int.max_value())
  too_large = "the amounts add up to more than 92,233,720,368,547,758.07"
  room = most - 1_305_000
  expect refusal(v => v.insurance = [cover("Blue Line", "coffee", room - 1, 1)]) == "accepted"
  expect refusal(v => v.insurance = [cover("Blue Line", "coffee", room + 0.01)]) == too_large
  expect refusal(v => v.insurance = [cover("Blue Line", "coffee", room, 0.01)]) == too_large
  expect refusal(v => v.insurance = [cover("Blue Line", "coffee", most, most)]) == too_large
}
