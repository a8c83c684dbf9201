import ./samples { storm, storm_json }

// Reads the sample with one piece of its text replaced, and returns why that's refused.
fn refusal(piece: Str, replacement: Str) -> Text {
  _ = Voyage.from_json(storm_json.replace(piece, replacement)) catch e { return "{e}" }
  "accepted"
}

test "a voyage is read from JSON" {
  voyage = storm()
  expect voyage.cargo[2]
    == Cargo { name: "sugar", owner: "Costa Sugar", value: 80_000, unloaded_at: "Lisbon" }
  expect voyage.incidents[0].expenses[0].allowed == 30_000
}

test "an amount is a whole number of cents, and isn't negative" {
  expect refusal("600000", "600000.01") == "accepted"
  expect refusal("600000", "600000.001")
    == `"vessel.value": must have at most 2 digits after the point`
  expect refusal("600000", "-0.01") == `"vessel.value": can't be negative`
  expect refusal("600000", "1e30") == `"vessel.value": is out of range`
}

test "a ruling is required, and can't exceed the loss" {
  expect refusal(`, "allowed": 70000`, "") == `"incidents[0].sacrifices[0].allowed": is needed`
  expect refusal(`"allowed": 70000`, `"allowed": 70000.01`)
    == `"incidents[0].sacrifices[0]": more is allowed than was lost`
  expect refusal(`"allowed": 30000`, `"allowed": 36000.01`)
    == `"incidents[0].expenses[0]": more is allowed than was spent`
}

test "an amount with three digits after its point is named, before it's compared with another" {
  expect refusal(`"amount": 70000`, `"amount": 70.000`)
    == `"incidents[0].sacrifices[0].amount": has three digits after its point, so it could mean `
      + "thousands"
}

test "a name may look like an amount with three digits after its point" {
  expect refusal("Storm in Biscay", "500.000") == "accepted"
}

test "an accident can't be allowed" {
  expect refusal(`"amount": 50000`, `"amount": 50000, "allowed": 50000`)
    == `"incidents[0].accidents[0]": line 17: the name at column 62 isn't allowed here`
}

test "a misspelled field is refused" {
  expect refusal(`"deposits"`, `"deposit"`)
    == `line 21: deposit isn't allowed here. Did you mean deposits?`
}

test "a field that's given twice is refused, since one of them would be dropped" {
  expect refusal(`"deposits"`, `"deposits": [], "deposits"`) == `"deposits": appears twice`
}

test "no amount or ruling can be negative" {
  for field in [
    `"value": 250000`,
    `"amount": 70000`,
    `"allowed": 70000`,
    `"amount": 50000`,
    `"amount": 36000`,
    `"allowed": 30000`,
    `"amount": 15000`,
  ] {
    expect refusal(field, field.replace(": ", ": -")).ends_with("can't be negative")
  }
}

// The sample, with a cover on the timber that has these amounts.
fn with_cover(amounts: Str) -> List<u8> {
  cover = `{ "property": "timber", "insurer": "Blue Line", ` + amounts + " }"
  storm_json.replace(`"deposits"`, `"insurance": [` + cover + `], "deposits"`)
}

test "a cover's claim paid is 0 if it's left out" {
  expect Voyage.from_json(with_cover(`"insured_for": 400`)).insurance
    == [Cover { property: "timber", insurer: "Blue Line", insured_for: 400, claim_paid: 0 }]
}

test "a cover's amounts are whole cents, and aren't negative" {
  for (amounts, reason) in [
    (`"claim_paid": 0`, `insured_for": is needed`),
    (`"insured_for": -1`, `insured_for": can't be negative`),
    (`"insured_for": 1, "claim_paid": -1`, `claim_paid": can't be negative`),
    (`"insured_for": 1.001`, `insured_for": must have at most 2 digits after the point`),
  ] {
    message = "{Voyage.from_json(with_cover(amounts)).name}" catch e { "{e}" }
    expect message == `"insurance[0].` + reason
  }
}
