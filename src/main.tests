// These tests run the real main on a simulated machine.
import json
import server/scenarios { CommandResult, run_command, write_file }
import ./samples { cover, insured_tow, parcels_with, storm, storm_json, tow, tow_with_parcels }
import ./voyage { Accident, Cargo, Cover, Deposit, Expense, Incident }

const storm_statement: Str = embed "../examples/storm.txt"

// Its figures were also worked out by hand.
const salvage_json: [u8] = embed "../examples/salvage.json"
const salvage_statement: Str = embed "../examples/salvage.txt"
const salvage_statement_json: Str = embed "../examples/salvage.statement.json"

// So were these.
const insured_json: [u8] = embed "../examples/insured.json"
const insured_statement: Str = embed "../examples/insured.txt"

fn with_tool(scene: fn()) {
  scenarios.run(main, autostart: false, () => {
    write_file("storm.json", storm_json)
    scene()
  })
}

fn refused(reason: Str) -> CommandResult {
  CommandResult { exit_code: 1, stderr: "general-average: {reason}\n" }
}

fn stray_space(shown: Str) -> CommandResult {
  refused("the name \"{shown}\" begins or ends with a space, a tab or a no-break space")
}

fn run_voyage(voyage: Voyage, options: Str = "") -> CommandResult {
  run_command(options, input: json.encode(voyage))
}

// Changes the tow with parcels, and runs it.
fn run_changed(change: fn(edit Voyage)) -> CommandResult {
  var voyage = tow_with_parcels()
  change(edit voyage)
  run_voyage(voyage)
}

fn run_with_covers(covers: [Cover]) -> CommandResult { run_voyage(insured_tow(covers)) }

// Runs the tow with parcels, with this text in place of its setting.
fn run_with_exemption(setting: Str) -> CommandResult {
  run_command("", input: json.encode(tow_with_parcels()).replace(`,"exempt_below":50.00`, setting))
}

// Runs the tow with parcels, with the coffee's value written this way.
fn run_with_coffee_at(value: Str) -> CommandResult {
  coffee = `"name":"coffee","owner":"Acme","value":`
  run_command("", input: json.encode(tow_with_parcels()).replace(coffee + "500.00", coffee + value))
}

test "a voyage comes from a file or from standard input" with scenarios {
  with_tool(() => {
    expected = CommandResult { stdout: storm_statement }
    expect run_command("storm.json") == expected
    expect run_command("", input: storm_json) == expected
    expect run_command("-", input: storm_json) == expected
  })
}

test "a voyage with two incidents, a salvor and a warning is printed in both forms" with scenarios {
  with_tool(() => {
    expect run_command("", input: salvage_json) == CommandResult { stdout: salvage_statement }
    expect run_command("--json", input: salvage_json)
      == CommandResult { stdout: salvage_statement_json }
  })
}

test "each insurer gets a bill, in the parties' order, with all of its covers" with scenarios {
  with_tool(() => {
    expect run_command("", input: insured_json) == CommandResult { stdout: insured_statement }
  })
}

test "the JSON lists the covers in the order that they were entered" with scenarios {
  with_tool(() => {
    output = run_command("--json", input: insured_json).stdout.words().list().join("")
    expect output.contains(`"covers":[{"property":"sugar",`)
    expect output.contains(
      `{"property":"timber","owner":"Baltic","insurer":"North",`
        + `"insured_for":400.00,"bears":120.00,"recovers":320.00}]`
    )
  })
}

test "malformed input exits with 1, and a missing file with 2" with scenarios {
  with_tool(() => {
    expect run_command("", input: `{}`) == refused(`"name": is needed`)
    expect run_command("x")
      == CommandResult { exit_code: 2, stderr: "general-average: \"x\": no such file or folder\n" }
  })
}

test "a wrong option exits with 2, and points to the help" with scenarios {
  with_tool(() => {
    expect run_command("--jason") == CommandResult {
      exit_code: 2,
      stderr: "general-average: unknown option --jason. Did you mean --json? (see --help)\n",
    }
  })
}

test "a voyage that contradicts itself exits with 1, and prints nothing" with scenarios {
  with_tool(() => {
    input = storm_json.replace(`"after": "Lisbon"`, `"after": "Oslo"`)
    expect run_command("", input: input) == refused(`"Oslo" isn't one of the ports`)
  })
}

test "an incident that's entered twice exits with 1, and is named" with scenarios {
  with_tool(() => {
    var voyage = tow()
    voyage.incidents.push(voyage.incidents[0])
    expect run_voyage(voyage) == refused(`the incident "Tow" is listed twice after "A"`)
  })
}

test "an expense that's entered twice exits with 1, whatever its rulings" with scenarios {
  with_tool(() => {
    var voyage = tow_with_parcels()
    tug = voyage.incidents[0].expenses[0]
    for allowed in [tug.allowed, 0] {
      voyage.incidents[0].expenses = [tug, Expense { ..tug, allowed }]
      expect run_voyage(voyage) == refused(`the expense "tug" is listed twice in "Tow"`)
    }
  })
}

test "a name with a stray space exits with 1, and is quoted" with scenarios {
  with_tool(() => {
    expect run_changed(v => v.incidents.push(Incident { ..v.incidents[0], name: "Tow " }))
      == stray_space("Tow ")
    expect run_changed(v => v.parties.push("Acme ")) == stray_space("Acme ")
    expect run_changed(v => v.cargo.push(Cargo { ..v.cargo[0], name: " coffee" }))
      == stray_space(" coffee")
    expect run_changed(v => v.ports.push("D\u{a0}")) == stray_space("D\u{a0}")
    expect run_changed(v => v.incidents[0].expenses[0].name = "tug\t") == stray_space("tug\t")
    expect run_changed(v => v.parties.push("Acme Coffee")).exit_code == 0
  })
}

test "a stray space in an owner's name makes it an unknown party" with scenarios {
  with_tool(() => {
    expect run_changed(v => v.cargo[0].owner = "Acme ")
      == refused(`"Acme " isn't one of the parties`)
  })
}

test "of several mistakes, the one that's checked for first is named" with scenarios {
  with_tool(() => {
    var voyage = parcels_with(tow_with_parcels().incidents)
    voyage.incidents[0].expenses.push(voyage.incidents[0].expenses[0])
    expect run_voyage(voyage) == refused(`the expense "tug" is listed twice in "Tow"`)
    voyage.incidents[0].accidents.push(Accident { property: "timber", amount: 500.01 })
    expect run_voyage(voyage) == refused(`the damage to "timber" is more than its value`)
    voyage.cargo[0].unloaded_at = "Oslo"
    expect run_voyage(voyage) == refused(`"Oslo" isn't one of the ports`)
    voyage.parties.push("Acme ")
    expect run_voyage(voyage) == stray_space("Acme ")
  })
}

test "a cover that contradicts the voyage exits with 1, and is named" with scenarios {
  with_tool(() => {
    expect run_with_covers([cover("North", "tea", 400)])
      == refused(`"tea" is neither the vessel nor a consignment`)
    expect run_with_covers([cover("West", "timber", 400)])
      == refused(`"West" isn't one of the parties`)
    expect run_with_covers([cover("Baltic", "timber", 400)])
      == refused(`"Baltic" owns "timber", so can't cover it`)
    expect run_with_covers([
      cover("North", "timber", 400),
      cover("South", "timber", 50),
      cover("North", "timber", 50),
    ]) == refused(`"North" covers "timber" twice`)
  })
}

test "a claim paid above the sum insured exits with 1" with scenarios {
  with_tool(() => {
    input = json.encode(insured_tow([cover("North", "timber", 400, 400)]))
    expect run_command("", input: input).exit_code == 0
    expect run_command("", input: input.replace(`"claim_paid":400.00`, `"claim_paid":400.01`))
      == refused(`"insurance[0]": the claim paid is more than it's insured for`)
  })
}

test "exempt_below is read like any other amount, and is 0 if it's left out" with scenarios {
  with_tool(() => {
    expect run_with_exemption("") == run_with_exemption(`,"exempt_below":0`)
    expect run_with_exemption("").stdout.contains("\nbooks     Costa ")
    expect run_with_exemption(`,"exempt_below":-1`) == refused(`"exempt_below": can't be negative`)
    expect run_with_exemption(`,"exempt_below":50.001`)
      == refused(`"exempt_below": must have at most 2 digits after the point`)
  })
}

test "an amount with three digits after its point exits with 1, and is named" with scenarios {
  with_tool(() => {
    reason = "has three digits after its point, so it could mean thousands"
    for value in [`500.000`, `0.000`, `"500.000"`, `"500\u002e00\u0030"`] {
      expect run_with_coffee_at(value) == refused(`"cargo[0].value": ` + reason)
    }

    expect run_with_exemption(`,"exempt_below":2.500`) == refused(`"exempt_below": ` + reason)
  })
}

test "an amount with a comma exits with 1, and is named" with scenarios {
  with_tool(() => {
    for value in [`"500,000"`, `"500.000,00"`] {
      expect run_with_coffee_at(value) == refused(`"cargo[0].value": isn't valid`)
    }
  })
}

test "an amount's other spellings are read by their value" with scenarios {
  with_tool(() => {
    usual = run_with_coffee_at("500.00")
    expect usual.stdout.lines()
      .any(line => line.starts_with("Acme") and line.ends_with("130.00         -"))
    for value in [`500`, `500.0`, `500.0000`, `"500.0000"`, `5.000e2`, `5.0e2`, `500.000E0`] {
      expect run_with_coffee_at(value) == usual
    }
  })
}

test "the JSON lists an incident's exempt consignments" with scenarios {
  with_tool(() => {
    output = run_voyage(tow_with_parcels(), "--json").stdout
    expect output.words()
      .list()
      .join("")
      .contains(
        `"exempt":[{"property":"samples","owner":"Acme","sound_value":40.00},`
          + `{"property":"books","owner":"Costa","sound_value":40.00}]`
      )
  })
}

test "a statement that was written before exemptions is still read" {
  older = salvage_statement_json.replace(`"exempt": [],`, "")
  expect not older.contains("exempt")
  expect json.decode_strict<Statement>(older) == adjust(Voyage.from_json(salvage_json))
}

test "a voyage whose only value is exempt exits with 1" with scenarios {
  with_tool(() => {
    var voyage = tow_with_parcels()
    voyage.exempt_below = 2_000
    voyage.vessel.value = 0
    expect run_voyage(voyage)
      == refused(`no value is left to contribute to the losses allowed for "Tow"`)
  })
}

test "a voyage with no value left exits with 1, and prints nothing" with scenarios {
  with_tool(() => {
    var voyage = storm()
    voyage.incidents[0].after = "Rotterdam"
    voyage.incidents[0].sacrifices.clear()
    voyage.incidents[0].accidents = [Accident { property: "Petrel", amount: 600_000 }]
    expect run_voyage(voyage)
      == refused(`no value is left to contribute to the losses allowed for "Storm in Biscay"`)
  })
}

test "an incident with nothing allowed shows only its losses" with scenarios {
  with_tool(() => {
    var voyage = tow()
    voyage.incidents[0].expenses[0].allowed = 0
    voyage.deposits.push(Deposit { party: "Acme", amount: 100 })
    expect run_voyage(voyage).stdout.lines() == [
      "General average statement: tow (EUR)",
      "",
      "Incident 1: Tow",
      "",
      "Loss           Amount  Allowed  Not shared",
      "tug (expense)  600.00        -      600.00",
      "Total          600.00        -      600.00",
      "",
      "Settlement",
      "",
      "Party   Contribution  Allowed  Deposit  Pays  Receives",
      "Line               -        -        -     -         -",
      "Acme               -        -   100.00     -    100.00",
      "Baltic             -        -        -     -         -",
      "Total              -        -   100.00     -    100.00",
    ]

    output = run_voyage(voyage, "--json").stdout
    for field in [
      `"contributing_value": 0.00`,
      `"valuations": []`,
      `"exempt": []`,
      `"shares": []`,
    ] {
      expect output.contains(field)
    }
  })
}

test "the JSON holds the whole statement" with scenarios {
  with_tool(() => {
    output = run_command("--json storm.json").stdout
    expect json.decode_strict<Statement>(output) == adjust(storm())
    expect output.contains(`"receives": 50000.00`)
  })
}
