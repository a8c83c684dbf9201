import ../general_average { adjust }
import ./samples { cover, insured_tow, storm, tow_with_parcels }
import ./voyage { Accident, Incident, Voyage }

test "a name can't forge a line or control the terminal" {
  var voyage = storm()
  plain = statement_text(adjust(voyage))
  forgery = "\nBlue Line  1,000,000.00\u{1b}[2J"
  voyage.name += forgery
  voyage.currency += forgery
  voyage.incidents[0].name += forgery
  voyage.incidents[0].expenses[0].name += forgery

  forged = statement_text(adjust(voyage))
  expect forged.lines().size == plain.lines().size
  expect not forged.contains("\u{1b}")
}

test "an insurer's name can't forge a line in its bill" {
  var voyage = insured_tow([cover("North", "timber", 400)])
  plain = statement_text(adjust(voyage))
  voyage.parties[3] += "\nTotal  1,000,000.00"
  voyage.insurance[0].insurer = voyage.parties[3]
  expect statement_text(adjust(voyage)).lines().size == plain.lines().size
}

test "an incident with no losses has empty totals" {
  var voyage = storm()
  voyage.incidents = [Incident { name: "Near miss", after: "Santos" }]
  expect statement_text(adjust(voyage)).contains("Not shared\nTotal       -        -           -\n")
}

test "a salvor with nothing aboard is listed among the shares, so that the totals agree" {
  var voyage = storm()
  voyage.parties.push("Salvor")
  voyage.incidents[0].expenses[0].paid_by = "Salvor"
  expect shares_table(adjust(voyage).incidents[0]).lines() == [
    "Party          Contributes on  Contribution     Allowed",
    "Blue Line          600,000.00     60,000.00           -",
    "Acme Coffee        200,000.00     20,000.00           -",
    "Baltic Timber      200,000.00     20,000.00   70,000.00",
    "Salvor                      -             -   30,000.00",
    "Total            1,000,000.00    100,000.00  100,000.00",
  ]
}

test "with a cover, the settlement shows the insurance debits and credits" {
  text = statement_text(adjust(insured_tow([cover("North", "timber", 400)])))
  expect text.lines().last_items(7) == [
    "Party   Contribution  Allowed  Insurance debit  Insurance credit  Deposit    Pays  Receives",
    "Line          300.00   600.00                -                 -        -       -    300.00",
    "Acme          150.00        -                -                 -        -  150.00         -",
    "Baltic        150.00        -                -            120.00        -   30.00         -",
    "North              -        -           120.00                 -        -  120.00         -",
    "South              -        -                -                 -        -       -         -",
    "Total         600.00   600.00           120.00            120.00        -  300.00    300.00",
  ]
}

test "the exempt consignments have a table, between the values and the shares" {
  expect statement_text(adjust(tow_with_parcels())).lines()[8..20] == [
    "Property  Owner   Sound value  Damage  Made good  Contributes on  Contribution",
    "vessel    Line       1,000.00       -          -        1,000.00        260.00",
    "coffee    Acme         500.00       -          -          500.00        130.00",
    "timber    Baltic       500.00       -          -          500.00        130.00",
    "Total                2,000.00       -          -        2,000.00        520.00",
    "",
    "Exempt   Owner  Sound value",
    "samples  Acme         40.00",
    "books    Costa        40.00",
    "Total                 80.00",
    "",
    "Party   Contributes on  Contribution  Allowed",
  ]
}

test "with nothing exempt, there's no such table" {
  voyage = Voyage { ..tow_with_parcels(), exempt_below: each(40, 0) }
  expect not statement_text(adjust(voyage)).contains("Exempt")
}

test "an incident with nothing allowed shows only its losses, even with exempt cargo aboard" {
  var voyage = tow_with_parcels()
  voyage.cargo[3].unloaded_at = "C"
  accident = Accident { property: "vessel", amount: 700 }
  voyage.incidents.push(Incident { name: "Squall", after: "B", accidents: [accident] })
  expect statement_text(adjust(voyage)).contains("""
    Incident 2: Squall

    Loss               Amount  Allowed  Not shared
    vessel (accident)  700.00        -      700.00
    Total              700.00        -      700.00

    Settlement
    """)
}

test "a warning follows the settlement" {
  statement = Statement { ..adjust(storm()), charged_above_value: ["Acme Coffee"] }
  expect statement_text(statement)
    .ends_with("\n\nWarning: Acme Coffee contributes more than its property is worth.\n")
}

test "a Hebrew or Arabic name with a direction mark is printed as if it had none" {
  mark = each("\u{200e}", "\u{200f}", "\u{61c}")
  expect text_with_name("צים{mark} 12") == text_with_name("צים 12")
}

// The name is in each heading, in a table and in a warning.
fn text_with_name(name: Str) -> Text {
  var statement = adjust(storm())
  statement.voyage = name
  statement.incidents[0].incident = name
  statement.accounts[1].party = name
  statement.charged_above_value = [name]
  statement_text(statement)
}
