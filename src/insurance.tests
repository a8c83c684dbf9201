import ./money { Amount }
import ./samples { cover, insured_tow }
import ./statement { Statement, adjust }
import ./voyage { Accident, Cargo, Cover, Deposit, Expense, Incident, Sacrifice }

// What Line, Acme, Baltic, North and South pay, with what they receive as a negative number.
fn balances(statement: Statement) -> List<Money> {
  statement.accounts.map(account => account.pays - account.receives)
}

fn bears(statement: Statement) -> List<Money> { statement.covers.map(each => each.bears) }

// What the vessel, the coffee, the cocoa and the timber contribute to the first incident.
fn contributions(statement: Statement) -> List<Money> {
  statement.incidents[0].valuations.map(line => line.contribution)
}

fn tug(cost: Amount) -> Expense {
  Expense { name: "tug", paid_by: "Line", amount: cost, allowed: cost }
}

fn towed_for(cost: Amount, covers: [Cover]) -> Voyage {
  var voyage = insured_tow(covers)
  voyage.incidents[0].expenses = [tug(cost)]
  voyage
}

test "with no covers, the owners pay for their own property" {
  statement = adjust(insured_tow([]))
  expect contributions(statement) == [300, 90, 60, 150]
  expect balances(statement) == [-300, 150, 150, 0, 0]
  expect statement.covers.is_empty()
  expect statement.accounts.all(each => each.insurance_debit == 0 and each.insurance_credit == 0)
}

test "a cover bears its insured part, and an owner's deposit comes back to the owner" {
  var voyage = insured_tow([
    cover("North", "coffee", 330),
    cover("North", "timber", 400),
    cover("South", "cocoa", 100),
  ])

  voyage.deposits.push(Deposit { party: "Acme", amount: 100 })
  statement = adjust(voyage)
  expect bears(statement) == [90, 120, 30]
  expect statement.accounts[1].insurance_credit == 120
  expect balances(statement) == [-300, -70, 30, 210, 30]
}

test "covers above the value share all of it, and an insurer's deposit is the insurer's" {
  var voyage = insured_tow([cover("North", "timber", 500), cover("South", "timber", 250)])
  voyage.deposits.push(Deposit { party: "South", amount: 80 })
  statement = adjust(voyage)
  expect bears(statement) == [100, 50]
  expect balances(statement) == [-300, 150, 0, 100, -30]
}

test "cents are rounded by party, then by property, and then by cover" {
  statement = adjust(towed_for(100.10, [cover("North", "cocoa", 100)]))
  expect statement.accounts.map(each => each.contribution) == [50.05, 25.03, 25.02, 0, 0]
  expect contributions(statement) == [50.05, 15.02, 10.01, 25.02]
  expect balances(statement) == [-50.05, 20.02, 25.02, 5.01, 0]
}

test "in a tie, the odd cent goes to the cover that's listed first, whoever its insurer is" {
  covers = [cover("South", "timber", 250), cover("North", "timber", 250)]
  expect bears(adjust(towed_for(0.04, covers))) == [0.01, 0]
}

test "a cover bears at most its sum insured in each incident, and the warning ignores it" {
  var voyage = towed_for(3_000, [cover("North", "timber", 400)])
  statement = adjust(voyage)
  expect contributions(statement)[3] == 750
  expect balances(statement) == [-1_500, 750, 350, 400, 0]
  expect statement.charged_above_value == ["Line", "Acme", "Baltic"]

  voyage.incidents.push(Incident { name: "Second tow", after: "A", expenses: [tug(600)] })
  expect balances(adjust(voyage)) == [-1_800, 900, 380, 520, 0]
}

test "the owner's weight is taken from the undamaged value, and cargo ashore bears nothing" {
  var voyage = towed_for(700, [cover("North", "timber", 400), cover("South", "sugar", 400)])
  voyage.incidents[0].accidents.push(Accident { property: "timber", amount: 250 })
  voyage.cargo.push(Cargo {
    name: "sugar",
    owner: "Acme",
    value: 400,
    loaded_at: "B",
    unloaded_at: "C",
  })

  statement = adjust(voyage)
  expect contributions(statement) == [400, 120, 80, 100]
  expect balances(statement) == [-300, 200, 20, 80, 0]
  expect statement.covers[1] == CoverAccount {
    property: "sugar",
    owner: "Acme",
    insurer: "South",
    insured_for: 400,
    bears: 0,
    recovers: 0,
  }
}

test "an insurer may own property, and a vessel's cover takes over none of its owner's expenses" {
  statement = adjust(insured_tow([cover("Acme", "vessel", 500), cover("Line", "coffee", 300)]))
  expect statement.accounts.map(each => each.insurance_debit) == [90, 150, 0, 0, 0]
  expect statement.accounts.map(each => each.insurance_credit) == [150, 90, 0, 0, 0]
  expect balances(statement) == [-360, 210, 150, 0, 0]
}

test "a cover for nothing bears nothing, even on cargo that's worth nothing" {
  var voyage = insured_tow([cover("North", "timber", 0), cover("North", "cocoa", 0)])
  voyage.cargo[1].value = 0
  expect bears(adjust(voyage)) == [0, 0]
}

// Line's allowed losses and its credit are each three fifths of the largest sum.
test "an account doesn't overflow when its allowed losses and its credit are both huge" {
  tenth = Money.units(Int.max_value() / 10)
  var voyage = Voyage { ..insured_tow([cover("North", "vessel", tenth)]), cargo: [] }
  voyage.incidents =
    List.filled_by(6, i => Incident { name: "Tow {i}", after: "A", expenses: [tug(tenth)] })
  expect balances(adjust(voyage)) == [-tenth * 6, 0, 0, tenth * 6, 0]
}

fn jettison(name: Str, amount: Amount, allowed: Amount) -> Incident {
  Incident { name, after: "A", sacrifices: [Sacrifice { property: "timber", amount, allowed }] }
}

// In place of the tug, 400 of the timber is sacrificed, and North covers it for 400.
fn after_jettison(claim_paid: Amount) -> Statement {
  voyage = insured_tow([cover("North", "timber", 400, claim_paid)])
  adjust(Voyage { ..voyage, incidents: [jettison("Tow", 400, 400)] })
}

fn recovers(statement: Statement) -> List<Money> { statement.covers.map(each => each.recovers) }

test "an insurer that paid the claim recovers its part of the sacrifice" {
  statement = after_jettison(320)
  expect contributions(statement)[3] == 100
  expect bears(statement) == [80] and recovers(statement) == [320]
  expect statement.accounts.map(each => each.insurance_debit) == [0, 0, 320, 80, 0]
  expect statement.accounts.map(each => each.insurance_credit) == [0, 0, 80, 320, 0]
  expect balances(statement) == [200, 100, -60, -240, 0]
}

test "an insurer recovers no more than it paid, and the owner keeps the rest" {
  expect balances(after_jettison(100)) == [200, 100, -280, -20, 0]
  expect balances(after_jettison(0)) == [200, 100, -380, 80, 0]
}

test "what one insurer doesn't recover goes to the owner, up to what's left unpaid" {
  voyage = insured_tow([cover("North", "timber", 250), cover("South", "timber", 250, 250)])
  expect recovers(adjust(Voyage { ..voyage, incidents: [jettison("Gale", 450, 400)] })) == [0, 200]
  expect recovers(adjust(Voyage { ..voyage, incidents: [jettison("Gale", 400, 400)] })) == [0, 250]
}

test "only what's allowed for a sacrifice is recovered, and never an expense or an accident" {
  var voyage = insured_tow([cover("North", "timber", 500, 500), cover("North", "vessel", 900, 900)])
  voyage.incidents[0].accidents.push(Accident { property: "timber", amount: 100 })
  expect recovers(adjust(voyage)) == [0, 0]
  voyage.incidents.push(jettison("Gale", 400, 150))
  expect recovers(adjust(voyage)) == [150, 0]
}

test "a voyage's sacrifices are split once, so that odd cents don't add up" {
  voyage = insured_tow([cover("North", "timber", 250, 250)])
  incidents: List<Incident> = [jettison("Gale", 200, 0.01), jettison("Storm", 200, 0.01)]
  expect recovers(adjust(Voyage { ..voyage, incidents })) == [0.01]
}
