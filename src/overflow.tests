// Pads generated voyages up to the largest sum that's accepted.
import json
import ../general_average {
  Cover, Deposit, Expense, Incident, Invalid, Money, Sacrifice, Statement, Voyage, adjust,
}
import ./model { Story, leg_count }
import ./tables { expect_every_figure_printed }

fn cents_entered(voyage: Voyage) -> Int {
  var amounts: List<Money> = [voyage.vessel.value]
  for cargo in voyage.cargo { amounts.push(cargo.value) }
  for deposit in voyage.deposits { amounts.push(deposit.amount) }
  for cover in voyage.insurance { amounts += [cover.insured_for, cover.claim_paid] }
  for incident in voyage.incidents {
    for loss in incident.sacrifices { amounts.push(loss.amount) }
    for loss in incident.accidents { amounts.push(loss.amount) }
    for loss in incident.expenses { amounts.push(loss.amount) }
  }

  amounts.sum().units
}

type Padding = value | deposit | expense | sacrifice | insured_sacrifice

// Adds `cents` to the amounts that were entered, in a last incident before the last port if it
// takes one.
fn padded(take voyage: Voyage, padding: Padding, cents: Int) -> Voyage {
  amount = Money.units(cents)
  var last = Incident { name: "padding {voyage.incidents.size}", after: "port {leg_count - 1}" }
  match padding {
    :value => voyage.vessel.value += amount
    :deposit => voyage.deposits.push(Deposit { party: "party 0", amount })
    :expense =>
      last.expenses.push(Expense { name: "tug", paid_by: "party 0", amount, allowed: amount })
    :sacrifice => {
      half = Money.units(cents / 2)
      voyage.vessel.value += amount - half
      last.sacrifices.push(Sacrifice { property: "goods 0", amount: half, allowed: half })
    }
    :insured_sacrifice => {
      part = Money.units(cents / 4)
      voyage.vessel.value += amount - part * 3
      last.sacrifices.push(Sacrifice { property: "goods 0", amount: part, allowed: part })
      voyage.parties.push("club")
      voyage.insurance.push(Cover {
        property: "goods 0",
        insurer: "club",
        insured_for: part,
        claim_paid: part,
      })
    }
  }

  voyage.incidents.insert(voyage.incidents.count(each => each.after != "port {leg_count}"), last)
  voyage
}

test "nothing overflows at the largest sum that's accepted" (story: Story, padding: Padding) {
  // A cent of the vessel always arrives, so that there's a value to share the losses.
  var voyage = story.voyage()
  voyage.vessel.value += 0.01
  largest = padded(voyage, padding, Int.max_value() - cents_entered(voyage))

  statement = adjust(largest)
  expect_every_figure_printed(statement)
  expect json.decode_strict<Statement>(statement.json()) == statement
  expect adjust(padded(largest, :deposit, 1)) fails Invalid.too_large
}
