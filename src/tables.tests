// Reads the printed tables against the statement's own figures, whatever their spacing.
import ../general_average { Money, NothingSaved, Statement, adjust, statement_text }
import ./model { Story }

fn unspaced_lines(text: Str) -> List<Text> {
  text.lines().filter(line => not line.is_empty()).map(line => line.words().list().join(" "))
}

fn figure(cents: Int) -> Text {
  if cents == 0 { "-" } else { "{(cents / 100).with_commas()}.{(cents % 100).zero_pad(2)}" }
}

fn printed_row(label: Str, amounts: [Money]) -> Text {
  "{label} " + amounts.map(amount => figure(amount.units)).join(" ")
}

fn printed_table(titles: Str, columns: Size, rows: [(Text, List<Money>)]) -> List<Text> {
  totals = List.filled_by(columns, i => rows.sum(((_, amounts)) => amounts[i]))
  var lines: List<Text> = [titles]
  for (label, amounts) in rows { lines.push(printed_row(label, amounts)) }
  lines.push(printed_row("Total", totals))
  lines
}

fn printed_settlement(statement: Statement) -> List<Text> {
  if statement.covers.is_empty() {
    return printed_table(
      "Party Contribution Allowed Deposit Pays Receives",
      5,
      statement.accounts.map(
        account => (
          account.party,
          [account.contribution, account.allowed, account.deposit, account.pays, account.receives],
        )
      ),
    )
  }

  printed_table(
    "Party Contribution Allowed Insurance debit Insurance credit Deposit Pays Receives",
    7,
    statement.accounts.map(
      account => (
        account.party,
        [
          account.contribution,
          account.allowed,
          account.insurance_debit,
          account.insurance_credit,
          account.deposit,
          account.pays,
          account.receives,
        ],
      )
    ),
  )
}

fn printed_lines(statement: Statement) -> List<Text> {
  var lines: List<Text> = ["General average statement: story (EUR)"]
  for at, incident in statement.incidents {
    lines.push("Incident {at + 1}: {incident.incident}")
    lines += printed_table(
      "Loss Amount Allowed Not shared",
      3,
      incident.losses.map(
        loss => (
          "{loss.name} ({loss.kind.name})",
          [loss.amount, loss.allowed, loss.amount - loss.allowed],
        )
      ),
    )

    if incident.losses.all(loss => loss.allowed == 0) { continue }

    titles = "Property Owner Sound value Damage Made good Contributes on Contribution"
    lines += printed_table(
      titles,
      5,
      incident.valuations.map(
        line => (
          "{line.property} {line.owner}",
          [
            line.sound_value,
            line.damage,
            line.made_good,
            line.contributing_value,
            line.contribution,
          ],
        )
      ),
    )

    if not incident.exempt.is_empty() {
      lines += printed_table(
        "Exempt Owner Sound value",
        1,
        incident.exempt.map(line => ("{line.property} {line.owner}", [line.sound_value])),
      )
    }

    // A party is left out only if its row would be blank.
    lines.push("Party Contributes on Contribution Allowed")
    for share in incident.shares {
      amounts = [share.contributing_value, share.contribution, share.allowed]
      if amounts.any(amount => amount != 0) { lines.push(printed_row(share.party, amounts)) }
    }

    lines.push(printed_row("Total", [
      incident.contributing_value,
      incident.allowed,
      incident.allowed,
    ]))
  }

  for account in statement.accounts {
    covers = statement.covers.filter(cover => cover.insurer == account.party)
    if covers.is_empty() { continue }
    lines.push("Insurer: {account.party}")
    lines += printed_table(
      "Property Owner Insured for Bears Recovers",
      3,
      covers.map(
        cover => (
          "{cover.property} {cover.owner}",
          [cover.insured_for, cover.bears, cover.recovers],
        )
      ),
    )
  }

  lines.push("Settlement")
  lines += printed_settlement(statement)
  for party in statement.charged_above_value {
    lines.push("Warning: {party} contributes more than its property is worth.")
  }

  lines
}

pub fn expect_every_figure_printed(statement: Statement) {
  expect unspaced_lines(statement_text(statement)) == printed_lines(statement)
}

test "the tables show every figure of the statement, and their totals agree" (story: Story) {
  statement = adjust(story.voyage()) catch NothingSaved(_) { return }
  expect_every_figure_printed(statement)
}
