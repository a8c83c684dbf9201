// Lays a statement out as plain text, for people to read.
import unicode { Align }
import ./apportionment { Apportionment }
import ./insurance { CoverAccount }
import ./money { Money }
import ./settlement { Account }
import ./statement { Statement }

pub fn statement_text(statement: Statement) -> Text {
  var blocks = List<Text>()
  blocks.push(line("General average statement: {statement.voyage} ({statement.currency})"))
  for at, incident in statement.incidents {
    blocks.push(line("Incident {at + 1}: {incident.incident}"))
    blocks.push(losses_table(incident))
    if incident.allowed > 0 {
      blocks.push(values_table(incident))
      if not incident.exempt.is_empty() { blocks.push(exempt_table(incident)) }
      blocks.push(shares_table(incident))
    }
  }

  bills = statement.covers.group_by(cover => cover.insurer)
  for account in statement.accounts {
    covers = bills.get(account.party) else continue
    blocks.push(line("Insurer: {account.party}"))
    blocks.push(covers_table(covers))
  }

  blocks.push(line("Settlement"))
  blocks.push(accounts_table(statement.accounts, has_covers: not statement.covers.is_empty()))
  for party in statement.charged_above_value {
    blocks.push(line("Warning: {party} contributes more than its property is worth."))
  }

  blocks.join("\n")
}

fn losses_table(incident: Apportionment) -> Text {
  money_table(["Loss"], ["Amount", "Allowed", "Not shared"], incident.losses.map(loss => Row {
    labels: ["{loss.name} ({loss.kind.name})"],
    amounts: [loss.amount, loss.allowed, loss.amount - loss.allowed],
  }))
}

fn values_table(incident: Apportionment) -> Text {
  rows = incident.valuations.map(value => Row {
    labels: [value.property, value.owner],
    amounts: [
      value.sound_value,
      value.damage,
      value.made_good,
      value.contributing_value,
      value.contribution,
    ],
  })

  money_table(
    ["Property", "Owner"],
    ["Sound value", "Damage", "Made good", "Contributes on", "Contribution"],
    rows,
  )
}

fn exempt_table(incident: Apportionment) -> Text {
  money_table(["Exempt", "Owner"], ["Sound value"], incident.exempt.map(cargo => Row {
    labels: [cargo.property, cargo.owner],
    amounts: [cargo.sound_value],
  }))
}

fn shares_table(incident: Apportionment) -> Text {
  involved = incident.shares.filter(share => share.contributing_value > 0 or share.allowed > 0)
  rows = involved.map(share => Row {
    labels: [share.party],
    amounts: [share.contributing_value, share.contribution, share.allowed],
  })

  money_table(["Party"], ["Contributes on", "Contribution", "Allowed"], rows)
}

fn covers_table(covers: [CoverAccount]) -> Text {
  rows = covers.map(cover => Row {
    labels: [cover.property, cover.owner],
    amounts: [cover.insured_for, cover.bears, cover.recovers],
  })

  money_table(["Property", "Owner"], ["Insured for", "Bears", "Recovers"], rows)
}

fn accounts_table(accounts: [Account], has_covers: Bool) -> Text {
  rows = accounts.map(account => {
    var amounts: List<Money> = [account.contribution, account.allowed]
    if has_covers {
      amounts += [account.insurance_debit, account.insurance_credit]
    }

    Row {
      labels: [account.party],
      amounts: amounts + [account.deposit, account.pays, account.receives],
    }
  })

  var titles: List<Text> = ["Contribution", "Allowed"]
  if has_covers { titles += ["Insurance debit", "Insurance credit"] }
  money_table(["Party"], titles + ["Deposit", "Pays", "Receives"], rows)
}

data Row { labels: List<Text>, amounts: List<Money> }

// Puts the labels on the left and the amounts on the right, and ends with each column's total.
fn money_table(label_titles: [Text], amount_titles: [Text], rows: [Row]) -> Text {
  total = Row {
    labels: List.filled_by(label_titles.size, i => if i == 0 { "Total" } else { "" }),
    amounts: List.filled_by(amount_titles.size, i => rows.sum(row => row.amounts[i])),
  }

  cells = [label_titles + amount_titles] + rows.map(row => row.cells()) + [total.cells()]
  alignments = label_titles.map(_ => Align.left) + amount_titles.map(_ => Align.right)
  unicode.format_table(cells, alignments)
}

fn Row.cells(self) -> List<Text> {
  @labels + @amounts.map(amount => if amount == 0 { "-" } else { amount.text().with_commas() })
}

// It's a table of one cell, so that a name looks the same everywhere and can't add lines.
fn line(text: Str) -> Text { unicode.format_table([[text]], []) }
