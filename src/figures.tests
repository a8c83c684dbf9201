// Reads the figures that the tests compare out of a statement.
import ./apportionment { Apportionment }
import ./money { Money }
import ./statement { Statement }

// What each party pays, in the parties' order, with what it receives as a negative number.
pub fn balances(statement: Statement) -> List<Money> {
  statement.accounts.map(account => account.pays - account.receives)
}

pub fn party_contributions(incident: Apportionment) -> List<Money> {
  incident.shares.map(share => share.contribution)
}

// The vessel's comes first, and then those of the cargo that contributes.
pub fn property_contributions(incident: Apportionment) -> List<Money> {
  incident.valuations.map(line => line.contribution)
}

// The name and the contributing value of each property that contributes.
pub fn values(incident: Apportionment) -> Text {
  incident.valuations.map(line => "{line.property} {line.contributing_value}").join(", ")
}

pub fn bears(statement: Statement) -> List<Money> { statement.covers.map(each => each.bears) }

pub fn recovers(statement: Statement) -> List<Money> { statement.covers.map(each => each.recovers) }
