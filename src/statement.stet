// What `adjust` returns: who pays and who receives, and the figures that lead to that.
part terms/statement, proofs/statement

import json { Json }
import ./apportionment { Apportionment }
import ./insurance { CoverAccount }
import ./settlement { Account }

pub data Statement {
  voyage: Text,
  currency: Text,
  incidents: List<Apportionment>,  // One for each of the voyage's incidents, in their order.
  covers: List<CoverAccount>,      // One for each of the voyage's covers, in their order.
  accounts: List<Account>,         // One for each of the voyage's parties, in their order.

  // The parties who contribute more than their property is worth, in one incident or over the
  // whole voyage. The adjuster should look again.
  charged_above_value: List<Text>,
}

pub Statement is Json

pub fn Statement.json(self) -> Text { json.pretty(json.encode(self)) + "\n" }
