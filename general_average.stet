// Shares the cost of saving a ship among the vessel and its cargo owners. This is all that a caller
// needs: build a Voyage or read one with `Voyage.from_json`, and pass it to `adjust`.
pub module

import ./src/apportionment { apportion_all }
import ./src/insurance { cover_accounts }
import ./src/layout
import ./src/money
import ./src/proofs/insurance_is_separate { same_apart_from_insurance }
import ./src/proofs/shares_are_final { same_shares }
import ./src/settlement { settle }
import ./src/statement { does_no_harm }
import ./src/terms/rules {
  can_be_adjusted, differ_only_after_delivery, differ_only_in_insurance, is_valid,
}
import ./src/validation { validate }
import ./src/valuation
import ./src/voyage
import ./src/warning { charged_above_value }

pub type Money = money.Money
pub type Amount = money.Amount

// What's entered.
pub type Voyage = voyage.Voyage
pub type Property = voyage.Property
pub type Cargo = voyage.Cargo
pub type Incident = voyage.Incident
pub type Sacrifice = voyage.Sacrifice
pub type Accident = voyage.Accident
pub type Expense = voyage.Expense
pub type Deposit = voyage.Deposit
pub type Cover = voyage.Cover

// What comes back.
pub type Statement = statement.Statement
pub type Account = settlement.Account
pub type CoverAccount = insurance.CoverAccount
pub type Apportionment = apportionment.Apportionment
pub type Loss = apportionment.Loss
pub type LossKind = apportionment.LossKind
pub type Share = apportionment.Share
pub type Valuation = valuation.Valuation
pub type Exemption = valuation.Exemption

// Why a voyage is refused.
pub type Invalid = validation.Invalid
pub type NothingSaved = apportionment.NothingSaved

// Works out who pays and who receives. The claims' terms are defined in src/terms/, starting from
// statement.stet there.
pub fn adjust(entered: Voyage) -> Statement fails Invalid | NothingSaved {
  claim succeeds == can_be_adjusted(entered)
  claim (fails Invalid) == not is_valid(entered)
  claim if succeeds { result.shares_out(entered) }
  claim if succeeds { result.splits_by_value() }
  claim if succeeds { result.splits_among_properties() }
  claim if succeeds { result.follows(entered) }
  claim if succeeds { result.charges_the_sacrificed(entered) }
  claim if succeeds { result.spares_the_exempt(entered) }
  claim if succeeds { result.charges_each_incident_once(entered) }
  claim if succeeds { result.bills_the_insurers(entered) }
  claim if succeeds { result.overcharges_no_insurer(entered) }
  claim if succeeds { result.overpays_no_insurer(entered) }
  claim if succeeds { result.pays_no_owner_twice(entered) }
  claim if succeeds { result.settles(entered) }
  claim if succeeds { result.balances(entered) }
  claim if succeeds { result.itemizes(entered) }
  claim if succeeds { result.counts_all_cargo_damage(entered) }
  claim if succeeds { result.warns_the_overcharged(entered) }
  claim if succeeds { result.hides_no_overcharge(entered) }
  claim if succeeds { result.has_nothing_negative() }

  validate(entered)
  incidents = apportion_all(entered)
  covers = cover_accounts(entered, incidents)
  accounts = settle(entered, incidents, covers)
  warned = charged_above_value(entered, incidents, accounts)
  adjusted = Statement {
    voyage: entered.name,
    currency: entered.currency,
    incidents,
    covers,
    accounts,
    charged_above_value: warned,
  }

  proof does_no_harm(adjusted, entered)
  adjusted
}

// Nothing that happens after all of an incident's cargo is ashore changes anyone's share of it.
pub proof fn shares_are_final_on_delivery(one: Voyage, other: Voyage, at: Int, count: Int) {
  require differ_only_after_delivery(one, other, at, count)
  claim if adjust(one) returns first {
    if adjust(other) returns second { first.incidents[at].shares == second.incidents[at].shares }
  }

  if adjust(one) returns first {
    if adjust(other) returns second {
      same_shares(one, other, first.incidents[at], second.incidents[at], at, count)
    }
  }
}

// Insurance only moves money between owners and insurers. It changes no contribution, and nobody
// else's bill.
pub proof fn insurance_changes_nothing_else(one: Voyage, other: Voyage) {
  require differ_only_in_insurance(one, other)
  claim if adjust(one) returns first {
    if adjust(other) returns second { first.agrees_apart_from_insurance(second) }
  }

  if adjust(one) returns first {
    if adjust(other) returns second { same_apart_from_insurance(one, other, first, second) }
  }
}

// Lays a statement out as tables. `Statement.json` gives the same figures for programs to read.
pub fn statement_text(adjusted: Statement) -> Text { layout.statement_text(adjusted) }
