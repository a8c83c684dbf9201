// The terms that the claims are stated in. They're written from the voyage as it's entered, and
// call none of the code that they judge. Amounts are in cents.
import ./voyage { Incident }

// What the adjuster allowed. Accidents are no part of it.
pub spec fn allowed_losses(incident: Incident) -> Int {
  incident.sacrifices.sum(sacrifice => sacrifice.allowed.units)
    + incident.expenses.sum(expense => expense.allowed.units)
}

// A share is less than a cent from `loss * value / whole`, and is nothing if there's no value.
pub spec fn is_proportional(share: Int, loss: Int, value: Int, whole: Int) -> Bool {
  if value == 0 or loss == 0 {
    share == 0
  } else {
    (share - 1) * whole < loss * value < (share + 1) * whole
  }
}
