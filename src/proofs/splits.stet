// Why the parts of a split add up.
part of splits

import ../terms/rules { is_proportional, max_list_size, parts_of }

// The parts add up, and each is in proportion, so long as there's some weight to split by.
pub proof fn parts_are_fair(cents: Int, weights: [Int]) {
  require 0 <= cents <= Int.max_value(),
    weights.size <= max_list_size,
    every weight in weights { 0 <= weight <= Int.max_value() }
  require cents == 0 or weights.sum() > 0
  claim parts_of(cents, weights).sum() == cents
  claim every i, part in parts_of(cents, weights) {
    is_proportional(part, cents, weights[i], weights.sum())
  }
}
