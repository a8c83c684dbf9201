// Why the incidents can be searched in the order of the route.
part of voyage

import ../terms/rules { keeps_to_its_route }

// Each incident follows a call that's no earlier than those of the incidents before it.
pub proof fn calls_are_in_order(voyage: Voyage, first: Int, later: Int) {
  require keeps_to_its_route(voyage), 0 <= first <= later < voyage.incidents.size
  claim voyage.ports.find(voyage.incidents[first].after) is some(a)
    and voyage.ports.find(voyage.incidents[later].after) is some(b)
    and a <= b
  decreases later

  if first < later { calls_are_in_order(voyage, first, later - 1) }
}
