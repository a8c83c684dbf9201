import ./figures { party_contributions, property_contributions }
import ./money { Amount }
import ./samples { storm }
import ./voyage { Cargo, Expense, Property }

// Shares a tug that's paid for by an agent who owns nothing. A owns the vessel, and each piece of
// cargo is given as its owner and its value.
fn towed(cost: Amount, vessel_value: Amount, cargo: [(Text, Amount)]) -> Apportionment {
  tug = Expense { name: "tug", paid_by: "agent", amount: cost, allowed: cost }
  voyage = Voyage {
    name: "towed",
    currency: "EUR",
    ports: ["Oslo", "Riga"],
    parties: ["agent", "A", "B", "C"],
    vessel: Property { name: "ship", owner: "A", value: vessel_value },
    cargo: List.filled_by(cargo.size, i => {
      Cargo { name: "box {i}", owner: cargo[i].0, value: cargo[i].1, unloaded_at: "Riga" }
    }),
    incidents: [Incident { name: "Breakdown", after: "Oslo", expenses: [tug] }],
  }

  apportion(voyage, 0)
}

test "the allowed losses are shared by value, and credited to those who suffered them" {
  shared = apportion(storm(), 0)
  expect shared.allowed == 100_000 and shared.contributing_value == 1_000_000
  expect shared.shares.map(share => share.contributing_value) == [600_000, 200_000, 200_000, 0]
  expect party_contributions(shared) == [60_000, 20_000, 20_000, 0]
  expect shared.shares.map(share => share.allowed) == [30_000, 0, 70_000, 0]
}

test "each loss is listed in full, beside what's allowed of it" {
  var voyage = storm()
  voyage.incidents[0].sacrifices[0].allowed = 45_000
  expect apportion(voyage, 0).losses == [
    Loss { kind: :sacrifice, name: "timber", amount: 70_000, allowed: 45_000 },
    Loss { kind: :expense, name: "tug", amount: 36_000, allowed: 30_000 },
    Loss { kind: :accident, name: "coffee", amount: 50_000, allowed: 0 },
  ]
}

test "odd cents go to the shares that rounding cut most, and in a tie to the first party" {
  expect party_contributions(towed(1, 4, [("B", 2), ("C", 1)])) == [0, 0.57, 0.29, 0.14]
  expect party_contributions(towed(1, 5, [("C", 5), ("B", 5)])) == [0, 0.34, 0.33, 0.33]
}

test "splitting cargo into consignments doesn't change a share" {
  expect party_contributions(towed(0.03, 3, [("B", 6)])) == [0, 0.01, 0.02, 0]
  expect party_contributions(towed(0.03, 3, List.filled(6, ("B", 1)))) == [0, 0.01, 0.02, 0]
}

test "a party's contribution is split among its properties by their values" {
  expect property_contributions(towed(600, 1_000, [("B", 300), ("C", 500), ("B", 200)]))
    == [300, 90, 150, 60]
  expect property_contributions(towed(10, 5, [("B", 0), ("A", 0)])) == [10, 0, 0]
}

test "a party's odd cents go to the parts cut most, then the vessel, then the first consignment" {
  expect property_contributions(towed(1, 4, [("A", 1), ("A", 2)])) == [0.57, 0.14, 0.29]
  expect property_contributions(towed(0.01, 5, [("A", 5), ("A", 5)])) == [0.01, 0, 0]
  expect property_contributions(towed(0.02, 5, [("A", 5), ("A", 5)])) == [0.01, 0.01, 0]
}

test "huge amounts are shared exactly" {
  huge: Amount = 20_000_000_000_000_000
  expect party_contributions(towed(huge, huge, [("B", huge), ("C", huge)]))
    == [0, 6_666_666_666_666_666.67, 6_666_666_666_666_666.67, 6_666_666_666_666_666.66]
}

test "losses above the values are still shared in full" {
  expect party_contributions(towed(30, 10, [("B", 5)])) == [0, 20, 10, 0]
}

test "with no value left, only an incident with no allowed loss can be apportioned" {
  expect party_contributions(towed(0, 0, [("B", 0)])).is_empty()
  expect towed(0.01, 0, [("B", 0)]) fails NothingSaved { incident: "Breakdown" }
}
