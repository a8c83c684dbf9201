import ./src/samples { storm_json }

test "a voyage that's built in code is adjusted" {
  voyage = Voyage {
    name: "Tern, voyage 3",
    currency: "EUR",
    ports: ["Oslo", "Riga"],
    parties: ["Line", "Mill"],
    vessel: Property { name: "Tern", owner: "Line", value: 900 },
    cargo: [Cargo { name: "flour", owner: "Mill", value: 100, unloaded_at: "Riga" }],
    incidents: [
      Incident {
        name: "Gale",
        after: "Oslo",
        sacrifices: [Sacrifice { property: "flour", amount: 100, allowed: 100 }],
      },
    ],
  }

  expect adjust(voyage).accounts.map(account => (account.pays, account.receives))
    == [(90, 0), (0, 90)]
}

test "a mistyped byte is either refused or adjusted, and never panics" {
  var input = copy storm_json
  input[each(0..storm_json.size)] = each('0', '9', '-', 'x', ' ')
  voyage = Voyage.from_json(input) catch _ { return }
  adjusted = adjust(voyage) catch _ { return }
  expect statement_text(adjusted).contains("Settlement")
}
