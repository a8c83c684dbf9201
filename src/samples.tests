// Voyages for the tests to start from, and the entries that they add to them.
import ./money { Amount }
import ./voyage { Cargo, Cover, Expense, Incident, Property, Sacrifice, Voyage }

pub const storm_json: [u8] = embed "../examples/storm.json"

pub fn storm() -> Voyage { Voyage.from_json(storm_json) }

// Line's vessel is worth 1,000. Acme's coffee and Baltic's timber are worth 500 each, and go from A
// to B. After A, Line pays a tug 600.
pub fn tow() -> Voyage {
  Voyage {
    name: "tow",
    currency: "EUR",
    ports: ["A", "B", "C"],
    parties: ["Line", "Acme", "Baltic"],
    vessel: Property { name: "vessel", owner: "Line", value: 1_000 },
    cargo: [
      Cargo { name: "coffee", owner: "Acme", value: 500, unloaded_at: "B" },
      Cargo { name: "timber", owner: "Baltic", value: 500, unloaded_at: "B" },
    ],
    incidents: [Incident { name: "Tow", after: "A", expenses: [tug(600)] }],
  }
}

// The same tow, but Acme ships coffee worth 300 and cocoa worth 200, and North and South are
// parties who own nothing.
pub fn insured_tow(take insurance: List<Cover>) -> Voyage {
  Voyage {
    ..tow(),
    parties: ["Line", "Acme", "Baltic", "North", "South"],
    cargo: [
      Cargo { name: "coffee", owner: "Acme", value: 300, unloaded_at: "B" },
      Cargo { name: "cocoa", owner: "Acme", value: 200, unloaded_at: "B" },
      Cargo { name: "timber", owner: "Baltic", value: 500, unloaded_at: "B" },
    ],
    insurance,
  }
}

// The same tow, with a tug of 520. Acme's samples and Costa's books are also aboard. They're worth
// 40 each, and cargo under 50 is exempt. North is a party who owns nothing.
pub fn tow_with_parcels() -> Voyage {
  Voyage {
    ..tow(),
    parties: ["Line", "Acme", "Baltic", "Costa", "North"],
    cargo: [
      Cargo { name: "coffee", owner: "Acme", value: 500, unloaded_at: "B" },
      Cargo { name: "samples", owner: "Acme", value: 40, unloaded_at: "B" },
      Cargo { name: "timber", owner: "Baltic", value: 500, unloaded_at: "B" },
      Cargo { name: "books", owner: "Costa", value: 40, unloaded_at: "B" },
    ],
    incidents: [Incident { name: "Tow", after: "A", expenses: [tug(520)] }],
    exempt_below: 50,
  }
}

// The tow with parcels, on which South is a party too, with these incidents and covers.
pub fn parcels_with(incidents: [Incident], insurance: [Cover] = []) -> Voyage {
  voyage = tow_with_parcels()
  Voyage { ..voyage, parties: voyage.parties + ["South"], incidents, insurance }
}

// One of the tows above, with this cost in place of its tug's.
pub fn towed_for(cost: Amount, take voyage: Voyage) -> Voyage {
  voyage.incidents[0].expenses = [tug(cost)]
  voyage
}

pub fn tug(cost: Amount) -> Expense {
  Expense { name: "tug", paid_by: "Line", amount: cost, allowed: cost }
}

// An incident after A, in which some of the timber is sacrificed.
pub fn jettison(name: Str, amount: Amount, allowed: Amount) -> Incident {
  Incident { name, after: "A", sacrifices: [Sacrifice { property: "timber", amount, allowed }] }
}

pub fn cover(insurer: Str, property: Str, insured_for: Amount, claim_paid: Amount = 0) -> Cover {
  Cover { property, insurer, insured_for, claim_paid }
}
