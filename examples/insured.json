{
  "name": "Skua, voyage 7",
  "currency": "EUR",
  "ports": ["Oslo", "Gdansk", "Riga"],
  "parties": ["Line", "Acme", "Baltic", "North", "South"],
  "vessel": { "name": "Skua", "owner": "Line", "value": 1000 },
  "cargo": [
    { "name": "coffee", "owner": "Acme", "value": 300, "unloaded_at": "Gdansk" },
    { "name": "cocoa", "owner": "Acme", "value": 200, "unloaded_at": "Gdansk" },
    { "name": "timber", "owner": "Baltic", "value": 500, "unloaded_at": "Gdansk" },
    { "name": "sugar", "owner": "Acme", "value": 400, "loaded_at": "Gdansk", "unloaded_at": "Riga" }
  ],
  "incidents": [
    {
      "name": "Gale",
      "after": "Oslo",
      "sacrifices": [{ "property": "timber", "amount": 400, "allowed": 400 }],
      "expenses": [{ "name": "tug", "paid_by": "Line", "amount": 200, "allowed": 200 }]
    }
  ],
  "deposits": [{ "party": "Acme", "amount": 100 }],
  "insurance": [
    { "property": "sugar", "insurer": "South", "insured_for": 400 },
    { "property": "coffee", "insurer": "North", "insured_for": 330 },
    { "property": "cocoa", "insurer": "South", "insured_for": 100 },
    { "property": "timber", "insurer": "North", "insured_for": 400, "claim_paid": 320 }
  ]
}
