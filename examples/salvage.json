{
  "name": "Tern, voyage 3",
  "currency": "EUR",
  "ports": ["Oslo", "Gdansk", "Riga"],
  "parties": ["Line", "Mill", "Forge", "Salvor"],
  "vessel": { "name": "Tern", "owner": "Line", "value": 1000 },
  "cargo": [
    { "name": "flour", "owner": "Mill", "value": 500, "unloaded_at": "Riga" },
    { "name": "steel", "owner": "Forge", "value": 300, "loaded_at": "Gdansk", "unloaded_at": "Riga" }
  ],
  "incidents": [
    {
      "name": "Gale",
      "after": "Oslo",
      "sacrifices": [{ "property": "flour", "amount": 200, "allowed": 150 }]
    },
    {
      "name": "Grounding",
      "after": "Gdansk",
      "sacrifices": [{ "property": "Tern", "amount": 100, "allowed": 100 }],
      "accidents": [{ "property": "steel", "amount": 50 }],
      "expenses": [{ "name": "salvage", "paid_by": "Salvor", "amount": 1500, "allowed": 1400 }]
    }
  ],
  "deposits": [{ "party": "Forge", "amount": 300 }]
}
