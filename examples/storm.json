{
  "name": "Petrel, voyage 12",
  "currency": "USD",
  "ports": ["Santos", "Lisbon", "Rotterdam"],
  "parties": ["Blue Line", "Acme Coffee", "Baltic Timber", "Costa Sugar"],
  "vessel": { "name": "Petrel", "owner": "Blue Line", "value": 600000 },
  "cargo": [
    { "name": "coffee", "owner": "Acme Coffee", "value": 250000, "unloaded_at": "Rotterdam" },
    { "name": "timber", "owner": "Baltic Timber", "value": 200000, "unloaded_at": "Rotterdam" },
    { "name": "sugar", "owner": "Costa Sugar", "value": 80000, "unloaded_at": "Lisbon" }
  ],
  "incidents": [
    {
      "name": "Storm in Biscay",
      "after": "Lisbon",
      "sacrifices": [{ "property": "timber", "amount": 70000, "allowed": 70000 }],
      "accidents": [{ "property": "coffee", "amount": 50000 }],
      "expenses": [{ "name": "tug", "paid_by": "Blue Line", "amount": 36000, "allowed": 30000 }]
    }
  ],
  "deposits": [
    { "party": "Acme Coffee", "amount": 15000 },
    { "party": "Costa Sugar", "amount": 4000 }
  ]
}
