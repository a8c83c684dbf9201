{
  "voyage": "Tern, voyage 3",
  "currency": "EUR",
  "incidents": [
    {
      "incident": "Gale",
      "allowed": 150.00,
      "contributing_value": 1450.00,
      "losses": [
        {
          "kind": "sacrifice",
          "name": "flour",
          "amount": 200.00,
          "allowed": 150.00
        }
      ],
      "valuations": [
        {
          "property": "Tern",
          "owner": "Line",
          "sound_value": 1000.00,
          "damage": 100.00,
          "made_good": 100.00,
          "contributing_value": 1000.00,
          "contribution": 103.45
        },
        {
          "property": "flour",
          "owner": "Mill",
          "sound_value": 500.00,
          "damage": 200.00,
          "made_good": 150.00,
          "contributing_value": 450.00,
          "contribution": 46.55
        }
      ],
      "exempt": [],
      "shares": [
        {
          "party": "Line",
          "contributing_value": 1000.00,
          "contribution": 103.45,
          "allowed": 0.00
        },
        {
          "party": "Mill",
          "contributing_value": 450.00,
          "contribution": 46.55,
          "allowed": 150.00
        },
        {
          "party": "Forge",
          "contributing_value": 0.00,
          "contribution": 0.00,
          "allowed": 0.00
        },
        {
          "party": "Salvor",
          "contributing_value": 0.00,
          "contribution": 0.00,
          "allowed": 0.00
        }
      ]
    },
    {
      "incident": "Grounding",
      "allowed": 1500.00,
      "contributing_value": 1550.00,
      "losses": [
        {
          "kind": "sacrifice",
          "name": "Tern",
          "amount": 100.00,
          "allowed": 100.00
        },
        {
          "kind": "expense",
          "name": "salvage",
          "amount": 1500.00,
          "allowed": 1400.00
        },
        {
          "kind": "accident",
          "name": "steel",
          "amount": 50.00,
          "allowed": 0.00
        }
      ],
      "valuations": [
        {
          "property": "Tern",
          "owner": "Line",
          "sound_value": 1000.00,
          "damage": 100.00,
          "made_good": 100.00,
          "contributing_value": 1000.00,
          "contribution": 967.74
        },
        {
          "property": "flour",
          "owner": "Mill",
          "sound_value": 500.00,
          "damage": 200.00,
          "made_good": 0.00,
          "contributing_value": 300.00,
          "contribution": 290.32
        },
        {
          "property": "steel",
          "owner": "Forge",
          "sound_value": 300.00,
          "damage": 50.00,
          "made_good": 0.00,
          "contributing_value": 250.00,
          "contribution": 241.94
        }
      ],
      "exempt": [],
      "shares": [
        {
          "party": "Line",
          "contributing_value": 1000.00,
          "contribution": 967.74,
          "allowed": 100.00
        },
        {
          "party": "Mill",
          "contributing_value": 300.00,
          "contribution": 290.32,
          "allowed": 0.00
        },
        {
          "party": "Forge",
          "contributing_value": 250.00,
          "contribution": 241.94,
          "allowed": 0.00
        },
        {
          "party": "Salvor",
          "contributing_value": 0.00,
          "contribution": 0.00,
          "allowed": 1400.00
        }
      ]
    }
  ],
  "covers": [],
  "accounts": [
    {
      "party": "Line",
      "contribution": 1071.19,
      "allowed": 100.00,
      "insurance_debit": 0.00,
      "insurance_credit": 0.00,
      "deposit": 0.00,
      "pays": 971.19,
      "receives": 0.00
    },
    {
      "party": "Mill",
      "contribution": 336.87,
      "allowed": 150.00,
      "insurance_debit": 0.00,
      "insurance_credit": 0.00,
      "deposit": 0.00,
      "pays": 186.87,
      "receives": 0.00
    },
    {
      "party": "Forge",
      "contribution": 241.94,
      "allowed": 0.00,
      "insurance_debit": 0.00,
      "insurance_credit": 0.00,
      "deposit": 300.00,
      "pays": 0.00,
      "receives": 58.06
    },
    {
      "party": "Salvor",
      "contribution": 0.00,
      "allowed": 1400.00,
      "insurance_debit": 0.00,
      "insurance_credit": 0.00,
      "deposit": 0.00,
      "pays": 0.00,
      "receives": 1400.00
    }
  ],
  "charged_above_value": [
    "Line"
  ]
}
