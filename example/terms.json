{
  "channels": ["tv", "radio", "print", "barter"],
  "other_publishers": ["Harbor Press"],
  "clients": [
    { "name": "Alder Foods", "contract": {}, "usable_space": { "Northcast": 3000 } },
    {
      "name": "Birch Bank",
      "contract": { "agency_percent": 10, "space_may_replace_percent": 25 },
      "usable_space": { "Northcast": 5000 }
    },
    { "name": "Cedar Motors", "contract": { "agency_percent": 15 } }
  ],
  "publishers": [
    {
      "name": "Northcast",
      "deals": [
        {
          "name": "TV volume",
          "period": { "from": "2026-01-01", "to": "2026-12-31" },
          "channels": ["tv"],
          "count_only_channels": ["barter"],
          "overlap": "exclusive",
          "method": "retroactive",
          "tiers": [
            { "from": 500000, "cash_percent": 3 },
            { "from": 1000000, "cash_percent": 5, "space_percent": 1 }
          ]
        },
        {
          "name": "All media",
          "period": { "from": "2026-01-01", "to": "2026-12-31" },
          "count_only_channels": ["barter"],
          "overlap": "exclusive",
          "method": "marginal",
          "tiers": [
            { "from": 0, "cash_percent": 1 },
            { "from": 1000000, "cash_percent": 2.5 }
          ]
        }
      ],
      "growth_bonuses": [
        {
          "name": "TV growth",
          "baseline": { "from": "2025-01-01", "to": "2025-12-31" },
          "period": { "from": "2026-01-01", "to": "2026-12-31" },
          "channels": ["tv"],
          "tiers": [{ "from_growth_percent": 10, "cash_percent": 4 }]
        }
      ]
    }
  ]
}
