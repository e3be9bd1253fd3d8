import ./samples { deal }

test "a marginal deal lists no tier above the spending that counted" {
  banded = Deal {
    ..deal(0, 0),
    method: :marginal,
    tiers: [
      Tier { from: 100, cash_percent: 1 },
      Tier { from: 200, cash_percent: 2 },
      Tier { from: 300, cash_percent: 3 },
    ],
  }

  expect tiers_text(banded, 99.99) == "  Didn't reach the first tier, from 100.00\n"
  expect tiers_text(banded, each(200, 299.99)).lines() == [
    "  Pays the average of these rates over the spending that counted",
    "    from 0.00: 0% cash",
    "    from 100.00: 1% cash",
    "    from 200.00: 2% cash",
  ]
}

test "a long label is kept whole, and never runs into its amount" {
  label = "Northcast Broadcasting Group: Television volume 2"
  expect amount_line(label, 5) == "  {label}              5.00\n"
  expect amount_line(label, 100_000_000_000) == "  {label} 100,000,000,000.00\n"
}
