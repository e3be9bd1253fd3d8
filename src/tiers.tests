const ladder: Tiers = [
  Tier { from: 1000, cash_percent: 2 },
  Tier { from: 2000, cash_percent: 5, space_percent: 1 },
]

test "a threshold is reached by its exact amount, and not by a cent less" {
  expect reward(ladder, :retroactive, 999.99, 999.99) == Reward {}
  expect reward(ladder, :retroactive, 1000, 1000) == Reward { cash: 20 }
  expect reward(ladder, :retroactive, 1999.99, 1999.99) == Reward { cash: 40 }
  expect reward(ladder, :retroactive, 2000, 2000) == Reward { cash: 100, space: 20 }
}

test "marginal tiers pay each band at its own rate" {
  expect reward(ladder, :marginal, 1000, 1000) == Reward {}
  expect reward(ladder, :marginal, 1500, 1500) == Reward { cash: 10 }
  expect reward(ladder, :marginal, 3000, 3000) == Reward { cash: 70, space: 10 }
}

test "spending that only counts raises the rate, and earns nothing itself" {
  expect reward(ladder, :retroactive, 2000, 500) == Reward { cash: 25, space: 5 }
  expect reward(ladder, :marginal, 3000, 1500) == Reward { cash: 35, space: 5 }
  expect reward(ladder, each(Method.all), 3000, 0) == Reward {}
}

test "a rebate is rounded once, with half a cent going up" {
  tiers: Tiers = [Tier { from: 0, cash_percent: 0.4 }, Tier { from: 1, cash_percent: 0.1 }]
  expect reward(tiers, :marginal, 1.99, 1.99).cash == 0
  expect reward(tiers, :marginal, 2, 2).cash == 0.01
}

test "the largest amount doesn't overflow" {
  most = Money.units(Int.max_value())
  expect reward([Tier { from: 0, cash_percent: 100 }], each(Method.all), most, most).cash == most
}

test "a rebate is never more than the spending that earned it" (
  tiers: Tiers,
  method: Method,
  a: Amount,
  b: Amount,
) {
  earned = reward(tiers, method, max(a, b), min(a, b))
  expect earned.cash <= min(a, b) and earned.space <= min(a, b)
}
