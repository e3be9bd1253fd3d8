fn stake(client: Str, basis: Amount, contract: Contract = Contract {}) -> Stake {
  Stake { client, contract, basis }
}

test "each contract applies only to its own client's share" {
  stakes = [stake("Ann", 600), stake("Bo", 400, Contract { agency_percent: 25 })]
  payouts = distribute(Reward { cash: 100 }, stakes, [0, 0]).payouts
  expect payouts.map(payout => (payout.payment, payout.fee)) == [(60, 0), (30, 10)]
}

test "a fraction of a cent goes to the client, and not to the agency" {
  contract = Contract { agency_percent: 99.9999, space_may_replace_percent: 99.9999 }
  payout = distribute(Reward { cash: 0.01, space: 5 }, [stake("Ann", 1, contract)], [5]).payouts[0]
  expect payout.payment == 0.01 and payout.fee == 0
}

test "free space comes on top of the cash that a contract requires" {
  stakes = [stake("Ann", 1), stake("Bo", 1)]
  payouts = distribute(Reward { cash: 100, space: 80 }, stakes, [500, 0]).payouts
  expect payouts.map(payout => (payout.payment, payout.space)) == [(50, 80), (50, 0)]
}

test "space replaces no more cash than the contract allows, or than the space is worth" {
  stakes = [stake("Ann", 1, Contract { agency_percent: 20, space_may_replace_percent: 50 })]
  earned = Reward { cash: 100, space: 90 }
  expect distribute(earned, stakes, [90]).payouts[0].payment == 40
  expect distribute(earned, stakes, [15]).payouts[0].payment == 65
  expect distribute(earned, stakes, [0]).payouts[0].payment == 80
}

test "collected cash follows the rounded shares, and not the spending" {
  // By spending, one cent would go to Bo. The shares are equal, so it goes to the first.
  whole = distribute(Reward { cash: 0.02 }, [stake("Ann", 4), stake("Bo", 6)], [0, 0])
  expect whole.so_far(0.01).map(payout => payout.payment) == [0.01, 0]
}

test "a contract applies to a part of a share with all of the client's space" {
  stakes = [stake("Ann", 1, Contract { agency_percent: 20, space_may_replace_percent: 50 })]
  whole = distribute(Reward { cash: 100, space: 15 }, stakes, [90])
  for (collected, expected) in [(0, 0), (25, 10), (50, 25), (100, 65)] {
    expect whole.so_far(Amount.units(100 * collected))[0].payment.units == 100 * expected
  }
}

test "a further cent can move a spare cent from one client to another" {
  stakes = [stake("Ann", 6), stake("Bo", 6), stake("Cy", 2)]
  whole = distribute(Reward { cash: 14 }, stakes, [0, 0, 0])
  expect whole.so_far(0.10).map(payout => payout.payment) == [0.04, 0.04, 0.02]
  expect whole.so_far(0.11).map(payout => payout.payment) == [0.05, 0.05, 0.01]
}
