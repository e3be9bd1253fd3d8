fn stake(client: Str, basis: Amount, contract: Contract = Contract {}) -> Stake {
  Stake { client, contract, basis }
}

test "each contract applies only to its own client's share" {
  stakes = [stake("Ann", 600), stake("Bo", 400, Contract { agency_percent: 25 })]
  payouts = distribute(100, stakes).payouts
  expect payouts.map(payout => (payout.payment, payout.fee)) == [(60, 0), (30, 10)]
}

test "a fraction of a cent goes to the client, and not to the agency" {
  payout = distribute(0.01, [stake("Ann", 1, Contract { agency_percent: 99.9999 })]).payouts[0]
  expect payout.payment == 0.01 and payout.fee == 0
}
