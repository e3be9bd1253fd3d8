import ./samples { account, booking, canceled, deal }

// Returns the roles of the first booking.
fn roles(all_deals: [Deal], take booked: List<Booking>) -> List<Role> {
  standings = all_deals.map(one => standing(one, [account(booked)]))
  List.filled_by(standings.size, at => role(standings, at, booked[0]))
}

test "a period includes its first and last days" {
  expect roles([deal(1, 5)], [booking("Ann", 9, date: each("2026-01-01", "2026-12-31"))])
    == [:earns]
  expect roles([deal(1, 5)], [booking("Ann", 9, date: each("2025-12-31", "2027-01-01"))])
    == [:not_covered]
}

test "a canceled booking helps nobody over a threshold" {
  expect roles([deal(100, 5)], [booking("Ann", 60), booking("Ann", 40)]) == [:earns]
  expect roles([deal(100, 5)], [booking("Ann", 60), canceled(booking("Ann", 40))])
    == [:below_threshold]
}

test "a count-only channel helps reach a threshold, and an unlisted one doesn't" {
  tv = Deal { ..deal(100, 5), channels: ["tv"], count_only_channels: ["barter"] }
  expect roles([tv], [booking("Ann", 60), booking("Ann", 40, "barter")]) == [:earns]
  expect roles([tv], [booking("Ann", 60), booking("Ann", 40, "radio")]) == [:below_threshold]
  expect roles([tv], [booking("Ann", 100, "barter")]) == [:count_only_channel]
  expect roles([tv], [booking("Ann", 100, "radio")]) == [:not_covered]
}

test "the first exclusive deal that pays takes the booking, and others pay on top" {
  overlapping = [
    deal(500, 9),
    deal(0, 0),
    deal(10, 1, :on_top),
    deal(20, 2),
    deal(30, 3),
    deal(40, 4, :on_top),
  ]
  expect roles(overlapping, [booking("Ann", 100)])
    == [:below_threshold, :pays_nothing, :earns, :earns, :earns_elsewhere, :earns]
}

test "a booking that only counts in one exclusive deal can earn in the next" {
  first = Deal { ..deal(1, 5), count_only_channels: ["tv"] }
  expect roles([first, deal(1, 2)], [booking("Ann", 100)]) == [:count_only_channel, :earns]
}

test "a base rebate is shared by the spending that earned it" {
  tv = Deal { ..deal(1000, 10), count_only_channels: ["barter"] }
  accounts = [
    account([booking("Ann", 300), canceled(booking("Ann", 5000))]),
    account([booking("Bo", 100), booking("Bo", 200, "barter")]),
    account([booking("Cy", 400, "barter")]),
  ]

  rebate = base_rebate([standing(tv, accounts)], 0, accounts, [0, 0, 0])
  expect rebate.counted_by_client == [300, 300, 400]
  expect rebate.earning == 400 and rebate.distribution.earned.cash == 40
  expect rebate.distribution.payouts.map(payout => payout.payment) == [30, 10, 0]
}
