import ./money { Money, Percent }
import ./samples { account, booking, canceled, deal }

// Returns the roles of the first booking.
fn roles(all_deals: [Deal], take booked: List<Booking>) -> List<Role?> {
  accounts = [account(booked)]
  RankedDeals { standings, ranking, .. } = RankedDeals.new(all_deals, Spending.new(accounts))
  List.filled_by(standings.size, at => role(standings, ranking, at, booked[0]))
}

test "a period includes its first and last days" {
  expect roles([deal(1, 5)], [booking("Ann", 9, date: each("2026-01-01", "2026-12-31"))])
    == [:earns]
  expect roles([deal(1, 5)], [booking("Ann", 9, date: each("2025-12-31", "2027-01-01"))]) == [none]
}

test "a canceled booking helps nobody over a threshold" {
  expect roles([deal(100, 5)], [booking("Ann", 60), booking("Ann", 40)]) == [:earns]
  expect roles([deal(100, 5)], [booking("Ann", 60), canceled(booking("Ann", 40))])
    == [:below_threshold]
}

test "a count-only channel helps reach a threshold, and an unlisted one doesn't" {
  tv = Deal { ..deal(100, 5), channels: ["tv"], count_only_channels: ["barter"] }
  expect roles([tv], [booking("Ann", 60), booking("Ann", 40, "barter")]) == [:earns]
  expect roles([tv], [booking("Ann", 60), booking("Ann", 40, "radio")]) == [:below_threshold]
  expect roles([tv], [booking("Ann", 100, "barter")]) == [:count_only_channel]
  expect roles([tv], [booking("Ann", 100, "radio")]) == [none]
}

test "the best exclusive deal that pays takes the booking, and others pay on top" {
  overlapping = [
    deal(500, 9),
    deal(0, 0),
    deal(10, 1, :on_top),
    deal(20, 2),
    deal(30, 3),
    deal(40, 4, :on_top),
  ]
  expect roles(overlapping, [booking("Ann", 100)])
    == [:below_threshold, :pays_nothing, :earns, :earns_elsewhere, :earns, :earns]
}

fn flat(cash_percent: Percent, space_percent: Percent) -> Deal {
  deal(0, cash_percent, space_percent: space_percent)
}

test "a tie in cash goes to the most space, and then to the first listed" {
  expect roles([flat(2, 0), flat(1.9999, 100), flat(2, 1), flat(2, 1)], [booking("Ann", 100)])
    == [:earns_elsewhere, :earns_elsewhere, :earns, :earns_elsewhere]
}

test "rates are compared before rounding, however large the spending" {
  // At exactly `spent`, the marginal deal's rate is 3% too.
  spent: Amount = each(2_500_000, 90_000_000_000_000_000)
  stretch = Deal { ..deal(Money.units(spent.units / 5 * 2), 5), method: :marginal }
  expect roles([stretch, deal(0, 3)], [booking("Ann", spent - 0.01)]) == [:earns_elsewhere, :earns]
  expect roles([stretch, deal(0, 3)], [booking("Ann", spent)]) == [:earns, :earns_elsewhere]
  expect roles([deal(0, 3), stretch], [booking("Ann", spent)]) == [:earns, :earns_elsewhere]
  expect roles([deal(0, 3), stretch], [booking("Ann", spent + 0.01)]) == [:earns_elsewhere, :earns]
}

test "the better rate wins, even if the other deal would pay more in all" {
  tv = Deal { ..deal(0, 3), channels: ["tv"] }
  expect roles([deal(0, 2), tv], [booking("Ann", 100), booking("Ann", 9000, "radio")])
    == [:earns_elsewhere, :earns]
}

test "a deal that wouldn't pay a cent takes nothing, whatever its rate" {
  expect roles([flat(0.4, 0), flat(0, 5)], [booking("Ann", 1)]) == [:pays_nothing, :earns]
}

test "a booking that only counts in one exclusive deal can earn in the next" {
  first = Deal { ..deal(1, 5), count_only_channels: ["tv"] }
  expect roles([first, deal(1, 2)], [booking("Ann", 100)]) == [:count_only_channel, :earns]
}

test "a base rebate is shared by the spending that earned it" {
  tv = Deal { ..deal(1000, 10), count_only_channels: ["barter"] }
  accounts = [
    account([booking("Ann", 300), canceled(booking("Ann", 5000))]),
    account([booking("Bo", 100), booking("Bo", 200, "barter")]),
    account([booking("Cy", 400, "barter")]),
  ]

  spending = Spending.new(accounts)
  rebate = base_rebate(RankedDeals.new([tv], spending), 0, spending, [0, 0, 0])
  expect rebate.counted_by_client == [300, 300, 400]
  expect rebate.earning == 400 and rebate.distribution.earned.cash == 40
  expect rebate.distribution.payouts.map(payout => payout.payment) == [30, 10, 0]
}
