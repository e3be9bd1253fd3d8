import ./deals { Deal }
import ./samples { booking, client, deal, terms }
import ./tiers { Tier }

fn payments(rebate: Rebate) -> List<(Text, Amount)> {
  rebate.distribution().payouts.map(payout => (payout.stake.client, payout.payment))
}

test "clients reach a threshold together, without another publisher's bookings" {
  agreed =
    terms([client("Ann"), client("Bo"), client("Cy")], [deal(1000, 10), deal(1001, 1, :on_top)])
  elsewhere = Booking { ..booking("Cy", 5000), publisher: "Other" }
  rebates =
    settle(Ledger.new(agreed, [booking("Bo", 400), booking("Ann", 600), elsewhere]))[0].rebates
  expect payments(rebates[0]) == [("Ann", 60), ("Bo", 40)]
  expect payments(rebates[1]) == [("Ann", 0), ("Bo", 0)]
}

test "overlapping deals share a client's room for space" {
  first = Deal { ..deal(0, 0, :on_top), tiers: [Tier { from: 0, space_percent: 10 }] }
  ann = client("Ann", room: 150)
  agreed = terms([ann], [first, Deal { ..first, name: "Second" }])
  rebates = settle(Ledger.new(agreed, [booking("Ann", 1000)]))[0].rebates
  expect rebates.map(rebate => rebate.distribution().payouts[0].space) == [100, 50]
  expect rebates.map(rebate => rebate.distribution().unplaced_space) == [0, 50]
}

test "a deal with no bookings pays nothing" {
  rebates = settle(Ledger.new(terms([client("Ann")], [deal(0, 10)]), []))[0].rebates
  expect rebates.size == 1 and payments(rebates[0]).is_empty()
}

fn cash_by_deal(take all_deals: List<Deal>, spent: Amount) -> List<Amount> {
  books = Ledger.new(terms([client("Ann")], all_deals), [booking("Ann", spent)])
  settle(books)[0].rebates.map(rebate => rebate.distribution().payouts[0].payment)
}

test "a marginal deal that's barely past its threshold leaves the booking to a better one" {
  stretch = Deal { ..deal(1_000_000, 5), method: :marginal }
  expect cash_by_deal([stretch, deal(0, 3)], 1_000_000) == [0, 30_000]
  expect cash_by_deal([stretch, deal(0, 3)], 1_000_001) == [0, 30_000.03]
}

test "no amount of space beats a better cash rate" {
  airtime = Deal { ..deal(0, 0), tiers: [Tier { from: 0, space_percent: each(5, 100) }] }
  expect cash_by_deal([airtime, deal(0, 3)], 1_000_000) == [0, 30_000]
}

test "an exclusive deal that would pay a cent takes its bookings, even if their part rounds to 0" {
  first = Deal { ..deal(1000, 1), method: :marginal, count_only_channels: ["barter"] }
  airtime = Deal { ..deal(0, 0), tiers: [Tier { from: 0, space_percent: 5 }] }
  agreed = terms([client("Ann")], [first, airtime])
  tv = booking("Ann", 400)
  just_under = settle(Ledger.new(agreed, [tv, booking("Ann", 600.49, "barter")]))[0]
  just_over = settle(Ledger.new(agreed, [tv, booking("Ann", 600.50, "barter")]))[0]
  expect just_under.rebates.map(rebate => rebate.distribution().earned.space) == [0, 50.02]
  expect just_over.rebates.map(rebate => rebate.distribution().earned.space) == [0, 30.03]
  expect just_under.cash() == 0 and just_over.cash() == 0
}

test "a deal that would pay only a cent takes nothing from a better one" {
  first = Deal { ..deal(1000, 1), method: :marginal, count_only_channels: ["barter"] }
  agreed = terms([client("Ann")], [first, deal(0, 5)])
  tv = booking("Ann", 400)
  just_under = settle(Ledger.new(agreed, [tv, booking("Ann", 600.49, "barter")]))[0]
  just_over = settle(Ledger.new(agreed, [tv, booking("Ann", 600.50, "barter")]))[0]
  expect just_under.rebates.map(payments) == [[("Ann", 0)], [("Ann", 50.02)]]
  expect just_over.rebates.map(payments) == [[("Ann", 0)], [("Ann", 50.03)]]
}
