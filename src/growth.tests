import ./samples { account, bonus, booking, canceled, year }

// It pays 5% from 10% growth, and 10% from 50%.
fn two_tier_bonus() -> Bonus {
  tv = bonus(channels: ["tv"])
  Bonus { ..tv, tiers: tv.tiers + [GrowthTier { from_growth_percent: 50, cash_percent: 10 }] }
}

fn spender(client: Str, before: Amount, after: Amount) -> Account {
  account([booking(client, before, date: "2025-06-01"), booking(client, after)])
}

fn shares(accounts: [Account]) -> List<Amount> {
  room: List<Amount> = accounts.map(_ => 0)
  growth_rebate(two_tier_bonus(), Spending.new(accounts), room).distribution.payouts
    .map(payout => payout.share)
}

test "the bonus is on the net increase, and is shared only by the clients that grew" {
  accounts = [
    spender("Grew", 1000, 1600),
    spender("New", 0, 200),
    spender("Flat", 500, 500),
    spender("Fell", 2500, 2100),
  ]

  expect shares(accounts) == [15, 5, 0, 0]
}

test "growth isn't rounded up to a threshold" {
  expect shares([spender("Ann", 1_000_000, 1_099_999.99)]) == [0]
  expect shares([spender("Ann", 1_000_000, 1_100_000)]) == [5000]
  expect shares([spender("Ann", 1_000_000, 1_500_000)]) == [50_000]
}

test "there's no bonus if combined spending fell, or there was none before" {
  expect shares([spender("Ann", 100, 900), spender("Bo", 1000, 0)]) == [0, 0]
  expect shares([spender("Ann", 0, 900)]) == [0]
}

test "canceled bookings and other channels are left out of both periods" {
  var ann = spender("Ann", 100, 120)
  date = each("2025-06-01", "2026-06-01")
  ann.bookings.push(canceled(booking("Ann", 900, "tv", date)))
  ann.bookings.push(booking("Ann", 900, "radio", date))
  expect shares([ann]) == [1]
}

test "a booking is in a bonus's baseline or period only if it was delivered on its channels" {
  tv = Bonus { ..bonus(channels: ["tv"]), baseline: year(2024) }
  expect tv.role(booking("Ann", 1, "tv", "2024-06-01")) == :in_baseline
  expect tv.role(booking("Ann", 1, "tv", "2026-06-01")) == :in_period
  expect tv.role(booking("Ann", 1, "tv", "2025-06-01")) is none

  date = each("2024-06-01", "2026-06-01")
  expect tv.role(booking("Ann", 1, "radio", date)) is none
  expect tv.role(canceled(booking("Ann", 1, "tv", date))) is none
}
