import ./growth { GrowthTier }
import ./samples { booking, canceled, year }

test "a booking is in a bonus's baseline or period only if it was delivered on its channels" {
  bonus = Bonus {
    name: "Growth",
    baseline: year(2024),
    period: year(2026),
    channels: ["tv"],
    tiers: [GrowthTier { from_growth_percent: 10, cash_percent: 5 }],
  }

  expect describe_growth(bonus, booking("Ann", 1, "tv", "2024-06-01")) == "in the growth baseline"
  expect describe_growth(bonus, booking("Ann", 1, "tv", "2026-06-01")) == "in the growth period"
  expect describe_growth(bonus, booking("Ann", 1, "tv", "2025-06-01")) is none

  date = each("2024-06-01", "2026-06-01")
  expect describe_growth(bonus, booking("Ann", 1, "radio", date)) is none
  expect describe_growth(bonus, canceled(booking("Ann", 1, "tv", date))) is none
}
