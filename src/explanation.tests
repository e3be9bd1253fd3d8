import ./deals { Deal }
import ./growth { GrowthTier }
import ./ledger { Ledger }
import ./samples { booking, canceled, client, deal, terms, year }
import ./settlement { settle }

test "a booking is in a bonus's baseline or period only if it was delivered on its channels" {
  bonus = Bonus {
    name: "Growth",
    baseline: year(2024),
    period: year(2026),
    channels: ["tv"],
    tiers: [GrowthTier { from_growth_percent: 10, cash_percent: 5 }],
  }

  expect describe_growth(bonus, booking("Ann", 1, "tv", "2024-06-01")) == "in the growth baseline"
  expect describe_growth(bonus, booking("Ann", 1, "tv", "2026-06-01")) == "in the growth period"
  expect describe_growth(bonus, booking("Ann", 1, "tv", "2025-06-01")) is none

  date = each("2024-06-01", "2026-06-01")
  expect describe_growth(bonus, booking("Ann", 1, "radio", date)) is none
  expect describe_growth(bonus, canceled(booking("Ann", 1, "tv", date))) is none
}

test "a deal that reached a tier isn't said to have missed its threshold" {
  exactly_on_it = Deal { ..deal(1000, 5), method: :marginal }
  under_a_cent = deal(1000, 0.0001)
  agreed = terms([client("Ann")], [each(exactly_on_it, deal(500, 0), under_a_cent)])
  books = Ledger.new(agreed, [booking("Ann", 1000)])
  settlements = settle(books)
  expect Explainer.new(settlements).treatments(books.bookings[0]).map(found => found.description)
    == ["counts only: the deal reached a tier but pays nothing"]
}
