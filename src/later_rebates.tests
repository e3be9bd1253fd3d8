// What a new deal or bonus does to the rebates that were over before it began. This doesn't know
// how room for space is used up, so it would catch a mistake that the code shared with the model.
import time { Date }
import ./bookings { Booking, Period }
import ./growth { Bonus, GrowthTier }
import ./ledger { Ledger, Publisher, Terms }
import ./payouts { Payout }
import ./random_input { Scale }
import ./settlement { settle }

// Returns each payout of the publisher's rebates that ended before `day`.
fn payouts_before(
  day: Date,
  agreed: Terms,
  publisher: Publisher,
  booked: [Booking],
) -> List<(Text, List<Payout>)> {
  settlements =
    settle(Ledger.new(Terms { ..agreed, publishers: [publisher, agreed.publishers[1]] }, booked))
  settlements[0].rebates.filter_map(rebate => {
    period = match rebate {
      :base(base) => base.standing.deal.period
      :growth(grown) => grown.bonus.period
    }

    if period.to >= day { return none }
    (rebate.name(), rebate.distribution().payouts)
  })
}

// Returns random input, and its first publisher with up to three more bonuses. Each of those
// compares one day's spending with another's, so that bonuses often end before others begin, as
// deals do.
fn generate(seed: u32, scale: Scale) -> (Terms, Publisher, List<Booking>) {
  (agreed, booked) = random_input.generate(seed, scale)
  var publisher = agreed.publishers[0]
  for at, pair in booked.first_items(6).chunks(2).list() {
    [one, other] = pair else continue
    (first, last) = (min(one.date, other.date), max(one.date, other.date))
    if first == last { continue }
    publisher.growth_bonuses.push(Bonus {
      name: "One day {at}",
      baseline: Period { from: first, to: first },
      period: Period { from: last, to: last },
      tiers: [GrowthTier { from_growth_percent: 0, cash_percent: 50, space_percent: 100 }],
    })
  }

  (agreed, publisher, booked)
}

test "adding a deal, anywhere in the list, changes no payout of a rebate that had ended" (
  seed: u32,
) {
  (agreed, publisher, booked) = generate(seed, each(Scale.all))
  for at, added in publisher.deals {
    without = Publisher { ..publisher, deals: publisher.deals[..at] + publisher.deals[at + 1..] }
    expect payouts_before(added.period.from, agreed, publisher, booked)
      == payouts_before(added.period.from, agreed, without, booked)
  }
}

test "adding a bonus, anywhere in the list, changes no payout of a rebate that had ended" (
  seed: u32,
) {
  (agreed, publisher, booked) = generate(seed, each(Scale.all))
  bonuses = publisher.growth_bonuses
  for at, added in bonuses {
    without = Publisher { ..publisher, growth_bonuses: bonuses[..at] + bonuses[at + 1..] }
    expect payouts_before(added.period.from, agreed, publisher, booked)
      == payouts_before(added.period.from, agreed, without, booked)
  }
}
