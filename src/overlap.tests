// What overlapping deals pay together. These tests don't know how a booking's deal is chosen, so
// they'd catch a mistake that the code shared with src/rules.stet and the model.
import random
import ./bookings { Booking }
import ./deals { Deal }
import ./ledger { Ledger }
import ./random_input { Scale }
import ./samples { client, terms }
import ./settlement { settle }
import ./tiers { Tier }

// Returns random deals, and bookings that are all with their publisher.
fn generate(seed: u32, scale: Scale) -> (List<Deal>, List<Booking>) {
  (agreed, booked) = random_input.generate(seed, scale)
  (
    agreed.publishers[0].deals,
    booked.map(booking => Booking { ..booking, client: "Ann", publisher: "Northcast" }),
  )
}

fn cents_owed(all_deals: [Deal], booked: [Booking]) -> Int {
  settle(Ledger.new(terms([client("Ann")], all_deals), booked))[0].cash().units
}

// Each deal's rebate is off by at most half a cent, in each of the two totals that are compared.
fn most_rounding(all_deals: [Deal]) -> Int { all_deals.size }

test "the order of the deals doesn't change the cash, apart from rounding" (seed: u32) {
  (listed, booked) = generate(seed, each(Scale.all))
  var shuffled = copy listed, rng = random.new(seed)
  rng.shuffle(edit shuffled)
  for reordered in [listed.reversed(), shuffled] {
    change = cents_owed(reordered, booked) - cents_owed(listed, booked)
    expect change.abs() <= most_rounding(listed)
  }
}

test "offering one more deal never lowers the cash, apart from rounding" (seed: u32) {
  (listed, booked) = generate(seed, each(Scale.all))
  for at in 0..listed.size {
    without = cents_owed(listed[..at] + listed[at + 1..], booked)
    expect cents_owed(listed, booked) >= without - most_rounding(listed)
  }
}

// Space rates are left to rise and fall.
fn with_rising_cash(original: Deal) -> Deal {
  rates = original.tiers.map(tier => tier.rate(:cash)).sorted()
  tiers = List.filled_by(rates.size, i => Tier { ..original.tiers[i], cash_percent: rates[i] })
  Deal { ..original, tiers }
}

test "if no cash rate falls, more spending never lowers the cash, apart from rounding" (seed: u32) {
  (listed, booked) = generate(seed, each(Scale.all))
  rising = listed.map(with_rising_cash)
  var highest = 0
  for count in 0..=booked.size {
    owed = cents_owed(rising, booked[..count])
    expect owed >= highest - most_rounding(rising)
    highest = max(highest, owed)
  }
}
