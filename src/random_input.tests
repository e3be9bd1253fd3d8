// Random terms and bookings. They have few names and dates, so that deals overlap, thresholds are
// close and bookings fall on the edges of periods.
import random { Rng }
import time { Date }
import ./bookings { Booking, Channels, Period }
import ./clients { Client, Contract, Name }
import ./deals { Deal }
import ./growth { Bonus, GrowthPercent, GrowthTier }
import ./ledger { Publisher, Terms }
import ./money { Amount, Money, Percent }
import ./samples { day }
import ./tiers { Tier }

// A booking is under 300 steps of this many cents. With `cents`, rounding decides most payouts, and
// with `largest`, products don't fit in 128 bits and a ledger is still accepted.
pub table Scale | step: Int {
  cents         | 1
  ordinary      | 100_000
  largest       | 50_000_000_000_000
}

const client_names: List<Name> = ["Ann", "Bo", "Cy", "Di"]
const publisher_names: List<Name> = ["Northcast", "Harbor"]
const channel_names: List<Name> = ["tv", "radio", "barter"]

// In order. Periods begin and end on any of these, and most have a neighbor a day away.
const dates: List<Text> = [
  "2024-02-28", "2024-02-29", "2025-01-01", "2025-06-30", "2025-07-01", "2025-12-31", "2026-01-01",
  "2026-03-14", "2026-03-15", "2026-12-31", "2027-01-01", "9999-12-31",
]

pub fn generate(seed: u32, scale: Scale) -> (Terms, List<Booking>) {
  var rng = random.new(seed)
  var all_clients = client_names.map(name => random_client(edit rng, name, scale))
  rng.shuffle(edit all_clients)

  var publishers = publisher_names.map(name => Publisher {
    name,
    deals: List.filled_by(rng.below(5), i => random_deal(edit rng, "Deal {i}", scale)),
    growth_bonuses: List.filled_by(rng.below(3), i => random_bonus(edit rng, "Bonus {i}")),
  })

  booked = List.filled_by(rng.below(90), i => Booking {
    id: "B{i}",
    client: pick(edit rng, client_names),
    publisher: if rng.below(12) == 0 { "Unlisted" } else { pick(edit rng, publisher_names) },
    channel: pick(edit rng, channel_names),
    date: date_between(edit rng, 0, dates.size - 1),
    amount: amount(edit rng, scale),
    status: if rng.below(5) == 0 { :canceled } else { :delivered },
  })

  for edit publisher in publishers { publisher.pass_on_spare_space = rng.below(2) == 0 }
  (Terms { clients: all_clients, publishers }, booked)
}

fn random_client(edit rng: Rng, name: Name, scale: Scale) -> Client {
  usable_from = publisher_names.filter(_ => rng.below(6) > 0)
  Client {
    name,
    contract: Contract {
      agency_percent: percent(edit rng),
      space_may_replace_percent: percent(edit rng),
    },
    usable_space: Map.of(usable_from, publisher => (publisher, amount(edit rng, scale))),
  }
}

fn random_deal(edit rng: Rng, name: Str, scale: Scale) -> Deal {
  first = rng.below(7)
  Deal {
    name,
    period: Period { from: day(dates[first]), to: date_between(edit rng, first, dates.size - 1) },
    channels: random_channels(edit rng),
    count_only_channels: if rng.below(2) == 0 { ["barter"] } else { [] },
    overlap: if rng.below(3) == 0 { :on_top } else { :exclusive },
    method: if rng.below(2) == 0 { :marginal } else { :retroactive },
    tiers: List.filled_by(1 + rng.below(3), i => Tier {
      from: Money.units((300 * i + 100 * rng.below(3)) * scale.step),
      cash_percent: percent(edit rng),
      space_percent: percent(edit rng),
    }),
  }
}

// The baseline and the period may have a gap between them, and differ in length by up to seven
// days. One end of the period is among the dates. It mostly covers their crowded middle, so that
// spending often grows.
fn random_bonus(edit rng: Rng, name: Str) -> Bonus {
  baseline_end = pick(edit rng, [2, 2, 2, 3, 4, 5])
  baseline = Period { from: date_between(edit rng, 0, 2), to: day(dates[baseline_end]) }
  span = max(baseline.days() - 1 + pick(edit rng, [0, -7, 7, rng.between(-7, 7)]), 0)
  start = day(dates[baseline_end + 1 + rng.below(2)])
  end = day(dates[pick(edit rng, [8, rng.between(7, dates.size - 1)])])
  from = if rng.below(2) == 0 { start } else { max(start, days_after(end, -span)) }
  Bonus {
    name,
    baseline,
    period: Period { from, to: days_after(from, span) },
    channels: random_channels(edit rng),
    tiers: List.filled_by(1 + rng.below(3), i => GrowthTier {
      from_growth_percent: GrowthPercent.units(
        500_000 * i + pick(edit rng, [0, 250_000, rng.below(500_000)])
      ),
      cash_percent: percent(edit rng),
      space_percent: percent(edit rng),
    }),
  }
}

fn days_after(date: Date, days: Int) -> Date { date.plus_days(days) else panic("the date exists") }

fn date_between(edit rng: Rng, first: Int, last: Int) -> Date {
  day(dates[rng.between(first, last)])
}

fn random_channels(edit rng: Rng) -> Channels {
  if rng.below(3) == 0 { none } else { channel_names[rng.below(2)..2] }
}

fn amount(edit rng: Rng, scale: Scale) -> Amount {
  step = scale.step
  Money.units(pick(edit rng, [0, 100 * step, rng.below(30 * step), rng.below(300 * step)]))
}

fn percent(edit rng: Rng) -> Percent {
  Percent.units(pick(edit rng, [0, 100_000, 500_000, 1_000_000, rng.below(1_000_001)]))
}

pub fn pick<T: Copy>(edit rng: Rng, choices: [T]) -> T { choices[rng.below(choices.size)] }
