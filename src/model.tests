// Compares `settle` with a slow model that shares no logic with it. The model counts in cents.
import random { Rng }
import ./bookings { Booking, Channels, Period }
import ./clients { Client, Contract, Name }
import ./deals { Deal }
import ./growth { Bonus, GrowthPercent, GrowthTier }
import ./ledger { Ledger, Publisher, Terms }
import ./money { Amount, Money, Percent }
import ./samples { booking, year }
import ./settlement { settle }
import ./tiers { Tier }

data Row { publisher: Text, rebate: Text, client: Text, payment: Int, agency: Int, space: Int }

// Returns what each client gets from each rebate, leaving out those that get nothing.
fn settled_rows(agreed: Terms, booked: List<Booking>) -> List<Row> {
  var rows = List<Row>()
  for settled in settle(Ledger.new(agreed, booked)) {
    for rebate in settled.rebates {
      for payout in rebate.distribution().payouts {
        if payout.share == 0 and payout.space == 0 { continue }
        rows.push(Row {
          publisher: settled.publisher,
          rebate: rebate.name(),
          client: payout.stake.client,
          payment: payout.payment.units,
          agency: (payout.fee + payout.replaced).units,
          space: payout.space.units,
        })
      }
    }
  }

  rows
}

test "every payout matches the model" (seed: u32) {
  (agreed, booked) = random_input(seed)
  expect settled_rows(agreed, booked) == model_rows(agreed, booked)
}

test "dropping the canceled bookings, or reordering the rest, changes no payout" (seed: u32) {
  (agreed, booked) = random_input(seed)
  delivered = booked.filter(one => one.status is :delivered).reversed()
  expect settled_rows(agreed, delivered) == settled_rows(agreed, booked)
}

// ## The model

data Pool { name: Text, cash: Int, space: Int, weights: List<Int> }

fn model_rows(agreed: Terms, booked: [Booking]) -> List<Row> {
  var rows = List<Row>()
  for publisher in agreed.publishers {
    live = booked.filter(one => one.publisher == publisher.name and one.status != :canceled)
    pools = deal_pools(publisher.deals, agreed.clients, live)
      + publisher.growth_bonuses.map(bonus => bonus_pool(bonus, agreed.clients, live))
    var room = agreed.clients.map(client => (client.usable_space.get(publisher.name) else 0).units)
    for pool in pools {
      shares = largest_remainders(pool.cash, pool.weights)
      spaces = fill(pool.space, pool.weights, room)
      for i, client in agreed.clients {
        room[i] -= spaces[i]
        due = shares[i] - shares[i] * client.contract.agency_percent.units / 1_000_000
        payment =
          due - min(spaces[i], due * client.contract.space_may_replace_percent.units / 1_000_000)
        if shares[i] + spaces[i] == 0 { continue }
        rows.push(Row {
          publisher: publisher.name,
          rebate: pool.name,
          client: client.name,
          payment,
          agency: shares[i] - payment,
          space: spaces[i],
        })
      }
    }
  }

  rows
}

fn deal_pools(all_deals: [Deal], all_clients: [Client], live: [Booking]) -> List<Pool> {
  var pools = List<Pool>(), taken = Set<Text>()
  for deal in all_deals {
    counted = total(
      within(live, deal.period, deal.channels.map(listed => listed + deal.count_only_channels))
    )
    cash = on_everything(deal, counted, deal.tiers.map(tier => tier.cash_percent.units))
    space = on_everything(deal, counted, deal.tiers.map(tier => tier.space_percent.units))
    var earning = within(live, deal.period, deal.channels)
    earning.retain(one => not deal.count_only_channels.has(one.channel))
    if rounded(max(cash, space), 1_000_000) == 0 { earning.clear() }
    if deal.overlap is :exclusive { earning.retain(one => taken.add(one.id)) }
    pools.push(Pool {
      name: deal.name,
      cash: rounded(cash * total(earning), counted * 1_000_000),
      space: rounded(space * total(earning), counted * 1_000_000),
      weights: by_client(all_clients, earning),
    })
  }

  pools
}

// Adds up the rate that each cent earns.
fn on_everything(deal: Deal, counted: Int, rates: [Int]) -> Int {
  var sum = 0
  for cent in 0..counted {
    level = if deal.method is :marginal { cent } else { counted }
    reached = deal.tiers.count(tier => tier.from.units <= level)
    if reached > 0 { sum += rates[reached - 1] }
  }

  sum
}

fn bonus_pool(bonus: Bonus, all_clients: [Client], live: [Booking]) -> Pool {
  before = by_client(all_clients, within(live, bonus.baseline, bonus.channels))
  after = by_client(all_clients, within(live, bonus.period, bonus.channels))
  net = after.sum() - before.sum()
  weights = List.filled_by(after.size, i => max(after[i] - before[i], 0))
  var pool = Pool { name: bonus.name, cash: 0, space: 0, weights }
  for tier in bonus.tiers {
    if before.sum() > 0
        and net > 0
        and net * 1_000_000 / before.sum() >= tier.from_growth_percent.units {
      pool.cash = rounded(net * tier.cash_percent.units, 1_000_000)
      pool.space = rounded(net * tier.space_percent.units, 1_000_000)
    }
  }

  pool
}

fn within(live: [Booking], period: Period, channels: Channels) -> List<Booking> {
  live.filter(one => {
    not one.date.is_before(period.from)
      and not one.date.is_after(period.to)
      and (channels else [one.channel]).has(one.channel)
  })
}

fn total(live: [Booking]) -> Int { live.sum(one => one.amount.units) }

fn by_client(all_clients: [Client], live: [Booking]) -> List<Int> {
  all_clients.map(client => total(live.filter(one => one.client == client.name)))
}

fn rounded(numerator: Int, denominator: Int) -> Int {
  if numerator == 0 { 0 } else { (2 * numerator + denominator) / (2 * denominator) }
}

// Gives each cent in turn to the client that's furthest below its exact share.
fn largest_remainders(cents: Int, weights: [Int]) -> List<Int> {
  var shares = List.filled(weights.size, 0)
  for _ in 0..cents {
    excess = List.filled_by(weights.size, i => shares[i] * weights.sum() - cents * weights[i])
    shares[excess.find_min_by(it => it) else panic("there are clients")] += 1
  }

  shares
}

fn fill(cents: Int, weights: [Int], room: [Int]) -> List<Int> {
  if weights.sum() == 0 { return List.filled(weights.size, 0) }
  shares = largest_remainders(cents, weights)
  full = List.filled_by(weights.size, i => if shares[i] > room[i] { room[i] } else { 0 })
  others = List.filled_by(weights.size, i => if shares[i] > room[i] { 0 } else { weights[i] })
  if others == weights { return shares }
  rest = fill(cents - full.sum(), others, room)
  List.filled_by(weights.size, i => full[i] + rest[i])
}

// ## Random input
// It has few names and small amounts, so that deals overlap, thresholds are close and cents matter.

const client_names: List<Name> = ["Ann", "Bo", "Cy", "Di"]
const publisher_names: List<Name> = ["Northcast", "Harbor"]
const channel_names: List<Name> = ["tv", "radio", "barter"]

const dates: List<Text> = [
  "2025-01-01", "2025-12-31", "2026-01-01", "2026-06-01", "2026-12-31", "2027-01-01",
]

fn random_input(seed: u32) -> (Terms, List<Booking>) {
  var rng = random.new(seed)
  all_clients = client_names.map(name => Client {
    name,
    contract: Contract {
      agency_percent: percent(edit rng),
      space_may_replace_percent: percent(edit rng),
    },
    usable_space: Map.of(publisher_names, publisher => (publisher, amount(edit rng))),
  })

  publishers = publisher_names.map(name => Publisher {
    name,
    deals: List.filled_by(rng.below(5), i => random_deal(edit rng, "Deal {i}")),
    growth_bonuses: List.filled_by(rng.below(3), i => random_bonus(edit rng, "Bonus {i}")),
  })

  booked = List.filled_by(rng.below(50), i => Booking {
    ..booking(
      pick(edit rng, client_names),
      amount(edit rng),
      pick(edit rng, channel_names),
      pick(edit rng, dates),
    ),
    id: "B{i}",
    publisher: pick(edit rng, publisher_names),
    status: if rng.below(5) == 0 { :canceled } else { :delivered },
  })

  (Terms { clients: all_clients, publishers }, booked)
}

fn random_deal(edit rng: Rng, name: Str) -> Deal {
  Deal {
    name,
    period: year(pick(edit rng, [2025, 2026, 2026])),
    channels: random_channels(edit rng),
    count_only_channels: if rng.below(2) == 0 { ["barter"] } else { [] },
    overlap: if rng.below(3) == 0 { :on_top } else { :exclusive },
    method: if rng.below(2) == 0 { :marginal } else { :retroactive },
    tiers: List.filled_by(1 + rng.below(3), i => Tier {
      from: Money.units(300 * i + 100 * rng.below(3)),
      cash_percent: percent(edit rng),
      space_percent: percent(edit rng),
    }),
  }
}

fn random_bonus(edit rng: Rng, name: Str) -> Bonus {
  Bonus {
    name,
    baseline: year(2025),
    period: year(2026),
    channels: random_channels(edit rng),
    tiers: List.filled_by(1 + rng.below(3), i => GrowthTier {
      from_growth_percent: GrowthPercent(50 * i + 25 * rng.below(2)),
      cash_percent: percent(edit rng),
      space_percent: percent(edit rng),
    }),
  }
}

fn random_channels(edit rng: Rng) -> Channels {
  if rng.below(3) == 0 { none } else { channel_names[rng.below(2)..2] }
}

fn amount(edit rng: Rng) -> Amount {
  Money.units(pick(edit rng, [0, 100, rng.below(30), rng.below(300)]))
}

fn percent(edit rng: Rng) -> Percent {
  Percent.units(pick(edit rng, [0, 100_000, 500_000, rng.below(1_000_001)]))
}

fn pick<T: Copy>(edit rng: Rng, choices: [T]) -> T { choices[rng.below(choices.size)] }
