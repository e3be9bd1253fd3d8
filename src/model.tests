// Compares `settle` with a slow model that shares no logic with it. The model counts in cents.
import big { Integer }
import time { Date }
import ./bookings { Booking, Channels, Period }
import ./clients { Client }
import ./deals { Deal }
import ./growth { Bonus, GrowthTier }
import ./ledger { Ledger, Terms }
import ./random_input { Scale }
import ./settlement { settle }

data Row { publisher: Text, rebate: Text, client: Text, payment: Int, agency: Int, space: Int }

// Returns what each client gets from each rebate, leaving out those that get nothing.
fn settled_rows(agreed: Terms, booked: List<Booking>) -> List<Row> {
  var rows = List<Row>()
  for settled in settle(Ledger.new(agreed, booked)) {
    for rebate in settled.rebates {
      for payout in rebate.distribution().payouts {
        if payout.share == 0 and payout.space == 0 { continue }
        rows.push(Row {
          publisher: settled.publisher,
          rebate: rebate.name(),
          client: payout.stake.client,
          payment: payout.payment.units,
          agency: (payout.fee + payout.replaced).units,
          space: payout.space.units,
        })
      }
    }
  }

  rows
}

test "every payout matches the model" (seed: u32) {
  (agreed, booked) = random_input.generate(seed, each(Scale.all))
  expect settled_rows(agreed, booked) == model_rows(agreed, booked)
}

test "dropping the canceled bookings, or reordering the rest, changes no payout" (seed: u32) {
  (agreed, booked) = random_input.generate(seed, each(Scale.all))
  delivered = booked.filter(one => one.status is :delivered).reversed()
  expect settled_rows(agreed, delivered) == settled_rows(agreed, booked)
}

test "the random input reaches each kind of payout, at each scale" {
  scale = each(Scale.all)
  var rows = List<Row>()
  for seed in 0..30 {
    (agreed, booked) = random_input.generate(u32(seed), scale)
    rows.append(model_rows(agreed, booked))
  }

  for name in ["Deal 0", "Deal 3", "Bonus 0", "Bonus 1"] {
    expect rows.any(row => row.rebate == name and row.payment > 10 * scale.step and row.agency > 0)
    expect rows.any(row => row.rebate == name and row.space > 0)
  }
}

test "the random input passes on space from deals and bonuses, both in full and in part" {
  scale = each(Scale.all)
  var passing = List<Outcome>()
  for seed in 0..200 {
    (agreed, booked) = random_input.generate(u32(seed), scale)
    passing.append(outcomes(agreed, booked).filter(one => one.cuts.any(cut => cut.passed_on > 0)))
  }

  expect passing.any(one => one.pool.source is :deal(_))
  expect passing.any(one => one.pool.source is :bonus(_))
  expect passing.any(one => one.cuts.sum(cut => cut.space + cut.passed_on) < one.pool.space)
  expect passing.any(one => {
    one.cuts.count(cut => cut.passed_on > 0) > 1
      and one.cuts.sum(cut => cut.space + cut.passed_on) == one.pool.space
  })
}

// ## The model

// The bookings that a rebate rests on.
pub type Source = deal(DealSource) | bonus(BonusSource)

pub data DealSource { deal: Deal, counted: List<Booking>, earning: List<Booking>, pays: Bool }

pub data BonusSource {
  bonus: Bonus,
  before: List<Booking>,
  after: List<Booking>,
  tier: GrowthTier?,
}

pub data Pool { name: Text, source: Source, cash: Int, space: Int, weights: List<Int> }

pub data Cut { share: Int, fee: Int, replaced: Int, payment: Int, space: Int, passed_on: Int = 0 }

// A rebate, with a cut for every client in the terms.
pub data Outcome { publisher: Text, pool: Pool, cuts: List<Cut>, may_pass_on: Bool = false }

pub fn outcomes(agreed: Terms, booked: [Booking]) -> List<Outcome> {
  var found = List<Outcome>()
  for publisher in agreed.publishers {
    live = booked.filter(one => one.publisher == publisher.name and one.status != :canceled)
    pools = deal_pools(publisher.deals, agreed.clients, live)
      + publisher.growth_bonuses.map(bonus => bonus_pool(bonus, agreed.clients, live))
    var room = agreed.clients.map(client => (client.usable_space.get(publisher.name) else 0).units)
    var own = pools.map(pool => Outcome { publisher: publisher.name, pool, cuts: [] })
    for at in turns(pools) {
      pool = pools[at]
      shares = largest_remainders(pool.cash, pool.weights)
      spaces = fill(pool.space, pool.weights, room)
      var cuts = List<Cut>()
      for i, client in agreed.clients {
        room[i] -= spaces[i]
        fee = part(shares[i], client.contract.agency_percent.units)
        due = shares[i] - fee
        replaced = min(spaces[i], part(due, client.contract.space_may_replace_percent.units))
        cuts.push(Cut {
          share: shares[i],
          fee,
          replaced,
          payment: due - replaced,
          space: spaces[i],
        })
      }

      own[at].cuts = cuts
    }

    if publisher.pass_on_spare_space { pass_on(edit own, agreed.clients, live) }
    found.append(own)
  }

  found
}

// Goes through the last days from the earliest, and takes the pools that end on each as listed.
fn turns(pools: [Pool]) -> List<Int> {
  positions = List.filled_by(pools.size, at => Int(at))
  days = Set.of(pools.map(last_day)).keys().sorted()
  days.flat_map(day => positions.filter(at => last_day(pools[at]) == day))
}

fn last_day(pool: Pool) -> Date {
  match pool.source {
    :deal(source) => source.deal.period.to
    :bonus(source) => source.bonus.period.to
  }
}

// `own` is all of one publisher's rebates, already shared.
fn pass_on(edit own: List<Outcome>, all_clients: [Client], live: [Booking]) {
  spent = by_client(all_clients, live)
  for at in 0..own.size {
    room = List.filled_by(all_clients.size, i => {
      if spent[i] == 0 or has_fallen(own[at].pool, all_clients, i) { return 0 }
      usable = (all_clients[i].usable_space.get(own[at].publisher) else 0).units
      usable - own.sum(outcome => outcome.cuts[i].space + outcome.cuts[i].passed_on)
    })

    spare = own[at].pool.space - own[at].cuts.sum(cut => cut.space)
    given = if spare >= room.sum() { room } else { largest_remainders(spare, room) }
    for i, cents in given { own[at].cuts[i].passed_on = cents }
    own[at].may_pass_on = true
  }
}

fn has_fallen(pool: Pool, all_clients: [Client], at: Int) -> Bool {
  :bonus(source) = pool.source else return false
  by_client(all_clients, source.before)[at] > by_client(all_clients, source.after)[at]
}

fn model_rows(agreed: Terms, booked: [Booking]) -> List<Row> {
  var rows = List<Row>()
  for Outcome { publisher, pool, cuts, .. } in outcomes(agreed, booked) {
    for i, cut in cuts {
      if cut.share + cut.space == 0 { continue }
      rows.push(Row {
        publisher,
        rebate: pool.name,
        client: agreed.clients[i].name,
        payment: cut.payment,
        agency: cut.share - cut.payment,
        space: cut.space,
      })
    }
  }

  rows
}

// What a deal would pay on if it were the only one. Cash and space are for all that counts, in
// millionths of a cent.
data Offer { source: DealSource, cash: i128, space: i128 }

fn offer(deal: Deal, live: [Booking]) -> Offer {
  counting =
    within(live, deal.period, deal.channels.map(listed => listed + deal.count_only_channels))
  counted = total(counting)
  cash = on_everything(deal, counted, deal.tiers.map(tier => tier.cash_percent?.units else 0))
  space = on_everything(deal, counted, deal.tiers.map(tier => tier.space_percent?.units else 0))
  pays = rounded(max(cash, space), 1, 1) > 0
  var earning = within(live, deal.period, deal.channels)
  earning.retain(one => pays and not deal.count_only_channels.has(one.channel))
  Offer { source: DealSource { deal, counted: counting, earning, pays }, cash, space }
}

// Returns the whole part of a rate, and its first 126 binary places. Two fractions with
// denominators under 2^63 can't agree that far and still differ.
fn expansion(numerator: i128, denominator: Int) -> List<i128> {
  var digits = List<i128>(), rest = numerator
  for _ in 0..3 {
    digits.push(rest / denominator)
    rest = (rest % denominator) * (i128(1) << 63)
  }

  digits
}

// Returns the name of the exclusive deal that the booking earns under.
fn best_offer(offers: [Offer], one: Booking) -> Text? {
  var best: Text? = none, highest = List<i128>()
  for Offer { source, cash, space } in offers {
    if source.deal.overlap is :on_top or not source.earning.has(one) { continue }
    rates = expansion(cash, total(source.counted)) + expansion(space, total(source.counted))
    if rates > highest {
      best = source.deal.name
      highest = rates
    }
  }

  best
}

fn deal_pools(all_deals: [Deal], all_clients: [Client], live: [Booking]) -> List<Pool> {
  offers = all_deals.map(deal => offer(deal, live))
  var pools = List<Pool>()
  for Offer { source, cash, space } in offers {
    deal = source.deal
    earning =
      source.earning.filter(one => deal.overlap is :on_top or best_offer(offers, one) == deal.name)
    pools.push(Pool {
      name: deal.name,
      source: :deal(DealSource { ..source, earning }),
      cash: rounded(cash, total(earning), total(source.counted)),
      space: rounded(space, total(earning), total(source.counted)),
      weights: by_client(all_clients, earning),
    })
  }

  pools
}

// Adds up the rate that each cent earns, taking together the cents between two thresholds.
fn on_everything(deal: Deal, counted: Int, rates: [Int]) -> i128 {
  thresholds = deal.tiers.map(tier => tier.from.units)
  var sum: i128 = 0, cent = 0
  while cent < counted {
    next = thresholds.first_where(from => cent < from < counted) else counted
    level = if deal.method is :marginal { cent } else { counted }
    reached = thresholds.count(from => from <= level)
    if reached > 0 { sum += i128(next - cent) * rates[reached - 1] }
    cent = next
  }

  sum
}

fn bonus_pool(bonus: Bonus, all_clients: [Client], live: [Booking]) -> Pool {
  baseline = within(live, bonus.baseline, bonus.channels)
  period = within(live, bonus.period, bonus.channels)
  before = by_client(all_clients, baseline)
  after = by_client(all_clients, period)
  net = after.sum() - before.sum()
  var reached: GrowthTier? = none, cash = 0, space = 0
  for tier in bonus.tiers {
    if before.sum() > 0
        and net > 0
        and i128(net) * 1_000_000 / before.sum() >= tier.from_growth_percent.units {
      reached = tier
      cash = rounded(i128(net) * (tier.cash_percent?.units else 0), 1, 1)
      space = rounded(i128(net) * (tier.space_percent?.units else 0), 1, 1)
    }
  }

  Pool {
    name: bonus.name,
    source: :bonus(BonusSource { bonus, before: baseline, after: period, tier: reached }),
    cash,
    space,
    weights: List.filled_by(after.size, i => max(after[i] - before[i], 0)),
  }
}

fn within(live: [Booking], period: Period, channels: Channels) -> List<Booking> {
  live.filter(one => {
    not one.date.is_before(period.from)
      and not one.date.is_after(period.to)
      and (channels else [one.channel]).has(one.channel)
  })
}

pub fn total(live: [Booking]) -> Int { live.sum(one => one.amount.units) }

fn by_client(all_clients: [Client], live: [Booking]) -> List<Int> {
  all_clients.map(client => total(live.filter(one => one.client == client.name)))
}

pub fn part(cents: Int, millionths: Int) -> Int { Int(i128(cents) * millionths / 1_000_000) }

// Returns `numerator / denominator` of an amount in millionths of a cent, to the nearest cent.
pub fn rounded(millionths: i128, numerator: Int, denominator: Int) -> Int {
  if numerator == 0 { return 0 }
  product = Integer.from_i128(millionths).mul_int(numerator)
  exact = product.div_rem_floor(Integer.from_int(denominator))?.quotient.to_i128()
    else panic("the fraction is at most 1")
  Int((exact + 500_000) / 1_000_000)
}

// Starts everyone a little short, and gives each remaining cent in turn to the client that's
// furthest below its exact share.
pub fn largest_remainders(cents: Int, weights: [Int]) -> List<Int> {
  if cents == 0 { return List.filled(weights.size, 0) }
  whole = i128(weights.sum())
  var shares = weights.map(weight => max(Int(i128(cents) * weight / whole) - 2, 0))
  while shares.sum() < cents {
    excess = List.filled_by(weights.size, i => whole * shares[i] - i128(cents) * weights[i])
    shares[excess.find_min_by(it => it) else panic("there are clients")] += 1
  }

  shares
}

fn fill(cents: Int, weights: [Int], room: [Int]) -> List<Int> {
  if weights.sum() == 0 { return List.filled(weights.size, 0) }
  shares = largest_remainders(cents, weights)
  full = List.filled_by(weights.size, i => if shares[i] > room[i] { room[i] } else { 0 })
  others = List.filled_by(weights.size, i => if shares[i] > room[i] { 0 } else { weights[i] })
  if others == weights { return shares }
  rest = fill(cents - full.sum(), others, room)
  List.filled_by(weights.size, i => full[i] + rest[i])
}
