// Short ways for tests to write their inputs.
import time { Date }
import ./accounts { Account }
import ./bookings { Booking, Channels, Period }
import ./clients { Client, Contract }
import ./deals { Deal, Overlap }
import ./growth { Bonus, GrowthTier }
import ./ledger { Publisher, Terms }
import ./money { Amount, Percent }
import ./payments { Payment, PaymentKind }
import ./tiers { Tier }

pub fn day(text: Str) -> Date { Date.read(text) else panic("{text} isn't a date") }

pub fn between(from: Str, to: Str) -> Period { Period { from: day(from), to: day(to) } }

pub fn year(number: Int) -> Period { between("{number}-01-01", "{number}-12-31") }

pub fn booking(
  client: Str,
  amount: Amount,
  channel: Str = "tv",
  date: Str = "2026-06-01",
) -> Booking {
  Booking {
    id: "{client} {channel} {date} {amount}",
    client,
    publisher: "Northcast",
    channel,
    date: day(date),
    amount,
    status: :delivered,
  }
}

pub fn canceled(original: Booking) -> Booking { Booking { ..original, status: :canceled } }

pub fn account(take bookings: List<Booking>) -> Account {
  Account { client: bookings[0].client, contract: Contract {}, usable_space: 0, bookings }
}

// Returns a retroactive deal with one tier. By default it's for 2026, on every channel.
pub fn deal(
  from: Amount,
  cash_percent: Percent,
  overlap: Overlap = :exclusive,
  name: Text? = none,
  space_percent: Percent? = none,
  channels: Channels = none,
  period: Period = year(2026),
) -> Deal {
  Deal {
    name: name else "{cash_percent}% from {from}",
    period,
    channels,
    overlap,
    method: :retroactive,
    tiers: [Tier { from, cash_percent, space_percent }],
  }
}

// Returns a deal that pays on any spending in one channel.
pub fn space_deal(name: Str, channel: Str, cash_percent: Percent, space_percent: Percent) -> Deal {
  deal(0, cash_percent, name: name, space_percent: space_percent, channels: [channel])
}

// Returns a bonus for 10% more spending in 2026 than in 2025.
pub fn bonus(
  name: Str = "Growth",
  cash_percent: Percent = 5,
  space_percent: Percent? = none,
  channels: Channels = none,
) -> Bonus {
  tier = GrowthTier { from_growth_percent: 10, cash_percent, space_percent }
  Bonus { name, baseline: year(2025), period: year(2026), channels, tiers: [tier] }
}

// `room` is how much of Northcast's space the client can use.
pub fn client(
  name: Str,
  room: Amount? = none,
  agency_percent: Percent = 0,
  space_may_replace_percent: Percent = 0,
) -> Client {
  var made = Client { name, contract: Contract { agency_percent, space_may_replace_percent } }
  if room is some(amount) { made.usable_space["Northcast"] = amount }
  made
}

// Returns terms with one publisher, Northcast.
pub fn terms(
  take all_clients: List<Client>,
  take all_deals: List<Deal>,
  take growth_bonuses: List<Bonus> = [],
) -> Terms {
  publisher = Publisher { name: "Northcast", deals: all_deals, growth_bonuses }
  Terms { clients: all_clients, publishers: [publisher] }
}

// The same, but Northcast lets spare space be passed on.
pub fn passing_terms(
  take all_clients: List<Client>,
  take all_deals: List<Deal>,
  take growth_bonuses: List<Bonus> = [],
) -> Terms {
  var agreed = terms(all_clients, all_deals, growth_bonuses)
  agreed.publishers[0].pass_on_spare_space = true
  agreed
}

pub fn payment(kind: PaymentKind, party: Str, amount: Amount, rebate: Text? = none) -> Payment {
  Payment { id: "{kind} {party} {amount} {rebate else "unnamed"}", kind, party, rebate, amount }
}
