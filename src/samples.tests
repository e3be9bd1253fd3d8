// Short ways for tests to write their inputs.
import time { Date }
import ./accounts { Account }
import ./bookings { Booking, Period }
import ./clients { Client, Contract }
import ./deals { Deal, Overlap }
import ./growth { Bonus, GrowthTier }
import ./ledger { Publisher, Terms }
import ./money { Amount, Percent }
import ./payments { Payment, PaymentKind }
import ./tiers { Tier }

pub fn day(text: Str) -> Date { Date.read(text) else panic("{text} isn't a date") }

pub fn year(number: Int) -> Period {
  Period { from: day("{number}-01-01"), to: day("{number}-12-31") }
}

pub fn booking(
  client: Str,
  amount: Amount,
  channel: Str = "tv",
  date: Str = "2026-06-01",
) -> Booking {
  Booking {
    id: "{client} {channel} {date} {amount}",
    client,
    publisher: "Northcast",
    channel,
    date: day(date),
    amount,
    status: :delivered,
  }
}

pub fn canceled(original: Booking) -> Booking { Booking { ..original, status: :canceled } }

pub fn account(take bookings: List<Booking>) -> Account {
  Account { client: bookings[0].client, contract: Contract {}, usable_space: 0, bookings }
}

// Returns a deal for 2026, on every channel, with one tier.
pub fn deal(from: Amount, cash_percent: Percent, overlap: Overlap = :exclusive) -> Deal {
  Deal {
    name: "{cash_percent}% from {from}",
    period: year(2026),
    overlap,
    method: :retroactive,
    tiers: [Tier { from, cash_percent }],
  }
}

pub fn client(name: Str) -> Client { Client { name, contract: Contract {} } }

// Returns terms with one publisher, Northcast.
pub fn terms(take all_clients: List<Client>, take all_deals: List<Deal>) -> Terms {
  Terms { clients: all_clients, publishers: [Publisher { name: "Northcast", deals: all_deals }] }
}

// Returns a client that can use this much of Northcast's space.
pub fn client_with_room(name: Str, room: Amount) -> Client {
  Client { ..client(name), usable_space: Map.of_pairs([("Northcast", room)]) }
}

// Returns a deal for 2026 that pays on any spending in one channel.
pub fn space_deal(name: Str, channel: Str, cash_percent: Percent, space_percent: Percent) -> Deal {
  Deal {
    ..deal(0, 0),
    name,
    channels: [channel],
    tiers: [Tier { from: 0, cash_percent, space_percent }],
  }
}

// Returns a bonus of 4% cash and 5% space, for 10% more spending on tv in 2026 than in 2025.
pub fn tv_growth() -> Bonus {
  Bonus {
    name: "TV growth",
    baseline: year(2025),
    period: year(2026),
    channels: ["tv"],
    tiers: [GrowthTier { from_growth_percent: 10, cash_percent: 4, space_percent: 5 }],
  }
}

// Returns terms with one publisher, Northcast, which lets spare space be passed on.
pub fn passing_terms(
  take all_clients: List<Client>,
  take all_deals: List<Deal>,
  take growth_bonuses: List<Bonus> = [],
) -> Terms {
  publisher = Publisher {
    name: "Northcast",
    deals: all_deals,
    growth_bonuses,
    pass_on_spare_space: true,
  }

  Terms { clients: all_clients, publishers: [publisher] }
}

pub fn payment(kind: PaymentKind, party: Str, amount: Amount, rebate: Text? = none) -> Payment {
  Payment { id: "{kind} {party} {amount} {rebate else "unnamed"}", kind, party, rebate, amount }
}
