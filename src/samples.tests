// Short ways for tests to write their inputs.
import time { Date }
import ./bookings { Account, Booking, Period }
import ./clients { Client, Contract }
import ./deals { Deal, Overlap }
import ./ledger { Publisher, Terms }
import ./money { Amount, Percent }
import ./payments { Payment, PaymentKind }
import ./tiers { Tier }

pub fn day(text: Str) -> Date { Date.read(text) else panic("{text} isn't a date") }

pub fn year(number: Int) -> Period {
  Period { from: day("{number}-01-01"), to: day("{number}-12-31") }
}

pub fn booking(
  client: Str,
  amount: Amount,
  channel: Str = "tv",
  date: Str = "2026-06-01",
) -> Booking {
  Booking {
    id: "{client} {channel} {date} {amount}",
    client,
    publisher: "Northcast",
    channel,
    date: day(date),
    amount,
    status: :delivered,
  }
}

pub fn canceled(original: Booking) -> Booking { Booking { ..original, status: :canceled } }

pub fn account(take bookings: List<Booking>) -> Account {
  Account { client: bookings[0].client, contract: Contract {}, usable_space: 0, bookings }
}

// Returns a deal for 2026, on every channel, with one tier.
pub fn deal(from: Amount, cash_percent: Percent, overlap: Overlap = :exclusive) -> Deal {
  Deal {
    name: "{cash_percent}% from {from}",
    period: year(2026),
    overlap,
    method: :retroactive,
    tiers: [Tier { from, cash_percent }],
  }
}

pub fn client(name: Str) -> Client { Client { name, contract: Contract {} } }

// Returns terms with one publisher, Northcast.
pub fn terms(take all_clients: List<Client>, take all_deals: List<Deal>) -> Terms {
  Terms { clients: all_clients, publishers: [Publisher { name: "Northcast", deals: all_deals }] }
}

pub fn payment(kind: PaymentKind, party: Str, amount: Amount, rebate: Text? = none) -> Payment {
  Payment { id: "{kind} {party} {amount} {rebate else "unnamed"}", kind, party, rebate, amount }
}
