// Works out every rebate in a ledger. Publishers don't affect each other, so each is settled alone.
part proofs/settlement

import ./accounts { Account, open_accounts }
import ./bookings { Booking, Channels, Period }
import ./clients { Client }
import ./deals {
  BaseRebate, Deal, RankedDeals, Standing, counted_in, earning_in, is_earning, is_ranking,
}
import ./growth { GrowthRebate, spent }
import ./ledger { Ledger, Publisher, have_contracts }
import ./money { Amount }
import ./payouts { Part }
import ./promises
import ./rebate { Rebate }
import ./room { is_room_well_used, room_left, space_given }
import ./rules { cents_if, delivered_by }
import ./space { Placement }
import ./spare_space { are_passed_on, open_room, passed_to }
import ./spending { Spending }
import ./sums
import ./turns { are_base_rebates, are_bonuses, share_rebates, take_turns }

// One publisher's deals, and then its bonuses.
pub type Settlement {
  pub readonly publisher: Text,
  pub readonly clients: List<Text>,
  pub readonly standings: List<Standing>,
  pub readonly ranking: List<Size>,  // The exclusive deals that pay, by position and best first.
  pub readonly rebates: List<Rebate>,

  // Where each rebate's spare space went, with an amount for each of `clients`. It's empty if the
  // publisher doesn't let space be passed on.
  pub readonly passed_on: List<Placement>,
}
  claim is_ranking(@ranking, @standings)

  // A client has one payout in each rebate, at the position that it has in `clients`.
  claim @clients.all_distinct(name => name)
  claim every rebate in @rebates { rebate.is_paid_to(@clients) }

  // All of a rebate's spare space is either passed on or still unused.
  claim @passed_on.size == 0 or @passed_on.size == @rebates.size
  claim every at, placement in @passed_on {
    placement.given.size == @clients.size
      and placement.given.sum(value => value.units) + placement.unplaced.units
        == @rebates[at].distribution().unplaced_space.units
  }

pub spec fn Settlement.cents_for(self, client: Str, part: Part) -> Int {
  claim result == 0 or @clients.any(name => name == client)

  prove every rebate in @rebates {
    rebate.cents_for(client, part) == 0 or @clients.any(name => name == client)
  }

  @rebates.sum(rebate => rebate.cents_for(client, part))
}

pub spec fn Settlement.cents_passed_to(self, client: Str) -> Int {
  at = @clients.find_where(name => name == client) else return 0
  passed_to(@passed_on, at)
}

// The client's share of the cash, whether it's paid or kept by the agency.
pub spec fn Settlement.share_for(self, client: Str) -> Int {
  @cents_for(client, :payment) + @cents_for(client, :fee) + @cents_for(client, :replaced)
}

pub spec fn Settlement.cents_owed(self) -> Int {
  @rebates.sum(rebate => rebate.distribution().earned.cash.units)
}

// Returns the cash that the publisher owes.
pub fn Settlement.cash(self) -> Amount {
  claim result.units == @cents_owed()

  @rebates.sum(rebate => rebate.distribution().earned.cash)
}

// Returns a settlement for each publisher, in the order of the terms.
pub fn settle(books: Ledger) -> List<Settlement> {
  claim result.size == books.terms.publishers.size
  claim every at, publisher in books.terms.publishers {
    live = delivered_by(publisher.name, books.bookings)
    rules.has_rebates_of(result[at], publisher, live)
      and rules.pays_its_clients(result[at], books.terms.clients, live)
      and every client in books.terms.clients { rules.places_space_for(result[at], client) }
  }

  claim every at, publisher in books.terms.publishers {
    live = delivered_by(publisher.name, books.bookings)
    rules.passes_on_space(result[at], publisher, books.terms.clients, live)
  }

  claim every settled in result { promises.are_kept(settled, books.bookings) }
  claim every settled in result {
    promises.spare_space_does_no_harm(settled, books.terms.clients, books.bookings)
  }

  // Each publisher's settlement depends on no other publisher's terms.
  claim every at, publisher in books.terms.publishers {
    own = booked_with(publisher, books.bookings)
    settle_bookings(publisher, books.terms.clients, own) returns _
      and identical(result[at], settle_bookings(publisher, books.terms.clients, own))
  }

  by_publisher = books.bookings.group_by(booking => booking.publisher)
  books.terms.publishers.map(publisher => {
    booked = by_publisher.get(publisher.name) else []
    prove booked == books.bookings.filter(booking => booking.publisher == publisher.name)
    settled = settle_bookings(publisher, books.terms.clients, booked)
    proof promises.follow_from_rules(settled, publisher, books.bookings)
    proof promises.spare_space_follows_from_rules(
      settled, publisher, books.terms.clients, books.bookings,
    )
    settled
  })
}

internal spec fn booked_with(publisher: Publisher, booked: [Booking]) -> [Booking] {
  booked.filter(booking => booking.publisher == publisher.name)
}

// `booked` is all of this publisher's bookings.
fn settle_bookings(publisher: Publisher, all_clients: [Client], booked: [Booking]) -> Settlement {
  proved require all_clients.all_distinct(client => client.name)
  proved require have_contracts(booked, all_clients)

  claim rules.has_rebates_of(result, publisher, delivered(booked))
  claim rules.pays_its_clients(result, all_clients, delivered(booked))
  claim every client in all_clients { rules.places_space_for(result, client) }
  claim rules.passes_on_space(result, publisher, all_clients, delivered(booked))
  claim open_accounts(all_clients, publisher.name, booked) returns _
    and result.is_for(publisher, open_accounts(all_clients, publisher.name, booked))
    and take_turns(result.rebates, open_accounts(all_clients, publisher.name, booked))

  accounts = open_accounts(all_clients, publisher.name, booked)
  settled = settle_publisher(publisher, accounts)
  proof settlement_follows_rules(settled, publisher, accounts, booked)
  proof contracts_are_kept(settled, publisher, all_clients, accounts)
  proof passing_on_follows_rules(settled, publisher, all_clients, accounts, booked)
  prove every client in all_clients { rules.places_space_for(settled, client) } by {
    space_follows_rules(settled, accounts, client)
  }

  settled
}

fn settle_publisher(publisher: Publisher, accounts: [Account]) -> Settlement {
  proved require accounts.all_distinct(account => account.client)

  claim result.is_for(publisher, accounts) and take_turns(result.rebates, accounts)
  claim is_room_well_used(accounts, result.rebates)
  claim result.passed_on.size == if publisher.pass_on_spare_space { result.rebates.size } else { 0 }
  claim are_passed_on(
    result.passed_on,
    result.rebates,
    accounts,
    room_left(accounts, result.rebates),
  )

  spending = Spending.new(accounts)
  ranked = RankedDeals.new(publisher.deals, spending)
  (rebates, room) = share_rebates(ranked, publisher.growth_bonuses, spending)
  passed_on = if publisher.pass_on_spare_space {
    spare_space.pass_on(rebates, accounts, room)
  } else {
    []
  }

  Settlement {
    publisher: publisher.name,
    clients: accounts.map(account => account.client),
    standings: ranked.standings,
    ranking: ranked.ranking,
    rebates,
    passed_on,
  }
}
