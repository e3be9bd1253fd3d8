// Shows that a settlement which follows src/rules.stet keeps the promises.
part of promises

pub proof fn follow_from_rules(settled: Settlement, publisher: Publisher, booked: [Booking]) {
  require has_rebates_of(settled, publisher, delivered_by(publisher.name, booked))

  claim are_kept(settled, booked)

  live = delivered_by(publisher.name, booked)
  prove canceled_bookings_earn_nothing(settled, booked) by {
    prove every at, rebate in settled.rebates {
      every payout in rebate.distribution().payouts {
        payout.stake.basis.units <= spending(booked, publisher.name, payout.stake.client, _ => true)
      }
    } by {
      if at < publisher.deals.size {
        deal_stakes_were_spent(rebate, publisher.deals, at, publisher.name, booked)
      } else {
        bonus_stakes_were_spent(
          rebate,
          publisher.growth_bonuses[at - publisher.deals.size],
          publisher.name,
          booked,
        )
      }
    }
  }

  prove no_bonus_without_growth(settled, booked) by {
    prove every at, rebate in settled.rebates {
      if rebate is :growth(grown) {
        every payout in grown.distribution.payouts {
          payout.stake.basis == 0
            or has_grown(booked, publisher.name, payout.stake.client, grown.bonus)
        }
      }
    } by {
      if at >= publisher.deals.size {
        bonus_stakes_are_growth(
          rebate,
          publisher.growth_bonuses[at - publisher.deals.size],
          publisher.name,
          booked,
        )
      }
    }
  }

  prove every position, client in settled.clients {
    settled.rebates.sum(rebate => exclusive_stake(rebate, position))
      <= spending(booked, settled.publisher, client, _ => true)
  } by {
    exclusive_stakes_are_taken(settled, publisher, live, position)
  }
}

proof fn spending_is_delivered(
  booked: [Booking],
  publisher: Str,
  client: Str,
  is_included: fn(Booking) -> Bool,
) {
  claim spending(booked, publisher, client, is_included)
    == delivered_by(publisher, booked).sum(booking => {
      cents_if(booking.client == client and is_included(booking), booking)
    })
}

// ## Canceled bookings

proof fn deal_stakes_were_spent(
  rebate: Rebate,
  all_deals: [Deal],
  at: Int,
  publisher: Str,
  booked: [Booking],
) {
  require rules.is_rebate_of(rebate, all_deals, at, delivered_by(publisher, booked))

  claim every payout in rebate.distribution().payouts {
    payout.stake.basis.units <= spending(booked, publisher, payout.stake.client, _ => true)
  } by {
    spending_is_delivered(booked, publisher, payout.stake.client, _ => true)
  }
}

proof fn bonus_stakes_were_spent(rebate: Rebate, bonus: Bonus, publisher: Str, booked: [Booking]) {
  require rules.is_bonus_of(rebate, bonus, delivered_by(publisher, booked))

  claim every payout in rebate.distribution().payouts {
    payout.stake.basis.units <= spending(booked, publisher, payout.stake.client, _ => true)
  } by {
    spending_is_delivered(booked, publisher, payout.stake.client, _ => true)
  }
}

proof fn canceled_are_unseen_by_all(publishers: [Publisher], one: [Booking], other: [Booking]) {
  require not_canceled(one) == not_canceled(other)

  claim every publisher in publishers {
    delivered_by(publisher.name, one) == delivered_by(publisher.name, other)
  }
}

proof fn rules_decide_everything(
  one: Settlement,
  other: Settlement,
  publisher: Publisher,
  live: [Booking],
) {
  about are_alike(one, other), has_rebates_of(one, publisher, live)

  require has_rebates_of(one, publisher, live), has_rebates_of(other, publisher, live)

  claim are_alike(one, other)
}

// ## Spending that fell

proof fn bonus_stakes_are_growth(rebate: Rebate, bonus: Bonus, publisher: Str, booked: [Booking]) {
  require rules.is_bonus_of(rebate, bonus, delivered_by(publisher, booked))

  claim every payout in rebate.distribution().payouts {
    payout.stake.basis == 0 or has_grown(booked, publisher, payout.stake.client, bonus)
  } by {
    spending_is_spent_by(booked, publisher, payout.stake.client, bonus, bonus.baseline)

    // Growth compares two periods, and the same holds of the second.
    spending_is_spent_by(booked, publisher, payout.stake.client, bonus, bonus.period)
  }
}

proof fn spending_is_spent_by(
  booked: [Booking],
  publisher: Str,
  client: Str,
  bonus: Bonus,
  period: Period,
) {
  claim spending(booked, publisher, client, booking => is_covered(booking, bonus, period))
    == rules.spent_by(client, period, bonus.channels, delivered_by(publisher, booked))

  spending_is_delivered(booked, publisher, client, booking => is_covered(booking, bonus, period))
}

// ## Exclusive deals

spec fn is_taken(all_deals: [Deal], count: Int, live: [Booking], booking: Booking) -> Bool {
  any at, deal in all_deals {
    at < count and deal.overlap is :exclusive and rules.earns(all_deals, at, live, booking)
  }
}

// The client's spending that earns under an exclusive deal among the first `count`.
spec fn taken(all_deals: [Deal], count: Int, live: [Booking], client: Str) -> Int {
  live.sum(booking => {
    cents_if(booking.client == client and is_taken(all_deals, count, live, booking), booking)
  })
}

proof fn exclusive_stakes_are_taken(
  settled: Settlement,
  publisher: Publisher,
  live: [Booking],
  position: Int,
) {
  require has_rebates_of(settled, publisher, live), 0 <= position < settled.clients.size

  claim settled.rebates.sum(rebate => exclusive_stake(rebate, position))
    == taken(publisher.deals, publisher.deals.size, live, settled.clients[position])

  count = publisher.deals.size
  first_stakes_are_taken(
    settled.rebates,
    position,
    publisher.deals,
    live,
    settled.clients[position],
    count,
  )
}

proof fn first_stakes_are_taken(
  rebates: [Rebate],
  position: Int,
  all_deals: [Deal],
  live: [Booking],
  client: Str,
  count: Int,
) {
  require 0 <= count <= all_deals.size <= rebates.size
  require every at, deal in all_deals {
    exclusive_stake(rebates[at], position)
      == if deal.overlap is :exclusive { rules.deal_stake(all_deals, at, live, client) } else { 0 }
  }

  claim rebates[..count].sum(rebate => exclusive_stake(rebate, position))
    == taken(all_deals, count, live, client)

  if count > 0 {
    first_stakes_are_taken(rebates, position, all_deals, live, client, count - 1)
    one_more_deal(all_deals, count - 1, live, client)
  }
}

proof fn one_more_deal(all_deals: [Deal], at: Int, live: [Booking], client: Str) {
  require 0 <= at < all_deals.size

  claim taken(all_deals, at + 1, live, client)
    == taken(all_deals, at, live, client)
      + if all_deals[at].overlap is :exclusive {
        rules.deal_stake(all_deals, at, live, client)
      } else {
        0
      }
}

// ## Spare space

pub proof fn spare_space_follows_from_rules(
  settled: Settlement,
  publisher: Publisher,
  all_clients: [Client],
  booked: [Booking],
) {
  spec live = delivered_by(settled.publisher, booked)

  require all_clients.all_distinct(client => client.name)
  require rules.passes_on_space(settled, publisher, all_clients, live)
  require every client in all_clients { rules.places_space_for(settled, client) }

  claim spare_space_does_no_harm(settled, all_clients, booked)

  prove every client in all_clients { is_not_overfilled(settled, client) } by {
    if settled.clients.find_where(name => name == client.name) is some(position) {
      first_placements_fit(
        settled, publisher, all_clients, live, client, position, settled.passed_on.size,
      )
    }
  }

  prove every at, placement in settled.passed_on {
    every position, client in settled.clients {
      placement.given[position] == 0
        or deserves_space(booked, settled.publisher, client, settled.rebates[at])
    }
  } by {
    receivers_deserve_space(booked, settled.publisher, client, settled.rebates[at])
  }
}

proof fn placement_fits(
  settled: Settlement,
  publisher: Publisher,
  all_clients: [Client],
  live: [Booking],
  at: Int,
  position: Int,
) {
  require rules.passes_on_space(settled, publisher, all_clients, live)
  require 0 <= at < settled.passed_on.size, 0 <= position < settled.clients.size

  claim settled.passed_on[at].given[position].units
    <= rules.room_for_spare(settled, at, position, all_clients, live)
}

proof fn first_placements_fit(
  settled: Settlement,
  publisher: Publisher,
  all_clients: [Client],
  live: [Booking],
  client: Client,
  position: Int,
  count: Int,
) {
  require rules.passes_on_space(settled, publisher, all_clients, live)
  require all_clients.first_where(one => one.name == client.name) is some(found)
    and rules.room_for(found, settled.publisher) == rules.room_for(client, settled.publisher)
  require settled.clients.get(position) == client.name, rules.places_space_for(settled, client)
  require 0 <= count <= settled.passed_on.size

  claim settled.cents_for(client.name, :space) + passed_to(settled.passed_on[..count], position)
    <= rules.room_for(client, settled.publisher)

  if count > 0 {
    first_placements_fit(settled, publisher, all_clients, live, client, position, count - 1)
    placement_fits(settled, publisher, all_clients, live, count - 1, position)
  }
}

proof fn receivers_deserve_space(booked: [Booking], publisher: Str, client: Str, rebate: Rebate) {
  claim if rules.may_be_passed(rebate, delivered_by(publisher, booked), client) {
    deserves_space(booked, publisher, client, rebate)
  }

  spending_is_delivered(booked, publisher, client, _ => true)
  if rebate is :growth(grown) {
    spending_is_spent_by(booked, publisher, client, grown.bonus, grown.bonus.baseline)

    // A fall compares two periods, and the same holds of the second.
    spending_is_spent_by(booked, publisher, client, grown.bonus, grown.bonus.period)
  }
}
