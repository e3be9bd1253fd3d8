// Shows that a settlement which follows src/rules.stet keeps the promises.
part of promises

pub proof fn follow_from_rules(settled: Settlement, publisher: Publisher, booked: [Booking]) {
  require has_rebates_of(settled, publisher, delivered_by(publisher.name, booked))

  claim are_kept(settled, booked)

  live = delivered_by(publisher.name, booked)
  prove canceled_bookings_earn_nothing(settled, booked) by {
    prove every at, rebate in settled.rebates {
      every payout in rebate.distribution().payouts {
        payout.stake.basis.units <= spending(booked, publisher.name, payout.stake.client, _ => true)
      }
    } by {
      if at < publisher.deals.size {
        deal_stakes_were_spent(rebate, publisher.deals, at, publisher.name, booked)
      } else {
        bonus_stakes_were_spent(
          rebate,
          publisher.growth_bonuses[at - publisher.deals.size],
          publisher.name,
          booked,
        )
      }
    }
  }

  prove no_bonus_without_growth(settled, booked) by {
    prove every at, rebate in settled.rebates {
      if rebate is :growth(grown) {
        every payout in grown.distribution.payouts {
          payout.stake.basis == 0
            or has_grown(booked, publisher.name, payout.stake.client, grown.bonus)
        }
      }
    } by {
      if at >= publisher.deals.size {
        bonus_stakes_are_growth(
          rebate,
          publisher.growth_bonuses[at - publisher.deals.size],
          publisher.name,
          booked,
        )
      }
    }
  }

  prove every position, client in settled.clients {
    settled.rebates.sum(rebate => exclusive_stake(rebate, position))
      <= spending(booked, settled.publisher, client, _ => true)
  } by {
    exclusive_stakes_are_taken(settled, publisher, live, position)
  }
}

proof fn spending_is_delivered(
  booked: [Booking],
  publisher: Str,
  client: Str,
  is_included: fn(Booking) -> Bool,
) {
  claim spending(booked, publisher, client, is_included)
    == delivered_by(publisher, booked).sum(booking => {
      cents_if(booking.client == client and is_included(booking), booking)
    })
}

// ## Canceled bookings

proof fn deal_stakes_were_spent(
  rebate: Rebate,
  all_deals: [Deal],
  at: Int,
  publisher: Str,
  booked: [Booking],
) {
  require rules.is_rebate_of(rebate, all_deals, at, delivered_by(publisher, booked))

  claim every payout in rebate.distribution().payouts {
    payout.stake.basis.units <= spending(booked, publisher, payout.stake.client, _ => true)
  } by {
    spending_is_delivered(booked, publisher, payout.stake.client, _ => true)
  }
}

proof fn bonus_stakes_were_spent(rebate: Rebate, bonus: Bonus, publisher: Str, booked: [Booking]) {
  require rules.is_bonus_of(rebate, bonus, delivered_by(publisher, booked))

  claim every payout in rebate.distribution().payouts {
    payout.stake.basis.units <= spending(booked, publisher, payout.stake.client, _ => true)
  } by {
    spending_is_delivered(booked, publisher, payout.stake.client, _ => true)
  }
}

proof fn canceled_are_unseen_by_all(publishers: [Publisher], one: [Booking], other: [Booking]) {
  require not_canceled(one) == not_canceled(other)

  claim every publisher in publishers {
    delivered_by(publisher.name, one) == delivered_by(publisher.name, other)
  }
}

proof fn rules_decide_everything(
  one: Settlement,
  other: Settlement,
  publisher: Publisher,
  live: [Booking],
) {
  about are_alike(one, other), has_rebates_of(one, publisher, live)

  require has_rebates_of(one, publisher, live), has_rebates_of(other, publisher, live)

  claim are_alike(one, other)
}

// ## Spending that fell

proof fn bonus_stakes_are_growth(rebate: Rebate, bonus: Bonus, publisher: Str, booked: [Booking]) {
  require rules.is_bonus_of(rebate, bonus, delivered_by(publisher, booked))

  claim every payout in rebate.distribution().payouts {
    payout.stake.basis == 0 or has_grown(booked, publisher, payout.stake.client, bonus)
  } by {
    spending_is_spent_by(booked, publisher, payout.stake.client, bonus, bonus.baseline)

    // Growth compares two periods, and the same holds of the second.
    spending_is_spent_by(booked, publisher, payout.stake.client, bonus, bonus.period)
  }
}

proof fn spending_is_spent_by(
  booked: [Booking],
  publisher: Str,
  client: Str,
  bonus: Bonus,
  period: Period,
) {
  claim spending(booked, publisher, client, booking => is_covered(booking, bonus, period))
    == rules.spent_by(client, period, bonus.channels, delivered_by(publisher, booked))

  spending_is_delivered(booked, publisher, client, booking => is_covered(booking, bonus, period))
}

// ## Exclusive deals

spec fn is_taken(all_deals: [Deal], count: Int, live: [Booking], booking: Booking) -> Bool {
  any at, deal in all_deals {
    at < count and deal.overlap is :exclusive and rules.earns(all_deals, at, live, booking)
  }
}

// The client's spending that earns under an exclusive deal among the first `count`.
spec fn taken(all_deals: [Deal], count: Int, live: [Booking], client: Str) -> Int {
  live.sum(booking => {
    cents_if(booking.client == client and is_taken(all_deals, count, live, booking), booking)
  })
}

proof fn exclusive_stakes_are_taken(
  settled: Settlement,
  publisher: Publisher,
  live: [Booking],
  position: Int,
) {
  require has_rebates_of(settled, publisher, live), 0 <= position < settled.clients.size

  claim settled.rebates.sum(rebate => exclusive_stake(rebate, position))
    == taken(publisher.deals, publisher.deals.size, live, settled.clients[position])

  count = publisher.deals.size
  first_stakes_are_taken(
    settled.rebates,
    position,
    publisher.deals,
    live,
    settled.clients[position],
    count,
  )
}

proof fn first_stakes_are_taken(
  rebates: [Rebate],
  position: Int,
  all_deals: [Deal],
  live: [Booking],
  client: Str,
  count: Int,
) {
  require 0 <= count <= all_deals.size <= rebates.size
  require every at, deal in all_deals {
    exclusive_stake(rebates[at], position)
      == if deal.overlap is :exclusive { rules.deal_stake(all_deals, at, live, client) } else { 0 }
  }

  claim rebates[..count].sum(rebate => exclusive_stake(rebate, position))
    == taken(all_deals, count, live, client)

  if count > 0 {
    first_stakes_are_taken(rebates, position, all_deals, live, client, count - 1)
    one_more_deal(all_deals, count - 1, live, client)
  }
}

proof fn one_more_deal(all_deals: [Deal], at: Int, live: [Booking], client: Str) {
  require 0 <= at < all_deals.size

  claim taken(all_deals, at + 1, live, client)
    == taken(all_deals, at, live, client)
      + if all_deals[at].overlap is :exclusive {
        rules.deal_stake(all_deals, at, live, client)
      } else {
        0
      }
}
