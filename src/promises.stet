// The harms that must never happen, which `settle` claims of each settlement that it returns.
// They're worded from all of the ledger's bookings and without src/rules.stet, so that a mistake
// which that file shared with the code would show here.
part proofs/promises

import ./bookings { Booking, Period }
import ./clients { Client }
import ./deals { Deal }
import ./growth { Bonus }
import ./ledger { Ledger, Publisher }
import ./payouts { Payout }
import ./rebate { Rebate }
import ./rules { cents_if, delivered_by, has_rebates_of }
import ./settlement { Settlement, settle }
import ./spare_space { passed_to }

pub spec fn are_kept(settled: Settlement, booked: [Booking]) -> Bool {
  canceled_bookings_earn_nothing(settled, booked)
    and no_bonus_without_growth(settled, booked)
    and exclusive_deals_pay_once(settled, booked)
}

spec fn gets_nothing(payout: Payout) -> Bool {
  payout.share == 0 and payout.payment == 0 and payout.space == 0
}

// What a client spent with a publisher, in the bookings that `is_included` chooses.
spec fn spending(
  booked: [Booking],
  publisher: Str,
  client: Str,
  is_included: fn(Booking) -> Bool,
) -> Int {
  booked.sum(booking => {
    is_own = booking.publisher == publisher and booking.client == client
    is_spent = booking.status is not :canceled and is_included(booking)
    if is_own and is_spent { booking.amount.units } else { 0 }
  })
}

// ## Canceled bookings

// No stake is more than the client spent without them, so one that canceled them all gets nothing.
spec fn canceled_bookings_earn_nothing(settled: Settlement, booked: [Booking]) -> Bool {
  every rebate in settled.rebates {
    every payout in rebate.distribution().payouts {
      spent = spending(booked, settled.publisher, payout.stake.client, _ => true)
      payout.stake.basis.units <= spent and (spent > 0 or gets_nothing(payout))
    }
  }
}

// Adding, removing or changing canceled bookings changes the size of no rebate, and nobody's stake.
pub proof fn canceled_bookings_help_nobody(one: Ledger, other: Ledger) {
  require one.terms.publishers == other.terms.publishers
  require not_canceled(one.bookings) == not_canceled(other.bookings)

  claim if settle(one) returns first and settle(other) returns second {
    first.size == second.size and every at, settled in first { are_alike(settled, second[at]) }
  }

  canceled_are_unseen_by_all(one.terms.publishers, one.bookings, other.bookings)
}

spec fn not_canceled(booked: [Booking]) -> [Booking] {
  booked.filter(booking => booking.status is not :canceled)
}

spec fn are_alike(one: Settlement, other: Settlement) -> Bool {
  one.rebates.size == other.rebates.size
    and every at, rebate in one.rebates { have_same_size_and_bases(rebate, other.rebates[at]) }
}

spec fn have_same_size_and_bases(one: Rebate, other: Rebate) -> Bool {
  one.distribution().earned == other.distribution().earned
    and every mine in one.distribution().payouts {
      every theirs in other.distribution().payouts {
        if mine.stake.client == theirs.stake.client { mine.stake.basis == theirs.stake.basis }
      }
    }
}

// ## Spending that fell

spec fn no_bonus_without_growth(settled: Settlement, booked: [Booking]) -> Bool {
  every rebate in settled.rebates {
    if rebate is :growth(grown) {
      every payout in grown.distribution.payouts {
        gets_nothing(payout)
          or has_grown(booked, settled.publisher, payout.stake.client, grown.bonus)
      }
    }
  }
}

spec fn has_grown(booked: [Booking], publisher: Str, client: Str, bonus: Bonus) -> Bool {
  spending(booked, publisher, client, booking => is_covered(booking, bonus, bonus.period))
    > spending(booked, publisher, client, booking => is_covered(booking, bonus, bonus.baseline))
}

spec fn is_covered(booking: Booking, bonus: Bonus, period: Period) -> Bool {
  not (booking.date < period.from or booking.date > period.to)
    and (bonus.channels is not some(listed) or listed.has(booking.channel))
}

// ## Exclusive deals

// All of a publisher's exclusive deals together pay a client on no more than it spent there.
spec fn exclusive_deals_pay_once(settled: Settlement, booked: [Booking]) -> Bool {
  every position, client in settled.clients {
    settled.rebates.sum(rebate => exclusive_stake(rebate, position))
      <= spending(booked, settled.publisher, client, _ => true)
  }
}

spec fn exclusive_stake(rebate: Rebate, position: Int) -> Int {
  :base(base) = rebate else return 0
  if base.standing.deal.overlap is not :exclusive { return 0 }
  base.distribution.payouts.get(position)?.stake.basis.units else 0
}

// ## Spare space

pub spec fn spare_space_does_no_harm(
  settled: Settlement,
  all_clients: [Client],
  booked: [Booking],
) -> Bool {
  every client in all_clients { is_not_overfilled(settled, client) }
    and every at, placement in settled.passed_on {
      every position, client in settled.clients {
        placement.given[position] == 0
          or deserves_space(booked, settled.publisher, client, settled.rebates[at])
      }
    }
}

spec fn is_not_overfilled(settled: Settlement, client: Client) -> Bool {
  settled.cents_for(client.name, :space) + settled.cents_passed_to(client.name)
    <= (client.usable_space.get(settled.publisher)?.units else 0)
}

// A client that canceled everything is passed nothing, and one whose spending fell is passed none
// of that bonus.
spec fn deserves_space(booked: [Booking], publisher: Str, client: Str, rebate: Rebate) -> Bool {
  spending(booked, publisher, client, _ => true) > 0
    and (rebate is not :growth(grown) or not has_fallen(booked, publisher, client, grown.bonus))
}

spec fn has_fallen(booked: [Booking], publisher: Str, client: Str, bonus: Bonus) -> Bool {
  spending(booked, publisher, client, booking => is_covered(booking, bonus, bonus.period))
    < spending(booked, publisher, client, booking => is_covered(booking, bonus, bonus.baseline))
}
