// What each rebate, and each client's stake in it, has to be. This is the definition that `settle`
// is proved against, so it calls none of the code that it judges. Amounts are in cents.
//
// `live` is always the bookings that one publisher delivered. Nothing here sees a canceled one.
part proofs/rules

import ./bookings { Booking, Channels, Period }
import ./clients { Client }
import ./deals { Deal }
import ./growth { Bonus, bonus_owed }
import ./ledger { Publisher }
import ./rebate { Rebate }
import ./settlement { Settlement }
import ./spare_space { passed_to }
import ./tiers { Form, Rate, overall_rate, owed }

pub spec fn delivered_by(publisher: Str, booked: [Booking]) -> [Booking] {
  booked
    .filter(booking => booking.publisher == publisher)
    .filter(booking => booking.status is :delivered)
}

pub spec fn is_in(booking: Booking, period: Period, channels: Channels) -> Bool {
  period.from <= booking.date <= period.to
    and (channels is not some(listed) or listed.has(booking.channel))
}

pub spec fn cents_if(is_included: Bool, booking: Booking) -> Int {
  if is_included { booking.amount.units } else { 0 }
}

// ## Deals

pub spec fn counts(deal: Deal, booking: Booking) -> Bool {
  is_count_only = deal.count_only_channels.has(booking.channel)
  is_in(booking, deal.period, if is_count_only { none } else { deal.channels })
}

pub spec fn counted(deal: Deal, live: [Booking]) -> Int {
  live.sum(booking => cents_if(counts(deal, booking), booking))
}

// A deal pays if it would owe a cent when all the spending that counts earned.
pub spec fn pays(deal: Deal, live: [Booking]) -> Bool {
  whole = counted(deal, live)
  owed(deal.tiers, deal.method, :cash, whole, whole) != 0
    or owed(deal.tiers, deal.method, :space, whole, whole) != 0
}

pub spec fn would_pay_on(deal: Deal, live: [Booking], booking: Booking) -> Bool {
  counts(deal, booking) and not deal.count_only_channels.has(booking.channel) and pays(deal, live)
}

pub spec fn rate(deal: Deal, live: [Booking], form: Form) -> Rate {
  overall_rate(deal.tiers, deal.method, form, counted(deal, live))
}

pub spec fn competes_for(deal: Deal, live: [Booking], booking: Booking) -> Bool {
  deal.overlap is :exclusive and would_pay_on(deal, live, booking)
}

// Space only decides between deals whose cash rates are equal.
pub spec fn is_better(deal: Deal, other: Deal, live: [Booking]) -> Bool {
  rate(deal, live, :cash).is_above(rate(other, live, :cash))
    or (not rate(other, live, :cash).is_above(rate(deal, live, :cash))
      and rate(deal, live, :space).is_above(rate(other, live, :space)))
}

// `one` and `other` are positions among all of the publisher's deals. The first listed wins a tie.
pub spec fn beats(all_deals: [Deal], one: Int, other: Int, live: [Booking]) -> Bool {
  deal = all_deals.get(one) else return false
  rival = all_deals.get(other) else return false
  is_better(deal, rival, live) or (one < other and not is_better(rival, deal, live))
}

pub spec fn earns(all_deals: [Deal], at: Int, live: [Booking], booking: Booking) -> Bool {
  deal = all_deals.get(at) else return false
  is_taken = any position, other in all_deals {
    competes_for(other, live, booking) and beats(all_deals, position, at, live)
  }

  would_pay_on(deal, live, booking) and (deal.overlap is :on_top or not is_taken)
}

pub proof fn no_booking_earns_twice(
  all_deals: [Deal],
  first: Size,
  second: Size,
  live: [Booking],
  booking: Booking,
) {
  require first < second < all_deals.size
  require all_deals[first].overlap is :exclusive, all_deals[second].overlap is :exclusive

  claim not earns(all_deals, first, live, booking) or not earns(all_deals, second, live, booking)
}

pub proof fn no_better_cash_rate_is_passed_over(
  all_deals: [Deal],
  at: Size,
  live: [Booking],
  booking: Booking,
) {
  require at < all_deals.size, all_deals[at].overlap is :exclusive
  require earns(all_deals, at, live, booking)

  claim every other in all_deals {
    if other.overlap is :exclusive and would_pay_on(other, live, booking) {
      not rate(other, live, :cash).is_above(rate(all_deals[at], live, :cash))
    }
  }
}

// Deals can't beat each other in a circle, which would leave a booking with none of them.
pub proof fn no_booking_is_lost(all_deals: [Deal], live: [Booking], booking: Booking) {
  require all_deals.any(deal => competes_for(deal, live, booking))

  claim any at, deal in all_deals {
    deal.overlap is :exclusive and earns(all_deals, at, live, booking)
  }

  one_is_unbeaten(all_deals, all_deals.size, live, booking)
}

pub spec fn deal_size(all_deals: [Deal], at: Int, live: [Booking], form: Form) -> Int {
  deal = all_deals.get(at) else return 0
  earning = live.sum(booking => cents_if(earns(all_deals, at, live, booking), booking))
  owed(deal.tiers, deal.method, form, counted(deal, live), earning)
}

pub spec fn deal_stake(all_deals: [Deal], at: Int, live: [Booking], client: Str) -> Int {
  live.sum(booking => {
    cents_if(booking.client == client and earns(all_deals, at, live, booking), booking)
  })
}

pub spec fn is_rebate_of(rebate: Rebate, all_deals: [Deal], at: Int, live: [Booking]) -> Bool {
  :base(base) = rebate else return false
  all_deals.get(at) == base.standing.deal
    and base.distribution.earned.cash.units == deal_size(all_deals, at, live, :cash)
    and base.distribution.earned.space.units == deal_size(all_deals, at, live, :space)
    and every payout in base.distribution.payouts {
      payout.stake.basis.units == deal_stake(all_deals, at, live, payout.stake.client)
    }
}

// ## Growth bonuses

pub spec fn spent_in(period: Period, channels: Channels, live: [Booking]) -> Int {
  live.sum(booking => cents_if(is_in(booking, period, channels), booking))
}

pub spec fn spent_by(client: Str, period: Period, channels: Channels, live: [Booking]) -> Int {
  live.sum(booking => {
    cents_if(booking.client == client and is_in(booking, period, channels), booking)
  })
}

pub spec fn bonus_size(bonus: Bonus, live: [Booking], form: Form) -> Int {
  before = spent_in(bonus.baseline, bonus.channels, live)
  bonus_owed(bonus, form, before, spent_in(bonus.period, bonus.channels, live))
}

pub spec fn bonus_stake(bonus: Bonus, live: [Booking], client: Str) -> Int {
  before = spent_by(client, bonus.baseline, bonus.channels, live)
  max(spent_by(client, bonus.period, bonus.channels, live) - before, 0)
}

pub spec fn is_bonus_of(rebate: Rebate, bonus: Bonus, live: [Booking]) -> Bool {
  :growth(grown) = rebate else return false
  grown.bonus == bonus
    and grown.distribution.earned.cash.units == bonus_size(bonus, live, :cash)
    and grown.distribution.earned.space.units == bonus_size(bonus, live, :space)
    and every payout in grown.distribution.payouts {
      payout.stake.basis.units == bonus_stake(bonus, live, payout.stake.client)
    }
}

// ## A publisher's whole settlement

// There's a rebate for each deal and then each bonus, with the right size and the right stakes.
pub spec fn has_rebates_of(settled: Settlement, publisher: Publisher, live: [Booking]) -> Bool {
  Publisher { name, deals: all_deals, growth_bonuses, .. } = publisher
  settled.publisher == name
    and settled.rebates.size == all_deals.size + growth_bonuses.size
    and every at in 0..all_deals.size { is_rebate_of(settled.rebates[at], all_deals, at, live) }
    and every at, bonus in growth_bonuses {
      is_bonus_of(settled.rebates[all_deals.size + at], bonus, live)
    }
}

// Everyone who spent is paid, nobody who isn't listed is, and each is under its own contract.
pub spec fn pays_its_clients(settled: Settlement, all_clients: [Client], live: [Booking]) -> Bool {
  every booking in live { settled.clients.any(name => name == booking.client) }
    and every name in settled.clients { all_clients.any(client => client.name == name) }
    and every rebate in settled.rebates { is_under_contracts(rebate, all_clients) }
}

pub spec fn is_under_contracts(rebate: Rebate, all_clients: [Client]) -> Bool {
  every payout in rebate.distribution().payouts {
    every client in all_clients {
      if client.name == payout.stake.client { payout.stake.contract == client.contract }
    }
  }
}

pub spec fn room_for(client: Client, publisher: Str) -> Int {
  client.usable_space.get(publisher)?.units else 0
}

// No client gets more space than it can use, and space is only left over from a rebate if each
// client that earned it has all that it can use.
pub spec fn places_space_for(settled: Settlement, client: Client) -> Bool {
  given = settled.cents_for(client.name, :space)
  has_earned_spare_space = settled.rebates.any(rebate => has_spare_space_for(rebate, client.name))
  room = room_for(client, settled.publisher)
  if has_earned_spare_space { given == room } else { given <= room }
}

pub spec fn has_spare_space_for(rebate: Rebate, client: Str) -> Bool {
  rebate.distribution().unplaced_space > 0 and rebate.distribution().payouts
    .any(payout => { payout.stake.client == client and payout.stake.basis > 0 })
}

// ## Spare space

// The client spent with this publisher, and this isn't a bonus under which its spending fell.
pub spec fn may_be_passed(rebate: Rebate, live: [Booking], client: Str) -> Bool {
  has_fallen = rebate is :growth(grown)
    and spent_by(client, grown.bonus.period, grown.bonus.channels, live)
      < spent_by(client, grown.bonus.baseline, grown.bonus.channels, live)
  live.sum(booking => cents_if(booking.client == client, booking)) > 0 and not has_fallen
}

// The room that the client at `position` has for the spare space of the rebate at `at`. That's what
// it can use, less all that it earned and what the earlier rebates passed on to it.
pub spec fn room_for_spare(
  settled: Settlement,
  at: Int,
  position: Int,
  all_clients: [Client],
  live: [Booking],
) -> Int {
  name = settled.clients.get(position) else return 0
  client = all_clients.first_where(one => one.name == name) else return 0
  if not 0 <= at < settled.passed_on.size or not may_be_passed(settled.rebates[at], live, name) {
    return 0
  }

  room_for(client, settled.publisher)
    - settled.cents_for(name, :space)
    - passed_to(settled.passed_on[..at], position)
}

// If the publisher allows it, each rebate in turn divides its spare space by that room.
pub spec fn passes_on_space(
  settled: Settlement,
  publisher: Publisher,
  all_clients: [Client],
  live: [Booking],
) -> Bool {
  settled.passed_on.size == (if publisher.pass_on_spare_space { settled.rebates.size } else { 0 })
    and every at, placement in settled.passed_on {
      room = range_list(0, settled.clients.size)
        .map(position => room_for_spare(settled, at, position, all_clients, live))
      placement.is_by_room(settled.rebates[at].distribution().unplaced_space, room)
    }
}
