// Tiered deals: which spending counts toward a threshold, and which earns money.
import ./bookings { Account, Booking, Channels, Period }
import ./clients { Name }
import ./money { Amount }
import ./payouts { Distribution, Stake, distribute }
import ./rules { cents_if }
import ./tiers { Method, Reward, Tiers, owed }

pub type Overlap =
  | exclusive  // It doesn't pay on a booking that earns under an earlier exclusive deal.
  | on_top     // It pays whatever else a booking earns.

pub data Deal {
  name: Name,
  period: Period,
  channels: Channels = none,
  count_only_channels: List<Name> = [],  // These count toward thresholds, and never earn.
  overlap: Overlap,
  method: Method,
  tiers: Tiers,
}

pub fn Deal.counts(self, booking: Booking) -> Bool {
  booking.is_spending_in(@period, @channels)
    or (booking.is_spending_in(@period, none) and @count_only_channels.has(booking.channel))
}

fn Deal.may_pay_on(self, booking: Booking) -> Bool {
  booking.is_spending_in(@period, @channels) and not @count_only_channels.has(booking.channel)
}

// How far the clients' combined spending got in a deal. No other deal affects that.
pub data Standing { deal: Deal, counted: Amount, is_paying: Bool }

pub spec fn counted_in(deal: Deal, account: Account) -> Int {
  account.bookings.sum(booking => {
    cents_if(booking.status is :delivered and rules.counts(deal, booking), booking)
  })
}

pub spec fn Standing.is_for(self, accounts: [Account]) -> Bool {
  whole = @counted.units
  cash = owed(@deal.tiers, @deal.method, :cash, whole, whole)
  space = owed(@deal.tiers, @deal.method, :space, whole, whole)
  whole == accounts.sum(account => counted_in(@deal, account))
    and @is_paying == (cash != 0 or space != 0)
}

pub fn standing(deal: Deal, accounts: [Account]) -> Standing {
  claim result.deal == deal and result.is_for(accounts)

  counted: Amount = accounts.sum(account => account.spending(booking => deal.counts(booking)))
  is_paying = tiers.reward(deal.tiers, deal.method, counted, counted) != Reward {}
  Standing { deal, counted, is_paying }
}

fn Standing.takes_exclusively(self, booking: Booking) -> Bool {
  @is_paying and @deal.overlap is :exclusive and @deal.may_pay_on(booking)
}

// What a booking does in one deal. In every case but the first, it counts toward the thresholds.
pub type Role =
  | not_covered
  | count_only_channel
  | below_threshold
  | pays_nothing     // The deal reached a tier, and still wouldn't pay a cent.
  | earns_elsewhere  // An earlier exclusive deal pays on it.
  | earns

pub spec fn Standing.would_pay_on(self, booking: Booking) -> Bool {
  @is_paying and rules.counts(@deal, booking) and not @deal.count_only_channels.has(booking.channel)
}

spec fn is_taken_by(earlier: [Standing], booking: Booking) -> Bool {
  earlier.any(other => other.deal.overlap is :exclusive and other.would_pay_on(booking))
}

pub spec fn is_earning(own: Standing, earlier: [Standing], booking: Booking) -> Bool {
  booking.status is :delivered
    and own.would_pay_on(booking)
    and (own.deal.overlap is :on_top or not is_taken_by(earlier, booking))
}

// Returns the booking's role in the deal at position `at`, among all of its publisher's deals.
pub fn role(standings: [Standing], at: Size, booking: Booking) -> Role {
  require at < standings.size

  claim if booking.status is :canceled { result is :not_covered }
  claim (result is not :not_covered) == standings[at].deal.counts(booking)
  claim if standings[at].deal.count_only_channels.has(booking.channel) { result is not :earns }
  claim (result is :earns) == is_earning(standings[at], standings[..at], booking)

  // Each reason that's given for not earning is true.
  spec own = standings[at]
  spec has_reached_a_tier = own.deal.tiers.any(tier => tier.from <= own.counted)
  claim match result {
    :not_covered | :earns => true
    :count_only_channel => own.deal.count_only_channels.has(booking.channel)
    :below_threshold => not has_reached_a_tier
    :pays_nothing => has_reached_a_tier and not own.is_paying
    :earns_elsewhere => own.deal.overlap is :exclusive and is_taken_by(standings[..at], booking)
  }

  Standing { deal, counted, is_paying } = standings[at]
  if not deal.counts(booking) { return :not_covered }
  if not deal.may_pay_on(booking) { return :count_only_channel }
  if not is_paying {
    return if counted < deal.tiers[0].from { :below_threshold } else { :pays_nothing }
  }

  if deal.overlap is :on_top { return :earns }

  is_taken = standings[..at].any(earlier => earlier.takes_exclusively(booking))
  if is_taken { :earns_elsewhere } else { :earns }
}

pub proof fn no_booking_earns_under_two_exclusive_deals(
  standings: [Standing],
  first: Size,
  second: Size,
  booking: Booking,
) {
  require first < second < standings.size
  require standings[first].deal.overlap is :exclusive, standings[second].deal.overlap is :exclusive

  claim role(standings, first, booking) is not :earns
    or role(standings, second, booking) is not :earns
}

pub type BaseRebate {
  pub readonly standing: Standing,
  pub readonly counted_by_client: List<Amount>,  // In the same order as the payouts.
  pub readonly earning: Amount,
  pub readonly distribution: Distribution,
}
  claim @counted_by_client.size == @distribution.payouts.size

  // Spending only earns if it counts.
  claim every i, payout in @distribution.payouts { payout.stake.basis <= @counted_by_client[i] }

pub spec fn earning_in(own: Standing, earlier: [Standing], account: Account) -> Int {
  account.bookings.sum(booking => cents_if(is_earning(own, earlier, booking), booking))
}

pub spec fn BaseRebate.is_for(self, earlier: [Standing], accounts: [Account]) -> Bool {
  Standing { deal, counted, .. } = @standing
  earned = @distribution.earned
  paid = @distribution.payouts
  @earning.units == accounts.sum(account => earning_in(@standing, earlier, account))
    and earned.cash.units == owed(deal.tiers, deal.method, :cash, counted.units, @earning.units)
    and earned.space.units == owed(deal.tiers, deal.method, :space, counted.units, @earning.units)
    and paid.size == accounts.size
    and every i, account in accounts {
      paid[i].stake.client == account.client
        and paid[i].stake.contract == account.contract
        and paid[i].stake.basis.units == earning_in(@standing, earlier, account)
    }
}

// Works out the rebate of the deal at position `at`, and shares it by the spending that earned it.
pub fn base_rebate(
  standings: [Standing],
  at: Size,
  accounts: [Account],
  room: [Amount],
) -> BaseRebate {
  require at < standings.size, room.size == accounts.size

  spec paid = result.distribution.payouts
  claim result.standing == standings[at] and result.is_for(standings[..at], accounts)
  claim every i, payout in paid { payout.space <= room[i] }
  claim result.distribution.wastes_no_space(room)

  // A client that canceled everything gets nothing.
  claim every i, account in accounts {
    if account.bookings.all(booking => booking.status is :canceled) {
      paid[i].share == 0 and paid[i].space == 0
    }
  }

  Standing { deal, counted, .. } = standings[at]
  stakes = accounts.map(account => Stake {
    client: account.client,
    contract: account.contract,
    basis: account.spending(booking => role(standings, at, booking) is :earns),
  })

  earning: Amount = stakes.sum(stake => stake.basis)
  prove every i, account in accounts {
    stakes[i].basis.units == earning_in(standings[at], standings[..at], account)
  }

  prove earning.units
    == accounts.sum(account => earning_in(standings[at], standings[..at], account))
  earned = tiers.reward(deal.tiers, deal.method, counted, earning)
  BaseRebate {
    standing: standings[at],
    counted_by_client: accounts.map(account => account.spending(booking => deal.counts(booking))),
    earning,
    distribution: distribute(earned, stakes, room),
  }
}
