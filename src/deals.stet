// Tiered deals: which spending counts toward a threshold, and which earns money.
import big { Integer }
import ./accounts { Account }
import ./bookings { Booking, Channels, Period, Role }
import ./clients { Name }
import ./money { Amount }
import ./payouts { Distribution, distribute, stakes_of }
import ./rules { cents_if }
import ./spending { Spending }
import ./tiers { Form, Method, Rate, Reward, Tiers, overall_rate, owed, unrounded_rebate }

pub type Overlap =
  | exclusive  // It doesn't pay on a booking that earns under another exclusive deal.
  | on_top     // It pays whatever else a booking earns.

pub data Deal {
  name: Name,
  period: Period,
  channels: Channels = none,
  count_only_channels: List<Name> = [],  // These count toward thresholds, and never earn.
  overlap: Overlap,
  method: Method,
  tiers: Tiers,
}

pub fn Deal.counts(self, booking: Booking) -> Bool {
  booking.is_spending_in(@period, @channels)
    or (booking.is_spending_in(@period, none) and @count_only_channels.has(booking.channel))
}

fn Deal.may_pay_on(self, booking: Booking) -> Bool {
  booking.is_spending_in(@period, @channels) and not @count_only_channels.has(booking.channel)
}

// How far the clients' combined spending got in a deal. No other deal affects that.
pub data Standing { deal: Deal, counted: Amount, is_paying: Bool }
  where counted > 0 or not is_paying

pub spec fn counted_in(deal: Deal, account: Account) -> Int {
  account.bookings.sum(booking => {
    cents_if(booking.status is :delivered and rules.counts(deal, booking), booking)
  })
}

pub spec fn Standing.is_for(self, accounts: [Account]) -> Bool {
  @counted.units == accounts.sum(account => counted_in(@deal, account)) and @is_paying_as_owed()
}

spec fn Standing.is_paying_as_owed(self) -> Bool {
  whole = @counted.units
  cash = owed(@deal.tiers, @deal.method, :cash, whole, whole)
  space = owed(@deal.tiers, @deal.method, :space, whole, whole)
  @is_paying == (cash != 0 or space != 0)
}

fn standing(deal: Deal, counted: Amount) -> Standing {
  claim result.deal == deal and result.counted == counted and result.is_paying_as_owed()

  is_paying = tiers.reward(deal.tiers, deal.method, counted, counted) != Reward {}
  Standing { deal, counted, is_paying }
}

// Only these deals can take a booking from each other.
fn Standing.is_contender(self) -> Bool { @is_paying and @deal.overlap is :exclusive }

spec fn Standing.rate(self, form: Form) -> Rate {
  overall_rate(@deal.tiers, @deal.method, form, @counted.units)
}

// Returns -1, 0 or 1, as this deal's rate is below, equal to or above the other's. The products may
// not fit in an i128.
fn Standing.compare_rate(self, other: Standing, form: Form) -> Int {
  claim (result > 0) == @rate(form).is_above(other.rate(form))
  claim (result < 0) == other.rate(form).is_above(@rate(form))

  own = Integer.from_i128(unrounded_rebate(@deal.tiers, @deal.method, form, @counted))
  theirs =
    Integer.from_i128(unrounded_rebate(other.deal.tiers, other.deal.method, form, other.counted))
  own.mul_int(other.counted.units).compare(theirs.mul_int(@counted.units))
}

spec fn outranks(standings: [Standing], one: Int, other: Int) -> Bool {
  first = standings.get(one) else return false
  second = standings.get(other) else return false
  if first.rate(:cash).is_above(second.rate(:cash)) { return true }
  if second.rate(:cash).is_above(first.rate(:cash)) { return false }
  if first.rate(:space).is_above(second.rate(:space)) { return true }
  if second.rate(:space).is_above(first.rate(:space)) { return false }
  one < other
}

fn comes_first(standings: [Standing], one: Size, other: Size) -> Bool {
  require one < standings.size, other < standings.size

  claim result == outranks(standings, one, other)

  cash = standings[one].compare_rate(standings[other], :cash)
  if cash != 0 { return cash > 0 }
  space = standings[one].compare_rate(standings[other], :space)
  if space != 0 { space > 0 } else { one < other }
}

pub spec fn is_ranking(ranking: [Size], standings: [Standing]) -> Bool {
  every at in ranking { at < standings.size and standings[at].is_contender() }
    and every at, found in standings { ranking.has(at) or not found.is_contender() }
    and ranking.sorted((one, other) => outranks(standings, one, other))
}

// Returns the positions of the contenders, best first: by cash rate, then by space rate, and then
// as they're listed. Rates are compared here, so that it needn't be done for each booking.
fn rank(standings: [Standing]) -> List<Size> {
  claim is_ranking(result, standings)

  var ranking = List<Size>()
  for at, found in standings {
    invariant every earlier in ranking { earlier < at and standings[earlier].is_contender() }
    invariant every earlier in 0..at {
      ranking.has(earlier) or not standings[earlier].is_contender()
    }

    if found.is_contender() { ranking.push(at) }
  }

  proof contenders_can_be_sorted(standings, ranking)
  prove every one in ranking {
    every other in ranking {
      comes_first(standings, one, other) == outranks(standings, one, other)
    }
  }

  prove is_strict_weak_order(ranking, (one, other) => comes_first(standings, one, other))
  ranking.sort_with((one, other) => comes_first(standings, one, other))
  ranking
}

// Comparing the deals two at a time puts them all in one order.
proof fn contenders_can_be_sorted(standings: [Standing], positions: [Size]) {
  require every at in positions { at < standings.size and standings[at].is_contender() }

  claim is_strict_weak_order(positions, (one, other) => outranks(standings, one, other))
}

// All of one publisher's deals, measured against its spending and against each other.
pub type RankedDeals {
  pub readonly standings: List<Standing>,
  pub readonly ranking: List<Size>,
  counted: List<List<Amount>>,  // For each deal, each account's spending that counts.
}
  claim is_ranking(@ranking, @standings) and @counted.size == @standings.size

pub spec fn RankedDeals.is_for(self, accounts: [Account]) -> Bool {
  every at, found in @standings {
    found.is_for(accounts) and are_counted(@counted[at], found.deal, accounts)
  }
}

spec fn are_counted(amounts: [Amount], deal: Deal, accounts: [Account]) -> Bool {
  amounts.size == accounts.size
    and every i, account in accounts { amounts[i].units == counted_in(deal, account) }
}

pub fn RankedDeals.new(all_deals: [Deal], spending: Spending) -> RankedDeals {
  claim result.standings.map(found => found.deal) == all_deals and result.is_for(spending.accounts)

  counted = all_deals.map(deal => deal.counted_by_account(spending))
  standings = List.filled_by(all_deals.size, at => standing(all_deals[at], counted[at].sum()))
  ranking = rank(standings)
  RankedDeals { standings, ranking, counted }
}

fn Deal.counted_by_account(self, spending: Spending) -> List<Amount> {
  claim are_counted(result, self, spending.accounts)

  spending.by_account(booking => @counts(booking))
}

pub spec fn Standing.would_pay_on(self, booking: Booking) -> Bool {
  @is_paying and rules.counts(@deal, booking) and not @deal.count_only_channels.has(booking.channel)
}

spec fn is_taken_from(standings: [Standing], at: Int, booking: Booking) -> Bool {
  any position, other in standings {
    other.deal.overlap is :exclusive
      and other.would_pay_on(booking)
      and outranks(standings, position, at)
  }
}

pub spec fn is_earning(standings: [Standing], at: Int, booking: Booking) -> Bool {
  own = standings.get(at) else return false
  booking.status is :delivered
    and own.would_pay_on(booking)
    and (own.deal.overlap is :on_top or not is_taken_from(standings, at, booking))
}

// Returns the booking's role in the deal at position `at`, among all of its publisher's deals.
// It has none if that deal doesn't cover it. `ranking` is what `rank` returns for those deals.
pub fn role(standings: [Standing], ranking: [Size], at: Size, booking: Booking) -> Role? {
  require at < standings.size

  claim if booking.status is :canceled { result is none }
  claim (result is not none) == standings[at].deal.counts(booking)
  claim if standings[at].deal.count_only_channels.has(booking.channel) { result is not :earns }
  claim if is_ranking(ranking, standings) {
    (result is :earns) == is_earning(standings, at, booking)
  }

  // Each reason that's given for not earning is true.
  spec own = standings[at]
  spec has_reached_a_tier = own.deal.tiers.any(tier => tier.from <= own.counted)
  claim match result {
    none | :earns => true
    :count_only_channel => own.deal.count_only_channels.has(booking.channel)
    :below_threshold => not has_reached_a_tier
    :pays_nothing => has_reached_a_tier and not own.is_paying
    :earns_elsewhere => own.deal.overlap is :exclusive
    :in_baseline | :in_period => false
  }

  claim if result is :earns_elsewhere and is_ranking(ranking, standings) {
    any position, other in standings {
      position != at
        and other.deal.overlap is :exclusive
        and is_earning(standings, position, booking)
    }
  }

  Standing { deal, counted, is_paying } = standings[at]
  if not deal.counts(booking) { return none }
  if not deal.may_pay_on(booking) { return :count_only_channel }
  if not is_paying {
    return if counted < deal.tiers[0].from { :below_threshold } else { :pays_nothing }
  }

  if deal.overlap is :on_top { return :earns }

  // Each caller's ranking is proved to be in range. An index would do as well, but the proof of
  // `by_account` needs a test that can't panic for any ranking.
  best = ranking.first_where(
    other => standings.get(other) is some(rival) and rival.deal.may_pay_on(booking)
  )
  if best == at { :earns } else { :earns_elsewhere }
}

pub proof fn no_booking_earns_under_two_exclusive_deals(
  standings: [Standing],
  ranking: [Size],
  first: Size,
  second: Size,
  booking: Booking,
) {
  require first < second < standings.size, is_ranking(ranking, standings)
  require standings[first].deal.overlap is :exclusive, standings[second].deal.overlap is :exclusive

  claim role(standings, ranking, first, booking) is not :earns
    or role(standings, ranking, second, booking) is not :earns
}

pub type BaseRebate {
  pub readonly standing: Standing,
  pub readonly counted_by_client: List<Amount>,  // In the same order as the payouts.
  pub readonly earning: Amount,
  pub readonly distribution: Distribution,
}
  claim @counted_by_client.size == @distribution.payouts.size

  // Spending only earns if it counts.
  claim every i, payout in @distribution.payouts { payout.stake.basis <= @counted_by_client[i] }

pub spec fn earning_in(standings: [Standing], at: Int, account: Account) -> Int {
  account.bookings.sum(booking => cents_if(is_earning(standings, at, booking), booking))
}

pub spec fn BaseRebate.is_for(self, standings: [Standing], at: Int, accounts: [Account]) -> Bool {
  Standing { deal, counted, .. } = @standing
  earned = @distribution.earned
  paid = @distribution.payouts
  @earning.units == accounts.sum(account => earning_in(standings, at, account))
    and earned.cash.units == owed(deal.tiers, deal.method, :cash, counted.units, @earning.units)
    and earned.space.units == owed(deal.tiers, deal.method, :space, counted.units, @earning.units)
    and paid.size == accounts.size
    and every i, account in accounts {
      paid[i].stake.client == account.client
        and paid[i].stake.contract == account.contract
        and paid[i].stake.basis.units == earning_in(standings, at, account)
    }
}

// Works out the rebate of the deal at position `at`, and shares it by the spending that earned it.
pub fn base_rebate(
  ranked: RankedDeals,
  at: Size,
  spending: Spending,
  room: [Amount],
) -> BaseRebate {
  require at < ranked.standings.size, room.size == spending.accounts.size
  proved require ranked.is_for(spending.accounts)

  spec accounts = spending.accounts
  spec paid = result.distribution.payouts
  claim result.standing == ranked.standings[at] and result.is_for(ranked.standings, at, accounts)
  claim every i, payout in paid { payout.space <= room[i] }
  claim result.distribution.wastes_no_space(room) and result.distribution.is_made_with(room)

  // A client that canceled everything gets nothing.
  claim every i, account in accounts {
    if account.bookings.all(booking => booking.status is :canceled) {
      paid[i].share == 0 and paid[i].space == 0
    }
  }

  RankedDeals { standings, ranking, .. } = ranked
  Standing { deal, counted, .. } = standings[at]
  prove every booking: Booking {
    (role(standings, ranking, at, booking) is :earns) == is_earning(standings, at, booking)
  }

  bases = spending.by_account(booking => role(standings, ranking, at, booking) is :earns)
  stakes = stakes_of(spending.accounts, bases)
  earning: Amount = stakes.sum(stake => stake.basis)
  prove every i, account in accounts { stakes[i].basis.units == earning_in(standings, at, account) }

  prove earning.units == accounts.sum(account => earning_in(standings, at, account))
  earned = tiers.reward(deal.tiers, deal.method, counted, earning)
  BaseRebate {
    standing: standings[at],
    counted_by_client: ranked.counted[at],
    earning,
    distribution: distribute(earned, stakes, room),
  }
}
