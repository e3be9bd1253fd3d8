// Growth bonuses, which pay on the rise in the clients' combined spending.
import json { Json }
import ./accounts { Account }
import ./bookings { Booking, Channels, Period, Role }
import ./clients { Name }
import ./money { Amount, Money, Percent, excess, hundred_percent, nearest }
import ./payouts { Distribution, distribute, stakes_of }
import ./spending { Spending }
import ./tiers { Form, Reward, has_a_rate, rate_in }

pub type GrowthPercent = Decimal(4) where it >= 0, "can't be negative"

pub data GrowthTier {
  from_growth_percent: GrowthPercent,
  cash_percent: Percent? = none,
  space_percent: Percent? = none,
} where has_a_rate(cash_percent, space_percent), "needs a cash_percent or space_percent"

pub GrowthTier is Json { null_is_none = false }

pub fn GrowthTier.rate(self, form: Form) -> Percent { rate_in(form, @cash_percent, @space_percent) }

pub type GrowthTiers = List<GrowthTier>
  where not it.is_empty(), "must have a tier",
    every i in 1..it.size { it[i - 1].from_growth_percent < it[i].from_growth_percent },
    "must go from lowest to highest"

// A bonus is always paid on top of the deals, and of other bonuses.
pub data Bonus {
  name: Name,
  baseline: Period,
  period: Period,
  channels: Channels = none,
  tiers: GrowthTiers,
} where baseline.to < period.from, "the baseline must end before the period begins"

// Returns none if the bonus doesn't cover the booking.
internal fn Bonus.role(self, booking: Booking) -> Role? {
  if booking.is_spending_in(@baseline, @channels) { return :in_baseline }
  if booking.is_spending_in(@period, @channels) { return :in_period }
  none
}

// Spending in a bonus's baseline, and in its period.
pub data Change { before: Amount, after: Amount }

pub fn Change.increase(self) -> Amount { excess(@after, @before) }

// The highest tier that the growth from `before` to `after` cents reaches.
spec fn highest_tier(ladder: [GrowthTier], before: Int, after: Int) -> GrowthTier? {
  if not 0 < before < after { return none }
  ladder.last_where(
    tier => after * 1_000_000 >= before * (1_000_000 + tier.from_growth_percent.units)
  )
}

// The cents that a bonus owes when combined spending goes from `before` to `after` cents.
pub spec fn bonus_owed(bonus: Bonus, form: Form, before: Int, after: Int) -> Int {
  tier = highest_tier(bonus.tiers, before, after) else return 0
  rate = if form is :cash { tier.cash_percent } else { tier.space_percent }
  nearest((after - before) * (rate?.units else 0), 1_000_000)
}

// Growth from nothing has no percentage, so it reaches no tier.
fn tier_reached(ladder: GrowthTiers, combined: Change) -> GrowthTier? {
  claim result == highest_tier(ladder, combined.before.units, combined.after.units)

  if combined.before == 0 or combined.increase() == 0 { return none }

  // Comparing products keeps a growth of 9.99999% from being rounded up to 10%.
  growth = i128(combined.increase().units) * hundred_percent
  ladder.last_where(tier => growth >= i128(combined.before.units) * tier.from_growth_percent.units)
}

fn GrowthTier.reward(self, increase: Amount) -> Reward {
  Reward {
    cash: rounded_part(increase, @rate(:cash)),
    space: rounded_part(increase, @rate(:space)),
  }
}

fn rounded_part(amount: Amount, percent: Percent) -> Amount {
  claim result.units == nearest(amount.units * percent.units, 1_000_000)
  claim result <= amount

  Money.units(amount.units.mul_div(percent.units, hundred_percent, :half_up) else never)
}

pub type GrowthRebate {
  pub readonly bonus: Bonus,
  pub readonly combined: Change,
  pub readonly change_by_client: List<Change>,  // In the same order as the payouts.
  pub readonly tier: GrowthTier?,
  pub readonly distribution: Distribution,
}
  claim @change_by_client.size == @distribution.payouts.size
  claim every i, payout in @distribution.payouts {
    payout.stake.basis == @change_by_client[i].increase()
  }

// The account's spending in a period, as the rules define it.
pub spec fn spent(account: Account, period: Period, channels: Channels) -> Int {
  account.bookings.sum(booking => {
    is_included = booking.status is :delivered
      and period.from <= booking.date <= period.to
      and (channels is not some(listed) or listed.has(booking.channel))
    if is_included { booking.amount.units } else { 0 }
  })
}

spec fn rise(account: Account, bonus: Bonus) -> Int {
  spent(account, bonus.period, bonus.channels) - spent(account, bonus.baseline, bonus.channels)
}

pub spec fn GrowthRebate.is_for(self, accounts: [Account]) -> Bool {
  before = @combined.before.units
  after = @combined.after.units
  paid = @distribution.payouts
  before == accounts.sum(account => spent(account, @bonus.baseline, @bonus.channels))
    and after == accounts.sum(account => spent(account, @bonus.period, @bonus.channels))
    and @distribution.earned.cash.units == bonus_owed(@bonus, :cash, before, after)
    and @distribution.earned.space.units == bonus_owed(@bonus, :space, before, after)
    and paid.size == accounts.size
    and every i, account in accounts {
      paid[i].stake.client == account.client
        and @change_by_client[i].after.units - @change_by_client[i].before.units
          == rise(account, @bonus)
        and paid[i].stake.contract == account.contract
        and paid[i].stake.basis.units == max(rise(account, @bonus), 0)
    }
}

fn Bonus.changes(self, spending: Spending) -> List<Change> {
  claim result.size == spending.accounts.size and every i, account in spending.accounts {
    result[i].before.units == spent(account, @baseline, @channels)
      and result[i].after.units == spent(account, @period, @channels)
  }

  before = spending.by_account(booking => booking.is_spending_in(@baseline, @channels))
  after = spending.by_account(booking => booking.is_spending_in(@period, @channels))
  List.filled_by(before.size, i => Change { before: before[i], after: after[i] })
}

// Works out the bonus on the net increase, and shares it among the clients whose spending rose.
pub fn growth_rebate(bonus: Bonus, spending: Spending, room: [Amount]) -> GrowthRebate {
  require room.size == spending.accounts.size

  spec accounts = spending.accounts
  spec paid = result.distribution.payouts
  claim result.bonus == bonus and result.is_for(accounts)
  claim every i, payout in paid { payout.space <= room[i] }
  claim result.distribution.wastes_no_space(room) and result.distribution.is_made_with(room)

  // A publisher is never asked for more than the rise in its sales.
  claim result.distribution.earned.cash <= result.combined.increase()
  claim result.distribution.earned.space <= result.combined.increase()

  // A client whose spending fell, or stayed the same, gets nothing.
  claim every i, account in accounts {
    if rise(account, bonus) <= 0 { paid[i].share == 0 and paid[i].space == 0 }
  }

  changes = bonus.changes(spending)
  combined = Change {
    before: changes.sum(change => change.before),
    after: changes.sum(change => change.after),
  }

  tier = tier_reached(bonus.tiers, combined)
  earned = tier.map(reached => reached.reward(combined.increase())) else Reward {}
  stakes = stakes_of(spending.accounts, changes.map(change => change.increase()))
  GrowthRebate {
    bonus,
    combined,
    change_by_client: changes,
    tier,
    distribution: distribute(earned, stakes, room),
  }
}
