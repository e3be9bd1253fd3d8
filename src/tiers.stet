// What a deal's tiers pay for a given amount of spending.
import big { Integer }
import ./money { Amount, Money, Percent, hundred_percent }

// A tier is reached when the spending that counts is at least `from`.
pub data Tier { from: Amount, cash_percent: Percent = 0, space_percent: Percent = 0 }

pub type Tiers = List<Tier>
  where not it.is_empty(), "must have a tier",
    every i in 1..it.size { it[i - 1].from < it[i].from }, "must go from lowest to highest"

pub type Method =
  | retroactive  // The highest tier that's reached sets the rate for all of the spending.
  | marginal     // Each tier's rate applies to the spending between it and the next tier.

// A rebate, in cash and in the value of free space.
pub data Reward { cash: Amount = 0, space: Amount = 0 }

pub fn tier_reached(tiers: Tiers, counted: Amount) -> Tier? {
  claim (result is none) == tiers.all(tier => counted < tier.from)
  claim if result is some(reached) {
    tiers.has(reached)
      and reached.from <= counted
      and every tier in tiers { tier.from <= reached.from or counted < tier.from }
  }

  tiers.last_where(tier => tier.from <= counted)
}

// Returns the rebate on the `earning` part of the `counted` spending. Under marginal tiers, that
// part earns the average rate of the whole, so it doesn't matter whose spending came first.
pub fn reward(tiers: Tiers, method: Method, counted: Amount, earning: Amount) -> Reward {
  require earning <= counted

  claim if earning == 0 { result.cash == 0 and result.space == 0 }

  if earning == 0 { return Reward {} }
  cash = unrounded_rebate(tiers, method, counted, tier => tier.cash_percent)
  space = unrounded_rebate(tiers, method, counted, tier => tier.space_percent)
  Reward { cash: prorate(cash, earning, counted), space: prorate(space, earning, counted) }
}

// Returns the rebate if all of `counted` earned, in millionths of a cent.
fn unrounded_rebate(
  tiers: Tiers,
  method: Method,
  counted: Amount,
  rate: fn(Tier) -> Percent,
) -> i128 {
  match method {
    :retroactive => {
      tier = tier_reached(tiers, counted) else return 0
      i128(counted.units) * rate(tier).units
    }
    :marginal => {
      var total: i128 = 0, top = counted
      for tier in reverse tiers {
        if tier.from >= top { continue }
        total += i128((top - tier.from).units) * rate(tier).units
        top = tier.from
      }

      total
    }
  }
}

// This is the only place where a deal's rebate is rounded. The product may not fit in an i128.
fn prorate(unrounded: i128, earning: Amount, counted: Amount) -> Amount {
  require counted > 0

  numerator = Integer.from_i128(unrounded).mul_int(earning.units)
  denominator = Integer.from_int(counted.units).mul_int(hundred_percent)
  cents = numerator.div_rounded(denominator, :half_up) else panic("the denominator is positive")
  Money.units(cents.to_int() else panic("no rate is over 100%"))
}
