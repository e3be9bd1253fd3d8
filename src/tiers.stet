// What a deal's tiers pay for a given amount of spending.
import big { Integer }
import json { Json }
import ./money { Amount, Money, Percent, hundred_percent, is_nearest, nearest }

// A tier is reached when the spending that counts is at least `from`.
pub data Tier { from: Amount, cash_percent: Percent? = none, space_percent: Percent? = none }
  where has_a_rate(cash_percent, space_percent), "needs a cash_percent or space_percent"

pub Tier is Json { null_is_none = false }

pub fn Tier.rate(self, form: Form) -> Percent { rate_in(form, @cash_percent, @space_percent) }

// A tier must have a rate, whether it's a deal's or a bonus's. Each type has to write out the
// message, since a `where` can't take one from a constant.
pub fn has_a_rate(cash: Percent?, space: Percent?) -> Bool { cash is not none or space is not none }

// Either kind of tier pays nothing in a form that it has no rate for.
pub fn rate_in(form: Form, cash: Percent?, space: Percent?) -> Percent {
  if form is :cash { cash else 0 } else { space else 0 }
}

pub type Tiers = List<Tier>
  where not it.is_empty(), "must have a tier",
    every i in 1..it.size { it[i - 1].from < it[i].from }, "must go from lowest to highest"

pub type Method =
  | retroactive  // The highest tier that's reached sets the rate for all of the spending.
  | marginal     // Each tier's rate applies to the spending between it and the next tier.

// A rebate, in cash and in the value of free space.
pub data Reward { cash: Amount = 0, space: Amount = 0 }

pub type Form = cash | space

// The rate, in millionths, of the highest tier that `level` cents reach.
spec fn rate_at(tiers: [Tier], form: Form, level: Int) -> Int {
  tier = tiers.last_where(tier => tier.from.units <= level) else return 0
  if form is :cash { tier.cash_percent?.units else 0 } else { tier.space_percent?.units else 0 }
}

// What `counted` cents would earn if all of them did, in millionths of a cent.
spec fn full_rebate(tiers: [Tier], method: Method, form: Form, counted: Int) -> Int {
  match method {
    :retroactive => counted * rate_at(tiers, form, counted)
    :marginal => range_list(0, counted).sum(cent => rate_at(tiers, form, cent))
  }
}

// The cents that the tiers owe on the `earning` part of `counted` cents.
pub spec fn owed(tiers: [Tier], method: Method, form: Form, counted: Int, earning: Int) -> Int {
  nearest(full_rebate(tiers, method, form, counted) * earning, counted * 1_000_000)
}

// What a deal would pay if all the spending that counts earned, over that spending. It's a
// fraction, so that rates can be compared before any rounding.
pub spec data Rate { rebate: Int, counted: Int }

pub spec fn overall_rate(tiers: [Tier], method: Method, form: Form, counted: Int) -> Rate {
  Rate { rebate: full_rebate(tiers, method, form, counted), counted }
}

pub spec fn Rate.is_above(self, other: Rate) -> Bool {
  @rebate * other.counted > other.rebate * @counted
}

pub fn tier_reached(tiers: Tiers, counted: Amount) -> Tier? {
  claim (result is none) == tiers.all(tier => counted < tier.from)
  claim if result is some(reached) {
    tiers.has(reached)
      and reached.from <= counted
      and every tier in tiers { tier.from <= reached.from or counted < tier.from }
  }

  tiers.last_where(tier => tier.from <= counted)
}

// Returns the rebate on the `earning` part of the `counted` spending. Under marginal tiers, that
// part earns the average rate of the whole, so it doesn't matter whose spending came first.
pub fn reward(tiers: Tiers, method: Method, counted: Amount, earning: Amount) -> Reward {
  require earning <= counted

  claim if earning == 0 { result.cash == 0 and result.space == 0 }
  claim result.cash.units == owed(tiers, method, :cash, counted.units, earning.units)
  claim result.space.units == owed(tiers, method, :space, counted.units, earning.units)

  // A publisher is never asked for more than was spent with it.
  claim result.cash <= earning and result.space <= earning

  if earning == 0 { return Reward {} }
  cash = unrounded_rebate(tiers, method, :cash, counted)
  space = unrounded_rebate(tiers, method, :space, counted)
  Reward { cash: prorate(cash, earning, counted), space: prorate(space, earning, counted) }
}

// Returns the rebate if all of `counted` earned, in millionths of a cent.
pub fn unrounded_rebate(tiers: Tiers, method: Method, form: Form, counted: Amount) -> i128 {
  claim result == full_rebate(tiers, method, form, counted.units)
  claim 0 <= result <= counted.units * hundred_percent

  match method {
    :retroactive => {
      tier = tier_reached(tiers, counted) else return 0
      i128(counted.units) * tier.rate(form).units
    }
    :marginal => {
      var total: i128 = 0, top = counted
      for at, tier in reverse tiers {
        invariant top == if at < tiers.size { min(counted, tiers[at].from) } else { counted }
        invariant total
          == range_list(top.units, counted.units).sum(cent => rate_at(tiers, form, cent))
        invariant 0 <= total <= (counted.units - top.units) * hundred_percent

        if tier.from >= top { continue }
        prove every cent in tier.from.units..top.units {
          rate_at(tiers, form, cent) == tier.rate(form).units
        }

        total += i128((top - tier.from).units) * tier.rate(form).units
        top = tier.from
      }

      total
    }
  }
}

// This is the only place where a deal's rebate is rounded. The product may not fit in an i128.
fn prorate(unrounded: i128, earning: Amount, counted: Amount) -> Amount {
  require unrounded >= 0, counted > 0

  claim result.units == nearest(unrounded * earning.units, counted.units * 1_000_000)
  claim if unrounded <= counted.units * hundred_percent { result <= earning }

  numerator = Integer.from_i128(unrounded).mul_int(earning.units)
  denominator = Integer.from_int(counted.units).mul_int(hundred_percent)
  cents = numerator.div_rounded(denominator, :half_up) else panic("the denominator is positive")
  proof is_nearest(cents.value(), numerator.value(), denominator.value())
  Money.units(cents.to_int() else panic("no rate is over 100%"))
}
