// Exact amounts and percentages, and dividing an amount so that no cent is lost.
import decimal

pub type Money = Decimal(2)
pub type Amount = Money where it >= 0, "can't be negative"
pub type Percent = Decimal(4) where 0 <= it <= 100, "must be from 0 to 100"

// 100%, in the units that a Percent counts.
pub const hundred_percent = 1_000_000

// Returns a percentage of an amount. It's rounded down, since it's used for the most that a
// contract allows.
pub fn percent_of(amount: Amount, percent: Percent) -> Amount {
  claim result <= amount
  claim result.units == amount.units * percent.units / hundred_percent

  Money.units(amount.units.mul_div(percent.units, hundred_percent, :floor) else never)
}

// Returns how far `amount` is above `limit`, or 0 if it isn't.
pub fn excess(amount: Amount, limit: Amount) -> Amount {
  if amount > limit { amount - limit } else { 0 }
}

// The whole number that's nearest to a fraction, with a half going up.
pub spec fn nearest(numerator: Int, denominator: Int) -> Int {
  if denominator <= 0 { 0 } else { (2 * numerator + denominator) / (2 * denominator) }
}

pub proof fn is_nearest(whole: Int, numerator: Int, denominator: Int) {
  require numerator >= 0, denominator > 0
  require -denominator < 2 * (whole * denominator - numerator) <= denominator

  claim whole == nearest(numerator, denominator)
}

// Says whether `share` is less than a cent away from `total * weight / whole`.
pub spec fn is_proportional(share: Int, total: Int, weight: Int, whole: Int) -> Bool {
  (share - 1) * whole < total * weight < (share + 1) * whole
}

// Divides `total` in proportion to `weights`, by the largest remainder method.
pub fn divide(total: Amount, weights: [Amount]) -> List<Amount> {
  require total == 0 or weights.any(weight => weight > 0)

  spec whole = weights.sum(weight => weight.units)
  claim result.size == weights.size
  claim result.sum(share => share.units) == total.units
  claim every i, weight in weights {
    if weight == 0 { result[i] == 0 }
  }

  claim every i, weight in weights {
    whole == 0 or is_proportional(result[i].units, total.units, weight.units, whole)
  }

  if total == 0 { return weights.map(_ => 0) }
  shares = decimal.split_by_weights(total.units, weights.map(weight => weight.units)) else never
  shares.map(cents => Money.units(cents))
}
