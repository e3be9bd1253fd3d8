// Places free advertising space with the clients that can use it. Space is measured by its value.
import ./money { Amount, Money, divide, is_proportional }

pub data Placement { given: List<Amount>, unplaced: Amount }

// Divides `total` by `weights`, without giving anyone more than their `room`. What doesn't fit is
// divided among the rest in the same way.
pub fn place(total: Amount, weights: [Amount], room: [Amount]) -> Placement {
  require room.size == weights.size

  claim result.given.size == weights.size
  claim result.given.sum(value => value.units) + result.unplaced.units == total.units
  claim every i, value in result.given { value <= room[i] and (weights[i] > 0 or value == 0) }

  // Space is only left over when nobody who earned it can use any more.
  claim if result.unplaced > 0 {
    every i, value in result.given { weights[i] == 0 or value == room[i] }
  }

  // A client's open weight becomes zero once it's full.
  var open = copy weights, given: List<Amount> = weights.map(_ => 0), left = total
  while open.any(weight => weight > 0) {
    invariant given.sum(value => value.units) + left.units == total.units
    invariant every i, value in given { is_consistent(weights[i], open[i], value, room[i]) }

    shares = divide(left, open)
    fits = List.filled_by(shares.size, i => shares[i] <= room[i])
    if fits.all(it => it) {
      for i, share in shares { given[i] += share }

      return Placement { given, unplaced: 0 }
    }

    for i in 0..shares.size {
      if fits[i] { continue }
      given[i] = room[i]
      left -= room[i]
      open[i] = 0
    }
  }

  Placement { given, unplaced: left }
}

// A client is either still waiting for its share, or full.
spec fn is_consistent(weight: Amount, open: Amount, given: Amount, room: Amount) -> Bool {
  (open == weight and given == 0) or (weight > 0 and open == 0 and given == room)
}

// Says that as much of `total` as fits is given, in proportion to `room`, and the rest is left
// over.
pub spec fn Placement.is_by_room(self, total: Amount, room: [Int]) -> Bool {
  fitting = min(total.units, room.sum())
  @given.size == room.size
    and @given.sum(value => value.units) == fitting
    and @unplaced.units == total.units - fitting
    and every i, value in @given {
      value.units <= room[i]
        and (room.sum() == 0 or is_proportional(value.units, fitting, room[i], room.sum()))
    }
}

// Divides as much of `total` as fits, in proportion to `room`.
pub fn place_by_room(total: Amount, room: [Amount]) -> Placement {
  claim result.is_by_room(total, room.map(amount => amount.units))

  // The terms don't limit anyone's room, so together it may not fit in an Amount.
  all_room = room.sum(amount => i128(amount.units))
  fitting: Amount = Money.units(Int(min(i128(total.units), all_room)))
  Placement { given: divide(fitting, room), unplaced: total - fitting }
}
