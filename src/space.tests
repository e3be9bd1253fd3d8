import ./money { Money }

test "space is divided by weight when everyone has room" {
  expect place(100, [3, 1, 0], [500, 500, 500]) == Placement { given: [75, 25, 0], unplaced: 0 }
}

test "what one client can't use goes to the others, who may then fill up too" {
  expect place(100, [6, 2, 1, 1], [0, 30, 500, 500]).given == [0, 30, 35, 35]
}

test "space that no earner can use is left over" {
  expect place(100, [1, 1, 0], [10, 20, 500]) == Placement { given: [10, 20, 0], unplaced: 70 }
  expect place(100, [], []) == Placement { given: [], unplaced: 100 }
}

test "a spare cent doesn't overfill anyone" {
  expect place(1, [1, 1, 1], [0.33, 1, 1]).given == [0.33, 0.34, 0.33]
}

// For clients i and j, where i still has room, i's space per unit of weight is at least j's.
test "nobody with room is treated worse than another, but for a cent" (
  total: u16,
  clients: List<(u8, u8)>,
) {
  weights: List<Amount> = clients.map(((weight, _)) => Money.units(weight))
  room: List<Amount> = clients.map(((_, most)) => Money.units(most))
  given = place(Money.units(total), weights, room).given
  for i in 0..clients.size {
    if given[i] == room[i] { continue }
    for j in 0..clients.size {
      expect (given[i].units + 1) * weights[j].units >= (given[j].units - 1) * weights[i].units
    }
  }
}

test "spare space is divided by room, with a spare cent for the first in a tie" {
  expect place_by_room(1000, [0, 2000, 1000])
    == Placement { given: [0, 666.67, 333.33], unplaced: 0 }
  expect place_by_room(700.01, [800, 800]).given == [350.01, 350]
}

test "spare space that nobody has room for is left over" {
  expect place_by_room(100, [10, 0, 20]) == Placement { given: [10, 0, 20], unplaced: 70 }
  expect place_by_room(100, [0, 0]) == Placement { given: [0, 0], unplaced: 100 }
  expect place_by_room(100, []) == Placement { given: [], unplaced: 100 }
}

test "the clients' room may come to more than the largest amount" {
  most: Amount = Money.units(Int.max_value())
  expect place_by_room(100, [most, 1, most, most]).given == [33.34, 0, 33.33, 33.33]
  expect place_by_room(most, [most, most]).given.map(amount => amount.units)
    == [1 << 62, (1 << 62) - 1]
}
