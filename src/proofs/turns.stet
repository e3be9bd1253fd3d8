// Says what it means for rebates to take turns, and shows that they do.
part of settlement

internal spec fn goes_before(days: [Date], one: Int, other: Int) -> Bool {
  first = days.get(one) else return false
  second = days.get(other) else return false
  first < second or (first == second and one < other)
}

internal spec fn last_days_of(rebates: [Rebate]) -> [Date] {
  rebates.map(rebate => rebate.period().to)
}

// The space that account `i` gets from the rebates that go before `at`, among the first `count`.
internal spec fn space_before(shared: [Rebate?], days: [Date], count: Int, at: Int, i: Int) -> Int {
  range_list(0, count).sum(other => {
    if goes_before(days, other, at) and shared.get(other) is some(found) {
      space_if_shared(found, i)
    } else {
      0
    }
  })
}

internal spec fn is_room_at(
  room: [Amount],
  shared: [Rebate?],
  days: [Date],
  at: Int,
  accounts: [Account],
) -> Bool {
  room.size == accounts.size and every i, account in accounts {
    room[i].units == account.usable_space.units - space_before(shared, days, days.size, at, i)
  }
}

internal spec fn had_its_turn(
  rebate: Rebate,
  shared: [Rebate?],
  days: [Date],
  at: Int,
  accounts: [Account],
) -> Bool {
  any room: List<Amount> {
    is_room_at(room, shared, days, at, accounts) and rebate.distribution().is_made_with(room)
  }
}

spec fn have_had_turns(shared: [Rebate?], days: [Date], accounts: [Account]) -> Bool {
  every at, found in shared {
    found is not some(rebate) or had_its_turn(rebate, shared, days, at, accounts)
  }
}

internal spec fn all_shared(rebates: [Rebate]) -> [Rebate?] { rebates.map(rebate => some(rebate)) }

// Each rebate is shared with the room that's left by those that end before it.
internal spec fn take_turns(rebates: [Rebate], accounts: [Account]) -> Bool {
  have_had_turns(all_shared(rebates), last_days_of(rebates), accounts)
}

// Sharing the next rebate changes the room of none that went before it.
proof fn next_turn(
  shared: [Rebate?],
  days: [Date],
  at: Int,
  rebate: Rebate,
  room: List<Amount>,
  accounts: [Account],
) {
  require 0 <= at < shared.size == days.size, have_had_turns(shared, days, accounts)
  require every other, found in shared { (found is not none) == goes_before(days, other, at) }
  require is_room_left_so_far(room, accounts, shared), rebate.distribution().is_made_with(room)

  claim have_had_turns(shared.with_item_at(at, rebate), days, accounts)

  next = shared.with_item_at(at, rebate)
  prove every position in 0..days.size {
    every i in 0..accounts.size {
      goes_before(days, at, position)
        or space_before(next, days, days.size, position, i)
          == space_before(shared, days, days.size, position, i)
    }
  }

  prove every i in 0..accounts.size {
    space_before(shared, days, days.size, at, i) == shared.sum(found => space_if_shared(found, i))
  }
}
