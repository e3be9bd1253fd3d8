// Shows that a new rebate changes none that had ended, since those have their turns before it.
part of settlement

spec fn goes_before(days: [Date], one: Int, other: Int) -> Bool {
  first = days.get(one) else return false
  second = days.get(other) else return false
  first < second or (first == second and one < other)
}

spec fn last_days_of(rebates: [Rebate]) -> [Date] { rebates.map(rebate => rebate.period().to) }

// The space that account `i` gets from the rebates that go before `at`, among the first `count`.
spec fn space_before(shared: [Rebate?], days: [Date], count: Int, at: Int, i: Int) -> Int {
  range_list(0, count).sum(other => {
    if goes_before(days, other, at) and shared.get(other) is some(found) {
      space_if_shared(found, i)
    } else {
      0
    }
  })
}

spec fn is_room_at(
  room: [Amount],
  shared: [Rebate?],
  days: [Date],
  at: Int,
  accounts: [Account],
) -> Bool {
  room.size == accounts.size and every i, account in accounts {
    room[i].units == account.usable_space.units - space_before(shared, days, days.size, at, i)
  }
}

spec fn had_its_turn(
  rebate: Rebate,
  shared: [Rebate?],
  days: [Date],
  at: Int,
  accounts: [Account],
) -> Bool {
  any room: List<Amount> {
    is_room_at(room, shared, days, at, accounts) and rebate.distribution().is_made_with(room)
  }
}

spec fn have_had_turns(shared: [Rebate?], days: [Date], accounts: [Account]) -> Bool {
  every at, found in shared {
    found is not some(rebate) or had_its_turn(rebate, shared, days, at, accounts)
  }
}

spec fn all_shared(rebates: [Rebate]) -> [Rebate?] { rebates.map(rebate => some(rebate)) }

// Each rebate is shared with the room that's left by those that end before it.
spec fn take_turns(rebates: [Rebate], accounts: [Account]) -> Bool {
  have_had_turns(all_shared(rebates), last_days_of(rebates), accounts)
}

// Sharing the next rebate changes the room of none that went before it.
proof fn next_turn(
  shared: [Rebate?],
  days: [Date],
  at: Int,
  rebate: Rebate,
  room: List<Amount>,
  accounts: [Account],
) {
  require 0 <= at < shared.size == days.size, have_had_turns(shared, days, accounts)
  require every other, found in shared { (found is not none) == goes_before(days, other, at) }
  require is_room_left_so_far(room, accounts, shared), rebate.distribution().is_made_with(room)

  claim have_had_turns(shared.with_item_at(at, rebate), days, accounts)

  next = shared.with_item_at(at, rebate)
  prove every position in 0..days.size {
    every i in 0..accounts.size {
      goes_before(days, at, position)
        or space_before(next, days, days.size, position, i)
          == space_before(shared, days, days.size, position, i)
    }
  }

  prove every i in 0..accounts.size {
    space_before(shared, days, days.size, at, i) == shared.sum(found => space_if_shared(found, i))
  }
}

// ## Adding a rebate

spec fn have_same_stakes(one: Rebate, other: Rebate) -> Bool {
  one.distribution().earned == other.distribution().earned
    and one.distribution().payouts.map(payout => payout.stake)
      == other.distribution().payouts.map(payout => payout.stake)
}

// Every rebate keeps its period, and those that ended before the new one began keep their stakes.
spec fn keep_ended_stakes(before: [Rebate], after: [Rebate], added: Int) -> Bool {
  0 <= added < after.size == before.size + 1 and every at, rebate in before {
    rebate.period() == after[moved(at, added)].period()
      and (rebate.period().to >= after[added].period().from
        or have_same_stakes(rebate, after[moved(at, added)]))
  }
}

proof fn ended_payouts_are_kept(
  first: Settlement,
  second: Settlement,
  before: Publisher,
  after: Publisher,
  added: Int,
  accounts: [Account],
) {
  require is_added(before, after, added),
    first.is_for(before, accounts),
    second.is_for(after, accounts)
  require take_turns(first.rebates, accounts), take_turns(second.rebates, accounts)

  claim keep_ended_payouts(first.rebates, second.rebates, added)

  if added < after.deals.size {
    new_deal_keeps_stakes(first, second, before, after, added, accounts)
  } else {
    new_bonus_keeps_stakes(first, second, before, after, added, accounts)
  }

  prove every at, rebate in first.rebates {
    if rebate.period().to < second.rebates[added].period().from {
      rebate.distribution().payouts == second.rebates[moved(at, added)].distribution().payouts
    }
  } by {
    same_turn_gives_same_payouts(first.rebates, second.rebates, added, accounts, at)
  }
}

proof fn new_bonus_keeps_stakes(
  first: Settlement,
  second: Settlement,
  before: Publisher,
  after: Publisher,
  added: Int,
  accounts: [Account],
) {
  require is_added(before, after, added),
    first.is_for(before, accounts),
    second.is_for(after, accounts)
  require added >= after.deals.size

  claim keep_ended_stakes(first.rebates, second.rebates, added)

  prove first.standings == second.standings
  prove every at, rebate in first.rebates {
    rebate.period() == second.rebates[moved(at, added)].period()
      and have_same_stakes(rebate, second.rebates[moved(at, added)])
  } by {
    if rebate is :base(one) and second.rebates[at] is :base(other) {
      same_earning_gives_same_stakes(
        one, other, first.standings, second.standings, at, at, accounts,
      )
    }

    if rebate is :growth(one) and second.rebates[moved(at, added)] is :growth(other) {
      same_bonus_gives_same_stakes(one, other, accounts)
    }
  }
}

proof fn new_deal_keeps_stakes(
  first: Settlement,
  second: Settlement,
  before: Publisher,
  after: Publisher,
  added: Int,
  accounts: [Account],
) {
  require is_added(before, after, added),
    first.is_for(before, accounts),
    second.is_for(after, accounts)
  require added < after.deals.size

  claim keep_ended_stakes(first.rebates, second.rebates, added)

  prove every at, found in first.standings { found == second.standings[moved(at, added)] }
  prove every at, rebate in first.rebates {
    rebate.period() == second.rebates[moved(at, added)].period()
      and (rebate.period().to >= after.deals[added].period.from
        or have_same_stakes(rebate, second.rebates[moved(at, added)]))
  } by {
    if rebate is :base(one)
        and second.rebates[moved(at, added)] is :base(other)
        and rebate.period().to < after.deals[added].period.from {
      prove every booking: Booking {
        is_earning(first.standings, at, booking)
          == is_earning(second.standings, moved(at, added), booking)
      } by {
        later_deal_takes_nothing(first.standings, second.standings, added, at, booking)
      }

      same_earning_gives_same_stakes(
        one,
        other,
        first.standings,
        second.standings,
        at,
        moved(at, added),
        accounts,
      )
    }

    if rebate is :growth(one) and second.rebates[at + 1] is :growth(other) {
      same_bonus_gives_same_stakes(one, other, accounts)
    }
  }
}

// The new deal covers none of the bookings that the one at `at` does.
proof fn later_deal_takes_nothing(
  before: [Standing],
  after: [Standing],
  added: Int,
  at: Int,
  booking: Booking,
) {
  require 0 <= added < after.size == before.size + 1, 0 <= at < before.size
  require every position, found in before { found == after[moved(position, added)] }
  require before[at].deal.period.to < after[added].deal.period.from

  claim is_earning(before, at, booking) == is_earning(after, moved(at, added), booking)

  prove every position, found in after {
    position == added or found == before[if position < added { position } else { position - 1 }]
  }
}

proof fn same_earning_gives_same_stakes(
  one: BaseRebate,
  other: BaseRebate,
  before: [Standing],
  after: [Standing],
  at: Int,
  new_at: Int,
  accounts: [Account],
) {
  require one.standing == other.standing
  require one.is_for(before, at, accounts), other.is_for(after, new_at, accounts)
  require every booking: Booking {
    is_earning(before, at, booking) == is_earning(after, new_at, booking)
  }

  claim have_same_stakes(:base(one), :base(other))

  prove every account in accounts {
    earning_in(before, at, account) == earning_in(after, new_at, account)
  }
}

proof fn same_bonus_gives_same_stakes(one: GrowthRebate, other: GrowthRebate, accounts: [Account]) {
  require one.bonus == other.bonus, one.is_for(accounts), other.is_for(accounts)

  claim have_same_stakes(:growth(one), :growth(other))
}

// The rebates that go before the one at `at` had ended too, so by induction they leave it the same
// room.
proof fn same_turn_gives_same_payouts(
  before: [Rebate],
  after: [Rebate],
  added: Int,
  accounts: [Account],
  at: Int,
) {
  require keep_ended_stakes(before, after, added),
    take_turns(before, accounts),
    take_turns(after, accounts)
  require 0 <= at < before.size, before[at].period().to < after[added].period().from

  decreases turns_before(last_days_of(before), at)

  claim before[at].distribution().payouts == after[moved(at, added)].distribution().payouts

  days = last_days_of(before)
  prove every other in 0..before.size {
    if goes_before(days, other, at) {
      before[other].distribution().payouts == after[moved(other, added)].distribution().payouts
    }
  } by {
    same_turn_gives_same_payouts(before, after, added, accounts, other)
  }

  prove every i in 0..accounts.size {
    space_before(all_shared(before), days, before.size, at, i)
      == space_before(all_shared(after), last_days_of(after), after.size, moved(at, added), i)
  } by {
    same_space_before(before, after, added, at, i, before.size)
  }

  prove had_its_turn(before[at], all_shared(before), days, at, accounts)
  prove had_its_turn(
    after[moved(at, added)],
    all_shared(after),
    last_days_of(after),
    moved(at, added),
    accounts,
  )

  prove every one: List<Amount> {
    every other: List<Amount> {
      if is_room_at(one, all_shared(before), days, at, accounts)
          and is_room_at(
            other,
            all_shared(after),
            last_days_of(after),
            moved(at, added),
            accounts,
          ) {
        identical(one, other)
      }
    }
  }
}

spec fn turns_before(days: [Date], at: Int) -> Int {
  range_list(0, days.size).count(other => goes_before(days, other, at))
}

proof fn same_space_before(
  before: [Rebate],
  after: [Rebate],
  added: Int,
  at: Int,
  i: Int,
  count: Int,
) {
  require keep_ended_stakes(before, after, added), 0 <= count <= before.size
  require 0 <= at < before.size, before[at].period().to < after[added].period().from
  require every other in 0..before.size {
    if goes_before(last_days_of(before), other, at) {
      before[other].distribution().payouts == after[moved(other, added)].distribution().payouts
    }
  }

  claim space_before(all_shared(before), last_days_of(before), count, at, i) == space_before(
    all_shared(after),
    last_days_of(after),
    moved(count, added),
    moved(at, added),
    i,
  )

  if count > 0 { same_space_before(before, after, added, at, i, count - 1) }
}
