// Shows that a new rebate changes none that had ended, since those have their turns before it.
part of changed_terms

// Both divide the same reward among the same stakes, so only room could make their payouts differ.
spec fn differ_only_in_room(one: Rebate, other: Rebate) -> Bool {
  one.distribution().earned == other.distribution().earned
    and one.distribution().payouts.map(payout => payout.stake)
      == other.distribution().payouts.map(payout => payout.stake)
}

// Every rebate keeps its period, and those that ended before the new one began keep their stakes.
spec fn keep_ended_stakes(before: [Rebate], after: [Rebate], added: Int) -> Bool {
  0 <= added < after.size == before.size + 1 and every at, rebate in before {
    rebate.period() == after[shifted(at, added)].period()
      and (rebate.period().to >= after[added].period().from
        or differ_only_in_room(rebate, after[shifted(at, added)]))
  }
}

proof fn ended_payouts_are_kept(
  first: Settlement,
  second: Settlement,
  before: Publisher,
  after: Publisher,
  added: Int,
  accounts: [Account],
) {
  require is_added(before, after, added),
    first.is_for(before, accounts),
    second.is_for(after, accounts)
  require take_turns(first.rebates, accounts), take_turns(second.rebates, accounts)

  claim keep_ended_payouts(first.rebates, second.rebates, added)

  if added < after.deals.size {
    new_deal_keeps_stakes(first, second, before, after, added, accounts)
  } else {
    new_bonus_keeps_stakes(first, second, before, after, added, accounts)
  }

  prove every at, rebate in first.rebates {
    if rebate.period().to < second.rebates[added].period().from {
      rebate.distribution().payouts == second.rebates[shifted(at, added)].distribution().payouts
    }
  } by {
    same_turn_gives_same_payouts(first.rebates, second.rebates, added, accounts, at)
  }
}

proof fn new_bonus_keeps_stakes(
  first: Settlement,
  second: Settlement,
  before: Publisher,
  after: Publisher,
  added: Int,
  accounts: [Account],
) {
  require is_added(before, after, added),
    first.is_for(before, accounts),
    second.is_for(after, accounts)
  require added >= after.deals.size

  claim keep_ended_stakes(first.rebates, second.rebates, added)

  prove first.standings == second.standings
  prove every at, rebate in first.rebates {
    rebate.period() == second.rebates[shifted(at, added)].period()
      and differ_only_in_room(rebate, second.rebates[shifted(at, added)])
  } by {
    if rebate is :base(one) and second.rebates[at] is :base(other) {
      same_earning_gives_same_stakes(
        one, other, first.standings, second.standings, at, at, accounts,
      )
    }

    if rebate is :growth(one) and second.rebates[shifted(at, added)] is :growth(other) {
      same_bonus_gives_same_stakes(one, other, accounts)
    }
  }
}

proof fn new_deal_keeps_stakes(
  first: Settlement,
  second: Settlement,
  before: Publisher,
  after: Publisher,
  added: Int,
  accounts: [Account],
) {
  require is_added(before, after, added),
    first.is_for(before, accounts),
    second.is_for(after, accounts)
  require added < after.deals.size

  claim keep_ended_stakes(first.rebates, second.rebates, added)

  prove every at, found in first.standings { found == second.standings[shifted(at, added)] }
  prove every at, rebate in first.rebates {
    rebate.period() == second.rebates[shifted(at, added)].period()
      and (rebate.period().to >= after.deals[added].period.from
        or differ_only_in_room(rebate, second.rebates[shifted(at, added)]))
  } by {
    if rebate is :base(one)
        and second.rebates[shifted(at, added)] is :base(other)
        and rebate.period().to < after.deals[added].period.from {
      prove every booking: Booking {
        is_earning(first.standings, at, booking)
          == is_earning(second.standings, shifted(at, added), booking)
      } by {
        later_deal_takes_nothing(first.standings, second.standings, added, at, booking)
      }

      same_earning_gives_same_stakes(
        one,
        other,
        first.standings,
        second.standings,
        at,
        shifted(at, added),
        accounts,
      )
    }

    if rebate is :growth(one) and second.rebates[at + 1] is :growth(other) {
      same_bonus_gives_same_stakes(one, other, accounts)
    }
  }
}

// The new deal covers none of the bookings that the one at `at` does.
proof fn later_deal_takes_nothing(
  before: [Standing],
  after: [Standing],
  added: Int,
  at: Int,
  booking: Booking,
) {
  require 0 <= added < after.size == before.size + 1, 0 <= at < before.size
  require every position, found in before { found == after[shifted(position, added)] }
  require before[at].deal.period.to < after[added].deal.period.from

  claim is_earning(before, at, booking) == is_earning(after, shifted(at, added), booking)

  prove every position, found in after {
    position == added or found == before[if position < added { position } else { position - 1 }]
  }
}

proof fn same_earning_gives_same_stakes(
  one: BaseRebate,
  other: BaseRebate,
  before: [Standing],
  after: [Standing],
  at: Int,
  new_at: Int,
  accounts: [Account],
) {
  require one.standing == other.standing
  require one.is_for(before, at, accounts), other.is_for(after, new_at, accounts)
  require every booking: Booking {
    is_earning(before, at, booking) == is_earning(after, new_at, booking)
  }

  claim differ_only_in_room(:base(one), :base(other))

  prove every account in accounts {
    earning_in(before, at, account) == earning_in(after, new_at, account)
  }
}

proof fn same_bonus_gives_same_stakes(one: GrowthRebate, other: GrowthRebate, accounts: [Account]) {
  require one.bonus == other.bonus, one.is_for(accounts), other.is_for(accounts)

  claim differ_only_in_room(:growth(one), :growth(other))
}

// The rebates that go before the one at `at` had ended too, so by induction they leave it the same
// room.
proof fn same_turn_gives_same_payouts(
  before: [Rebate],
  after: [Rebate],
  added: Int,
  accounts: [Account],
  at: Int,
) {
  require keep_ended_stakes(before, after, added),
    take_turns(before, accounts),
    take_turns(after, accounts)
  require 0 <= at < before.size, before[at].period().to < after[added].period().from

  decreases turns_before(last_days_of(before), at)

  claim before[at].distribution().payouts == after[shifted(at, added)].distribution().payouts

  days = last_days_of(before)
  prove every other in 0..before.size {
    if goes_before(days, other, at) {
      before[other].distribution().payouts == after[shifted(other, added)].distribution().payouts
    }
  } by {
    same_turn_gives_same_payouts(before, after, added, accounts, other)
  }

  earlier = going_before(before, at, before.size)
  now_earlier = going_before(after, shifted(at, added), after.size)
  prove every i in 0..accounts.size { space_given(earlier, i) == space_given(now_earlier, i) } by {
    same_space_before(before, after, added, at, i, before.size)
  }

  prove room_left(accounts, earlier) == room_left(accounts, now_earlier)
  same_room_gives_same_payouts(before[at], after[shifted(at, added)], room_left(accounts, earlier))
}

proof fn same_room_gives_same_payouts(one: Rebate, other: Rebate, cents: [Int]) {
  require differ_only_in_room(one, other), one.is_shared_in(cents), other.is_shared_in(cents)

  claim one.distribution().payouts == other.distribution().payouts

  prove every first: List<Amount> {
    every second: List<Amount> {
      if first.map(amount => amount.units) == cents
          and second.map(amount => amount.units) == cents {
        identical(first, second)
      }
    }
  }
}

spec fn turns_before(days: [Date], at: Int) -> Int {
  range_list(0, days.size).count(other => goes_before(days, other, at))
}

proof fn same_space_before(
  before: [Rebate],
  after: [Rebate],
  added: Int,
  at: Int,
  i: Int,
  count: Int,
) {
  require keep_ended_stakes(before, after, added), 0 <= count <= before.size
  require 0 <= at < before.size, before[at].period().to < after[added].period().from
  require every other in 0..before.size {
    if goes_before(last_days_of(before), other, at) {
      before[other].distribution().payouts == after[shifted(other, added)].distribution().payouts
    }
  }

  claim space_given(going_before(before, at, count), i)
    == space_given(going_before(after, shifted(at, added), shifted(count, added)), i)

  if count > 0 { same_space_before(before, after, added, at, i, count - 1) }
}
