// Shows that rebates which are shared one after another have taken turns, however they're listed.
part of turns

// This is the rebate for that position, among the deals and then the bonuses.
spec fn is_listed_at(
  rebate: Rebate,
  at: Int,
  standings: [Standing],
  bonuses: [Bonus],
  accounts: [Account],
) -> Bool {
  match rebate {
    :base(base) => standings.get(at) == base.standing and base.is_for(standings, at, accounts)
    :growth(grown) => bonuses.get(at - standings.size) == grown.bonus and grown.is_for(accounts)
  }
}

spec fn rebates_of(taken: [Turn]) -> [Rebate] { taken.map(turn => turn.rebate) }

// Each rebate so far was shared in the room that the ones before it left.
spec fn have_had_turns(taken: [Turn], accounts: [Account]) -> Bool {
  every done, turn in taken {
    turn.rebate.is_shared_in(room_left(accounts, rebates_of(taken[..done])))
  }
}

proof fn next_turn(taken: [Turn], next: Turn, room: List<Amount>, accounts: [Account]) {
  require have_had_turns(taken, accounts), next.rebate.distribution().is_made_with(room)
  require room.map(amount => amount.units) == room_left(accounts, rebates_of(taken))

  claim have_had_turns(taken + [next], accounts)
}

// ## From the order of turns to the listed order

// `taken` has each of the rebates once, in the order of their turns.
spec fn are_turns_of(taken: [Turn], rebates: [Rebate]) -> Bool {
  every turn in taken {
    turn.at < rebates.size and identical(rebates[turn.at], turn.rebate)
  }
    and every at in 0..rebates.size { taken.any(turn => turn.at == at) }
    and every done, turn in taken {
      every earlier in taken[..done] { goes_before(last_days_of(rebates), earlier.at, turn.at) }
    }
}

proof fn listing_keeps_turns(taken: [Turn], rebates: [Rebate], accounts: [Account]) {
  require are_turns_of(taken, rebates), have_had_turns(taken, accounts)

  claim take_turns(rebates, accounts)
  claim room_left(accounts, rebates) == room_left(accounts, rebates_of(taken))

  prove every i in 0..accounts.size {
    space_given(rebates, i) == space_given(rebates_of(taken), i)
  } by {
    space_adds_up_by_position(taken, rebates, taken.size, i)
  }

  prove every done, turn in taken {
    room_left(accounts, going_before(rebates, turn.at, rebates.size))
      == room_left(accounts, rebates_of(taken[..done]))
  } by {
    earlier_turns_go_before(taken, rebates, done, accounts)
  }
}

proof fn earlier_turns_go_before(taken: [Turn], rebates: [Rebate], done: Int, accounts: [Account]) {
  require are_turns_of(taken, rebates), 0 <= done < taken.size

  spec earlier = going_before(rebates, taken[done].at, rebates.size)
  claim room_left(accounts, earlier) == room_left(accounts, rebates_of(taken[..done]))

  // The turns so far are those of just the rebates that go before this one.
  prove every at in 0..rebates.size {
    has_turn(taken[..done], at) == goes_before(last_days_of(rebates), at, taken[done].at)
  }

  prove every i in 0..accounts.size {
    space_given(earlier, i) == space_given(rebates_of(taken[..done]), i)
  } by {
    space_adds_up_by_position(taken, rebates, done, i)
    earlier_space_adds_up(taken[..done], rebates, taken[done].at, rebates.size, i)
  }
}

spec fn has_turn(taken: [Turn], at: Int) -> Bool { taken.any(turn => turn.at == at) }

// The space that account `i` gets from the rebate at `at`, if that has had its turn.
spec fn space_taken(taken: [Turn], rebates: [Rebate], at: Int, i: Int) -> Int {
  if has_turn(taken, at) and rebates.get(at) is some(rebate) { rebate.space_at(i) } else { 0 }
}

proof fn earlier_space_adds_up(taken: [Turn], rebates: [Rebate], at: Int, count: Int, i: Int) {
  require 0 <= count <= rebates.size
  require every other in 0..rebates.size {
    has_turn(taken, other) == goes_before(last_days_of(rebates), other, at)
  }

  claim space_given(going_before(rebates, at, count), i)
    == range_list(0, count).sum(other => space_taken(taken, rebates, other, i))

  if count > 0 { earlier_space_adds_up(taken, rebates, at, count - 1, i) }
}

proof fn space_adds_up_by_position(taken: [Turn], rebates: [Rebate], count: Int, i: Int) {
  require are_turns_of(taken, rebates), 0 <= count <= taken.size

  spec first = taken[..count]
  claim space_given(rebates_of(first), i)
    == range_list(0, rebates.size).sum(at => space_taken(first, rebates, at, i))

  if count > 0 {
    space_adds_up_by_position(taken, rebates, count - 1, i)
    fewer = taken[..count - 1]
    sum_differs_at(
      range_list(0, rebates.size),
      taken[count - 1].at,
      at => space_taken(first, rebates, at, i),
      at => space_taken(fewer, rebates, at, i),
    )
  }
}

// ## Sorting by position

spec fn are_rising(taken: [Turn]) -> Bool {
  every i in 1..taken.size { taken[i - 1].at < taken[i].at }
}

proof fn sorted_turns_are_in_place(taken: [Turn]) {
  require are_rising(taken), every turn in taken { turn.at < taken.size }

  claim every i, turn in taken { turn.at == i }
}
