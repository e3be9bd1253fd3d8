// Shares each of a publisher's rebates among its earners. The rebates take turns at the clients'
// room for space, in the order in which they end, so a later one can't change an earlier one.
part proofs/turns

import time { Date }
import ./accounts { Account }
import ./deals { RankedDeals, Standing, base_rebate }
import ./growth { Bonus, growth_rebate }
import ./money { Amount }
import ./rebate { Rebate }
import ./room { is_room_well_used, room_after, room_left, space_given }
import ./spending { Spending }

// A rebate that has been shared, and its position among the deals and then the bonuses.
data Turn { at: Size, rebate: Rebate }

// Returns the deals' rebates and then the bonuses', and the room that each account has left.
pub fn share_rebates(
  ranked: RankedDeals,
  bonuses: [Bonus],
  spending: Spending,
) -> (List<Rebate>, List<Amount>) {
  proved require ranked.is_for(spending.accounts)

  spec accounts = spending.accounts
  spec names = accounts.map(account => account.client)
  spec made = result.0
  claim made.size == ranked.standings.size + bonuses.size
  claim every rebate in made { rebate.is_paid_to(names) }
  claim are_base_rebates(made[..ranked.standings.size], ranked.standings, accounts)
  claim are_bonuses(made[ranked.standings.size..], bonuses, accounts)
  claim take_turns(made, accounts) and is_room_well_used(accounts, made)
  claim result.1.map(amount => amount.units) == room_left(accounts, made)

  standings = ranked.standings
  last_days = standings.map(found => found.deal.period.to) + bonuses.map(bonus => bonus.period.to)
  order = in_order_of(last_days)
  var taken = List<Turn>()
  var room = spending.accounts.map(account => account.usable_space)
  for done, at in order {
    invariant taken.size == done and have_had_turns(taken, accounts)
    invariant room.map(amount => amount.units) == room_left(accounts, rebates_of(taken))
    invariant is_room_well_used(accounts, rebates_of(taken))
    invariant every i, turn in taken {
      turn.at == order[i]
        and turn.rebate.is_paid_to(names)
        and is_listed_at(turn.rebate, turn.at, standings, bonuses, accounts)
    }

    rebate: Rebate = if at < standings.size {
      :base(base_rebate(ranked, at, spending, room))
    } else {
      :growth(growth_rebate(bonuses[at - standings.size], spending, room))
    }

    proof next_turn(taken, Turn { at, rebate }, room, accounts)
    room = room_after(room, rebate)
    taken.push(Turn { at, rebate })
  }

  spec in_turn = taken
  rebates = as_listed(taken)
  proof listing_keeps_turns(in_turn, rebates, accounts)
  (rebates, room)
}

// Returns the positions of the days, earliest first, and as they're listed in a tie.
fn in_order_of(days: [Date]) -> List<Size> {
  claim every at in result { at < days.size }
  claim every at in 0..days.size { result.has(at) }
  claim result.all_distinct(at => at)
  claim every turn, at in result {
    every earlier in result[..turn] { goes_before(days, earlier, at) }
  }

  positions: List<Size> = List.filled_by(days.size, at => at)
  positions.sorted_by(at => (days[at], at))
}

fn as_listed(take taken: List<Turn>) -> List<Rebate> {
  proved require every turn in taken { turn.at < taken.size }
  proved require taken.all_distinct(turn => turn.at)

  claim result.size == (old taken).size
  claim every turn in old taken { identical(result[turn.at], turn.rebate) }

  taken.sort_by(turn => turn.at)
  proof sorted_turns_are_in_place(taken)
  taken.map(turn => turn.rebate)
}

// ## Taking turns

// Each rebate is shared in the room that's left by those that go before it.
pub spec fn take_turns(rebates: [Rebate], accounts: [Account]) -> Bool {
  every at, rebate in rebates {
    rebate.is_shared_in(room_left(accounts, going_before(rebates, at, rebates.size)))
  }
}

// Those of the first `count` rebates that go before the one at `at`.
pub spec fn going_before(rebates: [Rebate], at: Int, count: Int) -> [Rebate] {
  if not 0 < count <= rebates.size { return [] }
  earlier = going_before(rebates, at, count - 1)
  if goes_before(last_days_of(rebates), count - 1, at) {
    earlier + [rebates[count - 1]]
  } else {
    earlier
  }
}

pub spec fn goes_before(days: [Date], one: Int, other: Int) -> Bool {
  first = days.get(one) else return false
  second = days.get(other) else return false
  first < second or (first == second and one < other)
}

pub spec fn last_days_of(rebates: [Rebate]) -> [Date] { rebates.map(rebate => rebate.period().to) }

// ## Which rebates there are

// These are the rebates of the first few deals, or of them all.
pub spec fn are_base_rebates(
  rebates: [Rebate],
  standings: [Standing],
  accounts: [Account],
) -> Bool {
  rebates.size <= standings.size and every at, rebate in rebates {
    rebate is :base(base)
      and base.standing == standings[at]
      and base.is_for(standings, at, accounts)
  }
}

pub spec fn are_bonuses(rebates: [Rebate], bonuses: [Bonus], accounts: [Account]) -> Bool {
  rebates.size == bonuses.size and every at, rebate in rebates {
    rebate is :growth(grown) and grown.bonus == bonuses[at] and grown.is_for(accounts)
  }
}
