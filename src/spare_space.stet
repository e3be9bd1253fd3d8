// Passes the free space that a rebate's earners couldn't use on to the publisher's other clients.
import ./accounts { Account }
import ./money { Amount }
import ./rebate { Rebate }
import ./space { Placement, place_by_room }

// Returns where each rebate's spare space goes. `room` is how much space each account can still
// use, once all of the rebates have been shared.
pub fn pass_on(rebates: [Rebate], accounts: [Account], room: [Amount]) -> List<Placement> {
  proved require room.size == accounts.size
  proved require every rebate in rebates { rebate.distribution().payouts.size == accounts.size }

  spec cents = room.map(amount => amount.units)
  claim result.size == rebates.size and are_passed_on(result, rebates, accounts, cents)

  var left: List<Amount> =
    List.filled_by(accounts.size, i => if has_spent(accounts[i]) { room[i] } else { 0 })
  var passed = List<Placement>()
  for at, rebate in rebates {
    // Each rebate so far went by the room that the ones before it left.
    invariant passed.size == at and are_passed_on(passed, rebates, accounts, cents)
    invariant left.size == accounts.size and every i, account in accounts {
      passed_to(passed, i) <= room[i].units
        and left[i].units
          == if has_spent(account) { room[i].units - passed_to(passed, i) } else { 0 }
    }

    open: List<Amount> =
      List.filled_by(left.size, i => if is_barred(rebate, i) { 0 } else { left[i] })
    placement = place_by_room(rebate.distribution().unplaced_space, open)
    prove open.map(amount => amount.units) == open_room(rebate, accounts, cents, passed)
    left = List.filled_by(left.size, i => left[i] - placement.given[i])
    passed.push(placement)
  }

  passed
}

internal fn has_spent(account: Account) -> Bool {
  account.bookings.any(booking => booking.status is :delivered and booking.amount > 0)
}

// A client whose spending fell gets none of a growth bonus, and that includes its spare space.
internal fn is_barred(rebate: Rebate, at: Int) -> Bool {
  rebate is :growth(grown)
    and grown.change_by_client.get(at) is some(change)
    and change.after < change.before
}

// The cents that these placements give the client at this position.
pub spec fn passed_to(passed: [Placement], at: Int) -> Int {
  passed.sum(placement => placement.given.get(at)?.units else 0)
}

// The room that each account has for a rebate's spare space, after the `earlier` placements.
internal spec fn open_room(
  rebate: Rebate,
  accounts: [Account],
  room: [Int],
  earlier: [Placement],
) -> [Int] {
  range_list(0, accounts.size).map(i => {
    may_receive =
      accounts.get(i) is some(account) and has_spent(account) and not is_barred(rebate, i)
    if may_receive { (room.get(i) else 0) - passed_to(earlier, i) } else { 0 }
  })
}

// These are the placements of the first few rebates, or of them all.
internal spec fn are_passed_on(
  passed: [Placement],
  rebates: [Rebate],
  accounts: [Account],
  room: [Int],
) -> Bool {
  passed.size <= rebates.size and every at, placement in passed {
    placement.is_by_room(
      rebates[at].distribution().unplaced_space,
      open_room(rebates[at], accounts, room, passed[..at]),
    )
  }
}
