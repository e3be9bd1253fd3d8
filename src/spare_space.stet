// Passes the free space that a rebate's earners couldn't use on to the publisher's other clients.
import ./bookings { Account }
import ./money { Amount }
import ./settlement { Rebate }
import ./space { Placement, place_by_room }

// Returns where each rebate's spare space goes. `room` is how much space each account can still
// use, once all of the rebates have been shared.
pub fn pass_on(rebates: [Rebate], accounts: [Account], room: [Amount]) -> List<Placement> {
  var left: List<Amount> =
    List.filled_by(accounts.size, i => if has_spent(accounts[i]) { room[i] } else { 0 })
  var passed = List<Placement>()
  for rebate in rebates {
    open: List<Amount> =
      List.filled_by(left.size, i => if is_barred(rebate, i) { 0 } else { left[i] })
    placement = place_by_room(rebate.distribution().unplaced_space, open)
    left = List.filled_by(left.size, i => left[i] - placement.given[i])
    passed.push(placement)
  }

  passed
}

fn has_spent(account: Account) -> Bool {
  account.bookings.any(booking => booking.status is :delivered and booking.amount > 0)
}

// A client whose spending fell gets none of a growth bonus, and that includes its spare space.
fn is_barred(rebate: Rebate, at: Size) -> Bool {
  rebate is :growth(grown) and grown.change_by_client[at].after < grown.change_by_client[at].before
}
