// A client's room is the value of a publisher's free space that it can still use.
import ./accounts { Account }
import ./money { Amount }
import ./rebate { Rebate }

// Each account's room, in cents, once these rebates have been shared among their earners.
pub spec fn room_left(accounts: [Account], rebates: [Rebate]) -> [Int] {
  range_list(0, accounts.size)
    .map(i => (accounts.get(i)?.usable_space.units else 0) - space_given(rebates, i))
}

pub spec fn space_given(rebates: [Rebate], at: Int) -> Int {
  rebates.sum(rebate => rebate.space_at(at))
}

// However the rebates overlap, together they give no client more space than it can use, and one has
// space to spare only if its earners have no room left.
pub spec fn is_room_well_used(accounts: [Account], rebates: [Rebate]) -> Bool {
  every i, cents in room_left(accounts, rebates) {
    cents >= 0 and (cents == 0 or not rebates.any(rebate => rebate.has_spare_space_earned_by(i)))
  }
}

pub fn room_after(room: [Amount], rebate: Rebate) -> List<Amount> {
  paid = rebate.distribution().payouts
  List.filled_by(room.size, i => room[i] - paid[i].space)
}
