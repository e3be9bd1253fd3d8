// Adds up the spending that a deal or bonus covers. A publisher may have hundreds of those and
// millions of bookings, so each decides once for a whole slot, and reads only the slots it covers.
import ./accounts { Account }
import ./bookings { Booking, Slot }
import ./money { Amount }
import ./rules { cents_if }

// A booking's amount, and the position of its account.
data Spend { at: Size, amount: Amount }

// The bookings in one slot. Any of them can stand for them all.
data Group { sample: read Booking, spends: List<Spend> }

// One publisher's accounts, with their bookings grouped by slot.
pub type Spending { pub readonly accounts: [Account], groups: Map<Slot, Group> }
  claim every slot, group in @groups { group.sample.slot() == slot }

  // Each booking is in its slot's group, under its own account, and nothing else is there.
  claim every account in @accounts {
    every booking in account.bookings { @groups.has(booking.slot()) }
  }
  claim every at, account in @accounts {
    every slot, group in @groups { group.cents_for(at) == cents_in(slot, account.bookings) }
  }

spec fn Group.cents_for(self, at: Int) -> Int {
  @spends.sum(spend => if spend.at == at { spend.amount.units } else { 0 })
}

spec fn cents_in(slot: Slot, booked: [Booking]) -> Int {
  booked.sum(booking => cents_if(booking.slot() == slot, booking))
}

spec fn cents_grouped(groups: Map<Slot, Group>, slot: Slot, at: Int) -> Int {
  if groups.get(slot) is some(group) { group.cents_for(at) } else { 0 }
}

pub fn Spending.new(accounts: [Account]) -> Spending {
  claim identical(result.accounts, accounts)

  var groups = Map<Slot, Group>()
  for at, account in accounts {
    invariant every slot: Slot {
      every i, one in accounts {
        cents_grouped(groups, slot, i) == if i < at { cents_in(slot, one.bookings) } else { 0 }
      }
    }

    add_bookings(edit groups, at, account.bookings)
  }

  Spending { accounts, groups }
}

fn add_bookings(edit groups: Map<Slot, Group>, at: Size, booked: [Booking]) {
  from booked

  proved require every slot, group in groups { group.sample.slot() == slot }

  claim every slot, group in groups { group.sample.slot() == slot }
  claim every slot: Slot { groups.has(slot) or not (old groups).has(slot) }
  claim every booking in booked { groups.has(booking.slot()) }
  claim every slot: Slot {
    every i: Int {
      cents_grouped(groups, slot, i)
        == cents_grouped(old groups, slot, i) + if i == at { cents_in(slot, booked) } else { 0 }
    }
  }

  for done, booking in booked {
    invariant every slot, group in groups { group.sample.slot() == slot }
    invariant every slot: Slot { groups.has(slot) or not (old groups).has(slot) }
    invariant every earlier in booked[..done] { groups.has(earlier.slot()) }
    invariant every slot: Slot {
      every i: Int {
        cents_grouped(groups, slot, i)
          == cents_grouped(old groups, slot, i)
            + if i == at { cents_in(slot, booked[..done]) } else { 0 }
      }
    }

    edit group = groups.get_or_insert(booking.slot(), Group { sample: booking, spends: [] })
    group.spends.push(Spend { at, amount: booking.amount })
  }
}

// Returns each account's spending in the bookings that `is_included` chooses, which has to go by
// their slots alone.
pub inline fn Spending.by_account(self, is_included: pure fn(Booking) -> Bool) -> List<Amount> {
  proved require every one: Booking {
    every other: Booking {
      one.slot() != other.slot() or is_included(one) == is_included(other)
    }
  }

  claim result.size == @accounts.size and every at, account in @accounts {
    result[at].units == account.bookings.sum(booking => cents_if(is_included(booking), booking))
  }

  var totals: List<Amount> = @accounts.map(_ => 0)
  for _, group in @groups {
    invariant totals.size == @accounts.size and every at, account in @accounts {
      totals[at].units == account.bookings.sum(booking => {
        cents_if(is_included(booking) and not _rest.has(booking.slot()), booking)
      })
    }

    if is_included(group.sample) { group.add_to(edit totals) }
  }

  totals
}

fn Group.add_to(self, edit totals: [Amount]) {
  claim every at, total in totals { total.units == (old totals)[at].units + @cents_for(at) }

  for spend in @spends { totals[spend.at] += spend.amount }
}
