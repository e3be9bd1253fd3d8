// What a change to a publisher's terms leaves alone. Each theorem compares two calls of `settle`.
part proofs/changed_terms

import time { Date }
import ./accounts { Account, open_accounts }
import ./bookings { Booking }
import ./deals { BaseRebate, Standing, earning_in, is_earning }
import ./growth { GrowthRebate }
import ./ledger { Ledger, Publisher }
import ./money { Amount }
import ./rebate { Rebate }
import ./room { room_left, space_given }
import ./settlement { Settlement, booked_with, settle }
import ./turns { goes_before, going_before, last_days_of, take_turns }

// Letting space be passed on, or not, changes no rebate: nobody's cash, and no earner's space.
pub proof fn passing_on_changes_no_rebate(one: Ledger, other: Ledger, at: Size) {
  require identical(one.terms.clients, other.terms.clients), one.bookings == other.bookings
  require at < one.terms.publishers.size and at < other.terms.publishers.size
  require differ_only_in_setting(one.terms.publishers[at], other.terms.publishers[at])

  claim if settle(one) returns first and settle(other) returns second {
    identical(first[at].rebates, second[at].rebates)
  }
}

spec fn differ_only_in_setting(one: Publisher, other: Publisher) -> Bool {
  one.name == other.name and one.deals == other.deals and one.growth_bonuses == other.growth_bonuses
}

// Adding a deal or bonus, at any position, changes no payout of a rebate that ended before it
// began. That covers each client's payment, and the space that it earned.
pub proof fn new_rebate_changes_none_that_ended(one: Ledger, other: Ledger, at: Size, added: Size) {
  require identical(one.terms.clients, other.terms.clients), one.bookings == other.bookings
  require at < one.terms.publishers.size and at < other.terms.publishers.size
  require is_added(one.terms.publishers[at], other.terms.publishers[at], added)

  claim if settle(one) returns first and settle(other) returns second {
    keep_ended_payouts(first[at].rebates, second[at].rebates, added)
  }

  if settle(one) returns first and settle(other) returns second {
    (before, after) = (one.terms.publishers[at], other.terms.publishers[at])
    if open_accounts(
      one.terms.clients,
      before.name,
      booked_with(before, one.bookings),
    ) returns accounts {
      ended_payouts_are_kept(first[at], second[at], before, after, added, accounts)
    }
  }
}

// `after` is `before` with one more rebate, at this position among its deals and then its bonuses.
spec fn is_added(before: Publisher, after: Publisher, added: Int) -> Bool {
  Publisher { deals: all_deals, growth_bonuses: bonuses, .. } = after
  before.name == after.name
    and 0 <= added < all_deals.size + bonuses.size
    and if added < all_deals.size {
      before.deals == all_deals.without(added) and before.growth_bonuses == bonuses
    } else {
      before.deals == all_deals and before.growth_bonuses == bonuses.without(added - all_deals.size)
    }
}

spec fn keep_ended_payouts(before: [Rebate], after: [Rebate], added: Int) -> Bool {
  0 <= added < after.size == before.size + 1 and every at, rebate in before {
    if rebate.period().to < after[added].period().from {
      rebate.distribution().payouts == after[shifted(at, added)].distribution().payouts
    }
  }
}

// Where the item at `at` is once another has been added to the list.
spec fn shifted(at: Int, added: Int) -> Int {
  if at < added { at } else { at + 1 }
}
