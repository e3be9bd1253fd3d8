// Shows that one of the exclusive deals that compete for a booking wins it.
part of rules

spec fn is_unbeaten(
  all_deals: [Deal],
  at: Int,
  count: Int,
  live: [Booking],
  booking: Booking,
) -> Bool {
  every position, other in all_deals {
    not (position < count
      and competes_for(other, live, booking)
      and beats(all_deals, position, at, live))
  }
}

// If any of the first `count` deals competes for the booking, one of them is beaten by none of
// them.
proof fn one_is_unbeaten(all_deals: [Deal], count: Int, live: [Booking], booking: Booking) {
  require 0 <= count <= all_deals.size

  claim if any at, deal in all_deals { at < count and competes_for(deal, live, booking) } {
    any at, deal in all_deals {
      at < count
        and competes_for(deal, live, booking)
        and is_unbeaten(all_deals, at, count, live, booking)
    }
  }

  if count > 0 {
    one_is_unbeaten(all_deals, count - 1, live, booking)
    last = count - 1
    prove every at, deal in all_deals {
      if at < last
          and competes_for(deal, live, booking)
          and is_unbeaten(all_deals, at, last, live, booking) {
        is_unbeaten(all_deals, at, count, live, booking)
          or (competes_for(all_deals[last], live, booking)
            and is_unbeaten(all_deals, last, count, live, booking))
      }
    }
  }
}
