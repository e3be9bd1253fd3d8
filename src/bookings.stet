// Bookings, and the periods and channels that they fall in.
import csv
import time { Date }
import ./clients { Name }
import ./money { Amount }

pub type Status = delivered | canceled

pub data Booking {
  id: Name,
  client: Name,
  publisher: Name,
  channel: Name,
  date: Date,
  amount: Amount,
  status: Status,
}

pub Booking is csv.Csv

// A publisher's deals and bonuses treat all of its bookings in one slot alike.
internal data Slot { channel: Str, date: Date, status: Status }

internal fn Booking.slot(self) -> Slot { Slot { channel: @channel, date: @date, status: @status } }

// Both days are included.
pub data Period { from: Date, to: Date } where from <= to, "ends before it begins"

pub fn Period.days(self) -> Int { @to.day_number() - @from.day_number() + 1 }

// None stands for every channel. An empty list is refused, since it could mean either all or none.
pub type Channels = ChannelList?
pub type ChannelList = List<Name> where not it.is_empty(), "must name a channel, or be left out"

// Says whether the booking is spending in this period and on one of these channels.
pub fn Booking.is_spending_in(self, period: Period, channels: Channels) -> Bool {
  claim if @status is :canceled or @date < period.from or @date > period.to { not result }

  @status is :delivered
    and period.from <= @date <= period.to
    and (channels is not some(listed) or listed.has(@channel))
}

// What a booking does in a deal or bonus that covers it. In a deal, it always counts toward the
// thresholds, and the cases say whether it earns, or why it doesn't. The last two are a bonus's.
pub type Role =
  | earns
  | count_only_channel
  | below_threshold
  | pays_nothing     // The deal reached a tier, and still wouldn't pay a cent.
  | earns_elsewhere  // Another exclusive deal pays on it.
  | in_baseline
  | in_period
