// Says what each booking did in each deal and bonus, for someone who has to audit a rebate.
import csv
import ./bookings { Booking, Role, Slot, Status }
import ./deals
import ./rebate { Rebate }
import ./settlement { Settlement }

// A deal or bonus that covers a booking, and the booking's role in it.
data Treatment { rebate: read Rebate, role: Role }

// Finds a booking's publisher without searching, and if that has many rebates, goes through them
// only once for each slot.
pub type Explainer {
  by_publisher: Map<Str, read Settlement>,

  // This remembers roles, and not their wording, which only `write_csv` needs. Wording that was
  // stored as a Literal would also make any project that adds this package have to trust it.
  by_slot: Map<(Str, Slot), List<Treatment>> = Map(),

  // It's quicker to go through this many rebates again than to remember what they said. This is a
  // field so that a test can try both ways on the same input.
  most_to_repeat: Size = 16,
}

pub fn Explainer.new(settlements: [Settlement]) -> Explainer {
  var by_publisher = Map<Str, read Settlement>()
  for settled in settlements { by_publisher[settled.publisher] = settled }
  Explainer { by_publisher }
}

// Says whether any deal or bonus covers the booking.
pub fn Explainer.is_covered(edit self, take booking: read Booking) -> Bool {
  not @treatments(booking).is_empty()
}

fn Explainer.treatments(edit self, take booking: read Booking) -> List<Treatment> {
  settled = @by_publisher.get(booking.publisher) else return []
  if settled.rebates.size <= @most_to_repeat { return treatments_in(settled, booking) }

  key = (booking.publisher[..], booking.slot())
  if @by_slot.get(key) is some(known) { return known }
  found = treatments_in(settled, booking)
  @by_slot[key] = found
  found
}

fn treatments_in(settled: Settlement, booking: Booking) -> List<Treatment> {
  from settled

  var found = List<Treatment>()
  for at, rebate in settled.rebates {
    role = match rebate {
      :base(_) => deals.role(settled.standings, settled.ranking, at, booking) else continue
      :growth(grown) => grown.bonus.role(booking) else continue
    }

    found.push(Treatment { rebate, role })
  }

  found
}

table describe(role: Role) -> Str {
  :earns              => "counts and earns"
  :count_only_channel => "counts only: its channel doesn't earn"
  :below_threshold    => "counts only: the deal's threshold wasn't passed"
  :pays_nothing       => "counts only: the deal reached a tier but pays nothing"
  :earns_elsewhere    => "counts only: it earns under another exclusive deal"
  :in_baseline        => "in the growth baseline"
  :in_period          => "in the growth period"
}

table describe_uncovered(status: Status) -> Str {
  :canceled  => "canceled"
  :delivered => "outside every deal and bonus"
}

// Writes CSV with a row for each treatment, or one row for a booking that has none.
pub fn write_csv<E>(booked: [Booking], settlements: [Settlement], add: fn([u8]) fails E) {
  var explainer = Explainer.new(settlements)
  var writer = csv.Writer.for_people(',', line_ending: :lf)
  writer.write_row(["booking", "client", "publisher", "amount", "rebate", "treatment"])
  add(writer.take_text())
  for booking in booked {
    found = explainer.treatments(booking)
    if found.is_empty() {
      write_row(edit writer, booking, "", describe_uncovered(booking.status))
    }

    for one in found {
      write_row(edit writer, booking, one.rebate.name(), describe(one.role))
    }

    add(writer.take_text())
  }
}

fn write_row(edit writer: csv.Writer, booking: Booking, rebate: Str, description: Str) {
  Booking { id, client, publisher, amount, .. } = booking
  writer.write_row([id, client, publisher, amount.text(), rebate, description])
}
