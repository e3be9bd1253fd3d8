// Says what each booking did in each deal and bonus, for someone who has to audit a rebate.
import csv
import ./bookings { Booking, Slot }
import ./deals { Role, role }
import ./growth { Bonus }
import ./settlement { Settlement }

pub data Treatment { rebate: Str, description: Str }

type Effect = in_deal(Role) | in_baseline | in_period

// What a booking did in the rebate at this position.
data Finding { at: Size, effect: Effect }

// Finds a booking's publisher without searching, and if that has many rebates, goes through them
// only once for each slot.
pub type Explainer {
  by_publisher: Map<Str, read Settlement>,
  by_slot: Map<(Str, Slot), List<Finding>> = Map(),

  // It's quicker to go through this many rebates again than to remember what they said.
  most_to_repeat: Size = 16,
}

pub fn Explainer.new(settlements: [Settlement]) -> Explainer {
  var by_publisher = Map<Str, read Settlement>()
  for settled in settlements { by_publisher[settled.publisher] = settled }
  Explainer { by_publisher }
}

// Returns a treatment for each deal and bonus that covers the booking.
pub fn Explainer.treatments(edit self, take booking: read Booking) -> List<Treatment> {
  settled = @by_publisher.get(booking.publisher) else return []
  if settled.rebates.size <= @most_to_repeat {
    return described(findings(settled, booking), settled)
  }

  key = (booking.publisher[..], booking.slot())
  described(@by_slot.get_or_insert_by(key, () => findings(settled, booking)), settled)
}

fn described(found: [Finding], settled: Settlement) -> List<Treatment> {
  from settled

  found.filter_map(one => Treatment {
    rebate: settled.rebates[one.at].name(),
    description: try describe(one.effect),
  })
}

fn findings(settled: Settlement, booking: Booking) -> List<Finding> {
  var found = List<Finding>()
  for at, rebate in settled.rebates {
    effect: Effect = match rebate {
      :base(_) => :in_deal(role(settled.standings, settled.ranking, at, booking))
      :growth(grown) => effect_on(grown.bonus, booking) else continue
    }

    if effect is not :in_deal(:not_covered) { found.push(Finding { at, effect }) }
  }

  found
}

fn effect_on(bonus: Bonus, booking: Booking) -> Effect? {
  if booking.is_spending_in(bonus.baseline, bonus.channels) { return :in_baseline }
  if booking.is_spending_in(bonus.period, bonus.channels) { return :in_period }
  none
}

table describe(effect: Effect) -> Str? {
  :in_deal(:not_covered)        => none
  :in_deal(:count_only_channel) => "counts only: its channel doesn't earn"
  :in_deal(:below_threshold)    => "counts only: the deal's threshold wasn't passed"
  :in_deal(:pays_nothing)       => "counts only: the deal reached a tier but pays nothing"
  :in_deal(:earns_elsewhere)    => "counts only: it earns under another exclusive deal"
  :in_deal(:earns)              => "counts and earns"
  :in_baseline                  => "in the growth baseline"
  :in_period                    => "in the growth period"
}

// Writes CSV with a row for each treatment, or one row for a booking that has none.
pub fn write_csv<E>(booked: [Booking], settlements: [Settlement], add: fn([u8]) fails E) {
  var explainer = Explainer.new(settlements)
  var writer = csv.Writer.for_people(',', line_ending: :lf)
  writer.write_row(["booking", "client", "publisher", "amount", "rebate", "treatment"])
  add(writer.take_text())
  for booking in booked {
    var found = explainer.treatments(booking)
    if found.is_empty() {
      description: Str = if booking.status is :canceled {
        "canceled"
      } else {
        "outside every deal and bonus"
      }

      found.push(Treatment { rebate: "", description })
    }

    for Treatment { rebate, description } in found {
      writer.write_row([
        booking.id,
        booking.client,
        booking.publisher,
        booking.amount.text(),
        rebate,
        description,
      ])
    }

    add(writer.take_text())
  }
}
