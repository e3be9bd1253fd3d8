// The agency's own report: where each rebate went, and what spending was outside every agreement.
import unicode
import ./bookings { Booking }
import ./explanation { Explainer }
import ./layout { Row, amount_line, amount_text, heading, table_with_totals, workings }
import ./ledger { Ledger }
import ./money { Amount }
import ./payouts { Distribution }
import ./settlement { Settlement }
import ./statements

pub fn text(books: Ledger, settlements: [Settlement]) -> Text {
  var report = heading("Rebate reconciliation")
  for settled in settlements {
    for at, rebate in settled.rebates {
      report += "\n" + workings(settled.publisher, rebate) + destinations(rebate.distribution())
      if rebate.distribution().unplaced_space > 0 and settled.passed_on.get(at) is some(passed) {
        report += amount_line("Of that, passed on to other clients", passed.given.sum())
        report += amount_line("Of that, still unused", passed.unplaced)
      }
    }
  }

  report
    + "\n"
    + publishers_table(settlements)
    + "\n"
    + clients_table(books, settlements)
    + uncovered_table(books.bookings, settlements)
}

fn destinations(distribution: Distribution) -> Text {
  paid = distribution.payouts
  var lines = amount_line("Paid to clients", paid.sum(payout => payout.payment))
    + amount_line("Kept by the agency as fees", paid.sum(payout => payout.fee))
  if distribution.earned.space > 0 {
    lines += amount_line(
      "Kept by the agency in place of free space",
      paid.sum(payout => payout.replaced),
    )
    lines += amount_line("Free space given to clients", paid.sum(payout => payout.space))
    lines += amount_line("Free space that its earners couldn't use", distribution.unplaced_space)
  }

  lines
}

fn publishers_table(settlements: [Settlement]) -> Text {
  rows = settlements.map(settled => Row { label: settled.publisher, amounts: [settled.cash()] })
  table_with_totals(["Publisher", "Cash to collect"], rows)
}

fn clients_table(books: Ledger, settlements: [Settlement]) -> Text {
  made = statements.for_clients(books.terms.clients, settlements)
  rows = made.map(statement => Row {
    label: statement.client,
    amounts: [
      statement.total(payout => payout.payment),
      statement.total(payout => payout.kept_by_agency()),
      statement.free_space(),
    ],
  })

  table_with_totals(["Client", "Payment", "Kept by the agency", "Free space"], rows)
}

// A mistyped publisher or channel, or a deal that was left out, shows up here, but only if no other
// deal or bonus covers the booking.
fn uncovered_table(booked: [Booking], settlements: [Settlement]) -> Text {
  var explainer = Explainer.new(settlements)
  var uncovered = Map<(Str, Str), Amount>()
  for booking in booked {
    if booking.status is :delivered and not explainer.is_covered(booking) {
      uncovered.get_or_insert((booking.publisher, booking.channel), 0) += booking.amount
    }
  }

  if uncovered.is_empty() { return "" }
  var rows: List<List<Text>> = [["Publisher", "Channel", "Spending outside every deal and bonus"]]
  for (publisher, channel), amount in uncovered {
    rows.push([publisher, channel, amount_text(amount)])
  }

  "\n" + unicode.format_table(rows, [:left, :left, :right])
}
