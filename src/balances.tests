import ./ledger { Publisher }
import ./samples { booking, canceled, client, deal, payment, terms }

// Ann earns 60.00. Bo earns 36.00, after a fee of 4.00. Cy canceled.
fn books() -> Ledger {
  bo = client("Bo", agency_percent: 10)
  var agreed = terms([client("Ann"), bo, client("Cy")], [deal(0, 10)])
  agreed.publishers.push(Publisher { name: "Harbor" })
  Ledger.new(agreed, [booking("Ann", 600), booking("Bo", 400), canceled(booking("Cy", 50))])
}

test "clients are due their part of what's been collected" {
  found = work_out(books(), [payment(:received, "Northcast", 50)])
  expect found.clients.map(one => (one.client, one.earned, one.due, one.kept_by_agency))
    == [("Ann", 60, 30, 0), ("Bo", 36, 18, 2), ("Cy", 0, 0, 0)]
}

test "one publisher's cash doesn't cover another's rebates" {
  found = work_out(books(), [payment(:received, "Harbor", 100)])
  expect found.publishers.map(one => (one.to_collect, one.to_refund)) == [(100, 0), (0, 100)]
  expect found.clients.all(one => one.due == 0)
}

// Returns what's to pay, advanced and to recover, when Ann is due 30.00.
fn ann_after(paid: Amount) -> (Amount, Amount, Amount) {
  moved: List<Payment> = [payment(:received, "Northcast", 50), payment(:paid, "Ann", paid)]
  ann = work_out(books(), moved).clients[0]
  (ann.to_pay(), ann.advanced(), ann.to_recover())
}

test "what's paid beyond what's due is an advance, until it's beyond what was earned" {
  expect ann_after(0) == (30, 0, 0)
  expect ann_after(29.99) == (0.01, 0, 0)
  expect ann_after(30) == (0, 0, 0)
  expect ann_after(30.01) == (0, 0.01, 0)
  expect ann_after(60) == (0, 30, 0)
  expect ann_after(60.01) == (0, 30, 0.01)
}

test "a payment may share a booking's id" {
  shared_id = Payment { ..payment(:paid, "Ann", 5), id: books().bookings[0].id }
  expect work_out(books(), [shared_id]).clients[0].paid == 5
}
