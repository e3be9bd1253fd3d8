// Runs the sample in README.md.
import rebates { Amount, Ledger }

fn payments(terms_json: Str, bookings_csv: Str) -> List<(Text, Amount)> {
  books = Ledger.new(rebates.read_terms(terms_json), rebates.read_bookings(bookings_csv))
  settlements = rebates.settle(books)
  rebates.client_statements(books, settlements)
    .map(statement => (statement.client, statement.total(payout => payout.payment)))
}

fn to_pay_now(books: Ledger, payments_csv: Str) -> List<(Text, Amount)> {
  found = rebates.balances_after(books, rebates.read_payments(payments_csv))
  found.clients.map(balance => (balance.client, balance.to_pay()))
}

fn free_space(books: Ledger) -> List<(Text, Amount)> {
  settlements = rebates.settle(books)
  rebates.client_statements(books, settlements)
    .map(statement => (statement.client, statement.free_space()))
}

const example_terms: Str = embed "../example/terms.json"
const example_bookings: Str = embed "../example/bookings.csv"
const example_payments: Str = embed "../example/payments.csv"

test "the library gives each client's payment" {
  expect payments(example_terms, example_bookings)
    == [("Alder Foods", 27_333.33), ("Birch Bank", 10_781.26), ("Cedar Motors", 9350)]
}

test "the library gives what to pay each client now" {
  books = Ledger.new(rebates.read_terms(example_terms), rebates.read_bookings(example_bookings))
  expect to_pay_now(books, example_payments)
    == [("Alder Foods", 2750), ("Birch Bank", 0), ("Cedar Motors", 5100)]
}

test "the library gives the space that's passed on" {
  // Cedar's only booking is now on radio, so it earns none of the space.
  var agreed = rebates.read_terms(example_terms)
  agreed.publishers[0].pass_on_spare_space = true
  agreed.publishers[0].deals[0].tiers[0].space_percent = 2
  agreed.clients[2].usable_space["Northcast"] = 6000
  booked = rebates.read_bookings(example_bookings)
    .filter(one => one.client != "Cedar Motors" or one.channel == "radio")
  books = Ledger.new(agreed, booked)
  expect rebates.settle(books)[0].passed_on[0]
    == rebates.Placement { given: [0, 0, 6000], unplaced: 500 }
  expect free_space(books) == [("Alder Foods", 3000), ("Birch Bank", 5000), ("Cedar Motors", 6000)]
}
