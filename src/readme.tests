// Runs the sample in README.md.
import rebates { Amount, Ledger }

fn payments(terms_json: Str, bookings_csv: Str) -> List<(Text, Amount)> {
  books = Ledger.new(rebates.read_terms(terms_json), rebates.read_bookings(bookings_csv))
  settlements = rebates.settle(books)
  rebates.client_statements(books, settlements)
    .map(statement => (statement.client, statement.total(payout => payout.payment)))
}

const example_terms: Str = embed "../example/terms.json"
const example_bookings: Str = embed "../example/bookings.csv"

test "the library gives each client's payment" {
  expect payments(example_terms, example_bookings)
    == [("Alder Foods", 27_333.33), ("Birch Bank", 10_781.26), ("Cedar Motors", 9350)]
}
