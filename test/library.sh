#!/bin/sh
# Adds this project to a new one as a package, and runs the sample in README.md there.
set -eu
project=$(cd "$(dirname "$0")/.." && pwd)

stet new . tool empty
stet add "$project" agency/rebates

cp "$project/example/terms.json" "$project/example/"*.csv src/
sed -n '/^```stet$/,/^```$/p' "$project/README.md" | grep -v '^```' > src/sample.stet
cat >> src/sample.stet <<'END'

const example_terms: Str = embed "terms.json"
const example_bookings: Str = embed "bookings.csv"
const example_payments: Str = embed "payments.csv"

expect payments(example_terms, example_bookings)
  == [("Alder Foods", 27_333.33), ("Birch Bank", 10_781.26), ("Cedar Motors", 9350)]

test "free space" {
  books = Ledger.new(rebates.read_terms(example_terms), rebates.read_bookings(example_bookings))
  expect free_space(books) == [("Alder Foods", 3000), ("Birch Bank", 5000), ("Cedar Motors", 0)]
}

test "balances" {
  books = Ledger.new(rebates.read_terms(example_terms), rebates.read_bookings(example_bookings))
  expect to_pay_now(books, example_payments)
    == [("Alder Foods", 2750), ("Birch Bank", 0), ("Cedar Motors", 5100)]
}
END

stet test src/sample.stet
