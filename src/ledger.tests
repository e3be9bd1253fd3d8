import ./money { Money }
import ./samples { booking, canceled, client, deal, terms }

fn valid() -> Terms {
  terms([client("Ann")], [Deal { ..deal(1, 5), channels: ["tv"] }])
}

test "a booking needn't be with a listed publisher, or on a listed channel" {
  booked: List<Booking> = [Booking { ..booking("Ann", 1, "print"), publisher: "Other" }]
  expect Ledger.new(valid(), booked).bookings == booked
}

test "a booking is refused if it's repeated, or its client has no contract" {
  first = Booking { ..booking("Ann", 1), id: "B1" }
  expect Ledger.new(valid(), [first, canceled(first)]) fails :repeated_booking("B1")
  expect Ledger.new(valid(), [Booking { ..first, client: "Bo" }]) fails :unknown_client("B1", "Bo")
}

test "names in the terms can't be repeated" {
  expect Ledger.new(terms([client("Ann"), client("ANN")], []), []) fails :repeated_client("ANN")
  expect Ledger.new(terms([], [deal(1, 5), deal(1, 5)]), []) fails :repeated_rebate("Northcast", _)

  var twice = valid()
  twice.publishers.push(Publisher { name: "Northcast" })
  expect Ledger.new(twice, []) fails :repeated_publisher("Northcast")
}

test "terms that contradict themselves are refused" {
  var unclear = valid()
  unclear.publishers[0].deals[0].count_only_channels = ["tv"]
  expect Ledger.new(unclear, []) fails :channel_earns_and_only_counts(_, "tv")

  var mistyped = valid()
  mistyped.clients[0].usable_space["Nortcast"] = 5
  expect Ledger.new(mistyped, []) fails :space_from_unknown_publisher("Ann", "Nortcast")
}

test "a second spelling is refused, since it would miss its deal" {
  expect Ledger.new(valid(), [booking("Ann", 1, "TV")]) fails :two_spellings("tv", "TV")
  expect Ledger.new(valid(), [
    Booking { ..booking("Ann", 1), publisher: "Northcast " },
  ]) fails :two_spellings("Northcast", "Northcast ")
}

test "bookings are refused if a total could overflow" {
  most = booking("Ann", Money.units(Int.max_value()))
  expect Ledger.new(valid(), [most, canceled(booking("Ann", 0.01))]).bookings.size == 2
  expect Ledger.new(valid(), [most, booking("Ann", 0.01)]) fails :too_large
  expect Ledger.new(terms([client("Ann")], [deal(1, 5), deal(1, 6)]), [most]) fails :too_large
}
