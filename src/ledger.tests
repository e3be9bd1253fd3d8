import ./money { Money }
import ./samples { bonus, booking, canceled, client, deal, terms }

fn valid() -> Terms { terms([client("Ann")], [deal(1, 5, channels: ["tv"])]) }

fn with_bonus(name: Str, channel: Str) -> Terms {
  var agreed = valid()
  agreed.publishers[0].growth_bonuses.push(bonus(name, channels: [channel]))
  agreed
}

test "a booking needn't be with a listed publisher, or on a channel that a deal names" {
  booked: List<Booking> = [Booking { ..booking("Ann", 1, "print"), publisher: "Other" }]
  expect Ledger.new(valid(), booked).bookings == booked
}

test "a booking is refused if it's repeated, or its client has no contract" {
  first = Booking { ..booking("Ann", 1), id: "B1" }
  expect Ledger.new(valid(), [first, canceled(first)]) fails :repeated_booking("B1")
  expect Ledger.new(valid(), [Booking { ..first, client: "Bo" }]) fails :unknown_client("B1", "Bo")
}

test "names in the terms can't be repeated" {
  expect Ledger.new(terms([client("Ann"), client("ANN")], []), []) fails :repeated_client("ANN")
  expect Ledger.new(terms([], [deal(1, 5), deal(1, 5)]), []) fails :repeated_rebate("Northcast", _)
  expect Ledger.new(with_bonus(deal(1, 5).name, "tv"), []) fails :repeated_rebate("Northcast", _)

  var twice = valid()
  twice.publishers.push(Publisher { name: "Northcast" })
  expect Ledger.new(twice, []) fails :repeated_publisher("Northcast")
}

test "terms that contradict themselves are refused" {
  var unclear = valid()
  unclear.publishers[0].deals[0].count_only_channels = ["tv"]
  expect Ledger.new(unclear, []) fails :channel_earns_and_only_counts(_, "tv")

  var mistyped = valid()
  mistyped.clients[0].usable_space["Nortcast"] = 5
  expect Ledger.new(mistyped, []) fails :space_from_unknown_publisher("Ann", "Nortcast")
}

test "a second spelling is refused, since it would miss its deal" {
  expect Ledger.new(valid(), [booking("Ann", 1, "TV")]) fails :two_spellings("tv", "TV")
  expect Ledger.new(valid(), [
    Booking { ..booking("Ann", 1), publisher: "Northcast " },
  ]) fails :two_spellings("Northcast", "Northcast ")
}

test "spellings are checked in bonuses, count-only channels and the list of publishers" {
  radio: List<Booking> = [booking("Ann", 1, "radio")]
  expect Ledger.new(with_bonus("Growth", "radio"), radio) succeeds
  expect Ledger.new(with_bonus("Growth", "Radio"), radio) fails :two_spellings("Radio", "radio")

  var counted = valid()
  counted.publishers[0].deals[0].count_only_channels = ["Radio"]
  expect Ledger.new(counted, radio) fails :two_spellings("Radio", "radio")

  var twice = valid()
  twice.publishers.push(Publisher { name: "NORTHCAST" })
  expect Ledger.new(twice, []) fails :two_spellings("Northcast", "NORTHCAST")
}

test "bookings are refused if a total could overflow" {
  most = booking("Ann", Money.units(Int.max_value()))
  expect Ledger.new(valid(), [most, canceled(booking("Ann", 0.01))]).bookings.size == 2
  expect Ledger.new(valid(), [most, booking("Ann", 0.01)]) fails :too_large
  expect Ledger.new(terms([client("Ann")], [deal(1, 5), deal(1, 6)]), [most]) fails :too_large
  expect Ledger.new(with_bonus("Growth", "tv"), [most]) fails :too_large

  no_publishers = Terms { clients: [client("Ann")], publishers: [] }
  expect Ledger.new(no_publishers, [most]) succeeds
  expect Ledger.new(no_publishers, [most, booking("Ann", 0.01)]) fails :too_large
}

fn message(problem: Problem) -> Text { "{problem}" }

test message {
  :repeated_client("Ann")                      => `client "Ann" is listed twice`
  :repeated_publisher("Harbor")                => `publisher "Harbor" is listed twice`
  :repeated_rebate("Harbor", "Q1")             => `"Harbor" has two deals or bonuses named "Q1"`
  :unknown_client("B1", "Bo")                  => `booking "B1" is for "Bo", which has no contract`
  :two_spellings("tv", "TV")                   => `"tv" is also spelled "TV"`
  :space_from_unknown_publisher("Ann", "Harb") =>
    `"Ann" can use space from "Harb", which isn't a listed publisher`
  :channel_earns_and_only_counts("Q1", "tv")   =>
    `deal "Q1" has "tv" in both channels and count_only_channels`
}
