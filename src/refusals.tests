// Plants one mistake at each position of a valid input, since a check that looked only at the first
// publisher, deal or booking would pass the plain tests in ledger.tests.
import ./bookings { Booking, Period }
import ./deals { Deal }
import ./growth { Bonus }
import ./ledger { Ledger, Publisher, Terms }
import ./money { Money }
import ./samples { bonus, booking, canceled, client, day, deal }

fn tv_deal(name: Str) -> Deal { deal(1, 5, name: name, channels: ["tv"]) }

fn tv_bonus(name: Str) -> Bonus { bonus(name, channels: ["tv"]) }

// It has two of everything.
fn valid() -> Terms {
  Terms {
    clients: [client("Ann"), client("Bo")],
    publishers: ["Northcast", "Harbor"].map(name => Publisher {
      name,
      deals: [tv_deal("Deal 0"), tv_deal("Deal 1")],
      growth_bonuses: [tv_bonus("Bonus 0"), tv_bonus("Bonus 1")],
    }),
  }
}

fn valid_bookings() -> List<Booking> { [booking("Ann", 1), canceled(booking("Bo", 1))] }

test "the input without a mistake is accepted" {
  expect Ledger.new(valid(), valid_bookings()) succeeds
}

test "a second spelling is refused in any deal or bonus" {
  (publisher, at) = (each(0, 1), each(0, 1))
  var listed = valid(), counted = valid(), grown = valid()
  listed.publishers[publisher].deals[at].channels = ["radio", "TV"]
  counted.publishers[publisher].deals[at].count_only_channels = ["barter", "TV"]
  grown.publishers[publisher].growth_bonuses[at].channels = ["radio", "TV"]
  for agreed in [listed, counted, grown] {
    expect Ledger.new(agreed, valid_bookings()) fails :two_spellings(_, _)
  }
}

test "a second spelling is refused in any booking, even a canceled one" {
  at = each(0, 1)
  var channel = valid_bookings(), publisher = valid_bookings()
  channel[at].channel = " tv"
  publisher[at].publisher = "HARBOR"
  expect Ledger.new(valid(), channel) fails :two_spellings("tv", " tv")
  expect Ledger.new(valid(), publisher) fails :two_spellings("Harbor", "HARBOR")
}

test "a repeated name or an unclear channel is refused in any deal" {
  (publisher, at) = (each(0, 1), each(0, 1))
  var repeated = valid(), unclear = valid()
  repeated.publishers[publisher].deals[at].name = each("Bonus 0", "Bonus 1")
  unclear.publishers[publisher].deals[at].channels = ["tv", "radio"]
  unclear.publishers[publisher].deals[at].count_only_channels = ["barter", "radio"]
  expect Ledger.new(repeated, []) fails :repeated_rebate(_, _)
  expect Ledger.new(unclear, []) fails :channel_earns_and_only_counts(_, "radio")
}

test "any client is refused if it's listed again, or names an unknown publisher" {
  at = each(0, 1)
  var repeated = valid(), mistyped = valid()
  repeated.clients.push(client(" {repeated.clients[at].name} "))
  mistyped.clients[at].usable_space = Map.of_pairs([("Harbor", 1), ("harbor", 1)])
  expect Ledger.new(repeated, []) fails :repeated_client(_)
  expect Ledger.new(mistyped, []) fails :space_from_unknown_publisher(_, "harbor")
}

test "ids that differ only in surrounding white space are refused, canceled or not" {
  space = each(" ", "  ", "\t", "\r\n", "\u{a0}", "\u{3000}")
  plain = Booking { ..booking("Ann", 1), id: "B1" }
  padded = Booking { ..booking("Bo", 2), id: each("B1{space}", "{space}B1", "{space}B1 ") }
  expect Ledger.new(valid(), [padded]).bookings == [padded]
  for other in [plain, canceled(plain), Booking { ..plain, id: "   B1" }] {
    between = booking("Ann", 3)
    expect Ledger.new(valid(), [other, between, padded]) fails :repeated_booking(_)
    expect Ledger.new(valid(), [padded, between, other]) fails :repeated_booking(_)
  }
}

test "ids that differ in case, or in white space inside them, are distinct" {
  booked = ["B1", "b1", "B 1", "B  1"].map(id => Booking { ..booking("Ann", 1), id })
  expect Ledger.new(valid(), booked).bookings == booked
}

// Returns why the input is refused.
fn refusal(agreed: Terms, booked: List<Booking>) -> Text? {
  _ = Ledger.new(agreed, booked) catch problem { return "{problem}" }
  none
}

fn with_channels() -> Terms {
  Terms { ..valid(), channels: ["radio", "tv", "barter", "cinema"] }
}

// A near miss is refused as unlisted, and not as a second spelling, which wouldn't say where it is.
fn unlisted_channel() -> Text { each("tb", "TV", "tv ", "t\u{200b}v", "Cinema") }

test "an unlisted channel is refused in any deal or bonus" {
  (publisher, at, channel) = (each(0, 1), each(0, 1), unlisted_channel())
  var earning = with_channels(), counted = with_channels(), grown = with_channels()
  earning.publishers[publisher].deals[at].channels = ["radio", channel]
  counted.publishers[publisher].deals[at].count_only_channels = ["barter", channel]
  grown.publishers[publisher].growth_bonuses[at].channels = ["radio", channel]
  reason = "has \"{channel}\", which isn't a listed channel"
  expect refusal(earning, []) == "deal \"Deal {at}\" {reason}"
  expect refusal(counted, []) == "deal \"Deal {at}\" {reason}"
  expect refusal(grown, []) == "bonus \"Bonus {at}\" {reason}"
}

test "an unlisted channel is refused in any booking, even if it's canceled or with another publisher" {
  (at, channel) = (each(0, 1), unlisted_channel())
  var booked = valid_bookings()
  booked[at] = Booking { ..booked[at], id: "B1", channel, publisher: each("Harbor", "Unlisted") }
  expect refusal(with_channels(), booked)
    == "booking \"B1\" has \"{channel}\", which isn't a listed channel"
}

test "a listed channel needn't be used, and a deal or bonus may still cover them all" {
  var agreed = with_channels()
  agreed.publishers[0].deals[0].channels = none
  agreed.publishers[0].growth_bonuses[0].channels = none
  expect Ledger.new(agreed, valid_bookings()) succeeds
}

test "two spellings of a channel may both be listed, and can't both be used" {
  agreed = Terms { ..valid(), channels: ["tv", "TV"] }
  expect Ledger.new(agreed, valid_bookings()) succeeds
  expect Ledger.new(agreed, [booking("Ann", 1, "TV")]) fails :two_spellings("tv", "TV")
}

test "an empty list allows no channel" {
  agreed = Terms { channels: [], clients: [client("Ann")], publishers: [] }
  expect refusal(agreed, []) is none
  expect refusal(agreed, [booking("Ann", 1)]) is not none
}

// As with channels, a near miss is refused as unlisted.
test "an unlisted publisher is refused in any booking, even a canceled one" {
  (at, publisher) = (each(0, 1), each("North cast", "NORTHCAST", "Harbor ", "quay", "Quay "))
  var booked = valid_bookings()
  booked[at] = Booking { ..booked[at], id: "B1", publisher }
  expect refusal(Terms { ..valid(), other_publishers: ["Dock", "Quay"] }, booked)
    == "booking \"B1\" is with \"{publisher}\", which isn't in publishers or other_publishers"
}

test "a booking may be with a publisher in either list, and an empty list allows no others" {
  booked = ["Northcast", "Harbor", "Quay"].map(publisher => {
    Booking { ..booking("Ann", 1), id: publisher, publisher }
  })

  expect Ledger.new(Terms { ..valid(), other_publishers: ["HARBOR", "Quay"] }, booked) succeeds
  expect Ledger.new(Terms { ..valid(), other_publishers: [] }, booked[..2]) succeeds
  expect Ledger.new(Terms { ..valid(), other_publishers: [] }, booked) fails :unknown_publisher(
    "Quay",
    "Quay",
  )
}

fn lasting(days: Int, from: Str) -> Period {
  Period { from: day(from), to: day(from).plus_days(days - 1) else panic("the date exists") }
}

test "any bonus is refused if its two periods differ by over seven days, either way" {
  (publisher, at) = (each(0, 1), each(0, 1))
  (shorter, extra) = (each(1, 90, 365), each(0, 1, 6, 7, 8, 9, 184, 365))
  for (before, after) in [(shorter, shorter + extra), (shorter + extra, shorter)] {
    var agreed = valid()
    agreed.publishers[publisher].growth_bonuses[at] = Bonus {
      ..tv_bonus("Uneven"),
      baseline: lasting(before, "2024-02-01"),
      period: lasting(after, "2026-12-20"),
    }

    found = refusal(agreed, [])
    expect if extra <= 7 { found is none } else { found?.contains(`"Uneven"`) == true }
  }
}

test "the limit on bookings is set by the publisher with the most deals and bonuses" {
  var agreed = valid()
  agreed.publishers[each(0, 1)].deals.push(tv_deal("A fifth rebate"))
  most = booking("Ann", Money.units(Int.max_value() / 5))
  expect Ledger.new(agreed, [most]) succeeds
  expect Ledger.new(agreed, [most, booking("Bo", 0.01)]) fails :too_large
}
