import ./bookings { Booking }
import ./ledger { Ledger, Terms }
import ./samples { bonus, booking, canceled, client, passing_terms, space_deal, terms }
import ./settlement { settle }

fn passed_on(agreed: Terms, booked: List<Booking>) -> List<Placement> {
  settle(Ledger.new(agreed, booked))[0].passed_on
}

test "nothing is passed on unless the publisher allows it" {
  agreed = terms([client("Ann"), client("Bo", room: 500)], [space_deal("TV", "tv", 0, 10)])
  expect passed_on(agreed, [booking("Ann", 1000), booking("Bo", 1, "radio")]) == []
}

test "a cent of delivered spending qualifies a client, on any date and in any channel" {
  agreed = passing_terms([client("Ann"), client("Bo", room: 500)], [space_deal("TV", "tv", 0, 10)])
  spent = booking("Bo", 0.01, "radio", each("0001-01-01", "2026-06-01", "9999-12-31"))
  expect passed_on(agreed, [booking("Ann", 1000), spent])
    == [Placement { given: [0, 100], unplaced: 0 }]
}

test "a canceled booking, a free one or another publisher's doesn't qualify a client" {
  agreed = passing_terms([client("Ann"), client("Bo", room: 500)], [space_deal("TV", "tv", 0, 10)])
  elsewhere = Booking { ..booking("Bo", 7), publisher: "Harbor" }
  booked = [booking("Ann", 1000), canceled(booking("Bo", 5)), booking("Bo", 0), elsewhere]
  expect passed_on(agreed, booked) == [Placement { given: [0, 0], unplaced: 100 }]
}

test "space that a later rebate's earner needs isn't filled by an earlier one's spare space" {
  agreed = passing_terms(
    [client("Ann"), client("Bo", room: 80)],
    [space_deal("TV", "tv", 0, 10), space_deal("Radio", "radio", 0, 10)],
  )
  expect passed_on(agreed, [booking("Ann", 1000), booking("Bo", 500, "radio")])
    == [Placement { given: [0, 30], unplaced: 70 }, Placement { given: [0, 0], unplaced: 0 }]
}

test "a client whose spending fell gets a deal's spare space, but none of the bonus's" {
  agreed = passing_terms(
    [client("Ann"), client("Fell", room: 900), client("Flat", room: 100)],
    [space_deal("Radio", "radio", 0, 10)],
    [bonus("TV growth", 4, 5, channels: ["tv"])],
  )
  booked = [
    booking("Ann", 1000, "radio"),
    booking("Ann", 2000.01),
    booking("Fell", 100, date: "2025-06-01"),
    booking("Fell", 99.99),
    booking("Flat", 100, date: "2025-06-01"),
    booking("Flat", 100),
  ]
  expect passed_on(agreed, booked) == [
    Placement { given: [0, 90, 10], unplaced: 0 },
    Placement { given: [0, 0, 90], unplaced: 10 },
  ]
}
