import ./deals { Deal }
import ./ledger { Publisher }
import ./samples { booking, canceled, client, deal, terms }
import ./settlement { settle }
import ./tiers { Tier }

fn with_harbor(original: Booking) -> Booking {
  Booking { ..original, id: "Harbor {original.id}", publisher: "Harbor" }
}

test "the cash to collect is added up over rebates and publishers" {
  var agreed = terms([client("Ann")], [deal(0, 10), deal(0, 1, :on_top)])
  agreed.publishers.push(Publisher { name: "Harbor", deals: [deal(0, 5)] })
  books = Ledger.new(agreed, [booking("Ann", 1000), with_harbor(booking("Ann", 400))])
  expect publishers_table(settle(books)).lines() == [
    "Publisher  Cash to collect",
    "Northcast           110.00",
    "Harbor               20.00",
    "In all              130.00",
  ]
}

test "spending outside every deal is added up for each publisher and channel" {
  agreed = terms([client("Ann"), client("Bo")], [Deal { ..deal(0, 10), channels: ["tv"] }])
  books = Ledger.new(agreed, [
    booking("Ann", 1, "radio"),
    booking("Ann", 20, "print"),
    with_harbor(booking("Ann", 300, "radio")),
    booking("Bo", 4000, "radio"),
    canceled(booking("Bo", 50_000, "radio")),
    booking("Bo", 600_000, "tv"),
  ])

  expect uncovered_table(books.bookings, settle(books)).trim().lines() == [
    "Publisher  Channel  Spending outside every deal and bonus",
    "Northcast  radio                                 4,001.00",
    "Northcast  print                                    20.00",
    "Harbor     radio                                   300.00",
  ]
}

test "leftover space isn't called unusable while a client that didn't earn it has room" {
  free = Deal { ..deal(0, 0), tiers: [Tier { from: 0, space_percent: 10 }] }
  bo = client("Bo", room: 500)
  books = Ledger.new(terms([client("Ann"), bo], [free]), [booking("Ann", 1000)])
  expect text(books, settle(books))
    .contains(amount_line("Free space that its earners couldn't use", 100))
}
