import ./deals { Deal }
import ./ledger { Ledger }
import ./random_input
import ./samples { booking, client, deal, terms }
import ./settlement { settle }

test "a deal that reached a tier isn't said to have missed its threshold" {
  exactly_on_it = Deal { ..deal(1000, 5), method: :marginal }
  under_a_cent = deal(1000, 0.0001)
  agreed = terms([client("Ann")], [each(exactly_on_it, deal(500, 0), under_a_cent)])
  books = Ledger.new(agreed, [booking("Ann", 1000)])
  settlements = settle(books)
  var explainer = Explainer.new(settlements)
  expect explainer.treatments(books.bookings[0]).map(found => describe(found.role))
    == ["counts only: the deal reached a tier but pays nothing"]
}

test "each booking earns under its own best exclusive deal, and the others say that it lost" {
  agreed = terms(
    [client("Ann")],
    [
      deal(0, 2, name: "All media"),
      deal(0, 2, name: "Broadcast", space_percent: 1, channels: ["tv", "radio"]),
      Deal { ..deal(0, 4), name: "TV", channels: ["tv"], count_only_channels: ["radio"] },
      deal(0, 2, name: "Web", channels: ["web"]),
      deal(0, 9, :on_top, name: "Loyalty", channels: ["tv"]),
    ],
  )

  books = Ledger.new(agreed, ["tv", "radio", "web"].map(channel => booking("Ann", 1000, channel)))
  settlements = settle(books)
  var explainer = Explainer.new(settlements)
  var said = List<Text>()
  for one in books.bookings {
    for found in explainer.treatments(one) {
      said.push("{one.channel}, {found.rebate.name()}: {describe(found.role)}")
    }
  }

  expect said == [
    "tv, All media: counts only: it earns under another exclusive deal",
    "tv, Broadcast: counts only: it earns under another exclusive deal",
    "tv, TV: counts and earns",
    "tv, Loyalty: counts and earns",
    "radio, All media: counts only: it earns under another exclusive deal",
    "radio, Broadcast: counts and earns",
    "radio, TV: counts only: its channel doesn't earn",
    "web, All media: counts and earns",
    "web, Web: counts only: it earns under another exclusive deal",
  ]
}

test "remembering a slot's treatments changes none of them" (seed: u32) {
  (agreed, booked) = random_input.generate(seed, :ordinary)
  settlements = settle(Ledger.new(agreed, booked))
  var repeating = Explainer.new(settlements), remembering = Explainer.new(settlements)
  repeating.most_to_repeat = 1000
  remembering.most_to_repeat = 0
  for one in booked {
    expect remembering.treatments(one) == repeating.treatments(one)
  }
}
