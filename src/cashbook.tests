import ./money { Money }
import ./samples { bonus, client, deal, payment }

fn agreed() -> Terms {
  Terms {
    clients: [client("Ann"), client("Bo")],
    publishers: [
      Publisher {
        name: "Northcast",
        deals: [deal(0, 5, name: "TV")],
        growth_bonuses: [bonus("Growth")],
      },
      Publisher { name: "Harbor", deals: [deal(0, 5, name: "Print")] },
    ],
  }
}

// Each reversal comes before what it reverses.
fn valid() -> List<Payment> {
  [
    payment(:refunded, "Northcast", 10, "TV"),
    payment(:received, "Northcast", 30, "TV"),
    payment(:received, "Northcast", 5, "Growth"),
    payment(:refunded, "Harbor", 3),
    payment(:received, "Harbor", 7),
    payment(:recovered, "Bo", 1),
    payment(:paid, "Bo", 9),
  ]
}

// Returns why the valid payments are refused with this one at either end or among them.
fn refusal(added: Payment) -> Text {
  var moved = valid()
  moved.insert(each(0, 3, moved.size), Payment { ..added, id: "P9" })
  _ = Cashbook.new(agreed(), moved) catch problem { return "{problem}" }
  "accepted"
}

test "payments are netted for each party and rebate, in any order" {
  expect Cashbook.new(agreed(), each(valid(), valid().reversed())) == Cashbook {
    received: [Receipts { named: [20, 5], unnamed: 0 }, Receipts { named: [0], unnamed: 4 }],
    paid: [0, 8],
  }
}

test "a client and a publisher may share a name" {
  same = Terms { clients: [client("Ann")], publishers: [Publisher { name: "Ann" }] }
  expect Cashbook.new(same, [payment(:received, "Ann", 5), payment(:paid, "Ann", 2)])
    == Cashbook { received: [Receipts { named: [], unnamed: 5 }], paid: [2] }
  expect Cashbook.new(same, [
    payment(:received, "Ann", 5),
    payment(:recovered, "Ann", 2),
  ]) fails :recovered_too_much("Ann")
}

test "ids are the same if they differ only in surrounding white space, and not if in case" {
  first = Payment { ..payment(:paid, "Ann", 1), id: "P1" }
  again = Payment { ..payment(:received, "Harbor", 1), id: each("P1", " P1", "P1\t", "P1\u{a0}") }
  expect Cashbook.new(agreed(), [first] + valid() + [again]) fails :repeated_payment(_)
  expect Cashbook.new(agreed(), [again, first]) fails :repeated_payment("P1")
  expect Cashbook.new(agreed(), [first, Payment { ..first, id: each("p1", "P 1") }]) succeeds
}

test "a publisher's row must have exactly a listed publisher" {
  party = each("Ann", "harbor", "Harbor ", "Unlisted", "")
  expect refusal(payment(each(:received, :refunded), party, 0))
    == "payment \"P9\" has \"{party}\", which isn't a listed publisher"
}

test "a client's row must have exactly a listed client" {
  party = each("Harbor", "ann", " Ann", "")
  expect refusal(payment(each(:paid, :recovered), party, 0))
    == "payment \"P9\" has \"{party}\", which isn't a listed client"
}

test "a publisher's row can name only its own rebates" {
  name: Text = each("Print", "tv", "TV ", " ")
  expect refusal(payment(each(:received, :refunded), "Northcast", 0, name))
    == "payment \"P9\" has \"{name}\", which isn't a deal or bonus of \"Northcast\""
}

test "a client's row can't name a rebate" {
  expect refusal(payment(each(:paid, :recovered), "Bo", 0, "TV"))
    == `payment "P9" is a client's, so it can't name a rebate`
}

test "no more can be recovered than that client was paid" {
  expect refusal(payment(:recovered, "Bo", 8)) == "accepted"
  expect refusal(payment(:recovered, "Bo", 8.01))
    == `more was recovered from "Bo" than was paid to it`
  expect refusal(payment(:recovered, "Ann", 0.01))
    == `more was recovered from "Ann" than was paid to it`
}

test "no more can be refunded than that publisher paid for the same rebate" {
  expect refusal(payment(:refunded, "Northcast", 5, "Growth")) == "accepted"
  expect refusal(payment(:refunded, "Northcast", 5.01, "Growth"))
    == `more was refunded to "Northcast" than was received from it for "Growth"`
}

test "for refunds, an empty rebate is a name of its own" {
  expect refusal(payment(:refunded, "Harbor", 0.01, "Print"))
    == `more was refunded to "Harbor" than was received from it for "Print"`
  expect refusal(payment(:refunded, "Northcast", 0.01))
    == `more was refunded to "Northcast" than was received from it with no rebate named`
}

test "each kind of payment may come to the largest amount, and no more" {
  most = Money.units(Int.max_value())
  moved: List<Payment> = [
    payment(:received, "Harbor", most),
    payment(:refunded, "Harbor", most),
    payment(:paid, "Ann", most),
    payment(:recovered, "Ann", most),
  ]

  expect Cashbook.new(agreed(), moved) succeeds
  more = each(
    payment(each(:received, :refunded), "Northcast", 0.01),
    payment(each(:paid, :recovered), "Bo", 0.01),
  )
  expect Cashbook.new(agreed(), moved + [more]) fails :too_large
}
