import ./bookings { Booking }
import ./deals { Deal }
import ./ledger { Ledger, Terms }
import ./samples { bonus, booking, canceled, client, deal, passing_terms, space_deal, terms }
import ./settlement { settle }

fn first_statement(agreed: Terms, booked: List<Booking>) -> Text {
  settlements = settle(Ledger.new(agreed, booked))
  for_clients(agreed.clients, settlements)[0].text()
}

test "a statement says when a threshold was missed" {
  text = first_statement(terms([client("Ann")], [deal(1000, 5)]), [booking("Ann", 999.99)])
  expect text.contains("Didn't reach the first tier, from 1,000.00\n")
}

test "a statement says why there's no growth bonus" {
  agreed = terms([client("Ann")], [], [bonus()])
  expect first_statement(agreed, [booking("Ann", 5)]).contains("nothing was spent in the baseline")
  expect first_statement(agreed, [booking("Ann", 5, date: "2025-06-01")])
    .contains("didn't grow enough")
}

test "a client isn't shown a deal that it had no spending in" {
  agreed = terms([client("Ann"), client("Bo")], [deal(0, 5)])
  text = first_statement(agreed, [canceled(booking("Ann", 5)), booking("Bo", 5)])
  expect text.contains("You had no spending") and not text.contains("Northcast")
}

test "a name can't add a line to a statement" {
  text = first_statement(terms([client("Ann\n  Payment to you")], []), [])
  expect text.starts_with("Rebate statement for Ann\u{fffd}  Payment to you\n")
}

test "nor can a deal's name" {
  forged = Deal { ..deal(0, 5), name: "Deal\n  Payment to you" }
  text = first_statement(terms([client("Ann")], [forged]), [booking("Ann", 5)])
  expect text.contains("Northcast: Deal\u{fffd}  Payment to you, 2026-01-01")
}

test "nor can the name of a deal that passed on space" {
  forged = space_deal("Deal\n  Payment to you", "tv", 0, 10)
  agreed = passing_terms([client("Ann", room: 5), client("Bo")], [forged])
  text = first_statement(agreed, [booking("Ann", 1, "radio"), booking("Bo", 100)])
  expect text.contains("to you\n  Northcast: Deal\u{fffd}  Payment to you    ")
}

test "a statement lists only the rebates that passed it space, and adds that to what it earned" {
  agreed = passing_terms(
    [client("Ann", room: 500), client("Bo")],
    [space_deal("Radio", "radio", 0, 10), space_deal("TV", "tv", 0, 10)],
  )
  settlements = settle(Ledger.new(agreed, [booking("Ann", 30, "radio"), booking("Bo", 100)]))
  made = for_clients(agreed.clients, settlements)
  expect made[0].passed_on == [PassedSpace { publisher: "Northcast", rebate: "TV", space: 10 }]
  expect made[0].total(payout => payout.space) == 3 and made[0].free_space() == 13
  expect made[1].passed_on.is_empty() and not made[1].text().contains("Spare space")
}

test "a marginal deal's working shows the band below its first tier, which is in the average" {
  banded = Deal { ..deal(1_000_000, 5), method: :marginal }
  text = first_statement(terms([client("Ann")], [banded]), [booking("Ann", 1_200_000)])
  expect text.lines()[3..6] == [
    "  Pays the average of these rates over the spending that counted",
    "    from 0.00: 0% cash",
    "    from 1,000,000.00: 5% cash",
  ]
}
