import ./samples { booking, canceled }

const example_terms: [u8] = embed "../example/terms.json"
const header = "id,client,publisher,channel,date,amount,status\n"

// Returns why the example's terms are refused after an edit.
fn terms_error(original: Str, replacement: Str) -> Text {
  _ = read_terms(example_terms.replace(original, replacement)) catch e { return "{e}" }
  "accepted"
}

fn bookings_error(source: Str) -> Text {
  _ = read_bookings(source) catch e { return "{e}" }
  "accepted"
}

test "the example's terms are read exactly" {
  agreed = read_terms(example_terms)
  expect agreed.clients.map(client => client.contract.agency_percent) == [0, 10, 15]
  expect agreed.clients[1].usable_space.get("Northcast") == 5000
  expect agreed.publishers[0].deals[1].tiers[1].cash_percent == 2.5
}

test "a mistake in the terms is refused, with its place" {
  expect terms_error(`"agency_percent": 15`, `"agency_pct": 15`)
    == `"clients[2].contract": line 11: the name at column 45 isn't allowed here. Did you mean agency_percent?`
  expect terms_error(`"agency_percent": 15`, `"agency_percent": 101`)
    == `"clients[2].contract.agency_percent": must be from 0 to 100`
  expect terms_error(`"from": 500000`, `"from": 1000000`)
    == `"publishers[0].deals[0].tiers": must go from lowest to highest`
  expect terms_error(`"from_growth_percent": 10`, `"from_growth_percent": -1`)
    == `"publishers[0].growth_bonuses[0].tiers[0].from_growth_percent": can't be negative`
  expect terms_error(`"from": "2025-01-01"`, `"from": "2026-01-01"`)
    == `"publishers[0].growth_bonuses[0].baseline": ends before it begins`
  expect terms_error(`"to": "2025-12-31"`, `"to": "2026-01-01"`)
    == `"publishers[0].growth_bonuses[0]": the baseline must end before the period begins`
  expect terms_error(`["tv"]`, "[]")
    == `"publishers[0].deals[0].channels": must name a channel, or be left out`
  expect terms_error(`"overlap": "exclusive",`, "") == `"publishers[0].deals[0].overlap": is needed`
  expect terms_error(`"Northcast": 3000`, `"Northcast": 3000, "Northcast": 1`)
    == `"clients[0].usable_space.*, line 5": appears twice`
}

test "pass_on_spare_space is false by default, and can only be true or false" {
  expect not read_terms(example_terms).publishers[0].pass_on_spare_space

  value = each(`"sometimes"`, `"true"`, "1", "null", "[]")
  expect terms_error(`"deals"`, `"pass_on_spare_space": ` + value + `, "deals"`)
    .starts_with(`"publishers[0].pass_on_spare_space"`)
}

test "other_publishers may be left out, and is otherwise a list of any strings" {
  expect read_terms(
    example_terms.replace(`"other_publishers": ["Harbor Press"],`, "")
  ).other_publishers is none
  expect terms_error(`["Harbor Press"]`, each("[]", `["", " ", "Quay", "Quay"]`)) == "accepted"

  value = each("null", `"Harbor Press"`, "true", "1", `{}`, "[null]", "[1]", `[["Harbor Press"]]`)
  expect terms_error(`["Harbor Press"]`, value).starts_with(`"other_publishers`)
}

test "a null list of channels is taken as no list" {
  source = example_terms.replace(`["tv", "radio", "print", "barter"]`, "null")
  expect read_terms(source).channels is none
}

test "a bonus needs tiers that rise" {
  tier = `{ "from_growth_percent": 10, "cash_percent": 4 }`
  place = `"publishers[0].growth_bonuses[0].tiers"`
  expect terms_error(tier, "") == "{place}: must have a tier"
  expect terms_error(tier, "{tier}, {tier}") == "{place}: must go from lowest to highest"
}

// Each of the example's tiers, with its threshold and its rates as they're written there.
const example_tiers: List<(Text, Text, Text)> = [
  ("deals[0].tiers[0]", `"from": 500000`, `"cash_percent": 3`),
  ("deals[0].tiers[1]", `"from": 1000000`, `"cash_percent": 5, "space_percent": 1`),
  ("deals[1].tiers[0]", `"from": 0`, `"cash_percent": 1`),
  ("deals[1].tiers[1]", `"from": 1000000`, `"cash_percent": 2.5`),
  ("growth_bonuses[0].tiers[0]", `"from_growth_percent": 10`, `"cash_percent": 4`),
]

test "any tier is accepted just if it has a rate, and each rate that's written is a number" {
  (place, threshold, rates) = example_tiers[each(0..example_tiers.size)]
  (cash, space) = (each("", "null", "0", "7.5"), each("", "null", "0", "7.5"))
  var tier = copy threshold
  if cash != "" { tier += ", \"cash_percent\": {cash}" }
  if space != "" { tier += ", \"space_percent\": {space}" }

  expected: Text = match (cash, space) {
    ("", "") => "\"publishers[0].{place}\": needs a cash_percent or space_percent"
    ("null", _) => "\"publishers[0].{place}.cash_percent\": is null"
    (_, "null") => "\"publishers[0].{place}.space_percent\": is null"
    else => "accepted"
  }

  expect terms_error("{threshold}, {rates}", tier) == expected
}

test "bookings may have their columns in any order, and others beside them" {
  source = "status,note,id,client,publisher,channel,date,amount\r\n"
    + "canceled,late,B1,\"Ann, Inc.\",Northcast,tv,2026-06-01,12.5\r\n"
  expect read_bookings(source) == [Booking { ..canceled(booking("Ann, Inc.", 12.5)), id: "B1" }]
}

test "a mistake in a booking is refused, with its line" {
  expect bookings_error("{header}B1,Ann,N,tv,2026-06-01,-5,delivered")
    == "amount: can't be negative, on line 2"
  expect bookings_error("{header}B1,Ann,N,tv,2026-06-01,1.005,delivered")
    == "amount: must be a number with at most 2 decimal places, on line 2"
  expect bookings_error("{header}B1,Ann,N,tv,2026-02-30,5,delivered")
    == "date: must be a date, such as 2026-01-02, on line 2"
  expect bookings_error("{header}B1,Ann,N,tv,2026-06-01,5,")
    == "status: is empty, but must be one of the allowed values (delivered, canceled), on line 2"
  expect bookings_error("{header}B1, ,N,tv,2026-06-01,5,delivered")
    == "client: can't be blank, on line 2"
  expect bookings_error("id,client\nB1,Ann")
    == "publisher: there's no column with this name, on line 1"
  expect bookings_error("") == "id: there's no column with this name, on line 1"
  expect bookings_error("id,client\n") == "publisher: there's no column with this name, on line 1"
}

const payments_header = "id,kind,party,rebate,amount\n"

fn payments_error(source: Str) -> Text {
  _ = read_payments(source) catch e { return "{e}" }
  "accepted"
}

test "payments may have their columns in any order, and others beside them" {
  source = "amount,date,rebate,party,kind,id\r\n12.5,2027-01-04,TV,\"North, Inc.\",refunded,P1\r\n"
  expect read_payments(source)
    == [Payment { id: "P1", kind: :refunded, party: "North, Inc.", rebate: "TV", amount: 12.5 }]
}

test "there may be no payments" { expect read_payments(payments_header) == [] }

test "an empty cell names no rebate, even in quotes, but a space isn't empty" {
  rows = "P1,paid,Ann,,1\nP2,paid,Ann,\"\",1\nP3,paid,Ann, ,1\n"
  expect read_payments(payments_header + rows).map(payment => payment.rebate) == [none, none, " "]
}

test "a mistake in a payment is refused, with its line" {
  expect payments_error("{payments_header}P1,paid,Ann,,-5")
    == "amount: can't be negative, on line 2"
  expect payments_error("{payments_header}P1,paid,Ann,,1.005")
    == "amount: must be a number with at most 2 decimal places, on line 2"
  expect payments_error("{payments_header}P1,sent,Ann,,5")
    == "kind: must be one of the allowed values (received, refunded, paid, recovered), on line 2"
  expect payments_error("{payments_header} ,paid,Ann,,5") == "id: can't be blank, on line 2"
  expect payments_error("id,kind,party,amount\n")
    == "rebate: there's no column with this name, on line 1"
  expect payments_error("") == "id: there's no column with this name, on line 1"
}
