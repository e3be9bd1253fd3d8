// These tests run the real main on a simulated machine, with the files in example/.
import json
import server/scenarios { CommandResult, run_command, write_file }
import ./clients { Client }
import ./growth { Bonus }
import ./ledger { Publisher, Terms }
import ./money { Amount }
import ./samples { between, bonus, client, deal, passing_terms, space_deal, terms, year }
import ./tiers { Tier }

const example_terms: Str = embed "../example/terms.json"
const example_bookings: Str = embed "../example/bookings.csv"
const example_payments: Str = embed "../example/payments.csv"
const example_statements: Str = embed "../example/statements.txt"
const example_reconciliation: Str = embed "../example/reconciliation.txt"
const example_explanation: Str = embed "../example/explanation.csv"
const example_balances: Str = embed "../example/balances.txt"

with scenarios

fn with_example(scene: fn()) {
  files = [("terms", example_terms), ("bookings", example_bookings), ("payments", example_payments)]
  scenarios.run(main, autostart: false, files: files.map(x => (x.0, x.1.bytes)), scene)
}

fn failure(exit_code: u8, message: Str) -> CommandResult {
  CommandResult { exit_code, stderr: "rebates: {message}\n" }
}

test "the example's statements" {
  with_example(() => {
    expect run_command("statements terms bookings") == CommandResult { stdout: example_statements }
  })
}

test "the example's reconciliation" {
  with_example(() => {
    expect run_command("reconcile terms bookings")
      == CommandResult { stdout: example_reconciliation }
  })
}

test "a canceled booking isn't listed as spending outside every deal" {
  with_example(() => {
    write_file("bookings", example_bookings.replace("18500.00,delivered", "18500.00,canceled"))
    report = run_command("reconcile terms bookings").stdout
    expect report.contains("In all") and not report.contains("outside every deal")
  })
}

test "the example's explanation" {
  with_example(() => {
    expect run_command("explain terms bookings") == CommandResult { stdout: example_explanation }
  })
}

test "an explanation shows a missed threshold, and holds no formula for a spreadsheet to run" {
  with_example(() => {
    write_file("terms", example_terms.replace("500000", "999999"))
    write_file("bookings", example_bookings.replace("B04", "=B04").replace("barter", "print"))
    rows = run_command("explain terms bookings").stdout
    start = `"'=B04","Alder Foods","Northcast","450000.00"`
    expect rows.contains(start + `,"TV volume","counts only: the deal's threshold wasn't passed"`)
    expect rows.contains(start + `,"All media","counts and earns"`)
  })
}

test "one client's statement names no other client" {
  with_example(() => {
    statement = run_command("statements terms bookings --client 'Birch Bank'").stdout
    expect statement.starts_with("Rebate statement for Birch Bank\n")
    expect example_statements.contains(statement)
    expect not statement.contains("Alder") and not statement.contains("Cedar")
    expect run_command("statements terms bookings --client Birch")
      == failure(1, `there's no client named "Birch"`)
    expect run_command("statements terms bookings --client 'birch bank'")
      == failure(1, `there's no client named "birch bank"`)
  })
}

test "the largest bookings that are accepted can be reported" {
  // With three rebates, the bookings may come to a third of the largest amount.
  booked = """
    id,client,publisher,channel,date,amount,status
    B1,Birch Bank,Northcast,tv,2025-06-01,0.01,delivered
    B2,Birch Bank,Northcast,tv,2026-06-01,30744573456182586.01,delivered
    """
  command = each("statements", "reconcile", "explain")
  with_example(() => {
    write_file(
      "terms",
      example_terms
        .replace(`"cash_percent": 5`, `"cash_percent": 100`)
        .replace(`"cash_percent": 4`, `"cash_percent": 100`)
        .replace("exclusive", "on_top")
        .replace("2.5", "100"),
    )
    write_file("bookings", booked)
    expect run_command("{command} terms bookings").exit_code == 0

    write_file("bookings", booked.replace("586.01", "586.02"))
    expect run_command("{command} terms bookings")
      == failure(1, "the bookings are too large for their rebates to be added up")
  })
}

test "bad input prints a reason, and no report" {
  with_example(() => {
    expect run_command("statements terms x") == failure(2, `"x": no such file or folder`)
    expect run_command("statements x bookings") == failure(2, `"x": no such file or folder`)

    write_file("bad", example_terms.replace("15", "150"))
    expect run_command("statements bad bookings")
      == failure(1, `bad: "clients[2].contract.agency_percent": must be from 0 to 100`)

    write_file("bad", example_bookings.replace("18500", "-18500"))
    expect run_command("statements terms bad")
      == failure(1, "bad: amount: can't be negative, on line 12")

    write_file("bad", example_bookings.replace("B11", "B10"))
    expect run_command("statements terms bad") == failure(1, `booking "B10" is listed twice`)
  })
}

test "a short baseline is refused, since it would pay a client whose spending fell" {
  command = each("statements", "reconcile", "explain")
  with_example(() => {
    write_file("terms", example_terms.replace("2025-12-31", "2025-06-30"))
    expect run_command("{command} terms bookings") == failure(
      1,
      `bonus "TV growth" has a baseline and a period that differ in length by more than 7 days`,
    )
  })
}

test "a booking that's repeated with a padded id is refused" {
  again = "B04 ,Alder Foods,Northcast,tv,2026-03-02,450000.00,delivered\n"
  command = each("statements", "reconcile", "explain")
  with_example(() => {
    write_file("bookings", example_bookings + again)
    expect run_command("{command} terms bookings") == failure(1, `booking "B04 " is listed twice`)
  })
}

test "a mistyped channel is refused" {
  command = each("statements", "reconcile", "explain")
  with_example(() => {
    write_file("bookings", example_bookings.replace("tv,2026-03-02", "tb,2026-03-02"))
    expect run_command("{command} terms bookings")
      == failure(1, `booking "B04" has "tb", which isn't a listed channel`)
  })
}

test "a mistyped publisher is refused" {
  command = each(
    "statements terms bookings",
    "reconcile terms bookings",
    "explain terms bookings",
    "balances terms bookings payments",
  )
  with_example(() => {
    write_file(
      "bookings",
      example_bookings.replace("Northcast,tv,2026-03-02", "North cast,tv,2026-03-02"),
    )
    expect run_command(command) == failure(
      1,
      `booking "B04" is with "North cast", which isn't in publishers or other_publishers`,
    )
  })
}

test "other_publishers changes no report, even with a name that's unused or in both lists" {
  line = `"other_publishers": ["Harbor Press"],`
  replacement = each("", `"other_publishers": ["Harbor Press", "Quay Radio", "Northcast"],`)
  (command, report) = each(
    ("statements terms bookings", example_statements),
    ("reconcile terms bookings", example_reconciliation),
    ("explain terms bookings", example_explanation),
    ("balances terms bookings payments", example_balances),
  )
  expect example_terms.contains(line)
  with_example(() => {
    write_file("terms", example_terms.replace(line, replacement))
    expect run_command(command) == CommandResult { stdout: report }
  })
}

test "one of the other publishers isn't listed for payments or for space" {
  with_example(() => {
    write_file("payments", example_payments + "P5,2027-01-06,received,Harbor Press,,1.00\n")
    expect run_command("balances terms bookings payments")
      == failure(1, `payment "P5" has "Harbor Press", which isn't a listed publisher`)

    write_file("terms", example_terms.replace(`"Northcast": 3000`, `"Harbor Press": 3000`))
    expect run_command("statements terms bookings") == failure(
      1,
      `"Alder Foods" can use space from "Harbor Press", which isn't a listed publisher`,
    )
  })
}

test "a tier with no rate is refused, in a deal or a bonus" {
  (rates, place) = each(
    (`, "cash_percent": 5, "space_percent": 1`, "deals[0].tiers[1]"),
    (`, "cash_percent": 4`, "growth_bonuses[0].tiers[0]"),
  )
  with_example(() => {
    write_file("terms", example_terms.replace(rates, ""))
    expect run_command("reconcile terms bookings")
      == failure(1, "terms: \"publishers[0].{place}\": needs a cash_percent or space_percent")
  })
}

test "a rate that's written as 0 is accepted" {
  first = `{ "from": 500000,`
  zero = each(`{ "from": 0, "cash_percent": 0 }, `, `{ "from": 0, "space_percent": 0 }, `)
  with_example(() => {
    write_file("terms", example_terms.replace(first, zero + first))
    expect run_command("reconcile terms bookings")
      == CommandResult { stdout: example_reconciliation }
  })
}

test "a wrong command line prints no report" {
  with_example(() => {
    outcome = run_command("statements terms")
    expect outcome.exit_code == 2 and outcome.stdout == ""
  })
}

test "an option that's given twice is refused, in either spelling, even with the same value" {
  (option, value, other) =
    each(("--payments", "payments", "received"), ("--client", "'Alder Foods'", "'Birch Bank'"))
  first = "{option}{each(" ", "=")}{value}"
  second = "{option}{each(" ", "=")}{each(value, other)}"
  with_example(() => {
    write_file("received", example_payments)
    outcome = run_command("statements terms bookings {first} {second}")
    expect outcome.exit_code == 2 and outcome.stdout == "" and outcome.stderr.contains(option)
  })
}

test "a second --payments is refused with another option between them" {
  with_example(() => {
    rows = example_payments.lines()
    write_file("received", rows[..3].join("\n"))
    write_file("paid", (rows[..1] + rows[3..]).join("\n"))
    outcome = run_command(
      "statements terms bookings --payments paid --client 'Alder Foods' --payments received"
    )
    expect outcome.exit_code == 2 and outcome.stdout == "" and outcome.stderr.contains("--payments")
  })
}

// ## Balances

test "the example's balances" {
  with_example(() => {
    expect run_command("balances terms bookings payments")
      == CommandResult { stdout: example_balances }
  })
}

test "one client's statement is as before, and then has its own balance" {
  command = "statements terms bookings --client 'Birch Bank'"
  balance = """
    Your balance
      Due from what publishers have paid so far             4,640.63
      Already paid to you                                   6,000.00
      To pay you now                                            0.00
      Paid to you in advance                                1,359.37
    """
  with_example(() => {
    before = run_command(command).stdout
    expect run_command("{command} --payments payments")
      == CommandResult { stdout: "{before}\n{balance}\n" }
  })
}

test "bad payments print a reason, and no report" {
  command = each(
    "balances terms bookings",
    "statements terms bookings --payments",
    "statements terms bookings --client 'Alder Foods' --payments",
  )
  with_example(() => {
    expect run_command("{command} x") == failure(2, `"x": no such file or folder`)

    write_file("bad", [0xff])
    expect run_command("{command} bad").exit_code == 2

    write_file("bad", example_payments.replace("6000", "-6000"))
    expect run_command("{command} bad") == failure(1, "bad: amount: can't be negative, on line 5")

    write_file("bad", example_payments.replace("P4", "P1"))
    expect run_command("{command} bad") == failure(1, `payment "P1" is listed twice`)

    write_file("bookings", "")
    expect run_command("{command} x") == failure(2, `"x": no such file or folder`)
  })
}

test "balances list everything in the terms, even with nothing but zeros" {
  with_example(() => {
    write_file("bookings", example_bookings.lines()[0])
    write_file("payments", example_payments.lines()[0])
    report = run_command("balances terms bookings payments").stdout
    expect report.lines().size == example_balances.lines().size
    expect not report.bytes.any(byte => byte is '1'..='9')
  })
}

test "the largest payments that are accepted can be reported" {
  moved = """
    id,kind,party,rebate,amount
    P1,received,Northcast,TV volume,92233720368547758.06
    P2,received,Northcast,,0.01
    P3,paid,Alder Foods,,92233720368547758.06
    P4,paid,Birch Bank,,0.01
    """
  with_example(() => {
    write_file("payments", moved)
    report = run_command("balances terms bookings payments")
    expect report.exit_code == 0 and report.stdout.ends_with("92,233,720,368,547,758.07\n")

    party = each("Northcast", "Birch Bank")
    write_file("payments", moved.replace("{party},,0.01", "{party},,0.02"))
    expect run_command("balances terms bookings payments")
      == failure(1, "the payments are too large to be added up")
  })
}

// ## Worked cases of balances

// The bookings and the payments are given without their headers.
fn run_on(command: Str, agreed: Terms, booked: Str, moved: Str) -> CommandResult {
  var outcome = CommandResult {}
  with_example(() => {
    write_file("terms", json.encode(agreed))
    write_file("bookings", "id,client,publisher,channel,date,amount,status\n{booked}")
    write_file("payments", "id,kind,party,rebate,amount\n{moved}")
    outcome = run_command(command)
  })

  outcome
}

// Cedar's late cancellation took the deal from 5% down to 3%.
fn after_cancellation(command: Str, moved: Str) -> CommandResult {
  var volume = deal(500_000, 3, name: "Volume")
  volume.tiers = [
    Tier { from: 500_000, cash_percent: 3 },
    Tier { from: 1_000_000, cash_percent: 5 },
  ]
  agreed = terms([client("Alder"), client("Birch", agency_percent: 10), client("Cedar")], [volume])
  booked = """
    B1,Alder,Northcast,tv,2026-03-01,600000.00,delivered
    B2,Birch,Northcast,tv,2026-04-01,350000.00,delivered
    B3,Cedar,Northcast,tv,2026-11-01,60000.00,canceled
    """
  run_on(command, agreed, booked, moved)
}

test "a late cancellation shows who was overpaid" {
  moved = """
    P1,received,Northcast,Volume,50500.00
    P2,paid,Alder,,30000.00
    P3,paid,Birch,,5000.00
    P4,paid,Cedar,,3000.00
    P5,recovered,Alder,,2000.00
    P6,refunded,Northcast,Volume,7000.00
    """
  report = """
    Rebate balances

    Publisher  Rebate     Earned  Collected
    Northcast  Volume  28,500.00  28,500.00

    Publisher     Earned   Received  To collect  To refund
    Northcast  28,500.00  43,500.00        0.00  15,000.00
    In all     28,500.00  43,500.00        0.00  15,000.00

    Client     Earned  Due so far       Paid    To pay  Advanced  To recover
    Alder   18,000.00   18,000.00  28,000.00      0.00      0.00   10,000.00
    Birch    9,450.00    9,450.00   5,000.00  4,450.00      0.00        0.00
    Cedar        0.00        0.00   3,000.00      0.00      0.00    3,000.00
    In all  27,450.00   27,450.00  36,000.00  4,450.00      0.00   13,000.00

    Where the cash received belongs
      Due to clients so far                                27,450.00
      Kept by the agency                                    1,050.00
      To refund to publishers                              15,000.00
      Received in all                                      43,500.00
    """
  expect after_cancellation("balances terms bookings payments", moved)
    == CommandResult { stdout: "{report}\n" }
}

test "a statement shows an advance and then a repayment, each only if there is one" {
  moved = """
    P1,received,Northcast,,14250.00
    P2,paid,Alder,,30000.00
    P3,paid,Birch,,1000.00
    P4,paid,Cedar,,3000.00
    """
  report = """
    Rebate statement for Alder

    Northcast: Volume, 2026-01-01 to 2026-12-31
      Reached the tier from 500,000.00: 3% cash
      Combined spending that counted                      950,000.00
      Combined spending that earned                       950,000.00
      Cash rebate                                          28,500.00
      Your spending that counted                          600,000.00
      Your spending that earned                           600,000.00
      Your share of the cash                               18,000.00
      Payment to you                                       18,000.00

    In all
      Kept by the agency                                        0.00
      Payment to you                                       18,000.00
      Free space for you                                        0.00

    Your balance
      Due from what publishers have paid so far             9,000.00
      Already paid to you                                  30,000.00
      To pay you now                                            0.00
      Paid to you in advance                                9,000.00
      To be repaid by you                                  12,000.00


    Rebate statement for Birch

    Northcast: Volume, 2026-01-01 to 2026-12-31
      Reached the tier from 500,000.00: 3% cash
      Combined spending that counted                      950,000.00
      Combined spending that earned                       950,000.00
      Cash rebate                                          28,500.00
      Your spending that counted                          350,000.00
      Your spending that earned                           350,000.00
      Your share of the cash                               10,500.00
      Less the agency's 10%                                 1,050.00
      Payment to you                                        9,450.00

    In all
      Kept by the agency                                    1,050.00
      Payment to you                                        9,450.00
      Free space for you                                        0.00

    Your balance
      Due from what publishers have paid so far             4,725.00
      Already paid to you                                   1,000.00
      To pay you now                                        3,725.00


    Rebate statement for Cedar

    You had no spending under any deal or growth bonus.

    In all
      Kept by the agency                                        0.00
      Payment to you                                            0.00
      Free space for you                                        0.00

    Your balance
      Due from what publishers have paid so far                 0.00
      Already paid to you                                   3,000.00
      To pay you now                                            0.00
      To be repaid by you                                   3,000.00
    """
  expect after_cancellation("statements terms bookings --payments payments", moved)
    == CommandResult { stdout: "{report}\n" }
}

test "a mistyped rebate is refused, and so is a refund with no receipt under its name" {
  command = "balances terms bookings payments"
  mistyped = "P1,received,Northcast,Volume,100.00\nP27,received,Northcast,Volum,100.00"
  expect after_cancellation(command, mistyped)
    == failure(1, `payment "P27" has "Volum", which isn't a deal or bonus of "Northcast"`)
  unnamed = "P1,received,Northcast,Volume,500.00\nP2,refunded,Northcast,,100.00"
  expect after_cancellation(command, unnamed)
    == failure(1, `more was refunded to "Northcast" than was received from it with no rebate named`)
}

test "an excess fills the same publisher's other rebates, and no other publisher's" {
  var agreed = terms(
    [client("Alder"), client("Birch", agency_percent: 20)],
    [
      deal(0, 1, name: "All media"),
      deal(100_000, 4, name: "TV", channels: ["tv"]),
      deal(0, 2, :on_top, name: "Radio", channels: ["radio"]),
    ],
  )
  agreed.publishers.push(Publisher { name: "Harbor", deals: [deal(0, 5, name: "Print")] })
  booked = """
    B1,Alder,Northcast,tv,2026-03-01,100000.00,delivered
    B2,Birch,Northcast,radio,2026-04-01,50000.00,delivered
    B3,Birch,Harbor,print,2026-05-01,10000.00,delivered
    """
  moved = """
    P1,received,Northcast,All media,1200.00
    P2,received,Northcast,,1800.00
    P3,received,Harbor,,900.00
    P4,paid,Birch,,1000.00
    """
  report = """
    Rebate balances

    Publisher  Rebate       Earned  Collected
    Northcast  All media    500.00     500.00
    Northcast  TV         4,000.00   2,000.00
    Northcast  Radio      1,000.00     500.00
    Harbor     Print        500.00     500.00

    Publisher    Earned  Received  To collect  To refund
    Northcast  5,500.00  3,000.00    2,500.00       0.00
    Harbor       500.00    900.00        0.00     400.00
    In all     6,000.00  3,900.00    2,500.00     400.00

    Client    Earned  Due so far      Paid    To pay  Advanced  To recover
    Alder   4,000.00    2,000.00      0.00  2,000.00      0.00        0.00
    Birch   1,600.00    1,200.00  1,000.00    200.00      0.00        0.00
    In all  5,600.00    3,200.00  1,000.00  2,200.00      0.00        0.00

    Where the cash received belongs
      Due to clients so far                                 3,200.00
      Kept by the agency                                      300.00
      To refund to publishers                                 400.00
      Received in all                                       3,900.00
    """
  expect run_on("balances terms bookings payments", agreed, booked, moved)
    == CommandResult { stdout: "{report}\n" }
}

test "spare cents go to the first rebate, and to the first clients in the terms" {
  agreed = terms(
    [client("Cedar"), client("Alder"), client("Birch")],
    [deal(0, 1, name: "Volume"), deal(0, 1, :on_top, name: "Loyalty")],
  )
  booked = """
    B1,Alder,Northcast,tv,2026-03-01,10000.00,delivered
    B2,Birch,Northcast,tv,2026-03-01,10000.00,delivered
    B3,Cedar,Northcast,tv,2026-03-01,10000.00,delivered
    """
  moved = """
    P1,received,Northcast,,200.01
    """
  report = """
    Rebate balances

    Publisher  Rebate   Earned  Collected
    Northcast  Volume   300.00     100.01
    Northcast  Loyalty  300.00     100.00

    Publisher  Earned  Received  To collect  To refund
    Northcast  600.00    200.01      399.99       0.00
    In all     600.00    200.01      399.99       0.00

    Client  Earned  Due so far  Paid  To pay  Advanced  To recover
    Cedar   200.00       66.68  0.00   66.68      0.00        0.00
    Alder   200.00       66.67  0.00   66.67      0.00        0.00
    Birch   200.00       66.66  0.00   66.66      0.00        0.00
    In all  600.00      200.01  0.00  200.01      0.00        0.00

    Where the cash received belongs
      Due to clients so far                                   200.01
      Kept by the agency                                        0.00
      To refund to publishers                                   0.00
      Received in all                                         200.01
    """
  expect run_on("balances terms bookings payments", agreed, booked, moved)
    == CommandResult { stdout: "{report}\n" }
}

// ## Worked cases of spare space

// Only Alder earns. Birch and Cedar spent with Northcast outside its deal, and Dune and Elm didn't.
fn with_one_earner(command: Str) -> CommandResult {
  all_clients = [
    client("Alder Foods", room: 1000),
    client("Birch Bank", room: 2000),
    client("Cedar Motors", room: 1000),
    client("Dune Travel", room: 5000),
    client("Elm Books", room: 5000),
  ]
  booked = """
    B1,Alder Foods,Northcast,tv,2026-03-02,100000.00,delivered
    B2,Birch Bank,Northcast,radio,2026-04-06,500.00,delivered
    B3,Cedar Motors,Northcast,tv,2025-11-03,40000.00,delivered
    B4,Dune Travel,Northcast,tv,2026-05-04,30000.00,canceled
    B5,Elm Books,Harbor Press,print,2026-06-01,8000.00,delivered
    """
  run_on(command, passing_terms(all_clients, [space_deal("TV volume", "tv", 5, 2)]), booked, "")
}

// Only Birch has room to spare, and its contract lets space replace cash.
fn with_three_deals(command: Str) -> CommandResult {
  birch = client("Birch Bank", room: 2000, agency_percent: 10, space_may_replace_percent: 100)
  agreed = passing_terms(
    [client("Alder Foods", room: 1000), birch, client("Cedar Motors")],
    [
      space_deal("TV volume", "tv", 5, 2),
      space_deal("Radio volume", "radio", 10, 1),
      space_deal("Web volume", "web", 2, 3),
    ],
  )
  booked = """
    B1,Alder Foods,Northcast,tv,2026-03-02,100000.00,delivered
    B2,Birch Bank,Northcast,radio,2026-04-06,60000.00,delivered
    B3,Cedar Motors,Northcast,web,2026-05-04,30000.00,delivered
    """
  run_on(command, agreed, booked, "P1,received,Northcast,Radio volume,3000.00")
}

test "a client that earned nothing is told of the space that's passed on to it" {
  report = """
    Rebate statement for Birch Bank

    You had no spending under any deal or growth bonus.

    Spare space passed on to you
      Northcast: TV volume                                    666.67

    In all
      Kept by the agency                                        0.00
      Payment to you                                            0.00
      Free space for you                                      666.67
    """
  expect with_one_earner("statements terms bookings --client 'Birch Bank'")
    == CommandResult { stdout: "{report}\n" }
}

test "space that's passed on replaces no cash, on a statement or in its balance" {
  report = """
    Rebate statement for Birch Bank

    Northcast: Radio volume, 2026-01-01 to 2026-12-31
      Reached the tier from 0.00: 10% cash, 1% space
      Combined spending that counted                       60,000.00
      Combined spending that earned                        60,000.00
      Cash rebate                                           6,000.00
      Free space earned                                       600.00
      Your spending that counted                           60,000.00
      Your spending that earned                            60,000.00
      Your share of the cash                                6,000.00
      Less the agency's 10%                                   600.00
      Less cash replaced by free space                        600.00
      Payment to you                                        4,800.00
      Free space for you                                      600.00

    Spare space passed on to you
      Northcast: TV volume                                  1,000.00
      Northcast: Web volume                                   400.00

    In all
      Kept by the agency                                    1,200.00
      Payment to you                                        4,800.00
      Free space for you                                    2,000.00

    Your balance
      Due from what publishers have paid so far             2,100.00
      Already paid to you                                       0.00
      To pay you now                                        2,100.00
    """
  expect with_three_deals("statements terms bookings --client 'Birch Bank' --payments payments")
    == CommandResult { stdout: "{report}\n" }
}

test "a bonus passes on space too, with a spare cent for the first client in the terms" {
  all_clients = [
    client("Alder Foods", room: 300),
    client("Cedar Motors", room: 800),
    client("Birch Bank", room: 800),
  ]
  booked = """
    B1,Alder Foods,Northcast,tv,2025-03-03,50000.00,delivered
    B2,Alder Foods,Northcast,tv,2026-03-02,70000.20,delivered
    B3,Birch Bank,Northcast,radio,2026-04-06,9000.00,delivered
    B4,Cedar Motors,Northcast,radio,2026-05-04,1000.00,delivered
    """
  report = """
    Rebate statement for Alder Foods

    Northcast: TV growth, 2026-01-01 to 2026-12-31
      Compared with a baseline of 2025-01-01 to 2025-12-31
      Reached the tier from 10% growth: 4% cash, 5% space
      Combined spending in the baseline                    50,000.00
      Combined spending in the period                      70,000.20
      Increases of the clients that grew                   20,000.20
      Cash rebate                                             800.01
      Free space earned                                     1,000.01
      Your spending in the baseline                        50,000.00
      Your spending in the period                          70,000.20
      Your increase                                        20,000.20
      Your share of the cash                                  800.01
      Payment to you                                          800.01
      Free space for you                                      300.00

    In all
      Kept by the agency                                        0.00
      Payment to you                                          800.01
      Free space for you                                      300.00


    Rebate statement for Cedar Motors

    You had no spending under any deal or growth bonus.

    Spare space passed on to you
      Northcast: TV growth                                    350.01

    In all
      Kept by the agency                                        0.00
      Payment to you                                            0.00
      Free space for you                                      350.01


    Rebate statement for Birch Bank

    You had no spending under any deal or growth bonus.

    Spare space passed on to you
      Northcast: TV growth                                    350.00

    In all
      Kept by the agency                                        0.00
      Payment to you                                            0.00
      Free space for you                                      350.00
    """
  expect run_on(
    "statements terms bookings",
    passing_terms(all_clients, [], [bonus("TV growth", 4, 5, channels: ["tv"])]),
    booked,
    "",
  ) == CommandResult { stdout: "{report}\n" }
}

test "a bonus passes space to a client whose spending held, and none to one whose spending fell" {
  all_clients = [
    client("Alder Foods", room: 500),
    client("Birch Bank", room: 300),
    client("Cedar Motors", room: 5000),
  ]
  agreed = passing_terms(all_clients, [], [bonus("Growth 2026", 4, 2)])
  booked = """
    B01,Alder Foods,Northcast,tv,2025-03-03,100000.00,delivered
    B02,Birch Bank,Northcast,tv,2025-03-03,50000.00,delivered
    B03,Cedar Motors,Northcast,tv,2025-03-03,100000.00,delivered
    B04,Alder Foods,Northcast,tv,2026-03-02,220000.00,delivered
    B05,Birch Bank,Northcast,tv,2026-03-02,50000.00,delivered
    B06,Cedar Motors,Northcast,tv,2026-03-02,80000.00,delivered
    """
  report = """
    Rebate reconciliation

    Northcast: Growth 2026, 2026-01-01 to 2026-12-31
      Compared with a baseline of 2025-01-01 to 2025-12-31
      Reached the tier from 10% growth: 4% cash, 2% space
      Combined spending in the baseline                   250,000.00
      Combined spending in the period                     350,000.00
      Increases of the clients that grew                  120,000.00
      Cash rebate                                           4,000.00
      Free space earned                                     2,000.00
      Paid to clients                                       4,000.00
      Kept by the agency as fees                                0.00
      Kept by the agency in place of free space                 0.00
      Free space given to clients                             500.00
      Free space that its earners couldn't use              1,500.00
      Of that, passed on to other clients                     300.00
      Of that, still unused                                 1,200.00

    Publisher  Cash to collect
    Northcast         4,000.00
    In all            4,000.00

    Client         Payment  Kept by the agency  Free space
    Alder Foods   4,000.00                0.00      500.00
    Birch Bank        0.00                0.00      300.00
    Cedar Motors      0.00                0.00        0.00
    In all        4,000.00                0.00      800.00
    """
  expect run_on("reconcile terms bookings", agreed, booked, "")
    == CommandResult { stdout: "{report}\n" }
}

test "spare space goes by room, to the clients that spent with that publisher" {
  report = """
    Rebate reconciliation

    Northcast: TV volume, 2026-01-01 to 2026-12-31
      Reached the tier from 0.00: 5% cash, 2% space
      Combined spending that counted                      100,000.00
      Combined spending that earned                       100,000.00
      Cash rebate                                           5,000.00
      Free space earned                                     2,000.00
      Paid to clients                                       5,000.00
      Kept by the agency as fees                                0.00
      Kept by the agency in place of free space                 0.00
      Free space given to clients                           1,000.00
      Free space that its earners couldn't use              1,000.00
      Of that, passed on to other clients                   1,000.00
      Of that, still unused                                     0.00

    Publisher  Cash to collect
    Northcast         5,000.00
    In all            5,000.00

    Client         Payment  Kept by the agency  Free space
    Alder Foods   5,000.00                0.00    1,000.00
    Birch Bank        0.00                0.00      666.67
    Cedar Motors      0.00                0.00      333.33
    Dune Travel       0.00                0.00        0.00
    Elm Books         0.00                0.00        0.00
    In all        5,000.00                0.00    2,000.00

    Publisher     Channel  Spending outside every deal and bonus
    Northcast     radio                                   500.00
    Northcast     tv                                   40,000.00
    Harbor Press  print                                 8,000.00
    """
  expect with_one_earner("reconcile terms bookings") == CommandResult { stdout: "{report}\n" }
}

test "every deal is shared first, and then each in turn passes on what's left" {
  report = """
    Rebate reconciliation

    Northcast: TV volume, 2026-01-01 to 2026-12-31
      Reached the tier from 0.00: 5% cash, 2% space
      Combined spending that counted                      100,000.00
      Combined spending that earned                       100,000.00
      Cash rebate                                           5,000.00
      Free space earned                                     2,000.00
      Paid to clients                                       5,000.00
      Kept by the agency as fees                                0.00
      Kept by the agency in place of free space                 0.00
      Free space given to clients                           1,000.00
      Free space that its earners couldn't use              1,000.00
      Of that, passed on to other clients                   1,000.00
      Of that, still unused                                     0.00

    Northcast: Radio volume, 2026-01-01 to 2026-12-31
      Reached the tier from 0.00: 10% cash, 1% space
      Combined spending that counted                       60,000.00
      Combined spending that earned                        60,000.00
      Cash rebate                                           6,000.00
      Free space earned                                       600.00
      Paid to clients                                       4,800.00
      Kept by the agency as fees                              600.00
      Kept by the agency in place of free space               600.00
      Free space given to clients                             600.00
      Free space that its earners couldn't use                  0.00

    Northcast: Web volume, 2026-01-01 to 2026-12-31
      Reached the tier from 0.00: 2% cash, 3% space
      Combined spending that counted                       30,000.00
      Combined spending that earned                        30,000.00
      Cash rebate                                             600.00
      Free space earned                                       900.00
      Paid to clients                                         600.00
      Kept by the agency as fees                                0.00
      Kept by the agency in place of free space                 0.00
      Free space given to clients                               0.00
      Free space that its earners couldn't use                900.00
      Of that, passed on to other clients                     400.00
      Of that, still unused                                   500.00

    Publisher  Cash to collect
    Northcast        11,600.00
    In all           11,600.00

    Client          Payment  Kept by the agency  Free space
    Alder Foods    5,000.00                0.00    1,000.00
    Birch Bank     4,800.00            1,200.00    2,000.00
    Cedar Motors     600.00                0.00        0.00
    In all        10,400.00            1,200.00    3,000.00
    """
  expect with_three_deals("reconcile terms bookings") == CommandResult { stdout: "{report}\n" }
}

// Only Quay Outdoor may pass on space. Its setting is given as JSON.
fn with_three_publishers(quay_setting: Str) -> CommandResult {
  alder_room: Map<Text, Amount> =
    Map.of_pairs([("Northcast", 100), ("Harbor Press", 100), ("Quay Outdoor", 100)])
  birch_room: Map<Text, Amount> = Map.of_pairs([("Northcast", 900), ("Harbor Press", 900)])
  agreed = Terms {
    clients: [
      Client { ..client("Alder Foods"), usable_space: alder_room },
      Client { ..client("Birch Bank"), usable_space: birch_room },
    ],
    publishers: [
      Publisher {
        name: "Northcast",
        deals: [space_deal("TV volume", "tv", 5, 2)],
        pass_on_spare_space: false,
      },
      Publisher { name: "Harbor Press", deals: [space_deal("Print volume", "print", 5, 2)] },
      Publisher {
        name: "Quay Outdoor",
        deals: [space_deal("Screens", "screen", 5, 2), space_deal("Posters", "poster", 5, 2)],
        pass_on_spare_space: true,
      },
    ],
  }

  booked = """
    id,client,publisher,channel,date,amount,status
    B1,Alder Foods,Northcast,tv,2026-03-02,10000.00,delivered
    B2,Alder Foods,Harbor Press,print,2026-03-02,10000.00,delivered
    B3,Alder Foods,Quay Outdoor,screen,2026-03-02,2000.00,delivered
    B4,Alder Foods,Quay Outdoor,poster,2026-03-02,10000.00,delivered
    B5,Birch Bank,Northcast,radio,2026-04-06,500.00,delivered
    B6,Birch Bank,Harbor Press,web,2026-04-06,500.00,delivered
    B7,Birch Bank,Quay Outdoor,bus,2026-04-06,500.00,delivered
    """
  var outcome = CommandResult {}
  with_example(() => {
    write_file("terms", json.encode(agreed).replace("true", quay_setting))
    write_file("bookings", booked)
    outcome = run_command("reconcile terms bookings")
  })

  outcome
}

test "each publisher has its own setting, and a client's room is with one publisher" {
  report = """
    Rebate reconciliation

    Northcast: TV volume, 2026-01-01 to 2026-12-31
      Reached the tier from 0.00: 5% cash, 2% space
      Combined spending that counted                       10,000.00
      Combined spending that earned                        10,000.00
      Cash rebate                                             500.00
      Free space earned                                       200.00
      Paid to clients                                         500.00
      Kept by the agency as fees                                0.00
      Kept by the agency in place of free space                 0.00
      Free space given to clients                             100.00
      Free space that its earners couldn't use                100.00

    Harbor Press: Print volume, 2026-01-01 to 2026-12-31
      Reached the tier from 0.00: 5% cash, 2% space
      Combined spending that counted                       10,000.00
      Combined spending that earned                        10,000.00
      Cash rebate                                             500.00
      Free space earned                                       200.00
      Paid to clients                                         500.00
      Kept by the agency as fees                                0.00
      Kept by the agency in place of free space                 0.00
      Free space given to clients                             100.00
      Free space that its earners couldn't use                100.00

    Quay Outdoor: Screens, 2026-01-01 to 2026-12-31
      Reached the tier from 0.00: 5% cash, 2% space
      Combined spending that counted                        2,000.00
      Combined spending that earned                         2,000.00
      Cash rebate                                             100.00
      Free space earned                                        40.00
      Paid to clients                                         100.00
      Kept by the agency as fees                                0.00
      Kept by the agency in place of free space                 0.00
      Free space given to clients                              40.00
      Free space that its earners couldn't use                  0.00

    Quay Outdoor: Posters, 2026-01-01 to 2026-12-31
      Reached the tier from 0.00: 5% cash, 2% space
      Combined spending that counted                       10,000.00
      Combined spending that earned                        10,000.00
      Cash rebate                                             500.00
      Free space earned                                       200.00
      Paid to clients                                         500.00
      Kept by the agency as fees                                0.00
      Kept by the agency in place of free space                 0.00
      Free space given to clients                              60.00
      Free space that its earners couldn't use                140.00
      Of that, passed on to other clients                       0.00
      Of that, still unused                                   140.00

    Publisher     Cash to collect
    Northcast              500.00
    Harbor Press           500.00
    Quay Outdoor           600.00
    In all               1,600.00

    Client        Payment  Kept by the agency  Free space
    Alder Foods  1,600.00                0.00      300.00
    Birch Bank       0.00                0.00        0.00
    In all       1,600.00                0.00      300.00

    Publisher     Channel  Spending outside every deal and bonus
    Northcast     radio                                   500.00
    Harbor Press  web                                     500.00
    Quay Outdoor  bus                                     500.00
    """
  expect with_three_publishers("true") == CommandResult { stdout: "{report}\n" }
}

test "a setting that isn't true or false is refused" {
  expect with_three_publishers(`"sometimes"`)
    == failure(1, `terms: "publishers[2].pass_on_spare_space": must be true or false`)
}

// ## Worked cases of the order in which room is used

test "a new year's deal takes back nothing that was paid from last year's bonus" {
  agreed = terms(
    [
      client("Alder Foods", room: 1000),
      client("Birch Bank", room: 5000, space_may_replace_percent: 100),
    ],
    [deal(0, 0, :on_top, name: "Volume 2027", space_percent: 2, period: year(2027))],
    [bonus("Growth 2026", 4, 2)],
  )
  booked = """
    B01,Alder Foods,Northcast,tv,2025-03-03,50000.00,delivered
    B02,Birch Bank,Northcast,tv,2025-03-03,50000.00,delivered
    B03,Alder Foods,Northcast,tv,2026-03-02,100000.00,delivered
    B04,Birch Bank,Northcast,tv,2026-03-02,100000.00,delivered
    B05,Alder Foods,Northcast,tv,2027-01-04,50000.00,delivered
    """
  moved = """
    P1,received,Northcast,Growth 2026,4000.00
    P2,paid,Alder Foods,,2000.00
    P3,paid,Birch Bank,,1000.00
    """
  report = """
    Rebate balances

    Publisher  Rebate         Earned  Collected
    Northcast  Volume 2027      0.00       0.00
    Northcast  Growth 2026  4,000.00   4,000.00

    Publisher    Earned  Received  To collect  To refund
    Northcast  4,000.00  4,000.00        0.00       0.00
    In all     4,000.00  4,000.00        0.00       0.00

    Client         Earned  Due so far      Paid  To pay  Advanced  To recover
    Alder Foods  2,000.00    2,000.00  2,000.00    0.00      0.00        0.00
    Birch Bank   1,000.00    1,000.00  1,000.00    0.00      0.00        0.00
    In all       3,000.00    3,000.00  3,000.00    0.00      0.00        0.00

    Where the cash received belongs
      Due to clients so far                                 3,000.00
      Kept by the agency                                    1,000.00
      To refund to publishers                                   0.00
      Received in all                                       4,000.00
    """
  expect run_on("balances terms bookings payments", agreed, booked, moved)
    == CommandResult { stdout: "{report}\n" }
}

test "room is used by last day, and then as listed, while the statement keeps its order" {
  (spring, second_half) = (between("2026-03-01", "2026-05-31"), between("2026-07-01", "2026-12-31"))
  first_half_growth = Bonus {
    ..bonus("First half growth", 4, 2),
    baseline: between("2025-01-01", "2025-06-30"),
    period: between("2026-01-01", "2026-06-30"),
  }

  agreed = terms(
    [client("Birch Bank", room: 2500, space_may_replace_percent: 100)],
    [
      deal(0, 2, :on_top, name: "Second half", space_percent: 1, period: second_half),
      deal(0, 1, :on_top, name: "Full year", space_percent: 0.5, period: year(2026)),
      deal(0, 2, :on_top, name: "Spring", space_percent: 1, period: spring),
    ],
    [first_half_growth],
  )
  booked = """
    B01,Birch Bank,Northcast,tv,2025-04-01,50000.00,delivered
    B02,Birch Bank,Northcast,tv,2026-04-01,100000.00,delivered
    B03,Birch Bank,Northcast,tv,2026-09-01,100000.00,delivered
    """
  report = """
    Rebate statement for Birch Bank

    Northcast: Second half, 2026-07-01 to 2026-12-31
      Reached the tier from 0.00: 2% cash, 1% space
      Combined spending that counted                      100,000.00
      Combined spending that earned                       100,000.00
      Cash rebate                                           2,000.00
      Free space earned                                     1,000.00
      Your spending that counted                          100,000.00
      Your spending that earned                           100,000.00
      Your share of the cash                                2,000.00
      Less cash replaced by free space                        500.00
      Payment to you                                        1,500.00
      Free space for you                                      500.00

    Northcast: Full year, 2026-01-01 to 2026-12-31
      Reached the tier from 0.00: 1% cash, 0.5% space
      Combined spending that counted                      200,000.00
      Combined spending that earned                       200,000.00
      Cash rebate                                           2,000.00
      Free space earned                                     1,000.00
      Your spending that counted                          200,000.00
      Your spending that earned                           200,000.00
      Your share of the cash                                2,000.00
      Payment to you                                        2,000.00

    Northcast: Spring, 2026-03-01 to 2026-05-31
      Reached the tier from 0.00: 2% cash, 1% space
      Combined spending that counted                      100,000.00
      Combined spending that earned                       100,000.00
      Cash rebate                                           2,000.00
      Free space earned                                     1,000.00
      Your spending that counted                          100,000.00
      Your spending that earned                           100,000.00
      Your share of the cash                                2,000.00
      Less cash replaced by free space                      1,000.00
      Payment to you                                        1,000.00
      Free space for you                                    1,000.00

    Northcast: First half growth, 2026-01-01 to 2026-06-30
      Compared with a baseline of 2025-01-01 to 2025-06-30
      Reached the tier from 10% growth: 4% cash, 2% space
      Combined spending in the baseline                    50,000.00
      Combined spending in the period                     100,000.00
      Increases of the clients that grew                   50,000.00
      Cash rebate                                           2,000.00
      Free space earned                                     1,000.00
      Your spending in the baseline                        50,000.00
      Your spending in the period                         100,000.00
      Your increase                                        50,000.00
      Your share of the cash                                2,000.00
      Less cash replaced by free space                      1,000.00
      Payment to you                                        1,000.00
      Free space for you                                    1,000.00

    In all
      Kept by the agency                                    2,500.00
      Payment to you                                        5,500.00
      Free space for you                                    2,500.00
    """
  expect run_on("statements terms bookings", agreed, booked, "")
    == CommandResult { stdout: "{report}\n" }
}
