// Worked cases of what to collect, pay and recover, run through the command.
import server/scenarios { CommandResult }
import ../clients { Client }
import ../ledger { Publisher }
import ../main { failure, printed, run_on }
import ../samples { bonus, client, deal, terms }
import ../tiers { Tier }

with scenarios

// Cedar's late cancellation took the deal from 5% down to 3%.
fn after_cancellation(command: Str, moved: Str) -> CommandResult {
  var volume = deal(500_000, 3, name: "Volume")
  volume.tiers = [
    Tier { from: 500_000, cash_percent: 3 },
    Tier { from: 1_000_000, cash_percent: 5 },
  ]
  agreed = terms([client("Alder"), client("Birch", agency_percent: 10), client("Cedar")], [volume])
  booked = """
    B1,Alder,Northcast,tv,2026-03-01,600000.00,delivered
    B2,Birch,Northcast,tv,2026-04-01,350000.00,delivered
    B3,Cedar,Northcast,tv,2026-11-01,60000.00,canceled
    """
  run_on(command, agreed, booked, moved)
}

test "a late cancellation shows who was overpaid" {
  moved = """
    P1,received,Northcast,Volume,50500.00
    P2,paid,Alder,,30000.00
    P3,paid,Birch,,5000.00
    P4,paid,Cedar,,3000.00
    P5,recovered,Alder,,2000.00
    P6,refunded,Northcast,Volume,7000.00
    """
  report = """
    Rebate balances

    Publisher  Rebate     Earned  Collected
    Northcast  Volume  28,500.00  28,500.00

    Publisher     Earned   Received  To collect  To refund
    Northcast  28,500.00  43,500.00        0.00  15,000.00
    In all     28,500.00  43,500.00        0.00  15,000.00

    Client     Earned  Due so far       Paid    To pay  Advanced  To recover
    Alder   18,000.00   18,000.00  28,000.00      0.00      0.00   10,000.00
    Birch    9,450.00    9,450.00   5,000.00  4,450.00      0.00        0.00
    Cedar        0.00        0.00   3,000.00      0.00      0.00    3,000.00
    In all  27,450.00   27,450.00  36,000.00  4,450.00      0.00   13,000.00

    Where the cash received belongs
      Due to clients so far                                27,450.00
      Kept by the agency                                    1,050.00
      To refund to publishers                              15,000.00
      Received in all                                      43,500.00
    """
  expect after_cancellation("balances terms bookings payments", moved) == printed(report)
}

test "a statement shows an advance and then a repayment, each only if there is one" {
  moved = """
    P1,received,Northcast,,14250.00
    P2,paid,Alder,,30000.00
    P3,paid,Birch,,1000.00
    P4,paid,Cedar,,3000.00
    """
  report = """
    Rebate statement for Alder

    Northcast: Volume, 2026-01-01 to 2026-12-31
      Reached the tier from 500,000.00: 3% cash
      Combined spending that counted                      950,000.00
      Combined spending that earned                       950,000.00
      Cash rebate                                          28,500.00
      Your spending that counted                          600,000.00
      Your spending that earned                           600,000.00
      Your share of the cash                               18,000.00
      Payment to you                                       18,000.00

    In all
      Kept by the agency                                        0.00
      Payment to you                                       18,000.00
      Free space for you                                        0.00

    Your balance
      Due from what publishers have paid so far             9,000.00
      Already paid to you                                  30,000.00
      To pay you now                                            0.00
      Paid to you in advance                                9,000.00
      To be repaid by you                                  12,000.00


    Rebate statement for Birch

    Northcast: Volume, 2026-01-01 to 2026-12-31
      Reached the tier from 500,000.00: 3% cash
      Combined spending that counted                      950,000.00
      Combined spending that earned                       950,000.00
      Cash rebate                                          28,500.00
      Your spending that counted                          350,000.00
      Your spending that earned                           350,000.00
      Your share of the cash                               10,500.00
      Less the agency's 10%                                 1,050.00
      Payment to you                                        9,450.00

    In all
      Kept by the agency                                    1,050.00
      Payment to you                                        9,450.00
      Free space for you                                        0.00

    Your balance
      Due from what publishers have paid so far             4,725.00
      Already paid to you                                   1,000.00
      To pay you now                                        3,725.00


    Rebate statement for Cedar

    You had no spending under any deal or growth bonus.

    In all
      Kept by the agency                                        0.00
      Payment to you                                            0.00
      Free space for you                                        0.00

    Your balance
      Due from what publishers have paid so far                 0.00
      Already paid to you                                   3,000.00
      To pay you now                                            0.00
      To be repaid by you                                   3,000.00
    """
  expect after_cancellation("statements terms bookings --payments payments", moved)
    == printed(report)
}

test "a mistyped rebate is refused, and so is a refund with no receipt under its name" {
  command = "balances terms bookings payments"
  mistyped = "P1,received,Northcast,Volume,100.00\nP27,received,Northcast,Volum,100.00"
  expect after_cancellation(command, mistyped)
    == failure(1, `payment "P27" has "Volum", which isn't a deal or bonus of "Northcast"`)
  unnamed = "P1,received,Northcast,Volume,500.00\nP2,refunded,Northcast,,100.00"
  expect after_cancellation(command, unnamed)
    == failure(1, `more was refunded to "Northcast" than was received from it with no rebate named`)
}

test "an excess fills the same publisher's other rebates, and no other publisher's" {
  var agreed = terms(
    [client("Alder"), client("Birch", agency_percent: 20)],
    [
      deal(0, 1, name: "All media"),
      deal(100_000, 4, name: "TV", channels: ["tv"]),
      deal(0, 2, :on_top, name: "Radio", channels: ["radio"]),
    ],
  )
  agreed.publishers.push(Publisher { name: "Harbor", deals: [deal(0, 5, name: "Print")] })
  booked = """
    B1,Alder,Northcast,tv,2026-03-01,100000.00,delivered
    B2,Birch,Northcast,radio,2026-04-01,50000.00,delivered
    B3,Birch,Harbor,print,2026-05-01,10000.00,delivered
    """
  moved = """
    P1,received,Northcast,All media,1200.00
    P2,received,Northcast,,1800.00
    P3,received,Harbor,,900.00
    P4,paid,Birch,,1000.00
    """
  report = """
    Rebate balances

    Publisher  Rebate       Earned  Collected
    Northcast  All media    500.00     500.00
    Northcast  TV         4,000.00   2,000.00
    Northcast  Radio      1,000.00     500.00
    Harbor     Print        500.00     500.00

    Publisher    Earned  Received  To collect  To refund
    Northcast  5,500.00  3,000.00    2,500.00       0.00
    Harbor       500.00    900.00        0.00     400.00
    In all     6,000.00  3,900.00    2,500.00     400.00

    Client    Earned  Due so far      Paid    To pay  Advanced  To recover
    Alder   4,000.00    2,000.00      0.00  2,000.00      0.00        0.00
    Birch   1,600.00    1,200.00  1,000.00    200.00      0.00        0.00
    In all  5,600.00    3,200.00  1,000.00  2,200.00      0.00        0.00

    Where the cash received belongs
      Due to clients so far                                 3,200.00
      Kept by the agency                                      300.00
      To refund to publishers                                 400.00
      Received in all                                       3,900.00
    """
  expect run_on("balances terms bookings payments", agreed, booked, moved) == printed(report)
}

test "spare cents go to the first rebate, and to the first clients in the terms" {
  agreed = terms(
    [client("Cedar"), client("Alder"), client("Birch")],
    [deal(0, 1, name: "Volume"), deal(0, 1, :on_top, name: "Loyalty")],
  )
  booked = """
    B1,Alder,Northcast,tv,2026-03-01,10000.00,delivered
    B2,Birch,Northcast,tv,2026-03-01,10000.00,delivered
    B3,Cedar,Northcast,tv,2026-03-01,10000.00,delivered
    """
  moved = """
    P1,received,Northcast,,200.01
    """
  report = """
    Rebate balances

    Publisher  Rebate   Earned  Collected
    Northcast  Volume   300.00     100.01
    Northcast  Loyalty  300.00     100.00

    Publisher  Earned  Received  To collect  To refund
    Northcast  600.00    200.01      399.99       0.00
    In all     600.00    200.01      399.99       0.00

    Client  Earned  Due so far  Paid  To pay  Advanced  To recover
    Cedar   200.00       66.68  0.00   66.68      0.00        0.00
    Alder   200.00       66.67  0.00   66.67      0.00        0.00
    Birch   200.00       66.66  0.00   66.66      0.00        0.00
    In all  600.00      200.01  0.00  200.01      0.00        0.00

    Where the cash received belongs
      Due to clients so far                                   200.01
      Kept by the agency                                        0.00
      To refund to publishers                                   0.00
      Received in all                                         200.01
    """
  expect run_on("balances terms bookings payments", agreed, booked, moved) == printed(report)
}

// Northcast is both a publisher and a client.
fn with_shared_name(command: Str) -> CommandResult {
  agreed = terms(
    [client("Alder Foods"), client("Northcast", agency_percent: 10)],
    [deal(0, 5, name: "Volume"), deal(0, 1, :on_top, name: "Loyalty")],
  )
  booked = """
    B1,Alder Foods,Northcast,tv,2026-03-02,60000.00,delivered
    B2,Northcast,Northcast,tv,2026-04-06,40000.00,delivered
    """
  moved = """
    B1,refunded,Northcast,Volume,500.00
    P2,paid,Northcast,,1000.00
    P3,received,Northcast,Volume,2500.00
    P4,received,Northcast,,1200.00
    P5,refunded,Northcast,,200.00
    P6,recovered,Northcast,,100.00
    """
  run_on(command, agreed, booked, moved)
}

test "a payment's kind says whether it means the client or the publisher of that name" {
  report = """
    Rebate balances

    Publisher  Rebate     Earned  Collected
    Northcast  Volume   5,000.00   2,750.00
    Northcast  Loyalty  1,000.00     250.00

    Publisher    Earned  Received  To collect  To refund
    Northcast  6,000.00  3,000.00    3,000.00       0.00
    In all     6,000.00  3,000.00    3,000.00       0.00

    Client         Earned  Due so far    Paid    To pay  Advanced  To recover
    Alder Foods  3,600.00    1,800.00    0.00  1,800.00      0.00        0.00
    Northcast    2,160.00    1,080.00  900.00    180.00      0.00        0.00
    In all       5,760.00    2,880.00  900.00  1,980.00      0.00        0.00

    Where the cash received belongs
      Due to clients so far                                 2,880.00
      Kept by the agency                                      120.00
      To refund to publishers                                   0.00
      Received in all                                       3,000.00
    """
  expect with_shared_name("balances terms bookings payments") == printed(report)
}

test "with payments too, a client's name has to match exactly" {
  expect with_shared_name("statements terms bookings --payments payments --client 'alder foods'")
    == failure(1, `there's no client named "alder foods"`)
}
