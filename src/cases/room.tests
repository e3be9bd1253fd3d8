// Worked cases of the order in which rebates use a client's room, run through the command.
import server/scenarios
import ../clients { Client }
import ../growth { Bonus }
import ../ledger { Publisher }
import ../main { printed, run_on }
import ../samples { between, bonus, client, deal, terms, year }

with scenarios

test "a new year's deal takes back nothing that was paid from last year's bonus" {
  agreed = terms(
    [
      client("Alder Foods", room: 1000),
      client("Birch Bank", room: 5000, space_may_replace_percent: 100),
    ],
    [deal(0, 0, :on_top, name: "Volume 2027", space_percent: 2, period: year(2027))],
    [bonus("Growth 2026", 4, 2)],
  )
  booked = """
    B01,Alder Foods,Northcast,tv,2025-03-03,50000.00,delivered
    B02,Birch Bank,Northcast,tv,2025-03-03,50000.00,delivered
    B03,Alder Foods,Northcast,tv,2026-03-02,100000.00,delivered
    B04,Birch Bank,Northcast,tv,2026-03-02,100000.00,delivered
    B05,Alder Foods,Northcast,tv,2027-01-04,50000.00,delivered
    """
  moved = """
    P1,received,Northcast,Growth 2026,4000.00
    P2,paid,Alder Foods,,2000.00
    P3,paid,Birch Bank,,1000.00
    """
  report = """
    Rebate balances

    Publisher  Rebate         Earned  Collected
    Northcast  Volume 2027      0.00       0.00
    Northcast  Growth 2026  4,000.00   4,000.00

    Publisher    Earned  Received  To collect  To refund
    Northcast  4,000.00  4,000.00        0.00       0.00
    In all     4,000.00  4,000.00        0.00       0.00

    Client         Earned  Due so far      Paid  To pay  Advanced  To recover
    Alder Foods  2,000.00    2,000.00  2,000.00    0.00      0.00        0.00
    Birch Bank   1,000.00    1,000.00  1,000.00    0.00      0.00        0.00
    In all       3,000.00    3,000.00  3,000.00    0.00      0.00        0.00

    Where the cash received belongs
      Due to clients so far                                 3,000.00
      Kept by the agency                                    1,000.00
      To refund to publishers                                   0.00
      Received in all                                       4,000.00
    """
  expect run_on("balances terms bookings payments", agreed, booked, moved) == printed(report)
}

test "room is used by last day, and then as listed, while the statement keeps its order" {
  (spring, second_half) = (between("2026-03-01", "2026-05-31"), between("2026-07-01", "2026-12-31"))
  first_half_growth = Bonus {
    ..bonus("First half growth", 4, 2),
    baseline: between("2025-01-01", "2025-06-30"),
    period: between("2026-01-01", "2026-06-30"),
  }

  agreed = terms(
    [client("Birch Bank", room: 2500, space_may_replace_percent: 100)],
    [
      deal(0, 2, :on_top, name: "Second half", space_percent: 1, period: second_half),
      deal(0, 1, :on_top, name: "Full year", space_percent: 0.5, period: year(2026)),
      deal(0, 2, :on_top, name: "Spring", space_percent: 1, period: spring),
    ],
    [first_half_growth],
  )
  booked = """
    B01,Birch Bank,Northcast,tv,2025-04-01,50000.00,delivered
    B02,Birch Bank,Northcast,tv,2026-04-01,100000.00,delivered
    B03,Birch Bank,Northcast,tv,2026-09-01,100000.00,delivered
    """
  report = """
    Rebate statement for Birch Bank

    Northcast: Second half, 2026-07-01 to 2026-12-31
      Reached the tier from 0.00: 2% cash, 1% space
      Combined spending that counted                      100,000.00
      Combined spending that earned                       100,000.00
      Cash rebate                                           2,000.00
      Free space earned                                     1,000.00
      Your spending that counted                          100,000.00
      Your spending that earned                           100,000.00
      Your share of the cash                                2,000.00
      Less cash replaced by free space                        500.00
      Payment to you                                        1,500.00
      Free space for you                                      500.00

    Northcast: Full year, 2026-01-01 to 2026-12-31
      Reached the tier from 0.00: 1% cash, 0.5% space
      Combined spending that counted                      200,000.00
      Combined spending that earned                       200,000.00
      Cash rebate                                           2,000.00
      Free space earned                                     1,000.00
      Your spending that counted                          200,000.00
      Your spending that earned                           200,000.00
      Your share of the cash                                2,000.00
      Payment to you                                        2,000.00

    Northcast: Spring, 2026-03-01 to 2026-05-31
      Reached the tier from 0.00: 2% cash, 1% space
      Combined spending that counted                      100,000.00
      Combined spending that earned                       100,000.00
      Cash rebate                                           2,000.00
      Free space earned                                     1,000.00
      Your spending that counted                          100,000.00
      Your spending that earned                           100,000.00
      Your share of the cash                                2,000.00
      Less cash replaced by free space                      1,000.00
      Payment to you                                        1,000.00
      Free space for you                                    1,000.00

    Northcast: First half growth, 2026-01-01 to 2026-06-30
      Compared with a baseline of 2025-01-01 to 2025-06-30
      Reached the tier from 10% growth: 4% cash, 2% space
      Combined spending in the baseline                    50,000.00
      Combined spending in the period                     100,000.00
      Increases of the clients that grew                   50,000.00
      Cash rebate                                           2,000.00
      Free space earned                                     1,000.00
      Your spending in the baseline                        50,000.00
      Your spending in the period                         100,000.00
      Your increase                                        50,000.00
      Your share of the cash                                2,000.00
      Less cash replaced by free space                      1,000.00
      Payment to you                                        1,000.00
      Free space for you                                    1,000.00

    In all
      Kept by the agency                                    2,500.00
      Payment to you                                        5,500.00
      Free space for you                                    2,500.00
    """
  expect run_on("statements terms bookings", agreed, booked) == printed(report)
}
