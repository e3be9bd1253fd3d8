// Worked cases of spending that just misses a threshold or just meets it, run through the command.
import server/scenarios
import ../main { printed, run_on, run_on_files }
import ../samples { bonus, client, deal, terms }

with scenarios

test "a statement shows why a deal or bonus paid nothing" {
  agreed = terms(
    [client("Alder Foods")],
    [deal(110_000, 5, name: "TV volume", channels: ["tv"])],
    [bonus("TV growth", 4, channels: ["tv"]), bonus("Radio growth", 4, channels: ["radio"])],
  )
  booked = """
    B1,Alder Foods,Northcast,tv,2025-03-03,100000.00,delivered
    B2,Alder Foods,Northcast,tv,2026-03-02,109999.99,delivered
    B3,Alder Foods,Northcast,radio,2026-04-06,20000.00,delivered
    """
  report = """
    Rebate statement for Alder Foods

    Northcast: TV volume, 2026-01-01 to 2026-12-31
      Didn't reach the first tier, from 110,000.00
      Combined spending that counted                      109,999.99
      Combined spending that earned                             0.00
      Cash rebate                                               0.00
      Your spending that counted                          109,999.99
      Your spending that earned                                 0.00
      Your share of the cash                                    0.00
      Payment to you                                            0.00

    Northcast: TV growth, 2026-01-01 to 2026-12-31
      Compared with a baseline of 2025-01-01 to 2025-12-31
      No bonus, since combined spending didn't grow enough
      Combined spending in the baseline                   100,000.00
      Combined spending in the period                     109,999.99
      Increases of the clients that grew                    9,999.99
      Cash rebate                                               0.00
      Your spending in the baseline                       100,000.00
      Your spending in the period                         109,999.99
      Your increase                                         9,999.99
      Your share of the cash                                    0.00
      Payment to you                                            0.00

    Northcast: Radio growth, 2026-01-01 to 2026-12-31
      Compared with a baseline of 2025-01-01 to 2025-12-31
      No bonus, since nothing was spent in the baseline
      Combined spending in the baseline                         0.00
      Combined spending in the period                      20,000.00
      Increases of the clients that grew                   20,000.00
      Cash rebate                                               0.00
      Your spending in the baseline                             0.00
      Your spending in the period                          20,000.00
      Your increase                                        20,000.00
      Your share of the cash                                    0.00
      Payment to you                                            0.00

    In all
      Kept by the agency                                        0.00
      Payment to you                                            0.00
      Free space for you                                        0.00
    """
  expect run_on("statements terms bookings", agreed, booked) == printed(report)
}

test "a threshold is met exactly, with null channels and bookings as a spreadsheet exports them" {
  agreed = """
    \{
      "channels": null,
      "clients": [
        \{ "name": "Birch Bank", "contract": \{ "agency_percent": 15 } },
        \{ "name": "Alder Foods, Inc.", "contract": \{} }
      ],
      "publishers": [\{
        "name": "Northcast",
        "deals": [\{
          "name": "Volume",
          "period": \{ "from": "2026-01-01", "to": "2026-12-31" },
          "overlap": "exclusive",
          "method": "retroactive",
          "tiers": [\{ "from": 2500, "cash_percent": 5 }],
          "channels": null,
          "count_only_channels": ["barter"]
        }]
      }]
    }
    """
  rows = """
    status,note,amount,date,channel,publisher,client,id
    delivered,spring,1000.05,2026-01-01,tv,Northcast,"Alder Foods, Inc.",B1
    delivered,,1000.05,2026-12-31,radio,Northcast,Birch Bank,B2
    delivered,,499.9,2026-07-06,barter,Northcast,Birch Bank,B3
    """
  report = """
    Rebate reconciliation

    Northcast: Volume, 2026-01-01 to 2026-12-31
      Reached the tier from 2,500.00: 5% cash
      Combined spending that counted                        2,500.00
      Combined spending that earned                         2,000.10
      Cash rebate                                             100.01
      Paid to clients                                          92.51
      Kept by the agency as fees                                7.50

    Publisher  Cash to collect
    Northcast           100.01
    In all              100.01

    Client             Payment  Kept by the agency  Free space
    Birch Bank           42.51                7.50        0.00
    Alder Foods, Inc.    50.00                0.00        0.00
    In all               92.51                7.50        0.00
    """
  expect run_on_files("reconcile terms bookings", agreed, "{rows}\n".replace("\n", "\r\n"))
    == printed(report)
}
