// Worked cases of passing on spare space, run through the command.
import json
import server/scenarios { CommandResult }
import ../clients { Client }
import ../ledger { Publisher, Terms }
import ../main { failure, printed, run_on, run_on_files }
import ../money { Amount }
import ../samples { bonus, client, deal, passing_terms, space_deal, terms }

with scenarios

// Only Alder earns. Birch and Cedar spent with Northcast outside its deal, and Dune and Elm didn't.
fn with_one_earner(command: Str) -> CommandResult {
  all_clients = [
    client("Alder Foods", room: 1000),
    client("Birch Bank", room: 2000),
    client("Cedar Motors", room: 1000),
    client("Dune Travel", room: 5000),
    client("Elm Books", room: 5000),
  ]
  booked = """
    B1,Alder Foods,Northcast,tv,2026-03-02,100000.00,delivered
    B2,Birch Bank,Northcast,radio,2026-04-06,500.00,delivered
    B3,Cedar Motors,Northcast,tv,2025-11-03,40000.00,delivered
    B4,Dune Travel,Northcast,tv,2026-05-04,30000.00,canceled
    B5,Elm Books,Harbor Press,print,2026-06-01,8000.00,delivered
    """
  run_on(command, passing_terms(all_clients, [space_deal("TV volume", "tv", 5, 2)]), booked)
}

// Only Birch has room to spare, and its contract lets space replace cash.
fn with_three_deals(command: Str) -> CommandResult {
  birch = client("Birch Bank", room: 2000, agency_percent: 10, space_may_replace_percent: 100)
  agreed = passing_terms(
    [client("Alder Foods", room: 1000), birch, client("Cedar Motors")],
    [
      space_deal("TV volume", "tv", 5, 2),
      space_deal("Radio volume", "radio", 10, 1),
      space_deal("Web volume", "web", 2, 3),
    ],
  )
  booked = """
    B1,Alder Foods,Northcast,tv,2026-03-02,100000.00,delivered
    B2,Birch Bank,Northcast,radio,2026-04-06,60000.00,delivered
    B3,Cedar Motors,Northcast,web,2026-05-04,30000.00,delivered
    """
  run_on(command, agreed, booked, "P1,received,Northcast,Radio volume,3000.00")
}

test "a client that earned nothing is told of the space that's passed on to it" {
  report = """
    Rebate statement for Birch Bank

    You had no spending under any deal or growth bonus.

    Spare space passed on to you
      Northcast: TV volume                                    666.67

    In all
      Kept by the agency                                        0.00
      Payment to you                                            0.00
      Free space for you                                      666.67
    """
  expect with_one_earner("statements terms bookings --client 'Birch Bank'") == printed(report)
}

test "space that's passed on replaces no cash, on a statement or in its balance" {
  report = """
    Rebate statement for Birch Bank

    Northcast: Radio volume, 2026-01-01 to 2026-12-31
      Reached the tier from 0.00: 10% cash, 1% space
      Combined spending that counted                       60,000.00
      Combined spending that earned                        60,000.00
      Cash rebate                                           6,000.00
      Free space earned                                       600.00
      Your spending that counted                           60,000.00
      Your spending that earned                            60,000.00
      Your share of the cash                                6,000.00
      Less the agency's 10%                                   600.00
      Less cash replaced by free space                        600.00
      Payment to you                                        4,800.00
      Free space for you                                      600.00

    Spare space passed on to you
      Northcast: TV volume                                  1,000.00
      Northcast: Web volume                                   400.00

    In all
      Kept by the agency                                    1,200.00
      Payment to you                                        4,800.00
      Free space for you                                    2,000.00

    Your balance
      Due from what publishers have paid so far             2,100.00
      Already paid to you                                       0.00
      To pay you now                                        2,100.00
    """
  expect with_three_deals("statements terms bookings --client 'Birch Bank' --payments payments")
    == printed(report)
}

test "a bonus passes on space too, with a spare cent for the first client in the terms" {
  all_clients = [
    client("Alder Foods", room: 300),
    client("Cedar Motors", room: 800),
    client("Birch Bank", room: 800),
  ]
  booked = """
    B1,Alder Foods,Northcast,tv,2025-03-03,50000.00,delivered
    B2,Alder Foods,Northcast,tv,2026-03-02,70000.20,delivered
    B3,Birch Bank,Northcast,radio,2026-04-06,9000.00,delivered
    B4,Cedar Motors,Northcast,radio,2026-05-04,1000.00,delivered
    """
  report = """
    Rebate statement for Alder Foods

    Northcast: TV growth, 2026-01-01 to 2026-12-31
      Compared with a baseline of 2025-01-01 to 2025-12-31
      Reached the tier from 10% growth: 4% cash, 5% space
      Combined spending in the baseline                    50,000.00
      Combined spending in the period                      70,000.20
      Increases of the clients that grew                   20,000.20
      Cash rebate                                             800.01
      Free space earned                                     1,000.01
      Your spending in the baseline                        50,000.00
      Your spending in the period                          70,000.20
      Your increase                                        20,000.20
      Your share of the cash                                  800.01
      Payment to you                                          800.01
      Free space for you                                      300.00

    In all
      Kept by the agency                                        0.00
      Payment to you                                          800.01
      Free space for you                                      300.00


    Rebate statement for Cedar Motors

    You had no spending under any deal or growth bonus.

    Spare space passed on to you
      Northcast: TV growth                                    350.01

    In all
      Kept by the agency                                        0.00
      Payment to you                                            0.00
      Free space for you                                      350.01


    Rebate statement for Birch Bank

    You had no spending under any deal or growth bonus.

    Spare space passed on to you
      Northcast: TV growth                                    350.00

    In all
      Kept by the agency                                        0.00
      Payment to you                                            0.00
      Free space for you                                      350.00
    """
  expect run_on(
    "statements terms bookings",
    passing_terms(all_clients, [], [bonus("TV growth", 4, 5, channels: ["tv"])]),
    booked,
  ) == printed(report)
}

test "a bonus passes space to a client whose spending held, and none to one whose spending fell" {
  all_clients = [
    client("Alder Foods", room: 500),
    client("Birch Bank", room: 300),
    client("Cedar Motors", room: 5000),
  ]
  agreed = passing_terms(all_clients, [], [bonus("Growth 2026", 4, 2)])
  booked = """
    B01,Alder Foods,Northcast,tv,2025-03-03,100000.00,delivered
    B02,Birch Bank,Northcast,tv,2025-03-03,50000.00,delivered
    B03,Cedar Motors,Northcast,tv,2025-03-03,100000.00,delivered
    B04,Alder Foods,Northcast,tv,2026-03-02,220000.00,delivered
    B05,Birch Bank,Northcast,tv,2026-03-02,50000.00,delivered
    B06,Cedar Motors,Northcast,tv,2026-03-02,80000.00,delivered
    """
  report = """
    Rebate reconciliation

    Northcast: Growth 2026, 2026-01-01 to 2026-12-31
      Compared with a baseline of 2025-01-01 to 2025-12-31
      Reached the tier from 10% growth: 4% cash, 2% space
      Combined spending in the baseline                   250,000.00
      Combined spending in the period                     350,000.00
      Increases of the clients that grew                  120,000.00
      Cash rebate                                           4,000.00
      Free space earned                                     2,000.00
      Paid to clients                                       4,000.00
      Kept by the agency as fees                                0.00
      Kept by the agency in place of free space                 0.00
      Free space given to clients                             500.00
      Free space that its earners couldn't use              1,500.00
      Of that, passed on to other clients                     300.00
      Of that, still unused                                 1,200.00

    Publisher  Cash to collect
    Northcast         4,000.00
    In all            4,000.00

    Client         Payment  Kept by the agency  Free space
    Alder Foods   4,000.00                0.00      500.00
    Birch Bank        0.00                0.00      300.00
    Cedar Motors      0.00                0.00        0.00
    In all        4,000.00                0.00      800.00
    """
  expect run_on("reconcile terms bookings", agreed, booked) == printed(report)
}

test "spare space goes by room, to the clients that spent with that publisher" {
  report = """
    Rebate reconciliation

    Northcast: TV volume, 2026-01-01 to 2026-12-31
      Reached the tier from 0.00: 5% cash, 2% space
      Combined spending that counted                      100,000.00
      Combined spending that earned                       100,000.00
      Cash rebate                                           5,000.00
      Free space earned                                     2,000.00
      Paid to clients                                       5,000.00
      Kept by the agency as fees                                0.00
      Kept by the agency in place of free space                 0.00
      Free space given to clients                           1,000.00
      Free space that its earners couldn't use              1,000.00
      Of that, passed on to other clients                   1,000.00
      Of that, still unused                                     0.00

    Publisher  Cash to collect
    Northcast         5,000.00
    In all            5,000.00

    Client         Payment  Kept by the agency  Free space
    Alder Foods   5,000.00                0.00    1,000.00
    Birch Bank        0.00                0.00      666.67
    Cedar Motors      0.00                0.00      333.33
    Dune Travel       0.00                0.00        0.00
    Elm Books         0.00                0.00        0.00
    In all        5,000.00                0.00    2,000.00

    Publisher     Channel  Spending outside every deal and bonus
    Northcast     radio                                   500.00
    Northcast     tv                                   40,000.00
    Harbor Press  print                                 8,000.00
    """
  expect with_one_earner("reconcile terms bookings") == printed(report)
}

test "every deal is shared first, and then each in turn passes on what's left" {
  report = """
    Rebate reconciliation

    Northcast: TV volume, 2026-01-01 to 2026-12-31
      Reached the tier from 0.00: 5% cash, 2% space
      Combined spending that counted                      100,000.00
      Combined spending that earned                       100,000.00
      Cash rebate                                           5,000.00
      Free space earned                                     2,000.00
      Paid to clients                                       5,000.00
      Kept by the agency as fees                                0.00
      Kept by the agency in place of free space                 0.00
      Free space given to clients                           1,000.00
      Free space that its earners couldn't use              1,000.00
      Of that, passed on to other clients                   1,000.00
      Of that, still unused                                     0.00

    Northcast: Radio volume, 2026-01-01 to 2026-12-31
      Reached the tier from 0.00: 10% cash, 1% space
      Combined spending that counted                       60,000.00
      Combined spending that earned                        60,000.00
      Cash rebate                                           6,000.00
      Free space earned                                       600.00
      Paid to clients                                       4,800.00
      Kept by the agency as fees                              600.00
      Kept by the agency in place of free space               600.00
      Free space given to clients                             600.00
      Free space that its earners couldn't use                  0.00

    Northcast: Web volume, 2026-01-01 to 2026-12-31
      Reached the tier from 0.00: 2% cash, 3% space
      Combined spending that counted                       30,000.00
      Combined spending that earned                        30,000.00
      Cash rebate                                             600.00
      Free space earned                                       900.00
      Paid to clients                                         600.00
      Kept by the agency as fees                                0.00
      Kept by the agency in place of free space                 0.00
      Free space given to clients                               0.00
      Free space that its earners couldn't use                900.00
      Of that, passed on to other clients                     400.00
      Of that, still unused                                   500.00

    Publisher  Cash to collect
    Northcast        11,600.00
    In all           11,600.00

    Client          Payment  Kept by the agency  Free space
    Alder Foods    5,000.00                0.00    1,000.00
    Birch Bank     4,800.00            1,200.00    2,000.00
    Cedar Motors     600.00                0.00        0.00
    In all        10,400.00            1,200.00    3,000.00
    """
  expect with_three_deals("reconcile terms bookings") == printed(report)
}

// Only Quay Outdoor may pass on space. Its setting is given as JSON.
fn with_three_publishers(quay_setting: Str) -> CommandResult {
  alder_room: Map<Text, Amount> =
    Map.of_pairs([("Northcast", 100), ("Harbor Press", 100), ("Quay Outdoor", 100)])
  birch_room: Map<Text, Amount> = Map.of_pairs([("Northcast", 900), ("Harbor Press", 900)])
  agreed = Terms {
    clients: [
      Client { ..client("Alder Foods"), usable_space: alder_room },
      Client { ..client("Birch Bank"), usable_space: birch_room },
    ],
    publishers: [
      Publisher {
        name: "Northcast",
        deals: [space_deal("TV volume", "tv", 5, 2)],
        pass_on_spare_space: false,
      },
      Publisher { name: "Harbor Press", deals: [space_deal("Print volume", "print", 5, 2)] },
      Publisher {
        name: "Quay Outdoor",
        deals: [space_deal("Screens", "screen", 5, 2), space_deal("Posters", "poster", 5, 2)],
        pass_on_spare_space: true,
      },
    ],
  }

  booked = """
    id,client,publisher,channel,date,amount,status
    B1,Alder Foods,Northcast,tv,2026-03-02,10000.00,delivered
    B2,Alder Foods,Harbor Press,print,2026-03-02,10000.00,delivered
    B3,Alder Foods,Quay Outdoor,screen,2026-03-02,2000.00,delivered
    B4,Alder Foods,Quay Outdoor,poster,2026-03-02,10000.00,delivered
    B5,Birch Bank,Northcast,radio,2026-04-06,500.00,delivered
    B6,Birch Bank,Harbor Press,web,2026-04-06,500.00,delivered
    B7,Birch Bank,Quay Outdoor,bus,2026-04-06,500.00,delivered
    """
  source = json.encode(agreed).replace("true", quay_setting)
  run_on_files("reconcile terms bookings", source, booked)
}

test "each publisher has its own setting, and a client's room is with one publisher" {
  report = """
    Rebate reconciliation

    Northcast: TV volume, 2026-01-01 to 2026-12-31
      Reached the tier from 0.00: 5% cash, 2% space
      Combined spending that counted                       10,000.00
      Combined spending that earned                        10,000.00
      Cash rebate                                             500.00
      Free space earned                                       200.00
      Paid to clients                                         500.00
      Kept by the agency as fees                                0.00
      Kept by the agency in place of free space                 0.00
      Free space given to clients                             100.00
      Free space that its earners couldn't use                100.00

    Harbor Press: Print volume, 2026-01-01 to 2026-12-31
      Reached the tier from 0.00: 5% cash, 2% space
      Combined spending that counted                       10,000.00
      Combined spending that earned                        10,000.00
      Cash rebate                                             500.00
      Free space earned                                       200.00
      Paid to clients                                         500.00
      Kept by the agency as fees                                0.00
      Kept by the agency in place of free space                 0.00
      Free space given to clients                             100.00
      Free space that its earners couldn't use                100.00

    Quay Outdoor: Screens, 2026-01-01 to 2026-12-31
      Reached the tier from 0.00: 5% cash, 2% space
      Combined spending that counted                        2,000.00
      Combined spending that earned                         2,000.00
      Cash rebate                                             100.00
      Free space earned                                        40.00
      Paid to clients                                         100.00
      Kept by the agency as fees                                0.00
      Kept by the agency in place of free space                 0.00
      Free space given to clients                              40.00
      Free space that its earners couldn't use                  0.00

    Quay Outdoor: Posters, 2026-01-01 to 2026-12-31
      Reached the tier from 0.00: 5% cash, 2% space
      Combined spending that counted                       10,000.00
      Combined spending that earned                        10,000.00
      Cash rebate                                             500.00
      Free space earned                                       200.00
      Paid to clients                                         500.00
      Kept by the agency as fees                                0.00
      Kept by the agency in place of free space                 0.00
      Free space given to clients                              60.00
      Free space that its earners couldn't use                140.00
      Of that, passed on to other clients                       0.00
      Of that, still unused                                   140.00

    Publisher     Cash to collect
    Northcast              500.00
    Harbor Press           500.00
    Quay Outdoor           600.00
    In all               1,600.00

    Client        Payment  Kept by the agency  Free space
    Alder Foods  1,600.00                0.00      300.00
    Birch Bank       0.00                0.00        0.00
    In all       1,600.00                0.00      300.00

    Publisher     Channel  Spending outside every deal and bonus
    Northcast     radio                                   500.00
    Harbor Press  web                                     500.00
    Quay Outdoor  bus                                     500.00
    """
  expect with_three_publishers("true") == printed(report)
}

test "a setting that isn't true or false is refused" {
  expect with_three_publishers(`"sometimes"`)
    == failure(1, `terms: "publishers[2].pass_on_spare_space": must be true or false`)
}
