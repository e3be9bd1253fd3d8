Rebate reconciliation

Northcast: TV volume, 2026-01-01 to 2026-12-31
  Reached the tier from 1,000,000.00: 5% cash, 1% space
  Combined spending that counted                    1,000,000.00
  Combined spending that earned                       925,000.00
  Cash rebate                                          46,250.00
  Free space earned                                     9,250.00
  Paid to clients                                      40,281.25
  Kept by the agency as fees                            2,875.00
  Kept by the agency in place of free space             3,093.75
  Free space given to clients                           8,000.00
  Free space that its earners couldn't use              1,250.00

Northcast: All media, 2026-01-01 to 2026-12-31
  Pays the average of these rates over the spending that counted
    from 0.00: 1% cash
    from 1,000,000.00: 2.5% cash
  Combined spending that counted                    1,200,000.00
  Combined spending that earned                       200,000.00
  Cash rebate                                           2,500.00
  Paid to clients                                       2,350.00
  Kept by the agency as fees                              150.00

Northcast: TV growth, 2026-01-01 to 2026-12-31
  Compared with a baseline of 2025-01-01 to 2025-12-31
  Reached the tier from 10% growth: 4% cash
  Combined spending in the baseline                   800,000.00
  Combined spending in the period                     925,000.00
  Increases of the clients that grew                  225,000.00
  Cash rebate                                           5,000.00
  Paid to clients                                       4,833.34
  Kept by the agency as fees                              166.66

Publisher  Cash to collect
Northcast        53,750.00
In all           53,750.00

Client          Payment  Kept by the agency  Free space
Alder Foods   27,333.33                0.00    3,000.00
Birch Bank    10,781.26            4,635.41    5,000.00
Cedar Motors   9,350.00            1,650.00        0.00
In all        47,464.59            6,285.41    8,000.00

Publisher     Channel  Spending outside every deal and bonus
Harbor Press  print                                18,500.00
