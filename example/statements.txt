Rebate statement for Alder Foods

Northcast: TV volume, 2026-01-01 to 2026-12-31
  Reached the tier from 1,000,000.00: 5% cash, 1% space
  Combined spending that counted                    1,000,000.00
  Combined spending that earned                       925,000.00
  Cash rebate                                          46,250.00
  Free space earned                                     9,250.00
  Your spending that counted                          450,000.00
  Your spending that earned                           450,000.00
  Your share of the cash                               22,500.00
  Payment to you                                       22,500.00
  Free space for you                                    3,000.00

Northcast: All media, 2026-01-01 to 2026-12-31
  Pays the average of these rates over the spending that counted
    from 0.00: 1% cash
    from 1,000,000.00: 2.5% cash
  Combined spending that counted                    1,200,000.00
  Combined spending that earned                       200,000.00
  Cash rebate                                           2,500.00
  Your spending that counted                          570,000.00
  Your spending that earned                           120,000.00
  Your share of the cash                                1,500.00
  Payment to you                                        1,500.00

Northcast: TV growth, 2026-01-01 to 2026-12-31
  Compared with a baseline of 2025-01-01 to 2025-12-31
  Reached the tier from 10% growth: 4% cash
  Combined spending in the baseline                   800,000.00
  Combined spending in the period                     925,000.00
  Increases of the clients that grew                  225,000.00
  Cash rebate                                           5,000.00
  Your spending in the baseline                       300,000.00
  Your spending in the period                         450,000.00
  Your increase                                       150,000.00
  Your share of the cash                                3,333.33
  Payment to you                                        3,333.33

In all
  Kept by the agency                                        0.00
  Payment to you                                       27,333.33
  Free space for you                                    3,000.00


Rebate statement for Birch Bank

Northcast: TV volume, 2026-01-01 to 2026-12-31
  Reached the tier from 1,000,000.00: 5% cash, 1% space
  Combined spending that counted                    1,000,000.00
  Combined spending that earned                       925,000.00
  Cash rebate                                          46,250.00
  Free space earned                                     9,250.00
  Your spending that counted                          350,000.00
  Your spending that earned                           275,000.00
  Your share of the cash                               13,750.00
  Less the agency's 10%                                 1,375.00
  Less cash replaced by free space                      3,093.75
  Payment to you                                        9,281.25
  Free space for you                                    5,000.00

Northcast: All media, 2026-01-01 to 2026-12-31
  Pays the average of these rates over the spending that counted
    from 0.00: 1% cash
    from 1,000,000.00: 2.5% cash
  Combined spending that counted                    1,200,000.00
  Combined spending that earned                       200,000.00
  Cash rebate                                           2,500.00
  Your spending that counted                          350,000.00
  Your spending that earned                                 0.00
  Your share of the cash                                    0.00
  Payment to you                                            0.00

Northcast: TV growth, 2026-01-01 to 2026-12-31
  Compared with a baseline of 2025-01-01 to 2025-12-31
  Reached the tier from 10% growth: 4% cash
  Combined spending in the baseline                   800,000.00
  Combined spending in the period                     925,000.00
  Increases of the clients that grew                  225,000.00
  Cash rebate                                           5,000.00
  Your spending in the baseline                       200,000.00
  Your spending in the period                         275,000.00
  Your increase                                        75,000.00
  Your share of the cash                                1,666.67
  Less the agency's 10%                                   166.66
  Payment to you                                        1,500.01

In all
  Kept by the agency                                    4,635.41
  Payment to you                                       10,781.26
  Free space for you                                    5,000.00


Rebate statement for Cedar Motors

Northcast: TV volume, 2026-01-01 to 2026-12-31
  Reached the tier from 1,000,000.00: 5% cash, 1% space
  Combined spending that counted                    1,000,000.00
  Combined spending that earned                       925,000.00
  Cash rebate                                          46,250.00
  Free space earned                                     9,250.00
  Your spending that counted                          200,000.00
  Your spending that earned                           200,000.00
  Your share of the cash                               10,000.00
  Less the agency's 15%                                 1,500.00
  Payment to you                                        8,500.00

Northcast: All media, 2026-01-01 to 2026-12-31
  Pays the average of these rates over the spending that counted
    from 0.00: 1% cash
    from 1,000,000.00: 2.5% cash
  Combined spending that counted                    1,200,000.00
  Combined spending that earned                       200,000.00
  Cash rebate                                           2,500.00
  Your spending that counted                          280,000.00
  Your spending that earned                            80,000.00
  Your share of the cash                                1,000.00
  Less the agency's 15%                                   150.00
  Payment to you                                          850.00

Northcast: TV growth, 2026-01-01 to 2026-12-31
  Compared with a baseline of 2025-01-01 to 2025-12-31
  Reached the tier from 10% growth: 4% cash
  Combined spending in the baseline                   800,000.00
  Combined spending in the period                     925,000.00
  Increases of the clients that grew                  225,000.00
  Cash rebate                                           5,000.00
  Your spending in the baseline                       300,000.00
  Your spending in the period                         200,000.00
  Your increase                                             0.00
  Your share of the cash                                    0.00
  Payment to you                                            0.00

In all
  Kept by the agency                                    1,650.00
  Payment to you                                        9,350.00
  Free space for you                                        0.00
