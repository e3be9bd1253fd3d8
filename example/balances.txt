Rebate balances

Publisher  Rebate        Earned  Collected
Northcast  TV volume  46,250.00  23,125.00
Northcast  All media   2,500.00   2,500.00
Northcast  TV growth   5,000.00       0.00

Publisher     Earned   Received  To collect  To refund
Northcast  53,750.00  25,625.00   28,125.00       0.00
In all     53,750.00  25,625.00   28,125.00       0.00

Client           Earned  Due so far       Paid    To pay  Advanced  To recover
Alder Foods   27,333.33   12,750.00  10,000.00  2,750.00      0.00        0.00
Birch Bank    10,781.26    4,640.63   6,000.00      0.00  1,359.37        0.00
Cedar Motors   9,350.00    5,100.00       0.00  5,100.00      0.00        0.00
In all        47,464.59   22,490.63  16,000.00  7,850.00  1,359.37        0.00

Where the cash received belongs
  Due to clients so far                                22,490.63
  Kept by the agency                                    3,134.37
  To refund to publishers                                   0.00
  Received in all                                      25,625.00
