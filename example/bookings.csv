id,client,publisher,channel,date,amount,status
B01,Alder Foods,Northcast,tv,2025-04-01,300000.00,delivered
B02,Birch Bank,Northcast,tv,2025-05-12,200000.00,delivered
B03,Cedar Motors,Northcast,tv,2025-09-30,300000.00,delivered
B04,Alder Foods,Northcast,tv,2026-03-02,450000.00,delivered
B05,Birch Bank,Northcast,tv,2026-05-11,275000.00,delivered
B06,Cedar Motors,Northcast,tv,2026-09-28,200000.00,delivered
B07,Cedar Motors,Northcast,tv,2026-11-16,150000.00,canceled
B08,Birch Bank,Northcast,barter,2026-07-06,75000.00,delivered
B09,Alder Foods,Northcast,radio,2026-02-09,120000.00,delivered
B10,Cedar Motors,Northcast,radio,2026-10-05,80000.00,delivered
B11,Alder Foods,Harbor Press,print,2026-06-15,18500.00,delivered
