booking,client,publisher,amount,rebate,treatment
B01,Alder Foods,Northcast,300000.00,TV growth,in the growth baseline
B02,Birch Bank,Northcast,200000.00,TV growth,in the growth baseline
B03,Cedar Motors,Northcast,300000.00,TV growth,in the growth baseline
B04,Alder Foods,Northcast,450000.00,TV volume,counts and earns
B04,Alder Foods,Northcast,450000.00,All media,counts only: it earns under another exclusive deal
B04,Alder Foods,Northcast,450000.00,TV growth,in the growth period
B05,Birch Bank,Northcast,275000.00,TV volume,counts and earns
B05,Birch Bank,Northcast,275000.00,All media,counts only: it earns under another exclusive deal
B05,Birch Bank,Northcast,275000.00,TV growth,in the growth period
B06,Cedar Motors,Northcast,200000.00,TV volume,counts and earns
B06,Cedar Motors,Northcast,200000.00,All media,counts only: it earns under another exclusive deal
B06,Cedar Motors,Northcast,200000.00,TV growth,in the growth period
B07,Cedar Motors,Northcast,150000.00,,canceled
B08,Birch Bank,Northcast,75000.00,TV volume,counts only: its channel doesn't earn
B08,Birch Bank,Northcast,75000.00,All media,counts only: its channel doesn't earn
B09,Alder Foods,Northcast,120000.00,All media,counts and earns
B10,Cedar Motors,Northcast,80000.00,All media,counts and earns
B11,Alder Foods,Harbor Press,18500.00,,outside every deal and bonus
