id,date,kind,party,rebate,amount
P1,2027-01-04,received,Northcast,TV volume,23125.00
P2,2027-01-04,received,Northcast,All media,2500.00
P3,2027-01-05,paid,Alder Foods,,10000.00
P4,2027-01-05,paid,Birch Bank,,6000.00
