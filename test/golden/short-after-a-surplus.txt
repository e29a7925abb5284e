Amounts are in liters, and times in UTC by the truck's clock.
Opening + Bought + No receipt - Burned - Unexplained = Closing

Trips of WA1
Trip  From              To                Opening   Bought  No receipt   Burned  Unexplained  Closing  Uncertainty  Verdict
   1  2027-01-04 00:02  2027-01-04 19:22  400.000  400.000       0.000  300.000        0.000  500.000       14.900  LOSS in part

Fill-ups of WA1
From              To                Measured  Receipt   Bought  Till's clock  Place
2027-01-04 19:12  2027-01-04 19:22   330.000  R1       400.000         +0:00  Kutno

Trips of WA2
Trip  From              To                Opening   Bought  No receipt   Burned  Unexplained  Closing  Uncertainty  Verdict
   1  2027-01-04 00:02  2027-01-04 10:17  550.000  400.000       0.000  408.000       16.000  526.000       17.240  LOSS in part

Fill-ups of WA2
From              To                Measured  Receipt   Bought  Till's clock  Place
2027-01-04 10:07  2027-01-04 10:17   376.000  R2       400.000         +0:00  Kutno

Trips of WA3
Trip  From              To                Opening   Bought  No receipt   Burned  Unexplained  Closing  Uncertainty  Verdict
   1  2027-01-04 00:02  2027-01-04 10:17  550.000  400.000       0.000  408.000        0.400  541.600       17.240  ok

Fill-ups of WA3
From              To                Measured  Receipt   Bought  Till's clock  Place
2027-01-04 10:07  2027-01-04 10:17   391.600  R3       400.000         +0:00  Kutno

Unexplained losses
Truck  Trip  Missing  Uncertainty  Mostly from       To                Where
WA1       1   70.000        8.400  2027-01-04 19:12  2027-01-04 19:22  at a fill-up
WA2       1   24.000        8.400  2027-01-04 10:07  2027-01-04 10:17  at a fill-up

Unmatched purchases: none

Fill-ups with no receipt: none

Other trips to check: none

Sensors that seem to read high or low: none

Totals
Truck  Unmatched   Opening    Bought  No receipt    Burned  Unexplained   Closing  Uncertainty  Verdict
WA1        0.000   400.000   400.000       0.000   300.000        0.000   500.000       14.900  ok
WA2        0.000   550.000   400.000       0.000   408.000       16.000   526.000       17.240  ok
WA3        0.000   550.000   400.000       0.000   408.000        0.400   541.600       17.240  ok
All        0.000  1500.000  1200.000       0.000  1116.000       16.400  1567.600
