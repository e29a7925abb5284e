Amounts are in liters, and times in UTC by the truck's clock.
Opening + Bought + No receipt - Burned - Unexplained = Closing

Trips of WA1
Trip  From              To                Opening   Bought  No receipt  Burned  Unexplained  Closing  Uncertainty  Verdict
   1  2027-01-04 00:02  2027-01-04 01:12  200.000  376.000       0.000   0.000        4.000  572.000        8.280  ok

Fill-ups of WA1
From              To                Measured  Receipt   Bought  Till's clock  Place
2027-01-04 00:02  2027-01-04 00:12   360.000  R1       376.000         +0:00  Kutno

Trips of WA2
Trip  From              To                Opening   Bought  No receipt  Burned  Unexplained  Closing  Uncertainty  Verdict
   1  2027-01-04 00:02  2027-01-04 01:13  200.000  376.000       0.000   0.000        4.000  572.000        8.280  LOSS in part

Fill-ups of WA2
From              To                Measured  Receipt   Bought  Till's clock  Place
2027-01-04 00:02  2027-01-04 00:12   360.000  R2       376.000         +0:00  Kutno

Unexplained losses
Truck  Trip  Missing  Uncertainty  Mostly from       To                Where
WA2       1   10.000        8.280  2027-01-04 00:02  2027-01-04 00:12  at a fill-up

Unmatched purchases: none

Fill-ups with no receipt: none

Other trips to check: none

Sensors that seem to read high or low: none

Totals
Truck  Unmatched  Opening   Bought  No receipt  Burned  Unexplained   Closing  Uncertainty  Verdict
WA1        0.000  200.000  376.000       0.000   0.000        4.000   572.000        8.280  ok
WA2        0.000  200.000  376.000       0.000   0.000        4.000   572.000        8.280  ok
All        0.000  400.000  752.000       0.000   0.000        8.000  1144.000
