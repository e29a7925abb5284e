Amounts are in liters, and times in UTC by the truck's clock.
Opening + Bought + No receipt - Burned - Unexplained = Closing

Trips of WA1
Trip  From              To                Opening   Bought  No receipt  Burned  Unexplained  Closing  Uncertainty  Verdict
   1  2027-01-04 00:02  2027-01-04 09:27   50.000  500.000       0.000   0.000        0.000  550.000        8.900  LOSS in part

Fill-ups of WA1
From              To                Measured  Receipt   Bought  Till's clock  Place
2027-01-04 00:02  2027-01-04 00:12   300.000  R1       200.000         +0:00  Kutno
2027-01-04 09:17  2027-01-04 09:27   200.000  R2       300.000         +0:00  Kutno

Trips of WA2
Trip  From              To                Opening   Bought  No receipt   Burned  Unexplained  Closing  Uncertainty  Verdict
   1  2027-01-04 00:02  2027-01-04 21:27  400.000  430.000       0.000  300.000        0.000  530.000       15.050  LOSS in part

Fill-ups of WA2
From              To                Measured  Receipt   Bought  Till's clock  Place
2027-01-04 12:12  2027-01-04 21:27   430.000  R3       430.000         +0:00  Kutno

Unexplained losses
Truck  Trip  Missing  Uncertainty  Mostly from       To                Where
WA1       1  100.000        7.900  2027-01-04 09:17  2027-01-04 09:27  at a fill-up
WA2       1   70.000        8.550  2027-01-04 12:12  2027-01-04 21:27  at a fill-up or parked

Unmatched purchases: none

Fill-ups with no receipt: none

Other trips to check: none

Sensors that seem to read high or low: none

Totals
Truck  Unmatched  Opening   Bought  No receipt   Burned  Unexplained   Closing  Uncertainty  Verdict
WA1        0.000   50.000  500.000       0.000    0.000        0.000   550.000        8.900  ok
WA2        0.000  400.000  430.000       0.000  300.000        0.000   530.000       15.050  ok
All        0.000  450.000  930.000       0.000  300.000        0.000  1080.000
