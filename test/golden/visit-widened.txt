Amounts are in liters, and times in UTC by the truck's clock.
Opening + Bought + No receipt - Burned - Unexplained = Closing

Trips of WA1
Trip  From              To                Opening   Bought  No receipt  Burned  Unexplained  Closing  Uncertainty  Verdict
   1  2027-01-04 00:02  2027-01-04 01:22  200.000  300.000       0.000   0.000        0.000  500.000        7.900  ok

Fill-ups of WA1
From              To                Measured  Receipt   Bought  Till's clock  Place
2027-01-04 00:02  2027-01-04 00:12   150.000  R1       120.000         +1:13  Kutno
2027-01-04 01:12  2027-01-04 01:22   150.000  R2       180.000         +0:04  Kutno

Trips of WA2
Trip  From              To                Opening   Bought  No receipt  Burned  Unexplained  Closing  Uncertainty  Verdict
   1  2027-01-04 00:02  2027-01-04 01:22  200.000  300.000       0.000   0.000        0.000  500.000        7.900  ok

Fill-ups of WA2
From              To                Measured  Receipt   Bought  Till's clock  Place
2027-01-04 00:02  2027-01-04 00:12   200.000  R3       220.000         +1:13  Kutno
2027-01-04 01:12  2027-01-04 01:22   100.000  R4        80.000         +0:04  Kutno

Trips of WA3
Trip  From              To                Opening   Bought  No receipt  Burned  Unexplained  Closing  Uncertainty  Verdict
   1  2027-01-04 00:02  2027-01-04 01:23  200.000  300.000       0.000   0.000        0.000  500.000        7.900  LOSS in part

Fill-ups of WA3
From              To                Measured  Receipt   Bought  Till's clock  Place
2027-01-04 00:02  2027-01-04 00:12   150.000  R5       120.000         +1:13  Kutno
2027-01-04 01:13  2027-01-04 01:23   150.000  R6       180.000         +0:03  Kutno

Unexplained losses
Truck  Trip  Missing  Uncertainty  Mostly from       To                Where
WA3       1   30.000        7.300  2027-01-04 01:13  2027-01-04 01:23  at a fill-up

Unmatched purchases: none

Fill-ups with no receipt: none

Other trips to check: none

Sensors that seem to read high or low: none

Totals
Truck  Unmatched  Opening   Bought  No receipt  Burned  Unexplained   Closing  Uncertainty  Verdict
WA1        0.000  200.000  300.000       0.000   0.000        0.000   500.000        7.900  ok
WA2        0.000  200.000  300.000       0.000   0.000        0.000   500.000        7.900  ok
WA3        0.000  200.000  300.000       0.000   0.000        0.000   500.000        7.900  ok
All        0.000  600.000  900.000       0.000   0.000        0.000  1500.000
