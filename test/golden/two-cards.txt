Amounts are in liters, and times in UTC by the truck's clock.
Opening + Bought + No receipt - Burned - Unexplained = Closing

Trips of WA1
Trip  From              To                Opening   Bought  No receipt  Burned  Unexplained  Closing  Uncertainty  Verdict
   1  2027-01-04 00:02  2027-01-04 00:52  200.000  300.000       0.000   0.000        0.000  500.000        7.900  ok

Fill-ups of WA1
From              To                Measured  Receipt   Bought  Till's clock  Place
2027-01-04 00:02  2027-01-04 00:12   200.000  R1       220.000         +0:43  Kutno
2027-01-04 00:42  2027-01-04 00:52   100.000  R2        80.000         +0:04  Kutno

Trips of WA2
Trip  From              To                Opening   Bought  No receipt  Burned  Unexplained  Closing  Uncertainty  Verdict
   1  2027-01-04 00:02  2027-01-04 00:52  200.000  300.000       0.000   0.000        0.000  500.000        7.900  ok

Fill-ups of WA2
From              To                Measured  Receipt   Bought  Till's clock  Place
2027-01-04 00:02  2027-01-04 00:12   150.000  R3       120.000         +0:43  Kutno
2027-01-04 00:42  2027-01-04 00:52   150.000  R4       180.000         +0:04  Kutno

Unexplained losses: none

Unmatched purchases: none

Fill-ups with no receipt: none

Other trips to check: none

Sensors that seem to read high or low: none

Totals
Truck  Unmatched  Opening   Bought  No receipt  Burned  Unexplained   Closing  Uncertainty  Verdict
WA1        0.000  200.000  300.000       0.000   0.000        0.000   500.000        7.900  ok
WA2        0.000  200.000  300.000       0.000   0.000        0.000   500.000        7.900  ok
All        0.000  400.000  600.000       0.000   0.000        0.000  1000.000
