Amounts are in liters, and times in UTC by the truck's clock.
Opening + Bought + No receipt - Burned - Unexplained = Closing

Trips of WA1
Trip  From              To                Opening   Bought  No receipt   Burned  Unexplained  Closing  Uncertainty  Verdict
   1  2027-01-04 00:02  2027-01-04 05:02  400.000  200.000       0.000  100.000       10.000  490.000       12.400  ok

Fill-ups of WA1
From              To                Measured  Receipt   Bought  Till's clock  Place
2027-01-04 03:28  2027-01-04 03:38   200.000  R1       200.000         +0:30  Kutno

Trips of WA2
Trip  From              To                Opening  Bought  No receipt   Burned  Unexplained  Closing  Uncertainty  Verdict
   1  2027-01-04 00:02  2027-01-04 05:02  400.000   0.000     200.000  100.000       10.000  490.000       17.800  ok

Fill-ups of WA2
From              To                Measured  Receipt  Bought  Till's clock  Place
2027-01-04 03:28  2027-01-04 03:38   200.000  none

Unexplained losses: none

Unmatched purchases
Truck  Receipt  Till's time        Bought  Place  Why
WA2    R2       2027-01-04 04:09  200.000  Kutno  no fill-up fits

Fill-ups with no receipt
Truck  From              To                Measured
WA2    2027-01-04 03:28  2027-01-04 03:38   200.000

Other trips to check: none

Sensors that seem to read high or low: none

Totals
Truck  Unmatched  Opening   Bought  No receipt   Burned  Unexplained  Closing  Uncertainty  Verdict
WA1        0.000  400.000  200.000       0.000  100.000       10.000  490.000       12.400  ok
WA2      200.000  400.000    0.000     200.000  100.000       10.000  490.000       17.800  ok
All      200.000  800.000  200.000     200.000  200.000       20.000  980.000
