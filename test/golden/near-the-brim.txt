Amounts are in liters, and times in UTC by the truck's clock.
Opening + Bought + No receipt - Burned - Unexplained = Closing

Trips of WA1
Trip  From              To                Opening   Bought  No receipt  Burned  Unexplained  Closing  Uncertainty  Verdict
   1  2027-01-04 00:02  2027-01-04 00:12  200.000  399.900       0.000   0.000        0.000  599.900       10.900  ok
   2  2027-01-04 00:12  2027-01-04 00:33  599.900    0.000       0.000  10.000        0.000  589.900        9.100  ok

Fill-ups of WA1
From              To                Measured  Receipt   Bought  Till's clock  Place
2027-01-04 00:02  2027-01-04 00:12   399.900  R1       399.900         +0:57  Kutno

Trips of WA2
Trip  From              To                Opening   Bought  No receipt  Burned  Unexplained  Closing  Uncertainty  Verdict
   1  2027-01-04 00:02  2027-01-04 00:33  200.000  399.000       0.000  10.000        0.000  589.000       11.095  ok

Fill-ups of WA2
From              To                Measured  Receipt   Bought  Till's clock  Place
2027-01-04 00:02  2027-01-04 00:31   399.200  R2       399.000         +0:38  Kutno

Unexplained losses: none

Unmatched purchases: none

Fill-ups with no receipt: none

Other trips to check: none

Sensors that seem to read high or low: none

Totals
Truck  Unmatched  Opening   Bought  No receipt  Burned  Unexplained   Closing  Uncertainty  Verdict
WA1        0.000  200.000  399.900       0.000  10.000        0.000   589.900       11.100  ok
WA2        0.000  200.000  399.000       0.000  10.000        0.000   589.000       11.095  ok
All        0.000  400.000  798.900       0.000  20.000        0.000  1178.900
