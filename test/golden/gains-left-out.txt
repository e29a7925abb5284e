Amounts are in liters, and times in UTC by the truck's clock.
Opening + Bought + No receipt - Burned - Unexplained = Closing

Unexplained losses
Truck  Trip  Missing  Uncertainty  Mostly from       To                Where
WA1       1  200.000       15.050  2027-01-04 00:02  2027-01-04 00:12  at a fill-up
WA2       1   50.000       14.300  2027-01-04 00:02  2027-01-04 00:12  at a fill-up
WA3       1   10.000        8.450  2027-01-04 00:02  2027-01-04 00:12  at a fill-up

Unmatched purchases: none

Fill-ups with no receipt
Truck  From              To                Measured
WA1    2027-01-04 01:13  2027-01-04 01:23   200.000
WA2    2027-01-04 00:32  2027-01-04 00:42   200.000

Other trips to check: none

Sensors that seem to read high or low: none

Totals
Truck  Unmatched  Opening    Bought  No receipt   Burned  Unexplained   Closing  Uncertainty  Verdict
WA1        0.000  100.000   450.000     200.000    0.000      200.000   550.000       15.050  LOSS
WA2        0.000  100.000   300.000     200.000    0.000       50.000   550.000       14.300  LOSS
WA3        0.000  100.000   410.000       0.000  150.000       10.000   350.000       11.450  ok
All        0.000  300.000  1160.000     400.000  150.000      260.000  1450.000
