Amounts are in liters, and times in UTC by the truck's clock.
Opening + Bought + No receipt - Burned - Unexplained = Closing

Trips of WA1
Trip  From              To                Opening   Bought  No receipt  Burned  Unexplained  Closing  Uncertainty  Verdict
   1  2027-01-04 00:02  2027-01-04 05:02  205.100  410.000       0.000   0.000      102.350  512.750        9.816  LOSS

Fill-ups of WA1
From              To                Measured  Receipt   Bought  Till's clock  Place
2027-01-04 00:02  2027-01-04 05:02   410.200  R1       410.000         +0:00  Kutno

Unexplained losses
Truck  Trip  Missing  Uncertainty  Mostly from       To                Where
WA1       1  102.350        9.816  2027-01-04 00:02  2027-01-04 05:02  at a fill-up or parked

Unmatched purchases: none

Fill-ups with no receipt: none

Other trips to check: none

Sensors that seem to read high or low: none

Corrected to 15 degrees
Truck  Coldest  Warmest  Opening as read  Closing as read
WA1      -15.0    -15.0          200.000          500.000

Totals
Truck  Unmatched  Opening   Bought  No receipt  Burned  Unexplained  Closing  Uncertainty  Verdict
WA1        0.000  205.100  410.000       0.000   0.000      102.350  512.750        9.816  LOSS
All        0.000  205.100  410.000       0.000   0.000      102.350  512.750
