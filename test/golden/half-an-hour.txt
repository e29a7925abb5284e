Amounts are in liters, and times in UTC by the truck's clock.
Opening + Bought + No receipt - Burned - Unexplained = Closing

Trips of WA1
Trip  From              To                Opening  Bought  No receipt  Burned  Unexplained  Closing  Uncertainty  Verdict
   1  2027-01-04 00:02  2027-01-04 00:51  400.000   0.000       0.000  10.000       60.000  330.000        9.100  LOSS

Fill-ups of WA1: none

Trips of WA2
Trip  From              To                Opening  Bought  No receipt  Burned  Unexplained  Closing  Uncertainty  Verdict
   1  2027-01-04 00:02  2027-01-04 00:52  400.000   0.000       0.000  10.000       60.000  330.000        9.100  LOSS

Fill-ups of WA2: none

Unexplained losses
Truck  Trip  Missing  Uncertainty  Mostly from       To                Where
WA1       1   60.000        9.100  2027-01-04 00:02  2027-01-04 00:51  on the road
WA2       1   60.000        9.100  2027-01-04 00:02  2027-01-04 00:52  on the road or parked

Unmatched purchases: none

Fill-ups with no receipt: none

Other trips to check: none

Sensors that seem to read high or low: none

Totals
Truck  Unmatched  Opening  Bought  No receipt  Burned  Unexplained  Closing  Uncertainty  Verdict
WA1        0.000  400.000   0.000       0.000  10.000       60.000  330.000        9.100  LOSS
WA2        0.000  400.000   0.000       0.000  10.000       60.000  330.000        9.100  LOSS
All        0.000  800.000   0.000       0.000  20.000      120.000  660.000
