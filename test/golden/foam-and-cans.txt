Amounts are in liters, and times in UTC by the truck's clock.
Opening + Bought + No receipt - Burned - Unexplained = Closing

Trips of WA1
Trip  From              To                Opening   Bought  No receipt  Burned  Unexplained  Closing  Uncertainty  Verdict
   1  2027-01-04 00:02  2027-01-04 00:32  200.000  421.000       0.000   0.000       50.000  571.000        8.505  LOSS

Fill-ups of WA1
From              To                Measured  Receipt   Bought  Till's clock  Place
2027-01-04 00:02  2027-01-04 00:12   360.000  R1       421.000         +0:18  Kutno

Unexplained losses
Truck  Trip  Missing  Uncertainty  Mostly from       To                Where
WA1       1   50.000        8.505  2027-01-04 00:02  2027-01-04 00:12  at a fill-up

Unmatched purchases: none

Fill-ups with no receipt: none

Other trips to check: none

Sensors that seem to read high or low: none

Totals
Truck  Unmatched  Opening   Bought  No receipt  Burned  Unexplained  Closing  Uncertainty  Verdict
WA1        0.000  200.000  421.000       0.000   0.000       50.000  571.000        8.505  LOSS
All        0.000  200.000  421.000       0.000   0.000       50.000  571.000
