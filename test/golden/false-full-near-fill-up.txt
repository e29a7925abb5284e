Amounts are in liters, and times in UTC by the truck's clock.
Opening + Bought + No receipt - Burned - Unexplained = Closing

Trips of WA1
Trip  From              To                Opening   Bought  No receipt  Burned  Unexplained  Closing  Uncertainty  Verdict
   1  2027-01-04 00:02  2027-01-04 01:12  200.000  400.000       0.000   0.000        4.000  596.000        8.400  ok

Fill-ups of WA1
From              To                Measured  Receipt   Bought  Till's clock  Place
2027-01-04 01:02  2027-01-04 01:12   396.000  R1       400.000         +0:03  Kutno

Trips of WA2
Trip  From              To                Opening   Bought  No receipt  Burned  Unexplained  Closing  Uncertainty  Verdict
   1  2027-01-04 00:02  2027-01-04 01:02  200.000  400.000       0.000   0.000       40.000  560.000        8.400  LOSS
   2  2027-01-04 01:02  2027-01-04 03:22  560.000    0.000       0.000  60.000      300.000  200.000        7.600  LOSS

Fill-ups of WA2
From              To                Measured  Receipt   Bought  Till's clock  Place
2027-01-04 00:02  2027-01-04 00:12   360.000  R2       400.000         +0:03  Kutno

Unexplained losses
Truck  Trip  Missing  Uncertainty  Mostly from       To                Where
WA2       1   40.000        8.400  2027-01-04 00:02  2027-01-04 00:12  at a fill-up
WA2       2  300.000        7.600  2027-01-04 03:07  2027-01-04 03:12  parked

Unmatched purchases: none

Fill-ups with no receipt: none

Other trips to check: none

Sensors that seem to read high or low: none

Totals
Truck  Unmatched  Opening   Bought  No receipt  Burned  Unexplained  Closing  Uncertainty  Verdict
WA1        0.000  200.000  400.000       0.000   0.000        4.000  596.000        8.400  ok
WA2        0.000  200.000  400.000       0.000  60.000      340.000  200.000        9.600  LOSS
All        0.000  400.000  800.000       0.000  60.000      344.000  796.000
