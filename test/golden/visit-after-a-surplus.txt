Amounts are in liters, and times in UTC by the truck's clock.
Opening + Bought + No receipt - Burned - Unexplained = Closing

Trips of WA1
Trip  From              To                Opening   Bought  No receipt   Burned  Unexplained  Closing  Uncertainty  Verdict
   1  2027-01-04 00:02  2027-01-04 12:42  400.000  400.000       0.000  300.000      -11.000  511.000       14.900  LOSS in part

Fill-ups of WA1
From              To                Measured  Receipt   Bought  Till's clock  Place
2027-01-04 12:12  2027-01-04 12:22   330.000  R1       400.000         +0:18  Kutno

Unexplained losses
Truck  Trip  Missing  Uncertainty  Mostly from       To                Where
WA1       1   59.000        8.400  2027-01-04 12:12  2027-01-04 12:22  at a fill-up

Unmatched purchases: none

Fill-ups with no receipt: none

Other trips to check: none

Sensors that seem to read high or low: none

Totals
Truck  Unmatched  Opening   Bought  No receipt   Burned  Unexplained  Closing  Uncertainty  Verdict
WA1        0.000  400.000  400.000       0.000  300.000      -11.000  511.000       14.900  ok
All        0.000  400.000  400.000       0.000  300.000      -11.000  511.000
