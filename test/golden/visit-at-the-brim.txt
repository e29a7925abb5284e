Amounts are in liters, and times in UTC by the truck's clock.
Opening + Bought + No receipt - Burned - Unexplained = Closing

Trips of WA1
Trip  From              To                Opening   Bought  No receipt  Burned  Unexplained  Closing  Uncertainty  Verdict
   1  2027-01-04 00:02  2027-01-04 10:02   50.000  520.000       0.000   0.000        0.000  570.000        9.000  LOSS in part

Fill-ups of WA1
From              To                Measured  Receipt   Bought  Till's clock  Place
2027-01-04 00:02  2027-01-04 00:12   150.000  R1       120.000         +0:00  Kutno
2027-01-04 00:42  2027-01-04 10:02   400.000  R2       400.000         +0:00  Kutno

Trips of WA2
Trip  From              To                Opening   Bought  No receipt  Burned  Unexplained  Closing  Uncertainty  Verdict
   1  2027-01-04 00:02  2027-01-04 10:02   50.000  550.000       0.000   0.000        1.000  599.000        9.150  ok

Fill-ups of WA2
From              To                Measured  Receipt   Bought  Till's clock  Place
2027-01-04 00:02  2027-01-04 00:12   150.000  R3       120.000         +0:00  Kutno
2027-01-04 00:42  2027-01-04 10:02   400.000  R4       430.000         +0:00  Kutno

Unexplained losses
Truck  Trip  Missing  Uncertainty  Mostly from       To                Where
WA1       1   30.000        8.400  2027-01-04 00:42  2027-01-04 10:02  at a fill-up or parked

Unmatched purchases: none

Fill-ups with no receipt: none

Other trips to check: none

Sensors that seem to read high or low: none

Totals
Truck  Unmatched  Opening    Bought  No receipt  Burned  Unexplained   Closing  Uncertainty  Verdict
WA1        0.000   50.000   520.000       0.000   0.000        0.000   570.000        9.000  ok
WA2        0.000   50.000   550.000       0.000   0.000        1.000   599.000        9.150  ok
All        0.000  100.000  1070.000       0.000   0.000        1.000  1169.000
