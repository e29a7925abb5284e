Amounts are in liters, and times in UTC by the truck's clock.
Opening + Bought + No receipt - Burned - Unexplained = Closing

Trips of WA1
Trip  From              To                Opening   Bought  No receipt  Burned  Unexplained  Closing  Uncertainty  Verdict
   1  2027-01-04 00:02  2027-01-04 00:57  200.000  400.000       0.000  20.000       20.000  560.000        9.800  LOSS

Fill-ups of WA1
From              To                Measured  Receipt   Bought  Till's clock  Place
2027-01-04 00:47  2027-01-04 00:57   360.000  R1       400.000         +0:00  Kutno

Trips of WA2
Trip  From              To                Opening   Bought  No receipt  Burned  Unexplained  Closing  Uncertainty  Verdict
   1  2027-01-04 00:02  2027-01-04 00:42  100.000  310.000     100.000   0.000       10.000  500.000       14.350  LOSS in part

Fill-ups of WA2
From              To                Measured  Receipt   Bought  Till's clock  Place
2027-01-04 00:02  2027-01-04 00:12   300.000  R2       310.000         +0:00  Kutno
2027-01-04 00:32  2027-01-04 00:42   100.000  none

Unexplained losses
Truck  Trip  Missing  Uncertainty  Mostly from       To                Where
WA1       1   40.000        8.400  2027-01-04 00:47  2027-01-04 00:57  at a fill-up
WA2       1   10.000        7.950  2027-01-04 00:02  2027-01-04 00:12  at a fill-up

Unmatched purchases: none

Fill-ups with no receipt
Truck  From              To                Measured
WA2    2027-01-04 00:32  2027-01-04 00:42   100.000

Other trips to check: none

Sensors that seem to read high or low: none

Totals
Truck  Unmatched  Opening   Bought  No receipt  Burned  Unexplained   Closing  Uncertainty  Verdict
WA1        0.000  200.000  400.000       0.000  20.000       20.000   560.000        9.800  LOSS
WA2        0.000  100.000  310.000     100.000   0.000       10.000   500.000       14.350  ok
All        0.000  300.000  710.000     100.000  20.000       30.000  1060.000
