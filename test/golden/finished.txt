Amounts are in liters, and times in UTC by the truck's clock.
Opening + Bought + No receipt - Burned - Unexplained = Closing

Trips of WA1
Trip  From              To                Opening   Bought  No receipt  Burned  Unexplained  Closing  Uncertainty  Verdict
   1  2027-01-04 00:02  2027-01-04 00:12  200.000  400.000       0.000   0.000      150.000  450.000        8.400  LOSS

Fill-ups of WA1
From              To                Measured  Receipt   Bought  Till's clock  Place
2027-01-04 00:02  2027-01-04 00:12   250.000  R1       400.000         +0:08  Kutno

Trips of WA2
Trip  From              To                Opening   Bought  No receipt  Burned  Unexplained  Closing  Uncertainty  Verdict
   1  2027-01-04 00:02  2027-01-04 01:13  200.000  400.000       0.000   0.000      150.000  450.000        8.400  LOSS

Fill-ups of WA2
From              To                Measured  Receipt   Bought  Till's clock  Place
2027-01-04 00:02  2027-01-04 00:12   250.000  R2       400.000         +1:08  Kutno

Trips of WA3
Trip  From              To                Opening   Bought  No receipt  Burned  Unexplained  Closing  Uncertainty  Verdict
   1  2027-01-04 00:02  2027-01-04 05:02  330.000    0.000       0.000   0.000      100.000  230.000        6.900  LOSS
   2  2027-01-04 05:02  2027-01-04 06:17  230.000  400.000       0.000  30.000      150.000  450.000        9.500  unfinished fill-up

Fill-ups of WA3
From              To                Measured  Receipt   Bought  Till's clock  Place
2027-01-04 06:07  2027-01-04 06:17   250.000  R3       400.000         +0:08  Kutno

Unexplained losses
Truck  Trip  Missing  Uncertainty  Mostly from       To                Where
WA1       1  150.000        8.400  2027-01-04 00:02  2027-01-04 00:12  at a fill-up
WA2       1  150.000        8.400  2027-01-04 00:02  2027-01-04 00:12  at a fill-up
WA3       1  100.000        6.900  2027-01-04 00:02  2027-01-04 05:02  parked

Unmatched purchases: none

Fill-ups with no receipt: none

Other trips to check
Truck  Trip  From              To                Unexplained  Why
WA3       2  2027-01-04 05:02  2027-01-04 06:17      150.000  unfinished fill-up

Sensors that seem to read high or low: none

Totals
Truck  Unmatched  Opening    Bought  No receipt  Burned  Unexplained   Closing  Uncertainty  Verdict
WA1        0.000  200.000   400.000       0.000   0.000      150.000   450.000        8.400  LOSS
WA2        0.000  200.000   400.000       0.000   0.000      150.000   450.000        8.400  LOSS
WA3        0.000  330.000   400.000       0.000  30.000      250.000   450.000        9.500  LOSS
All        0.000  730.000  1200.000       0.000  30.000      550.000  1350.000
