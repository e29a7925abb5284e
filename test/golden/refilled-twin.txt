Amounts are in liters, and times in UTC by the truck's clock.
Opening + Bought + No receipt - Burned - Unexplained = Closing

Trips of WA1
Trip  From              To                Opening    Bought  No receipt   Burned  Unexplained   Closing  Uncertainty  Verdict
   1  2027-01-04 00:02  2027-01-04 13:27  400.000  1100.000       0.000  100.000      300.000  1100.000       20.800  LOSS

Fill-ups of WA1
From              To                Measured  Receipt   Bought  Till's clock  Place
2027-01-04 00:02  2027-01-04 13:27  1100.000  R1       800.000         +0:00  Kutno
                                              R2       300.000         +0:00  Kutno

Trips of WA2
Trip  From              To                Opening   Bought  No receipt   Burned  Unexplained   Closing  Uncertainty  Verdict
   1  2027-01-04 00:02  2027-01-04 13:27  400.000  800.000       0.000  100.000        0.000  1100.000       19.300  ok

Fill-ups of WA2
From              To                Measured  Receipt   Bought  Till's clock  Place
2027-01-04 00:02  2027-01-04 13:27   800.000  R3       800.000         +0:00  Kutno

Unexplained losses
Truck  Trip  Missing  Uncertainty  Mostly from       To                Where
WA1       1  300.000       20.800  2027-01-04 00:02  2027-01-04 13:27  at a fill-up or parked

Unmatched purchases: none

Fill-ups with no receipt: none

Other trips to check: none

Sensors that seem to read high or low: none

Totals
Truck  Unmatched  Opening    Bought  No receipt   Burned  Unexplained   Closing  Uncertainty  Verdict
WA1        0.000  400.000  1100.000       0.000  100.000      300.000  1100.000       20.800  LOSS
WA2        0.000  400.000   800.000       0.000  100.000        0.000  1100.000       19.300  ok
All        0.000  800.000  1900.000       0.000  200.000      300.000  2200.000
