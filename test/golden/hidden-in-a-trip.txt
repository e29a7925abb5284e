Amounts are in liters, and times in UTC by the truck's clock.
Opening + Bought + No receipt - Burned - Unexplained = Closing

Trips of WA1
Trip  From              To                Opening   Bought  No receipt  Burned  Unexplained  Closing  Uncertainty  Verdict
   1  2027-01-04 00:02  2027-01-04 05:22  150.000  300.000       0.000   0.000        0.000  450.000        7.900  LOSS in part

Fill-ups of WA1
From              To                Measured  Receipt   Bought  Till's clock  Place
2027-01-04 00:02  2027-01-04 00:12   400.000  R1       300.000         +0:57  Kutno

Trips of WA2
Trip  From              To                Opening   Bought  No receipt  Burned  Unexplained  Closing  Uncertainty  Verdict
   1  2027-01-04 00:02  2027-01-04 05:22  150.000  320.000       0.000   0.000       20.000  450.000        8.000  LOSS

Fill-ups of WA2
From              To                Measured  Receipt   Bought  Till's clock  Place
2027-01-04 00:02  2027-01-04 00:12   400.000  R2       320.000         +0:57  Kutno

Trips of WA3
Trip  From              To                Opening   Bought  No receipt  Burned  Unexplained  Closing  Uncertainty  Verdict
   1  2027-01-04 00:02  2027-01-04 05:22  150.000  280.000       0.000   0.000      -20.000  450.000        7.800  LOSS in part

Fill-ups of WA3
From              To                Measured  Receipt   Bought  Till's clock  Place
2027-01-04 00:02  2027-01-04 00:12   400.000  R3       280.000         +0:57  Kutno

Trips of WA4
Trip  From              To                Opening   Bought  No receipt  Burned  Unexplained  Closing  Uncertainty  Verdict
   1  2027-01-04 00:02  2027-01-04 00:17  100.000  300.000       0.000   0.000        0.000  400.000        7.900  LOSS in part

Fill-ups of WA4
From              To                Measured  Receipt   Bought  Till's clock  Place
2027-01-04 00:02  2027-01-04 00:17   300.000  R4       300.000         +0:52  Kutno

Unexplained losses
Truck  Trip  Missing  Uncertainty  Mostly from       To                Where
WA1       1  100.000        6.400  2027-01-04 05:02  2027-01-04 05:22  parked
WA2       1  100.000        6.400  2027-01-04 05:02  2027-01-04 05:22  parked
WA3       1  100.000        6.400  2027-01-04 05:02  2027-01-04 05:22  parked
WA4       1  150.000        6.400  2027-01-04 00:07  2027-01-04 00:12  parked

Unmatched purchases: none

Fill-ups with no receipt: none

Other trips to check
Truck  Trip  From              To                Unexplained  Why
WA3       1  2027-01-04 00:02  2027-01-04 05:22      -20.000  surplus

Sensors that seem to read high or low: none

Totals
Truck  Unmatched  Opening    Bought  No receipt  Burned  Unexplained   Closing  Uncertainty  Verdict
WA1        0.000  150.000   300.000       0.000   0.000        0.000   450.000        7.900  ok
WA2        0.000  150.000   320.000       0.000   0.000       20.000   450.000        8.000  LOSS
WA3        0.000  150.000   280.000       0.000   0.000      -20.000   450.000        7.800  surplus
WA4        0.000  100.000   300.000       0.000   0.000        0.000   400.000        7.900  ok
All        0.000  550.000  1200.000       0.000   0.000        0.000  1750.000
