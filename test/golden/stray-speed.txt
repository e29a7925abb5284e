Amounts are in liters, and times in UTC by the truck's clock.
Opening + Bought + No receipt - Burned - Unexplained = Closing

Trips of WA1
Trip  From              To                Opening  Bought  No receipt  Burned  Unexplained  Closing  Uncertainty  Verdict
   1  2027-01-04 00:02  2027-01-04 01:42  500.000   0.000       0.000   0.000        0.000  500.000        6.400  ok
   2  2027-01-04 01:42  2027-01-04 05:12  500.000   0.000       0.000   0.000      100.000  400.000        6.400  LOSS

Fill-ups of WA1: none

Trips of WA2
Trip  From              To                Opening  Bought  No receipt  Burned  Unexplained  Closing  Uncertainty  Verdict
   1  2027-01-04 00:02  2027-01-04 01:42  500.000   0.000       0.000   0.000        0.000  500.000        6.400  ok
   2  2027-01-04 01:42  2027-01-04 05:12  500.000   0.000       0.000   0.000      100.000  400.000        6.400  engine log gap

Fill-ups of WA2: none

Unexplained losses
Truck  Trip  Missing  Uncertainty  Mostly from       To                Where
WA1       2  100.000        6.400  2027-01-04 05:02  2027-01-04 05:12  parked

Unmatched purchases: none

Fill-ups with no receipt: none

Other trips to check
Truck  Trip  From              To                Unexplained  Why
WA2       2  2027-01-04 01:42  2027-01-04 05:12      100.000  engine log gap

Sensors that seem to read high or low: none

Totals
Truck  Unmatched   Opening  Bought  No receipt  Burned  Unexplained  Closing  Uncertainty  Verdict
WA1        0.000   500.000   0.000       0.000   0.000      100.000  400.000        6.400  LOSS
WA2        0.000   500.000   0.000       0.000   0.000      100.000  400.000        6.400  engine log gap
All        0.000  1000.000   0.000       0.000   0.000      200.000  800.000
