Amounts are in liters, and times in UTC by the truck's clock.
Opening + Bought + No receipt - Burned - Unexplained = Closing

Trips of WA1
Trip  From              To                Opening  Bought  No receipt  Burned  Unexplained  Closing  Uncertainty  Verdict
   1  2027-01-04 00:02  2027-01-04 00:12  500.000   0.000       0.000   0.000        0.000  500.000        6.400  ok

Fill-ups of WA1: none

Unexplained losses: none

Unmatched purchases
Truck  Receipt  Till's time        Bought  Place  Why
WA1    R1       2027-01-04 05:10  200.000  Kutno  no level
WA1    R2       2027-01-05 09:20  300.000  Kutno  outside the logged time

Fill-ups with no receipt: none

Other trips to check
Truck  Trip  From              To                Unexplained  Why
WA1          2027-01-04 00:12  2027-01-04 10:00               no level, 150.000 burned

Sensors that seem to read high or low: none

Totals
Truck  Unmatched  Opening  Bought  No receipt  Burned  Unexplained  Closing  Uncertainty  Verdict
WA1      500.000  500.000   0.000       0.000   0.000        0.000  500.000        6.400  ok in part
All      500.000  500.000   0.000       0.000   0.000        0.000  500.000
