Amounts are in liters, and times in UTC by the truck's clock.
Opening + Bought + No receipt - Burned - Unexplained = Closing

Unexplained losses
Truck  Trip  Missing  Uncertainty  Mostly from       To                Where
WA1       1  100.000        6.400  2027-01-04 06:01  2027-01-04 06:11  parked

Unmatched purchases
Truck  Receipt  Till's time       Bought  Place  Why
WA2    R1       2027-01-04 03:20  80.000  Kutno  outside the logged time
WA3    R2       2027-01-04 03:20  90.000  Kutno  no level

Fill-ups with no receipt: none

Other trips to check
Truck  Trip  From              To                Unexplained  Why
WA1          2027-01-04 00:00  2027-01-04 06:01               no level, 30.000 burned
WA3          2027-01-04 00:00  2027-01-04 07:00               no level, 0.000 burned

Sensors that seem to read high or low: none

Totals
Truck  Unmatched   Opening  Bought  No receipt  Burned  Unexplained  Closing  Uncertainty  Verdict
WA1        0.000   500.000   0.000       0.000   0.000      100.000  400.000        6.400  LOSS
WA2       80.000   500.000   0.000       0.000   0.000        0.000  500.000        6.400  ok
WA3       90.000                                                                           too few steady levels
All      170.000  1000.000   0.000       0.000   0.000      100.000  900.000
