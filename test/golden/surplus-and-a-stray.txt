Amounts are in liters, and times in UTC by the truck's clock.
Opening + Bought + No receipt - Burned - Unexplained = Closing

Trips of WA1
Trip  From              To                Opening  Bought  No receipt   Burned  Unexplained  Closing  Uncertainty  Verdict
   1  2027-01-04 00:02  2027-01-04 03:28  400.000   0.000       0.000  100.000      -15.000  315.000        8.400  surplus

Fill-ups of WA1: none

Unexplained losses: none

Unmatched purchases
Truck  Receipt  Till's time        Bought  Place  Why
WA9    R1       2027-01-04 01:40  250.000  Kutno  unknown truck

Fill-ups with no receipt: none

Other trips to check
Truck  Trip  From              To                Unexplained  Why
WA1       1  2027-01-04 00:02  2027-01-04 03:28      -15.000  surplus

Sensors that seem to read high or low: none

Totals
Truck  Unmatched  Opening  Bought  No receipt   Burned  Unexplained  Closing  Uncertainty  Verdict
WA1        0.000  400.000   0.000       0.000  100.000      -15.000  315.000        8.400  surplus
WA9      250.000                                                                           unknown truck
All      250.000  400.000   0.000       0.000  100.000      -15.000  315.000
