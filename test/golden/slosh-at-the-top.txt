Amounts are in liters, and times in UTC by the truck's clock.
Opening + Bought + No receipt - Burned - Unexplained = Closing

Trips of WA1
Trip  From              To                Opening  Bought  No receipt  Burned  Unexplained  Closing  Uncertainty  Verdict
   1  2027-01-04 00:02  2027-01-04 00:22  540.000   0.000       0.000   0.000        0.000  540.000        6.400  ok

Fill-ups of WA1: none

Unexplained losses: none

Unmatched purchases
Truck  Receipt  Till's time       Bought  Place  Why
WA1    R1       2027-01-04 00:12  50.000  Kutno  no fill-up fits

Fill-ups with no receipt: none

Other trips to check: none

Sensors that seem to read high or low: none

Totals
Truck  Unmatched  Opening  Bought  No receipt  Burned  Unexplained  Closing  Uncertainty  Verdict
WA1       50.000  540.000   0.000       0.000   0.000        0.000  540.000        6.400  ok
All       50.000  540.000   0.000       0.000   0.000        0.000  540.000
