Amounts are in liters, and times in UTC by the truck's clock.
Opening + Bought + No receipt - Burned - Unexplained = Closing

Trips of WA1
Trip  From              To                Opening  Bought  No receipt  Burned  Unexplained  Closing  Uncertainty  Verdict
   1  2027-01-04 00:22  2027-01-04 10:02  495.750   0.000       0.000   0.000       -3.806  499.556       10.263  ok

Fill-ups of WA1: none

Trips of WA2
Trip  From              To                Opening  Bought  No receipt  Burned  Unexplained  Closing  Uncertainty  Verdict
   1  2027-01-04 00:02  2027-01-04 01:02  495.750   0.000       0.000   0.000        0.000  495.750        8.058  ok

Fill-ups of WA2: none

Unexplained losses: none

Unmatched purchases: none

Fill-ups with no receipt: none

Other trips to check: none

Sensors that seem to read high or low: none

Corrected to 15 degrees
Truck  Coldest  Warmest  Opening as read  Closing as read
WA1      -20.0     90.0          500.000          491.000
WA2      -50.0    100.0          500.000          500.000

Totals
Truck  Unmatched  Opening  Bought  No receipt  Burned  Unexplained  Closing  Uncertainty  Verdict
WA1        0.000  495.750   0.000       0.000   0.000       -3.806  499.556       10.263  ok
WA2        0.000  495.750   0.000       0.000   0.000        0.000  495.750        8.058  ok
All        0.000  991.500   0.000       0.000   0.000       -3.806  995.306
