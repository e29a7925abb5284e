Amounts are in liters, and times in UTC by the truck's clock.
Opening + Bought + No receipt - Burned - Unexplained = Closing

Trips of WA1
Trip  From              To                Opening  Bought  No receipt  Burned  Unexplained  Closing  Uncertainty  Verdict
   1  2027-01-04 00:02  2027-01-04 10:02  489.375   0.000       0.000   0.000        0.004  489.371        8.036  ok

Fill-ups of WA1: none

Trips of WA2
Trip  From              To                Opening  Bought  No receipt  Burned  Unexplained  Closing  Uncertainty  Verdict
   1  2027-01-04 00:02  2027-01-04 10:02  500.000   0.000       0.000   0.000       12.700  487.300        6.400  LOSS

Fill-ups of WA2: none

Unexplained losses
Truck  Trip  Missing  Uncertainty  Mostly from       To                Where
WA2       1   12.700        6.400  2027-01-04 00:02  2027-01-04 10:02  parked

Unmatched purchases: none

Fill-ups with no receipt: none

Other trips to check: none

Sensors that seem to read high or low: none

Corrected to 15 degrees
Truck  Coldest  Warmest  Opening as read  Closing as read
WA1       10.0     40.0          500.000          487.300

Totals
Truck  Unmatched  Opening  Bought  No receipt  Burned  Unexplained  Closing  Uncertainty  Verdict
WA1        0.000  489.375   0.000       0.000   0.000        0.004  489.371        8.036  ok
WA2        0.000  500.000   0.000       0.000   0.000       12.700  487.300        6.400  LOSS
All        0.000  989.375   0.000       0.000   0.000       12.704  976.671
