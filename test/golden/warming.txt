Amounts are in liters, and times in UTC by the truck's clock.
Opening + Bought + No receipt - Burned - Unexplained = Closing

Unexplained losses
Truck  Trip  Missing  Uncertainty  Mostly from       To                Where
WA1       1   19.968        8.638  2027-01-04 00:02  2027-01-04 01:04  on the road

Unmatched purchases: none

Fill-ups with no receipt: none

Other trips to check: none

Sensors that seem to read high or low: none

Corrected to 15 degrees
Truck  Coldest  Warmest  Opening as read  Closing as read
WA1        0.0     35.0          500.000          464.300

Totals
Truck  Unmatched  Opening  Bought  No receipt  Burned  Unexplained  Closing  Uncertainty  Verdict
WA1        0.000  506.375   0.000       0.000  30.000       19.968  456.407        8.638  LOSS
All        0.000  506.375   0.000       0.000  30.000       19.968  456.407
