Amounts are in liters, and times in UTC by the truck's clock.
Opening + Bought + No receipt - Burned - Unexplained = Closing

Unexplained losses: none

Unmatched purchases: none

Fill-ups with no receipt: none

Other trips to check: none

Sensors that seem to read high or low: none

Corrected to 15 degrees
Truck  Coldest  Warmest  Opening as read  Closing as read
WA1       15.0     35.0          500.000          491.500

Totals
Truck  Unmatched  Opening  Bought  No receipt  Burned  Unexplained  Closing  Uncertainty  Verdict
WA1        0.000  491.500   0.000       0.000   0.000        0.000  491.500        8.639  ok
All        0.000  491.500   0.000       0.000   0.000        0.000  491.500
