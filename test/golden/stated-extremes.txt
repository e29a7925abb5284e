Amounts are in liters, and times in UTC by the truck's clock.
Opening + Bought + No receipt - Burned - Unexplained = Closing

Unexplained losses
Truck  Trip  Missing  Uncertainty  Mostly from       To                Where
WA1       1   85.450        5.400  2027-01-04 00:02  2027-01-04 00:12  parked

Unmatched purchases: none

Fill-ups with no receipt: none

Other trips to check: none

Sensors that seem to read high or low: none

Totals
Truck  Unmatched  Opening  Bought  No receipt  Burned  Unexplained  Closing  Uncertainty  Verdict
WA1        0.000  175.450   0.000       0.000   0.000       85.450   90.000        5.400  LOSS
WA2        0.000  250.000   0.000       0.000   0.000        8.000  242.000        8.000  ok
All        0.000  425.450   0.000       0.000   0.000       93.450  332.000
