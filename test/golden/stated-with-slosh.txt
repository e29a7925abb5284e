Amounts are in liters, and times in UTC by the truck's clock.
Opening + Bought + No receipt - Burned - Unexplained = Closing

Unexplained losses
Truck  Trip  Missing  Uncertainty  Mostly from       To                Where
WA1       1   99.800        9.800  2027-01-04 00:02  2027-01-04 00:12  parked

Unmatched purchases: none

Fill-ups with no receipt: none

Other trips to check: none

Sensors that seem to read high or low: none

Totals
Truck  Unmatched  Opening  Bought  No receipt  Burned  Unexplained  Closing  Uncertainty  Verdict
WA1        0.000  300.000   0.000       0.000   0.000       99.800  200.200        9.800  LOSS
All        0.000  300.000   0.000       0.000   0.000       99.800  200.200
