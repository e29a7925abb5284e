Amounts are in liters, and times in UTC by the truck's clock.
Opening + Bought + No receipt - Burned - Unexplained = Closing

Trips of WA1
Trip  From              To                Opening  Bought  No receipt  Burned  Unexplained  Closing  Uncertainty  Verdict
   1  2027-01-04 00:02  2027-01-04 01:02  500.000   0.000       0.000   0.000       60.000  440.000        6.200  LOSS

Fill-ups of WA1: none

Unexplained losses
Truck  Trip  Missing  Uncertainty  Mostly from       To                Where
WA1       1   60.000        6.200  2027-01-04 00:02  2027-01-04 01:02  parked

Unmatched purchases: none

Fill-ups with no receipt: none

Other trips to check: none

Sensors that seem to read high or low: none

Totals
Truck  Unmatched  Opening  Bought  No receipt  Burned  Unexplained  Closing  Uncertainty  Verdict
WA1        0.000  500.000   0.000       0.000   0.000       60.000  440.000        6.200  LOSS
All        0.000  500.000   0.000       0.000   0.000       60.000  440.000
