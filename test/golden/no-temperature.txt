Amounts are in liters, and times in UTC by the truck's clock.
Opening + Bought + No receipt - Burned - Unexplained = Closing

Trips of WA1
Trip  From              To                Opening  Bought  No receipt  Burned  Unexplained  Closing  Uncertainty  Verdict
   1  2027-01-04 00:02  2027-01-04 10:02  500.000   0.000       0.000   0.000       20.000  480.000       23.685  ok

Fill-ups of WA1: none

Trips of WA2
Trip  From              To                Opening  Bought  No receipt  Burned  Unexplained  Closing  Uncertainty  Verdict
   1  2027-01-04 00:02  2027-01-04 10:02  500.000   0.000       0.000   0.000       60.000  440.000       38.578  LOSS

Fill-ups of WA2: none

Trips of WA3: none

Fill-ups of WA3: none

Unexplained losses
Truck  Trip  Missing  Uncertainty  Mostly from       To                Where
WA2       1   60.000       38.578  2027-01-04 00:02  2027-01-04 10:02  parked

Unmatched purchases: none

Fill-ups with no receipt: none

Other trips to check
Truck  Trip  From              To                Unexplained  Why
WA1       1  2027-01-04 00:02  2027-01-04 10:02       20.000  no temperature

Sensors that seem to read high or low: none

Corrected to 15 degrees
Truck  Coldest  Warmest  Opening as read  Closing as read
WA1       15.0     15.0          500.000          480.000
WA2                              500.000          440.000
WA3       -0.5     -0.5

Totals
Truck  Unmatched   Opening  Bought  No receipt  Burned  Unexplained  Closing  Uncertainty  Verdict
WA1        0.000   500.000   0.000       0.000   0.000       20.000  480.000       23.685  ok in part
WA2        0.000   500.000   0.000       0.000   0.000       60.000  440.000       38.578  LOSS
WA3        0.000                                                                           too few steady levels
All        0.000  1000.000   0.000       0.000   0.000       80.000  920.000
