Amounts are in liters, and times in UTC by the truck's clock.
Opening + Bought + No receipt - Burned - Unexplained = Closing

Trips of WA1
Trip  From              To                Opening  Bought  No receipt  Burned  Unexplained  Closing  Uncertainty  Verdict
   1  2027-01-04 00:02  2027-01-04 10:02  688.950   0.000       0.000   0.000        0.235  688.715       13.328  ok

Fill-ups of WA1: none

Trips of WA2
Trip  From              To                Opening  Bought  No receipt  Burned  Unexplained  Closing  Uncertainty  Verdict
   1  2027-01-04 00:02  2027-01-04 10:02  700.000   0.000       0.000   0.000        0.000  700.000       23.582  ok

Fill-ups of WA2: none

Unexplained losses: none

Unmatched purchases: none

Fill-ups with no receipt: none

Other trips to check
Truck  Trip  From              To                Unexplained  Why
WA2       1  2027-01-04 00:02  2027-01-04 10:02        0.000  no temperature

Sensors that seem to read high or low: none

Corrected to 15 degrees
Truck  Coldest  Warmest  Opening as read  Closing as read
WA1       10.0     40.0          700.000          685.800
WA2       15.0     15.0          700.000          700.000

Totals
Truck  Unmatched   Opening  Bought  No receipt  Burned  Unexplained   Closing  Uncertainty  Verdict
WA1        0.000   688.950   0.000       0.000   0.000        0.235   688.715       13.328  ok
WA2        0.000   700.000   0.000       0.000   0.000        0.000   700.000       23.582  ok in part
All        0.000  1388.950   0.000       0.000   0.000        0.235  1388.715
