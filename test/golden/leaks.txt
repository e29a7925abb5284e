Amounts are in liters, and times in UTC by the truck's clock.
Opening + Bought + No receipt - Burned - Unexplained = Closing

Trips of WA1
Trip  From              To                Opening  Bought  No receipt  Burned  Unexplained  Closing  Uncertainty  Verdict
   1  2027-01-04 00:02  2027-01-04 00:28  500.000   0.000       0.000  10.000        4.000  486.000        6.600  ok
   2  2027-01-04 00:28  2027-01-04 00:54  486.000   0.000       0.000  10.000        4.000  472.000        6.600  ok
   3  2027-01-04 00:54  2027-01-04 01:20  472.000   0.000       0.000  10.000        4.000  458.000        6.600  ok

Fill-ups of WA1: none

Trips of WA2
Trip  From              To                Opening  Bought  No receipt  Burned  Unexplained  Closing  Uncertainty  Verdict
   1  2027-01-04 00:02  2027-01-04 00:28  500.000   0.000       0.000  10.000      -10.000  500.000        6.600  surplus
   2  2027-01-04 00:28  2027-01-04 00:54  500.000   0.000       0.000  10.000        5.000  485.000        6.600  ok
   3  2027-01-04 00:54  2027-01-04 01:20  485.000   0.000       0.000  10.000        5.000  470.000        6.600  ok
   4  2027-01-04 01:20  2027-01-04 01:46  470.000   0.000       0.000  10.000        5.000  455.000        6.600  ok

Fill-ups of WA2: none

Unexplained losses
Truck  Trip  Missing  Uncertainty  Mostly from       To                Where
WA1     all   12.000        7.000  2027-01-04 00:02  2027-01-04 01:20  a little at a time
WA2     2-4   15.000        7.883  2027-01-04 00:28  2027-01-04 01:46  a little at a time

Unmatched purchases: none

Fill-ups with no receipt: none

Other trips to check
Truck  Trip  From              To                Unexplained  Why
WA2       1  2027-01-04 00:02  2027-01-04 00:28      -10.000  surplus

Sensors that seem to read high or low: none

Totals
Truck  Unmatched   Opening  Bought  No receipt  Burned  Unexplained  Closing  Uncertainty  Verdict
WA1        0.000   500.000   0.000       0.000  30.000       12.000  458.000        7.000  LOSS
WA2        0.000   500.000   0.000       0.000  40.000        5.000  455.000        7.200  ok
All        0.000  1000.000   0.000       0.000  70.000       17.000  913.000
