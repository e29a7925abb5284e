Amounts are in liters, and times in UTC by the truck's clock.
Opening + Bought + No receipt - Burned - Unexplained = Closing

Trips of WA1
Trip  From              To                Opening  Bought  No receipt  Burned  Unexplained  Closing  Uncertainty  Verdict
   1  2027-01-04 00:02  2027-01-04 00:32  500.000   0.000       0.000  10.000        5.000  485.000        6.600  ok
   2  2027-01-04 00:32  2027-01-04 01:02  485.000   0.000       0.000  10.000        5.000  470.000        6.600  ok
   3  2027-01-04 01:02  2027-01-04 01:32  470.000   0.000       0.000  10.000        5.000  455.000        6.600  ok
   4  2027-01-04 01:32  2027-01-04 02:02  455.000   0.000       0.000  10.000       12.000  433.000        6.600  LOSS
   5  2027-01-04 02:02  2027-01-04 02:32  433.000   0.000       0.000  10.000        5.000  418.000        6.600  ok
   6  2027-01-04 02:32  2027-01-04 03:02  418.000   0.000       0.000  10.000        5.000  403.000        6.600  ok
   7  2027-01-04 03:02  2027-01-04 03:32  403.000   0.000       0.000  10.000        5.000  388.000        6.600  ok

Fill-ups of WA1: none

Unexplained losses
Truck  Trip  Missing  Uncertainty  Mostly from       To                Where
WA1       4   12.000        6.600  2027-01-04 01:47  2027-01-04 02:02  parked
WA1     1-3   15.000        7.000  2027-01-04 00:02  2027-01-04 01:32  a little at a time
WA1     5-7   15.000        7.000  2027-01-04 02:02  2027-01-04 03:32  a little at a time

Unmatched purchases: none

Fill-ups with no receipt: none

Other trips to check: none

Sensors that seem to read high or low: none

Totals
Truck  Unmatched  Opening  Bought  No receipt  Burned  Unexplained  Closing  Uncertainty  Verdict
WA1        0.000  500.000   0.000       0.000  70.000       42.000  388.000        7.800  LOSS
All        0.000  500.000   0.000       0.000  70.000       42.000  388.000
