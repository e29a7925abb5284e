Amounts are in liters, and times in UTC by the truck's clock.
Opening + Bought + No receipt - Burned - Unexplained = Closing

Trips of WA1
Trip  From              To                Opening  Bought  No receipt  Burned  Unexplained  Closing  Uncertainty  Verdict
   1  2027-01-04 00:02  2027-01-04 01:03  600.000   0.000       0.000  60.000        0.000  540.000       14.800  ok

Fill-ups of WA1: none

Trips of WA2
Trip  From              To                Opening  Bought  No receipt  Burned  Unexplained  Closing  Uncertainty  Verdict
   1  2027-01-04 00:02  2027-01-04 00:12  300.000   0.000       0.000   0.000        6.000  294.000        6.400  ok

Fill-ups of WA2: none

Unexplained losses: none

Unmatched purchases: none

Fill-ups with no receipt: none

Other trips to check: none

Sensors that seem to read high or low: none

Totals
Truck  Unmatched  Opening  Bought  No receipt  Burned  Unexplained  Closing  Uncertainty  Verdict
WA1        0.000  600.000   0.000       0.000  60.000        0.000  540.000       14.800  ok
WA2        0.000  300.000   0.000       0.000   0.000        6.000  294.000        6.400  ok
All        0.000  900.000   0.000       0.000  60.000        6.000  834.000
