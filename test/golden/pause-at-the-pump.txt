Amounts are in liters, and times in UTC by the truck's clock.
Opening + Bought + No receipt - Burned - Unexplained = Closing

Trips of WA1
Trip  From              To                Opening   Bought  No receipt  Burned  Unexplained  Closing  Uncertainty  Verdict
   1  2027-01-04 00:02  2027-01-04 00:42  100.000  450.000       0.000   0.000        0.000  550.000        8.650  ok

Fill-ups of WA1
From              To                Measured  Receipt   Bought  Till's clock  Place
2027-01-04 00:02  2027-01-04 00:42   450.000  R1       450.000         +0:03  Kutno

Trips of WA2
Trip  From              To                Opening   Bought  No receipt  Burned  Unexplained  Closing  Uncertainty  Verdict
   1  2027-01-04 00:02  2027-01-04 01:22  100.000  450.000       0.000   0.000        2.000  548.000        8.650  ok

Fill-ups of WA2
From              To                Measured  Receipt   Bought  Till's clock  Place
2027-01-04 00:02  2027-01-04 01:22   448.000  R2       450.000         +0:03  Kutno

Unexplained losses: none

Unmatched purchases: none

Fill-ups with no receipt: none

Other trips to check: none

Sensors that seem to read high or low: none

Totals
Truck  Unmatched  Opening   Bought  No receipt  Burned  Unexplained   Closing  Uncertainty  Verdict
WA1        0.000  100.000  450.000       0.000   0.000        0.000   550.000        8.650  ok
WA2        0.000  100.000  450.000       0.000   0.000        2.000   548.000        8.650  ok
All        0.000  200.000  900.000       0.000   0.000        2.000  1098.000
