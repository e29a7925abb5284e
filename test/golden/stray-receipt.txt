Amounts are in liters, and times in UTC by the truck's clock.
Opening + Bought + No receipt - Burned - Unexplained = Closing

Trips of WA1
Trip  From              To                Opening   Bought  No receipt  Burned  Unexplained  Closing  Uncertainty  Verdict
   1  2027-01-04 00:02  2027-01-04 00:22  100.000  450.000       0.000   0.000        0.000  550.000        8.650  ok

Fill-ups of WA1
From              To                Measured  Receipt   Bought  Till's clock  Place
2027-01-04 00:02  2027-01-04 00:22   450.000  R1       300.000         +0:00  Kutno
                                              R3       150.000         +0:00  Kutno

Trips of WA2
Trip  From              To                Opening   Bought  No receipt  Burned  Unexplained  Closing  Uncertainty  Verdict
   1  2027-01-04 00:02  2027-01-04 00:22  100.000  450.000       0.000   0.000        0.000  550.000        8.650  ok

Fill-ups of WA2
From              To                Measured  Receipt   Bought  Till's clock  Place
2027-01-04 00:02  2027-01-04 00:22   450.000  R4       300.000         +0:00  Kutno
                                              R6       150.000         +0:00  Kutno

Unexplained losses: none

Unmatched purchases
Truck  Receipt  Till's time        Bought  Place  Why
WA1    R2       2027-01-04 00:12  200.000  Kutno  no fill-up fits
WA2    R5       2027-01-04 00:10  200.000  Kutno  no fill-up fits

Fill-ups with no receipt: none

Other trips to check: none

Sensors that seem to read high or low: none

Totals
Truck  Unmatched  Opening   Bought  No receipt  Burned  Unexplained   Closing  Uncertainty  Verdict
WA1      200.000  100.000  450.000       0.000   0.000        0.000   550.000        8.650  ok
WA2      200.000  100.000  450.000       0.000   0.000        0.000   550.000        8.650  ok
All      400.000  200.000  900.000       0.000   0.000        0.000  1100.000
