Amounts are in liters, and times in UTC by the truck's clock.
Opening + Bought + No receipt - Burned - Unexplained = Closing

Trips of WA1
Trip  From              To                Opening   Bought  No receipt  Burned  Unexplained  Closing  Uncertainty  Verdict
   1  2027-01-04 00:02  2027-01-04 00:12  100.000  300.000       0.000   0.000        0.000  400.000        8.400  ok
   2  2027-01-04 00:12  2027-01-04 02:12  400.000  155.000       0.000  50.000        0.000  505.000        8.675  ok

Fill-ups of WA1
From              To                Measured  Receipt   Bought  Till's clock  Place
2027-01-04 00:02  2027-01-04 00:12   300.000  R1       170.000         +1:58  Kutno
                                              R2       130.000         +2:08  Kutno
2027-01-04 01:57  2027-01-04 02:12   155.000  R3       155.000         +0:00  Kutno

Trips of WA2
Trip  From              To                Opening   Bought  No receipt   Burned  Unexplained  Closing  Uncertainty  Verdict
   1  2027-01-04 00:02  2027-01-04 09:12  170.000  550.000       0.000  250.000        0.000  470.000       14.650  ok
   2  2027-01-04 09:12  2027-01-04 10:07  470.000  145.000       0.000   20.000        0.000  595.000        8.025  ok

Fill-ups of WA2
From              To                Measured  Receipt   Bought  Till's clock  Place
2027-01-04 00:02  2027-01-04 08:47   550.000  R4       430.000         +0:00  Kutno
                                              R5       120.000         +1:58  Kutno
2027-01-04 09:57  2027-01-04 10:07   145.000  R6       145.000         +0:00  Kutno

Unexplained losses: none

Unmatched purchases: none

Fill-ups with no receipt: none

Other trips to check: none

Sensors that seem to read high or low: none

Totals
Truck  Unmatched  Opening    Bought  No receipt   Burned  Unexplained   Closing  Uncertainty  Verdict
WA1        0.000  100.000   455.000       0.000   50.000        0.000   505.000       10.175  ok
WA2        0.000  170.000   695.000       0.000  270.000        0.000   595.000       15.775  ok
All        0.000  270.000  1150.000       0.000  320.000        0.000  1100.000
