Amounts are in liters, and times in UTC by the truck's clock.
Opening + Bought + No receipt - Burned - Unexplained = Closing

Trips of WA1
Trip  From              To                Opening   Bought  No receipt   Burned  Unexplained  Closing  Uncertainty  Verdict
   1  2027-01-04 00:02  2027-01-05 02:42  170.000  590.000       0.000  200.000        0.000  560.000       13.350  LOSS in part

Fill-ups of WA1
From              To                Measured  Receipt   Bought  Till's clock  Place
2027-01-04 06:48  2027-01-04 06:58   200.000  R1       240.000         +0:00  Kutno
2027-01-04 07:28  2027-01-04 07:38   300.000  R2       250.000         +0:00  Kutno
2027-01-04 20:02  2027-01-04 20:12   100.000  R3       100.000         +0:00  Kutno

Trips of WA2
Trip  From              To                Opening   Bought  No receipt  Burned  Unexplained  Closing  Uncertainty  Verdict
   1  2027-01-04 00:02  2027-01-05 02:52   50.000  540.000      40.000   0.000       40.000  590.000       15.500  LOSS

Fill-ups of WA2
From              To                Measured  Receipt   Bought  Till's clock  Place
2027-01-04 00:02  2027-01-04 00:12   150.000  R4       190.000         +0:00  Kutno
2027-01-04 00:42  2027-01-04 00:52    40.000  none
2027-01-04 13:22  2027-01-04 13:32    50.000  R5        90.000         +0:00  Kutno
2027-01-04 14:02  2027-01-04 14:12   200.000  R6       160.000         +0:00  Kutno
2027-01-05 02:42  2027-01-05 02:52   150.000  R7       100.000         +0:00  Kutno

Unexplained losses
Truck  Trip  Missing  Uncertainty  Mostly from       To                Where
WA1       1   25.000        6.400  2027-01-04 07:38  2027-01-04 13:22  parked
WA2       1   40.000       15.500  2027-01-04 00:02  2027-01-04 00:12  at a fill-up

Unmatched purchases: none

Fill-ups with no receipt
Truck  From              To                Measured
WA2    2027-01-04 00:42  2027-01-04 00:52    40.000

Other trips to check: none

Sensors that seem to read high or low: none

Totals
Truck  Unmatched  Opening    Bought  No receipt   Burned  Unexplained   Closing  Uncertainty  Verdict
WA1        0.000  170.000   590.000       0.000  200.000        0.000   560.000       13.350  ok
WA2        0.000   50.000   540.000      40.000    0.000       40.000   590.000       15.500  LOSS
All        0.000  220.000  1130.000      40.000  200.000       40.000  1150.000
