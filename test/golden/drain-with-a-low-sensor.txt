Amounts are in liters, and times in UTC by the truck's clock.
Opening + Bought + No receipt - Burned - Unexplained = Closing

Trips of WA1
Trip  From              To                Opening   Bought  No receipt   Burned  Unexplained  Closing  Uncertainty  Verdict
   1  2027-01-04 00:02  2027-01-04 12:38  470.000  300.000       0.000  300.000        0.000  470.000       13.900  ok
   2  2027-01-04 12:38  2027-01-05 01:14  470.000  300.000       0.000  300.000        0.000  470.000       13.900  ok
   3  2027-01-05 01:14  2027-01-05 13:50  470.000  300.000       0.000  300.000        0.000  470.000       13.900  ok
   4  2027-01-05 13:50  2027-01-06 07:56  470.000    0.000       0.000  300.000       29.000  141.000       33.400  LOSS in part

Fill-ups of WA1
From              To                Measured  Receipt   Bought  Till's clock  Place
2027-01-04 11:18  2027-01-04 11:28   282.000  R1       300.000         +0:00  Kutno
2027-01-04 23:54  2027-01-05 00:04   282.000  R2       300.000         +0:00  Kutno
2027-01-05 12:30  2027-01-05 12:40   282.000  R3       300.000         +0:00  Kutno

Unexplained losses
Truck  Trip  Missing  Uncertainty  Mostly from       To                Where
WA1       4   47.000        9.400  2027-01-05 23:56  2027-01-06 07:56  parked

Unmatched purchases: none

Fill-ups with no receipt: none

Other trips to check: none

Sensors that seem to read high or low
Truck  Reads  Against receipts  Against engine  Fill-ups
WA1    low               -6.0%           -6.0%         3

Totals
Truck  Unmatched  Opening   Bought  No receipt    Burned  Unexplained  Closing  Uncertainty  Verdict
WA1        0.000  470.000  900.000       0.000  1200.000       29.000  141.000       55.900  ok
All        0.000  470.000  900.000       0.000  1200.000       29.000  141.000
