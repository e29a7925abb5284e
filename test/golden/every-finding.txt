Amounts are in liters, and times in UTC by the truck's clock.
Opening + Bought + No receipt - Burned - Unexplained = Closing

Trips of WA1
Trip  From              To                Opening   Bought  No receipt   Burned  Unexplained  Closing  Uncertainty  Verdict
   1  2027-01-04 00:02  2027-01-04 10:02  400.000  100.000       0.000  100.000        1.000  399.000       11.448  ok
   2  2027-01-04 10:02  2027-01-04 20:02  399.000  100.000       0.000  100.000        1.000  398.000       11.448  ok
   3  2027-01-04 20:02  2027-01-05 07:02  398.000  100.000      50.000  100.000       81.000  367.000       21.658  LOSS
   4  2027-01-05 07:02  2027-01-05 07:43  367.000    0.000       0.000    0.000       20.000  347.000        7.353  engine log gap

Fill-ups of WA1
From              To                Measured  Receipt   Bought  Till's clock  Place
2027-01-04 03:23  2027-01-04 03:32   105.000  WA1-0    100.000         +0:00  Kutno
2027-01-04 13:23  2027-01-04 13:32   105.000  WA1-1    100.000         +0:00  Kutno
2027-01-04 23:23  2027-01-04 23:32   105.000  WA1-2    100.000         +0:00  Kutno
2027-01-05 06:32  2027-01-05 07:02    50.000  none

Trips of WA2
Trip  From              To                Opening   Bought  No receipt   Burned  Unexplained  Closing  Uncertainty  Verdict
   1  2027-01-04 00:02  2027-01-04 10:02  400.000  100.000       0.000  100.000       -2.000  402.000       11.506  ok
   2  2027-01-04 10:02  2027-01-04 20:02  402.000  100.000       0.000  100.000       -2.000  404.000       11.506  ok
   3  2027-01-04 20:02  2027-01-05 07:02  404.000  100.000      50.000  100.000       78.000  376.000       21.906  LOSS
   4  2027-01-05 07:02  2027-01-05 07:43  376.000    0.000       0.000    0.000       20.000  356.000        7.453  engine log gap

Fill-ups of WA2
From              To                Measured  Receipt   Bought  Till's clock  Place
2027-01-04 03:23  2027-01-04 03:32    95.000  WA2-0    100.000         +0:00  Kutno
2027-01-04 13:23  2027-01-04 13:32    95.000  WA2-1    100.000         +0:00  Kutno
2027-01-04 23:23  2027-01-04 23:32    95.000  WA2-2    100.000         +0:00  Kutno
2027-01-05 06:32  2027-01-05 07:02    50.000  none

Unexplained losses
Truck  Trip  Missing  Uncertainty  Mostly from       To                Where
WA1       3   81.000       21.658  2027-01-05 06:02  2027-01-05 06:32  parked
WA2       3   78.000       21.906  2027-01-05 06:02  2027-01-05 06:32  parked

Unmatched purchases
Truck  Receipt  Till's time        Bought  Place  Why
WA1    WA1-3    2027-01-06 12:00  100.000  Kutno  outside the logged time
WA2    WA2-3    2027-01-06 12:00  100.000  Kutno  outside the logged time
WX8    WX8-0    2027-01-04 03:25  100.000  Kutno  unknown truck
WX8    WX8-1    2027-01-04 13:25  100.000  Kutno  unknown truck
WX8    WX8-2    2027-01-04 23:25  100.000  Kutno  unknown truck
WX8    WX8-3    2027-01-06 12:00  100.000  Kutno  unknown truck
WX9    WX9-0    2027-01-04 03:25  100.000  Kutno  unknown truck
WX9    WX9-1    2027-01-04 13:25  100.000  Kutno  unknown truck
WX9    WX9-2    2027-01-04 23:25  100.000  Kutno  unknown truck
WX9    WX9-3    2027-01-06 12:00  100.000  Kutno  unknown truck

Fill-ups with no receipt
Truck  From              To                Measured
WA1    2027-01-05 06:32  2027-01-05 07:02    50.000
WA2    2027-01-05 06:32  2027-01-05 07:02    50.000

Other trips to check
Truck  Trip  From              To                Unexplained  Why
WA1       4  2027-01-05 07:02  2027-01-05 07:43       20.000  engine log gap
WA2       4  2027-01-05 07:02  2027-01-05 07:43       20.000  engine log gap

Sensors that seem to read high or low
Truck  Reads  Against receipts  Against engine  Fill-ups
WA1    high              +5.0%           +6.0%         3
WA2    low               -5.0%           -7.0%         3

Totals
Truck  Unmatched  Opening   Bought  No receipt   Burned  Unexplained  Closing  Uncertainty  Verdict
WA1      100.000  400.000  300.000      50.000  300.000      103.000  347.000       27.705  engine log gap
WA2      100.000  400.000  300.000      50.000  300.000       94.000  356.000       27.748  engine log gap
WX8      400.000                                                                            unknown truck
WX9      400.000                                                                            unknown truck
All     1000.000  800.000  600.000     100.000  600.000      197.000  703.000
