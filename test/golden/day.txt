Amounts are in liters, and times in UTC by the truck's clock.
Opening + Bought + No receipt - Burned - Unexplained = Closing

Trips of WGM1
Trip  From              To                Opening   Bought  No receipt   Burned  Unexplained  Closing  Uncertainty  Verdict
   1  2027-01-04 00:02  2027-01-04 00:07  200.000    0.000       0.000    0.000        0.000  200.000        6.400  ok
   2  2027-01-04 00:07  2027-01-04 00:57  200.000  400.500       0.000   15.000        0.500  585.000        8.703  ok
   3  2027-01-04 00:57  2027-01-04 01:57  585.000    0.000       0.000   10.000       80.000  495.000        6.600  LOSS
   4  2027-01-04 01:57  2027-01-04 07:17  495.000    0.000     100.000  150.000        0.000  445.000       15.800  ok

Fill-ups of WGM1
From              To                Measured  Receipt   Bought  Till's clock  Place
2027-01-04 00:47  2027-01-04 00:52   400.000  PL-1     250.000         +1:01  Kutno
                                              PL-2     150.500         +1:03  Kutno
2027-01-04 07:07  2027-01-04 07:12   100.000  none

Unexplained losses
Truck  Trip  Missing  Uncertainty  Mostly from       To                Where
WGM1      3   80.000        6.600  2027-01-04 01:37  2027-01-04 01:42  parked

Unmatched purchases
Truck  Receipt  Till's time        Bought  Place   Why
WGM1   DE-1     2027-01-04 02:40   90.000  Forst   no fill-up fits
WGM1   LT-1     2027-02-01 10:00  300.000  Kaunas  outside the logged time
WGM9   LT-2     2027-01-04 10:00  200.000  Kaunas  unknown truck

Fill-ups with no receipt
Truck  From              To                Measured
WGM1   2027-01-04 07:07  2027-01-04 07:12   100.000

Other trips to check: none

Sensors that seem to read high or low: none

Totals
Truck  Unmatched  Opening   Bought  No receipt   Burned  Unexplained  Closing  Uncertainty  Verdict
WGM1     390.000  200.000  400.500     100.000  175.000       80.500  445.000       18.303  LOSS
WGM9     200.000                                                                            unknown truck
All      590.000  200.000  400.500     100.000  175.000       80.500  445.000
