Amounts are in liters, and times in UTC by the truck's clock.
Opening + Bought + No receipt - Burned - Unexplained = Closing

Trips of WGM1
Trip  From              To                Opening   Bought  No receipt   Burned  Unexplained  Closing  Uncertainty  Verdict
   1  2027-01-04 00:02  2027-01-04 00:07  200.000    0.000       0.000    0.000        0.000  200.000        6.400  ok
   2  2027-01-04 00:07  2027-01-04 00:57  200.000  400.500       0.000   15.000        0.500  585.000        8.703  ok
   3  2027-01-04 00:57  2027-01-04 01:57  585.000    0.000       0.000   10.000       80.000  495.000        6.600  LOSS
   4  2027-01-04 01:57  2027-01-04 07:17  495.000    0.000     100.000  150.000        0.000  445.000       15.800  ok

Fill-ups of WGM1
From              To                Measured  Receipt   Bought  Till's clock  Place
2027-01-04 00:47  2027-01-04 00:52   400.000  PL-1     250.000         +1:01  Kutno
                                              PL-2     150.500         +1:03  Kutno
2027-01-04 07:07  2027-01-04 07:12   100.000  none
