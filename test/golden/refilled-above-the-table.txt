Amounts are in liters, and times in UTC by the truck's clock.
Opening + Bought + No receipt - Burned - Unexplained = Closing

Trips of WA1
Trip  From              To                Opening   Bought  No receipt  Burned  Unexplained  Closing  Uncertainty  Verdict
   1  2027-01-04 00:02  2027-01-04 06:27  200.000  470.000       0.000  60.000      310.000  300.000       10.950  LOSS

Fill-ups of WA1
From              To                Measured  Receipt   Bought  Till's clock  Place
2027-01-04 00:02  2027-01-04 06:27   430.000  R1       410.000         +0:00  Kutno
                                              R2        60.000         +0:00  Kutno

Trips of WA2
Trip  From              To                Opening   Bought  No receipt  Burned  Unexplained  Closing  Uncertainty  Verdict
   1  2027-01-04 00:02  2027-01-04 06:27  200.000  410.000       0.000  60.000        0.000  550.000       10.650  ok

Fill-ups of WA2
From              To                Measured  Receipt   Bought  Till's clock  Place
2027-01-04 00:02  2027-01-04 01:17   410.000  R3       410.000         +0:00  Kutno

Unexplained losses
Truck  Trip  Missing  Uncertainty  Mostly from       To                Where
WA1       1  310.000       10.950  2027-01-04 00:02  2027-01-04 06:27  at a fill-up or parked

Unmatched purchases
Truck  Receipt  Till's time       Bought  Place  Why
WA2    R4       2027-01-04 01:25  60.000  Kutno  no fill-up fits

Fill-ups with no receipt: none

Other trips to check: none

Sensors that seem to read high or low: none

Totals
Truck  Unmatched  Opening   Bought  No receipt   Burned  Unexplained  Closing  Uncertainty  Verdict
WA1        0.000  200.000  470.000       0.000   60.000      310.000  300.000       10.950  LOSS
WA2       60.000  200.000  410.000       0.000   60.000        0.000  550.000       10.650  ok
All       60.000  400.000  880.000       0.000  120.000      310.000  850.000
