Amounts are in liters, and times in UTC by the truck's clock.
Opening + Bought + No receipt - Burned - Unexplained = Closing

Trips of WA1
Trip  From              To                Opening   Bought  No receipt  Burned  Unexplained  Closing  Uncertainty  Verdict
   1  2027-01-04 00:02  2027-01-04 00:12  200.000  400.000       0.000   0.000      150.000  450.000       30.718  unfinished fill-up

Fill-ups of WA1
From              To                Measured  Receipt   Bought  Till's clock  Place
2027-01-04 00:02  2027-01-04 00:12   250.000  R1       400.000         +0:00  Kutno

Trips of WA2
Trip  From              To                Opening   Bought  No receipt  Burned  Unexplained  Closing  Uncertainty  Verdict
   1  2027-01-04 00:02  2027-01-04 01:17  230.000  400.000       0.000   0.000      180.000  450.000        8.400  engine log gap

Fill-ups of WA2
From              To                Measured  Receipt   Bought  Till's clock  Place
2027-01-04 01:07  2027-01-04 01:17   250.000  R2       400.000         +0:00  Kutno

Unexplained losses: none

Unmatched purchases: none

Fill-ups with no receipt: none

Other trips to check
Truck  Trip  From              To                Unexplained  Why
WA1       1  2027-01-04 00:02  2027-01-04 00:12      150.000  unfinished fill-up
WA2       1  2027-01-04 00:02  2027-01-04 01:17      180.000  engine log gap

Sensors that seem to read high or low: none

Corrected to 15 degrees
Truck  Coldest  Warmest  Opening as read  Closing as read
WA1       15.0     15.0          200.000          450.000

Totals
Truck  Unmatched  Opening   Bought  No receipt  Burned  Unexplained  Closing  Uncertainty  Verdict
WA1        0.000  200.000  400.000       0.000   0.000      150.000  450.000       30.718  unfinished fill-up
WA2        0.000  230.000  400.000       0.000   0.000      180.000  450.000        8.400  engine log gap
All        0.000  430.000  800.000       0.000   0.000      330.000  900.000
