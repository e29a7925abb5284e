Amounts are in liters, and times in UTC by the truck's clock.
Opening + Bought + No receipt - Burned - Unexplained = Closing

Trips of WA1
Trip  From              To                Opening   Bought  No receipt  Burned  Unexplained  Closing  Uncertainty  Verdict
   1  2027-01-04 00:02  2027-01-04 00:12  200.000  400.000       0.000   0.000      150.000  450.000        8.400  unfinished fill-up

Fill-ups of WA1
From              To                Measured  Receipt   Bought  Till's clock  Place
2027-01-04 00:02  2027-01-04 00:12   250.000  R1       400.000         +0:08  Kutno

Trips of WA2
Trip  From              To                Opening   Bought  No receipt  Burned  Unexplained  Closing  Uncertainty  Verdict
   1  2027-01-04 00:02  2027-01-04 00:12  200.000  350.000       0.000   0.000      100.000  450.000        8.650  unfinished fill-up

Fill-ups of WA2
From              To                Measured  Receipt   Bought  Till's clock  Place
2027-01-04 00:02  2027-01-04 00:12   250.000  R2       350.000         +0:02  Kutno

Trips of WA3
Trip  From              To                Opening   Bought  No receipt  Burned  Unexplained  Closing  Uncertainty  Verdict
   1  2027-01-04 00:02  2027-01-04 01:12  200.000  400.000       0.000   0.000      150.000  450.000        8.400  unfinished fill-up

Fill-ups of WA3
From              To                Measured  Receipt   Bought  Till's clock  Place
2027-01-04 00:02  2027-01-04 00:12   250.000  R3       400.000         +1:08  Kutno

Unexplained losses: none

Unmatched purchases: none

Fill-ups with no receipt: none

Other trips to check
Truck  Trip  From              To                Unexplained  Why
WA1       1  2027-01-04 00:02  2027-01-04 00:12      150.000  unfinished fill-up
WA2       1  2027-01-04 00:02  2027-01-04 00:12      100.000  unfinished fill-up
WA3       1  2027-01-04 00:02  2027-01-04 01:12      150.000  unfinished fill-up

Sensors that seem to read high or low: none

Totals
Truck  Unmatched  Opening    Bought  No receipt  Burned  Unexplained   Closing  Uncertainty  Verdict
WA1        0.000  200.000   400.000       0.000   0.000      150.000   450.000        8.400  unfinished fill-up
WA2        0.000  200.000   350.000       0.000   0.000      100.000   450.000        8.650  unfinished fill-up
WA3        0.000  200.000   400.000       0.000   0.000      150.000   450.000        8.400  unfinished fill-up
All        0.000  600.000  1150.000       0.000   0.000      400.000  1350.000
