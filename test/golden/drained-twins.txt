Amounts are in liters, and times in UTC by the truck's clock.
Opening + Bought + No receipt - Burned - Unexplained = Closing

Trips of WA1
Trip  From              To                Opening   Bought  No receipt  Burned  Unexplained  Closing  Uncertainty  Verdict
   1  2027-01-04 00:02  2027-01-04 10:02  400.000  760.000       0.000   0.000      560.000  600.000       16.600  LOSS

Fill-ups of WA1
From              To                Measured  Receipt   Bought  Till's clock  Place
2027-01-04 00:02  2027-01-04 10:02   750.000  R1       760.000         +0:00  Kutno

Unexplained losses
Truck  Trip  Missing  Uncertainty  Mostly from       To                Where
WA1       1  560.000       16.600  2027-01-04 00:02  2027-01-04 10:02  at a fill-up or parked

Unmatched purchases: none

Fill-ups with no receipt: none

Other trips to check: none

Sensors that seem to read high or low: none

Totals
Truck  Unmatched  Opening   Bought  No receipt  Burned  Unexplained  Closing  Uncertainty  Verdict
WA1        0.000  400.000  760.000       0.000   0.000      560.000  600.000       16.600  LOSS
All        0.000  400.000  760.000       0.000   0.000      560.000  600.000
