# Reviews

## 2027-01-08, of d3c15e0
Three bugs were found. None comes from stated errors, which held up.

### What was tried
- 20,000 random trucks, with false full tanks, engine log gaps, temperatures and stated errors. None panicked, every trip balanced, and every receipt was listed once.
- 70,000 honest trucks, with split purchases, pauses, brimming tanks and tills up to two hours ahead. 39 got a loss. Those that I read are bug 3, or pauses like those in question 3.
- About 50 spellings of `error_percent` and its table, odd receipts, names and times, and each option's extremes.
- One log in 48 styles of time, line ending and resent rows, which all gave one report. Bad rows deep in it were refused at the right line.
- Files that were cut short, doubled, linked, or truncated or replaced during a run, and a full disk for the report.
- slow/month_end.py (1.0 s), and a year of false full readings (10 s, about as README.md says).

### Bugs
Each has one truck, with default options, on 2027-01-04. Its tank has the shape `box,0,0` and `box,600,600`, and an accuracy of 3, so a millimeter is a liter. "400 at 00:00" is five rows at rest that read 400, a minute apart from 00:00. A drive has a row a minute in both logs, with its burn spread evenly.

#### 1. Fuel that's missing at a fill-up isn't listed if its trip has a surplus elsewhere
Rule 4 says that fuel that's missing beyond the uncertainty between two good levels is always listed. NOTES.md also says that a shortfall against receipts "shows as a loss at the fill-up".

| | Input | Right answer |
|-|-|-|
| a | 400 at 00:00. A drive from 00:05 to 09:04 burns 300. 170 at 09:05 and at 18:10. A receipt for 400 at 18:20, and 500 at 18:20. | A loss of 70 at the fill-up. The drive's gain is nine hours earlier, too far off to be taken in. |
| b | 550 at 00:00. A drive from 00:05 to 12:04 logs 408, as a meter within its tolerance may for 400. 150 at 12:05. A receipt for 400 at 12:15, and 526 at 12:15. | A loss of 24 at the fill-up, whose uncertainty is 8.4. |
| c | 50 at 00:00. A receipt for 200 at 00:10, and 350 at 00:10 and at 09:15. A receipt for 300 at 09:25, and 550 at 09:25. | A loss of 100 at the second fill-up. |
| d | As a, up to 09:05. 170 at 11:10. A receipt for 430 at 11:20, and 600 at 11:20. 530 at 20:25. | A loss of 70, by rule 9. Its exception is for a gain that's taken in, and this one isn't. |

The program calls each trip and total "ok", and all five lists of findings say "none". In a to c, only the table of fill-ups shows the shortfall, as in "Measured 330.000, Bought 400.000", and `--summary` leaves that out. It does list a's 70 if the truck moves for five minutes before the night, and b's 24 if the log begins at the fill-up.

#### 2. An honest driver gets a loss if the logs end before a paused fill-up has its last level
**Input:** 200 at 00:00. 450 at 00:10, in a pause at the pump. Then 600, the brim, every minute from 00:20 to 02:19, where the logs end, as at a month's end. A receipt for 400 at 00:20.

**Right answer:** no loss. The log shows all 400 liters going in. Rule 3 blames nobody for that, and README.md says that drivers who pause or fill to the brim aren't blamed.

**The program** lists a loss of 150.000 "at a fill-up", with an uncertainty of 8.400. The total is "LOSS", and there's nothing to check. With one more drive and level, it's "ok". It also lists a loss, of 100, if the driver buys 350 and drives for two hours until the logs end. And it lists 150 if the logs begin in the pause: 300 at 00:00, a receipt for 400 at 00:10, and 550 at 00:10.

#### 3. An honest driver gets a loss if a later receipt's time falls between two of an earlier fill-up's
**Input a:** 100 at 00:00, and 400 at 00:10. A drive from 00:15 to 01:54 burns 50. 350 at 01:55, and 505 at 02:10. The first till is two hours ahead, and its purchase is split. The receipts, in this order, are for 170 at 02:10, 130 at 02:20, and 155 at 02:10.

**Input b,** with no split: 170 at 00:00, and 600 at 00:10. A drive from 00:15 to 08:14 burns 250. 350 at 08:15, and 470 from 08:25 to 08:54. A drive from 08:55 to 09:34 burns 20. 450 at 09:35, and 595 at 09:45. The receipts are for 430 at 00:10, 120 at 10:25 (a till two hours ahead), and 145 at 09:45.

**Right answer:** no loss, as when the tills' clocks are right. SPEC.md has receipts matched "despite clock differences". NOTES.md says that two neighboring fill-ups share their receipts out again if that makes both exact, and here it would, to the milliliter.

**The program** gives the first fill-up 170 and 155 in a, and 430 and 145 in b. Each time it lists a loss of 25.000 "at a fill-up", and a surplus of 25 on the next trip. A till that's one hour ahead can do it too.

### For the owner to decide
These may be deliberate, but each could hurt someone. I saw each of them.

**Not in README.md or NOTES.md, or not plainly**
1. **Should a name that's nearly right stop the run?** A column `Error_percent` is ignored without a word, and an honest driver with -6 stated gets a loss of 18. So is temperatures/a.csv for truck A, and a cool night is then a loss of 12.7.
2. **Should these thefts be listed?** Each trip is "ok".
   - 400 go in to the brim, with a receipt for 300, and 100 are gone by morning. Rule 9 says that's listed, but a false full reading would look the same.
   - 100 go at night. The engine log then misses the next drive, and its next row has all 120 liters of it. The night's uncertainty becomes 126, and only the drive is listed, as a gap with 0 unexplained.

**Named there as limits**

3. **Are these losses of honest drivers acceptable?**
   - A pause of over an hour at the pump, or two of 25 minutes: 150.
   - A pause and a last top-up before a long drive, when the tank was at the brim one stop earlier: 24.
   - A false full reading before a purchase in two parts: 450.
   - A drive that both logs miss: 150, "parked". Stop-and-go traffic that the engine log misses: 30.
   - A sensor that tops out 30 mm below its table: 30. One that's 2% low: 9.6. A good one with +3 stated: 11.6.
   - A thermometer that's 20 degrees off: 10. A lone reading from before a cold fill-up: 14. A pump that sells 1,140 liters at 40 degrees: 24.
4. **Are these missed or misnamed thefts acceptable?**
   - A tank that's full when the logs begin loses 300 within six hours, or one is emptied within their last six: "ok", with nothing to check.
   - 100 go from a full tank after an earlier gain with no receipt: "ok". 250 go before an unpaid refill: listed as 20. 450 go, and the refill gets the receipt: listed as 50.
   - 24 go into cans, on a good sensor with -6 stated: "ok".
   - A purchase of 400 is stolen before any level: only an unmatched purchase.
   - A logger sleeps at night and wakes when the truck is moving: a theft of 100 is only an "engine log gap".
5. **Are these wrong labels acceptable?** A false full reading leaves an honest top-up of 50 unmatched. A receipt for 20 that never went in is a loss if fuel warms to the brim. Short drives and thefts at fill-ups make a good sensor "low".

Also, a file or subfolder that's a link to somewhere outside the fleet's folder stops the run with "access is denied". So months can't share one shapes.csv that way.
