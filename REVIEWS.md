# Reviews
Each review describes the program as it was then. Bugs 1 to 5 have been fixed since, except that logs which begin in a pause still make a loss (bug 2). That, bug 6 and the questions are limits in README.md.

## 2027-01-08, of d3c15e0
Three bugs were found. None comes from stated errors, which held up.

### What was tried
- 20,000 random trucks, with false full tanks, engine log gaps, temperatures and stated errors. None panicked, every trip balanced, and every receipt was listed once.
- 70,000 honest trucks, with split purchases, pauses, brimming tanks and tills up to two hours ahead. 39 got a loss. Those that I read are bug 3, or pauses like those in question 3.
- About 50 spellings of `error_percent` and its table, odd receipts, names and times, and each option's extremes.
- One log in 48 styles of time, line ending and resent rows, which all gave one report. Bad rows deep in it were refused at the right line.
- Files that were cut short, doubled, linked, or truncated or replaced during a run, and a full disk for the report.
- slow/month_end.py (1.0 s), and a year of false full readings (10 s, about as README.md says).

### Bugs
Each has one truck, with default options, on 2027-01-04. Its tank has the shape `box,0,0` and `box,600,600`, and an accuracy of 3, so a millimeter is a liter. "400 at 00:00" is five rows at rest that read 400, a minute apart from 00:00. A drive has a row a minute in both logs, with its burn spread evenly.

#### 1. Fuel that's missing at a fill-up isn't listed if its trip has a surplus elsewhere
Rule 4 says that fuel that's missing beyond the uncertainty between two good levels is always listed. NOTES.md also says that a shortfall against receipts "shows as a loss at the fill-up".

| | Input | Right answer |
|-|-|-|
| a | 400 at 00:00. A drive from 00:05 to 09:04 burns 300. 170 at 09:05 and at 18:10. A receipt for 400 at 18:20, and 500 at 18:20. | A loss of 70 at the fill-up. The drive's gain is nine hours earlier, too far off to be taken in. |
| b | 550 at 00:00. A drive from 00:05 to 12:04 logs 408, as a meter within its tolerance may for 400. 150 at 12:05. A receipt for 400 at 12:15, and 526 at 12:15. | A loss of 24 at the fill-up, whose uncertainty is 8.4. |
| c | 50 at 00:00. A receipt for 200 at 00:10, and 350 at 00:10 and at 09:15. A receipt for 300 at 09:25, and 550 at 09:25. | A loss of 100 at the second fill-up. |
| d | As a, up to 09:05. 170 at 11:10. A receipt for 430 at 11:20, and 600 at 11:20. 530 at 20:25. | A loss of 70, by rule 9. Its exception is for a gain that's taken in, and this one isn't. |

The program calls each trip and total "ok", and all five lists of findings say "none". In a to c, only the table of fill-ups shows the shortfall, as in "Measured 330.000, Bought 400.000", and `--summary` leaves that out. It does list a's 70 if the truck moves for five minutes before the night, and b's 24 if the log begins at the fill-up.

#### 2. An honest driver gets a loss if the logs end before a paused fill-up has its last level
**Input:** 200 at 00:00. 450 at 00:10, in a pause at the pump. Then 600, the brim, every minute from 00:20 to 02:19, where the logs end, as at a month's end. A receipt for 400 at 00:20.

**Right answer:** no loss. The log shows all 400 liters going in. Rule 3 blames nobody for that, and README.md says that drivers who pause or fill to the brim aren't blamed.

**The program** lists a loss of 150.000 "at a fill-up", with an uncertainty of 8.400. The total is "LOSS", and there's nothing to check. With one more drive and level, it's "ok". It also lists a loss, of 100, if the driver buys 350 and drives for two hours until the logs end. And it lists 150 if the logs begin in the pause: 300 at 00:00, a receipt for 400 at 00:10, and 550 at 00:10.

#### 3. An honest driver gets a loss if a later receipt's time falls between two of an earlier fill-up's
**Input a:** 100 at 00:00, and 400 at 00:10. A drive from 00:15 to 01:54 burns 50. 350 at 01:55, and 505 at 02:10. The first till is two hours ahead, and its purchase is split. The receipts, in this order, are for 170 at 02:10, 130 at 02:20, and 155 at 02:10.

**Input b,** with no split: 170 at 00:00, and 600 at 00:10. A drive from 00:15 to 08:14 burns 250. 350 at 08:15, and 470 from 08:25 to 08:54. A drive from 08:55 to 09:34 burns 20. 450 at 09:35, and 595 at 09:45. The receipts are for 430 at 00:10, 120 at 10:25 (a till two hours ahead), and 145 at 09:45.

**Right answer:** no loss, as when the tills' clocks are right. SPEC.md has receipts matched "despite clock differences". NOTES.md says that two neighboring fill-ups share their receipts out again if that makes both exact, and here it would, to the milliliter.

**The program** gives the first fill-up 170 and 155 in a, and 430 and 145 in b. Each time it lists a loss of 25.000 "at a fill-up", and a surplus of 25 on the next trip. A till that's one hour ahead can do it too.

### For the owner to decide
These may be deliberate, but each could hurt someone. I saw each of them.

**Not in README.md or NOTES.md, or not plainly**
1. **Should a name that's nearly right stop the run?** A column `Error_percent` is ignored without a word, and an honest driver with -6 stated gets a loss of 18. So is temperatures/a.csv for truck A, and a cool night is then a loss of 12.7.
2. **Should these thefts be listed?** Each trip is "ok".
   - 400 go in to the brim, with a receipt for 300, and 100 are gone by morning. Rule 9 says that's listed, but a false full reading would look the same.
   - 100 go at night. The engine log then misses the next drive, and its next row has all 120 liters of it. The night's uncertainty becomes 126, and only the drive is listed, as a gap with 0 unexplained.

**Named there as limits**

3. **Are these losses of honest drivers acceptable?**
   - A pause of over an hour at the pump, or two of 25 minutes: 150.
   - A pause and a last top-up before a long drive, when the tank was at the brim one stop earlier: 24.
   - A false full reading before a purchase in two parts: 450.
   - A drive that both logs miss: 150, "parked". Stop-and-go traffic that the engine log misses: 30.
   - A sensor that tops out 30 mm below its table: 30. One that's 2% low: 9.6. A good one with +3 stated: 11.6.
   - A thermometer that's 20 degrees off: 10. A lone reading from before a cold fill-up: 14. A pump that sells 1,140 liters at 40 degrees: 24.
4. **Are these missed or misnamed thefts acceptable?**
   - A tank that's full when the logs begin loses 300 within six hours, or one is emptied within their last six: "ok", with nothing to check.
   - 100 go from a full tank after an earlier gain with no receipt: "ok". 250 go before an unpaid refill: listed as 20. 450 go, and the refill gets the receipt: listed as 50.
   - 24 go into cans, on a good sensor with -6 stated: "ok".
   - A purchase of 400 is stolen before any level: only an unmatched purchase.
   - A logger sleeps at night and wakes when the truck is moving: a theft of 100 is only an "engine log gap".
5. **Are these wrong labels acceptable?** A false full reading leaves an honest top-up of 50 unmatched. A receipt for 20 that never went in is a loss if fuel warms to the brim. Short drives and thefts at fill-ups make a good sensor "low".

Also, a file or subfolder that's a link to somewhere outside the fleet's folder stops the run with "access is denied". So months can't share one shapes.csv that way.

## 2027-01-08, a second review, of 6eeb2b2
Three more bugs were found. The code is the same as above, so bugs 1 to 3 are still open, and the numbers go on from there.

### What was tried
- Simulated trucks with twin and round tanks, slosh, slopes, idling, missing readings, short stops at the pump, and a row every 10 to 120 seconds. None panicked.
  - Of 4,000 honest ones, none got a loss. 60 had a purchase unmatched, as in question 8.
  - Of 800 with a rightly stated error, one got a loss, which is bug 6. The same 800 with none stated led to question 6.
  - 2,000 had thefts at night and into cans. 16 had much less listed than was stolen, and each of those had a real purchase unmatched. That led to bug 4.
- Stray receipts among real ones, receipts with equal times, a stuck float, an emptied tank, and a sensor log that misses a drive.
- 30 odd forms of receipts.csv, such as other encodings and separators, quotes, and a doubled or cut file. Also odd paths for the folder, a dangling link and a pipe.
- A year each of leaks, a stuck float, an unplugged sensor, a twin at the brim, and daily brimming with thefts. Each took under half a second.

### Bugs
The inputs are written as above. Twin tanks are two such boxes, and "300/600" gives their two readings.

#### 4. A theft from full twin tanks is no loss if one stays at the brim until a paid refill
**Input:** 200/200 at 00:00. A receipt for 800 at 00:10, and 600/600 at 00:10. 300/600 at 05:00. A receipt for 300 at 10:00, and 600/600 at 10:00. A drive from 10:05 to 13:24 burns 100. 550/550 at 13:25.

**Right answer:** a loss of 300, with both receipts matched. The log shows the left tank fall by 300 while parked, and rise by 300 at the second receipt's time. Rule 9 says that all that's missing after a full tank with a receipt is listed. Its exception is for a refill with no receipt, and this one has one. README.md's limit is for when no full tank is logged between a purchase and a theft, and here one is.

**The program** lists no loss, and calls the trip and the total "ok". It lists the honest refill as an unmatched purchase, with "no fill-up fits", so the driver seems to have handed in a false receipt. If the right tank is filled to 590 and not 600, it lists the loss of 300 and matches both.

The same goes for a truck that keeps one tank full in reserve. With 100 stolen from the other on each of five nights, it lists a loss of 150, and a real purchase of 350 as unmatched.

#### 5. A stray receipt between the parts of a split purchase is matched, and a real part isn't
**Input:** 100 at 00:00, and 550 at 00:20. Receipts for 300 at 00:10, 200 at 00:12 and 150 at 00:14. The 200 never went into this tank, as with a trailer's fridge, or another truck on the same card.

**Right answer:** no loss, and the 200 is the unmatched purchase. NOTES.md lets a fill-up have several receipts, and 300 and 150 fit its 450 to the milliliter.

**The program** matches 300 and 200. It lists a loss of 50.000 "at a fill-up", and the real 150 as unmatched, so the owner looks into the wrong receipt. If all three are at 00:10, the order of the rows in receipts.csv decides: 300, 200, 150 gives that loss, and 300, 150, 200 gives the right answer.

#### 6. An honest driver gets a loss if time zones swap two receipts of nearly the same size
**Input:** 102 at 00:00, and 192 at 00:10. A drive from 00:15 to 00:44 burns 15. 173 at 00:45, and 257 at 00:55. The first till is an hour ahead, so the receipts are for 90 at 01:10, and 84 at 00:55. The true levels are 100, 190, 175 and 259, so each reading is 2 mm off, within the accuracy of 3.

**Right answer:** no loss, as when the first till's clock is right. Each receipt is its own fill-up's size to the milliliter. SPEC.md has receipts matched "despite clock differences", and never reports a difference within the sensor's uncertainty as a loss.

**The program** gives the fill-up of 90 the receipt for 84, and that of 84 the one for 90. It lists a loss of 10.000 "at a fill-up", with an uncertainty of 7.650. Unlike bug 3, this has no split or third receipt, and NOTES.md's rule on sharing out again doesn't apply, since the swapped receipts count as exact too.

### For the owner to decide
I saw each of these too.

6. **Should a round tank's sensor be judged by height?** These are ten honest days with a lying cylinder of 600 mm and 600 liters, whose sensor shows 6% too little height. README.md only says that the percentages don't carry over "exactly".
   - Filled from 400 to 590 mm each day, it's listed as "high, +6.1%", which is the opposite sign. With that stated, it's "high, +7.5%". The right figure is -6.
   - Filled from 200 to 590 mm, it isn't listed at all, and the driver gets ten losses of 12 "on the road".
7. **Should these be listed as what they are?**
   - A tank of 400 is siphoned to below its table, reads so for five hours, and is refilled with a receipt for 500. There's no loss, and the trip is "ok". The real purchase is unmatched, beside a fill-up of 115 with no receipt.
   - 120 go into cans from two receipts of 200. That's an unmatched 200 and a surplus of 80. With one receipt for 400, it's a loss of 120.
   - A float is stuck at 400 for four days. Its drives of 250 take the receipts, and each one for 330 is a loss of 80 "at a fill-up". Nothing points to the sensor.
8. **Are these labels acceptable?**
   - An honest top-up of 50 with no level beside it, within a drive that burns 240, is an unmatched purchase, and its trip a surplus of 50.
   - A loss is "parked" though the engine burned 120 in its four hours, if the sensor log misses the drive. README.md says that this means the truck didn't move.
   - A truck's total is "ok" while a loss of 80 is listed for it, since 20 days have an uncertainty of 132.
9. **Should receipts.csv be read more strictly?** A lone `"` as a ditto mark, in the place of two rows, makes them one row. That's valid CSV, but the second receipt is then in no list or total. Also, a file in Windows-1250, as a Polish spreadsheet may save it, is refused without the line that rule 6 promises.
