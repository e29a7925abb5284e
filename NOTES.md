# Notes

## Rules that must always hold
1. No receipt is counted twice or dropped: each matches one fill-up, or is listed as unmatched.
2. Every trip balances to the milliliter, with its unexplained amount shown, and no fuel falls between trips.
3. Nobody is blamed for a difference that's within the sensor's uncertainty.
4. Fuel that's missing beyond the uncertainty between two good levels is always listed: as a loss, or as a trip to check if the engine log has a gap or a fill-up is unfinished. What's short at a fill-up counts as missing as 16 says.
5. The vector code's integer sums are exactly those of a plain loop.
6. A row that can't be read stops the run, with its file and line. It's never skipped or guessed at.
7. No level rests on a reading at or beyond an end of its tank's table, either as it is or with its sensor's stated error taken out.
8. A loss is never put down to the road alone, or to a fill-up alone, if the truck stood for over 30 minutes at a stretch within its times.
9. If a receipt matches a full tank, all the fuel that's then missing beyond the uncertainty is listed, however much it is: as a loss, or as a trip to check if the engine log has a gap. No visit hides it. The exception is that a joined refill with no receipt, or an earlier gain that the fill-up takes in, is set against the theft.
10. The full tanks that no receipt matches, taken all together, change nothing in the report.
11. Taking in a gain never hides a drain. So a gain is left out if a visit would otherwise leave one hidden.
12. Over six logged hours before a truck's first level, or after its last, are always listed.
13. No two of a truck's listed losses share a trip.
14. Fuel that only warms or cools in a tank is never a loss, if each level's sensors are as accurate as stated and its temperatures are within their ranges.
15. A trip that opens or closes without a temperature, on a truck with a temperature log, is always listed, as a loss or to check.
16. Fuel that's missing beyond the uncertainty, both at a fill-up and over its visit, is always listed, as a loss or to check, whatever else happened in its trip. A trip has one row (13), so a larger loss there stands for it.
17. A fill-up is never a loss by itself if its visit shows that all that was bought is in the tank or burned. The exception is fuel that's gone from its full tank (9).

## Other rules
**Files**
- The program reads only its own CSV layout. Exports from a telematics box or a fuel card have to be converted to it.

**Levels**
- A stop is at least 3 minutes under 2 km/h. A gap in the log between two such readings is part of the stop.
- A level is the mean of at least a minute and five readings at a stop. Every tank has to be steady. One reading at or beyond an end of its tank's table spoils the whole level, but a missing one (empty or 0) is just left out.
- A level's uncertainty is the volume of the sensor's accuracy, plus one standard deviation, plus 0.2 mm for rounding. The owner states the accuracy. The logs have no tilt, so it has to cover parking on a slope. On a truck with no temperature log, it has to cover diesel that expands too.
- A log row with the same time as the one before is taken as resent, and left out. In an engine log, it's refused if its amount differs.
- Logs of trucks that aren't in tanks.csv are ignored. A truck that's there needs its sensor and engine logs.

**Stated errors**
- `error_percent` is from -20 to 20, with an optional sign and at most one decimal, so 6.10 is refused. An empty cell, or no such column, means 0. A sensor with error E shows (100 + E)% of the true height.
- A tank's height is its exact mean reading divided by (1 + E/100), to the nearest tenth of a millimeter, halves up. The millimeters behind its uncertainty are added up and divided likewise, rounding up to a tenth.
- Steadiness goes by the readings as they are. Against a table's ends, each reading counts both as it is and divided, to the nearest tenth.
- Correcting to 15 degrees comes afterward, so "Opening as read" and "Closing as read" have the stated error taken out. Sensors are judged with it taken out too.

**Temperatures**
- A temperature is digits, with an optional minus sign and at most one decimal, from -50 to 100. A resent row has to be valid, but counts for nothing, even in Coldest and Warmest.
- A tank's range of temperatures at a level comes from its last reading at or before the level, and its first at or after it, leaving out any that's over 15 minutes away. It runs from the colder less the thermometer's accuracy to the warmer plus it. With no reading it's -25 to 55, and the level lacks a temperature.
- V liters at T degrees count as V × (1 − 0.00085 × (T − 15)). Each tank is corrected at the middle of its range, to the nearest milliliter, halves up. Its uncertainty is the furthest that this could be off, for any volume within the old uncertainty and any temperature in the range, rounded up.
- Full tanks are corrected too, and add no uncertainty, even if they lack a temperature. So one that only warmed to the brim can take a small receipt. Temperatures play no part in steadiness or a table's ends. Everything else uses the corrected amounts, and takes receipts and engine amounts as already at 15 degrees.
- Only an "ok" trip is listed as "no temperature", and only that makes a total "ok in part". A surplus, a gap or a "LOSS in part" keeps its one row.

**Fill-ups and receipts**
- A fill-up is a gain beyond the uncertainty. Across a drive, one with no full tank also has to exceed a quarter of the fuel burned, and either have a receipt or really raise the level.
- A fill-up may have several receipts, since a card limit or a second tank often splits a purchase.
- Fill-ups within 15 minutes of each other are one, if each is beyond its own uncertainty. A longer pause makes two.
- A fill-up whose receipts are too large to fit it exactly takes in the next gain, or else the previous one, if they then fit exactly by its good levels alone. Exactly means within its uncertainty plus 0.5% of the receipts.
- That gain is a fill-up with no receipt, or a gain across a drive that's beyond its own uncertainty, even if under a quarter of the burn. At most 60 minutes may separate the two, from level to level. A fill-up with a full tank takes in no later gain.
- No gain is taken in within a trip that would then list less than its drains surely show. That can happen if it has an engine log gap, two drains, or a part of a leak. It has to hold both with and without visits.
- If two fill-ups could take in the same gain, the earlier one does.
- A fill-up's uncertainty comes from its two levels and the burn between them. A full tank adds none.
- If a joined fill-up has no receipt, none of its full tanks counts.
- A fill-up whose full tanks were dropped is tried again beside those that are believed, in order of time. It's believed after all if every one of them then has a receipt.
- A joined fill-up is cut at each level where fuel is missing from its full tank, if every part then has a receipt and fewer are unmatched, or if its levels show a larger loss than it would whole. Otherwise a refill with no receipt is set against the theft.
- Receipts match a fill-up if their volume is within 15% of it, beyond the uncertainty. What's left then matches within 50%. The trip counts the receipts' volume, so a shortfall shows as a loss at the fill-up.
- A full tank never keeps receipts that fit the good levels of another fill-up, within their reach, that would be left with none, unless they fit its own good levels too. Here, fit means the 15% limit. That goes for any consecutive ones among its receipts, unless all of them together fit its own good levels.
- Two neighboring fill-ups that don't both fit their receipts exactly share all of them out again, in any order, if that makes both exact. Unmatched receipts within reach may join in. With over ten receipts in question, the earlier fill-up can only get consecutive ones, and the unmatched ones join in all together or not at all.
- If a fill-up's receipts don't fit exactly, or it has none, it takes a choice that does from them and the unmatched ones within reach, if those are at most ten in all. That's the closest in volume, then the fewest, then the one whose first receipt is earliest, and so on. What it gives up may match a fill-up that has no receipt. A full tank does this too, though it shows only the least that went in.
- A refill is a rise after a fall between two full tanks of one fill-up, counting what was burned. The fall may show at a full tank or a good level, and the rise may end at the fill-up's last level. Each has to exceed the uncertainties of the fill-up's two levels.
- Any fill-up with a full tank and a receipt takes more receipts if its own are too small for its size and all its refills. That comes after any cut, and after the exact choices, which are then tried again. Nearest means in time, and of two that are as near, the earlier.
- If the receipts within reach run out first, it still takes them if they fit within 15%, unless its own were enough for all that they'd then pay for.
- Refills count as paid one by one, the best fit first, for as long as that brings "Measured" nearer to what was bought.
- An unmatched purchase is in no trip's balance.
- A till's time with no zone is read and shown as if it were UTC.
- The same receipt number at the same place twice is refused. So is a receipt for no liters, or a credit note.

**Balances**
- A trip runs from leaving one stop to leaving the next, so parked time belongs to a trip too.
- Fuel that no meter sees is a loss once it exceeds the uncertainty. That includes a cab heater's, and idling that the engine log misses.
- A balance's uncertainty adds up those of its two levels, 0.5% of what was bought, the engine's tolerance, an engine row that straddles one of its ends, and the uncertainty of each fill-up with no receipt.
- The first trip runs from the first steady level to leaving that stop. A trip never ends in the middle of a fill-up.
- An engine log has a gap if some moment of a drive is more than half of `--engine-gap` from any row. A drive reaches to the readings at rest on either side of it. One of at most two minutes between two such readings never makes a gap, but it still divides the stop. One gap also keeps the truck's total from being judged.
- No drain begins or ends at a level if the next one at its stop is surer, and agrees with it within their uncertainties. With a temperature log, it has to be surer both as read and as corrected.
- A drain that's beyond its uncertainty by less than an engine row may be missed. None is looked for in a trip whose engine log has a gap.
- A fill-up isn't judged by itself in a trip whose engine log has a gap. If a drain and a fill-up are equally far beyond their uncertainties, the drain is listed.
- A visit is balanced as a trip is. So a fill-up with no receipt in it counts as fuel that went in, and makes up for no other's shortfall. Less is missing over a visit if its unexplained amount is smaller, whatever the two uncertainties are.
- A visit doesn't take a fill-up's place if it would list less than is surely gone from its full tank. That's what both the receipts and the full tank show to have gone in, less the gain to its last level and its uncertainty.
- A stand is measured against a loss's exact times, though the report shows them without their seconds.
- A trip or total has a loss only by its unfinished fill-ups if it's within its own uncertainty once their shortfalls (Bought less Measured) are taken off. A trip must also have no drain, and no other fill-up that's still a loss once its visit is judged. Otherwise it's judged as usual, with the shortfalls in it.
- An unfinished trip has one row to check, even if it's also a surplus or lacks a temperature. One with an engine log gap stays that.
- Consecutive trips that have no loss or gap, and aren't unfinished, are also judged together, as one trip is. The trips on either side of such a loss are then judged again. A drain across trips allows for a sensor that reads 2% high, unless the sensor was found to be high or low.

**Sensors**
- "High" and "low" mean that the sensor overstates or understates changes of level. A constant offset cancels out of every balance, and can't be seen in this data.
- A sensor seems high or low if three in four of at least three fill-ups differ from their receipts by 2% or more in one direction, and the median of at least three stretches between fill-ups differs from the engine in that direction too, by more than its tolerance or half of the receipts' median. Changes under five times their uncertainty don't count, and nor do those across a gap in the engine log.
- Sensors are judged by good levels alone. A fill-up isn't compared with its receipts if only its full tank brings it within 50% of them, though it still separates two stretches.
- Sensors are judged by the fill-ups as they were before taking in any gain. A low sensor makes gains on long drives, and those would cancel the evidence against it.
- Twin tanks' sensors are judged together.
- An error that's found this way isn't taken out of the amounts, as a stated one is. It is added to the uncertainty of each balance, as far as the engine confirms it.
