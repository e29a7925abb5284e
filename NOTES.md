# Notes
README.md explains the terms, and gives the rules that aren't here.

## Rules that must always hold
1. No receipt is counted twice or dropped: each matches one fill-up, or is listed as unmatched.
2. Every trip balances to the milliliter, with its unexplained amount shown, and no fuel falls between trips.
3. Nobody is blamed for a difference that's within the sensor's uncertainty.
4. Fuel that's missing beyond the uncertainty between two levels is always listed: as a loss, or as a trip to check if the engine log has a gap or a fill-up is unfinished. A trip has one row among the losses (12), so a larger loss there stands for it.
   - At a fill-up, fuel is missing if it's short beyond the uncertainty both there and over the visit, whatever else happened in the trip. A fill-up is never a loss by itself if its visit shows that all that was bought is in the tank or burned.
   - But if a receipt matches a full tank, all that's then gone beyond the uncertainty is listed, however much it is and whatever the visit shows: as a loss, or as a trip to check if the engine log has a gap. The exception is that a joined refill with no receipt, or an earlier gain that the fill-up takes in, is set against the theft.
5. The vector code's integer sums are exactly those of a plain loop.
6. A row that can't be read stops the run, with its file and line. It's never skipped or guessed at.
7. No level rests on a reading at or beyond an end of its tank's table, either as it is or with its sensor's stated error taken out.
8. A loss is never put down to the road alone, or to a fill-up alone, if the truck stood for over 30 minutes at a stretch within its times.
9. The full tanks that no receipt matches, taken all together, change nothing in the report.
10. Taking in a gain never hides a drain. So no gain is taken in within a trip that would then list less than its drains surely show, either with visits or without them. That can happen if it has an engine log gap, two drains, or a part of a leak.
11. Over six logged hours before a truck's first level, or after its last, are always listed.
12. No two of a truck's listed losses share a trip.
13. Fuel that only warms or cools in a tank is never a loss, if each level's sensors are as accurate as stated and its temperatures are within their ranges.
14. A trip that opens or closes without a temperature, on a truck with a temperature log, is always listed, as a loss or to check.

## Other rules
**Files**
- A log row with the same time as the one before is taken as resent, and left out. In an engine log, it's refused if its amount differs. In a temperature log, it has to be valid, but doesn't count even in Coldest and Warmest.
- A temperature may have a minus sign, but no plus sign. A trailing zero counts as a decimal, so an `error_percent` of 6.10 is refused.
- A till's time with no zone is read and shown as if it were UTC.
- The same receipt number at the same place twice is refused. So is a receipt for no liters, or a credit note.

**Levels**
- A stop is at least 3 minutes under 2 km/h. A gap in the log between two such readings is part of the stop.
- A level is the mean of at least a minute and five readings at a stop. Every tank has to be steady. A missing reading is just left out.
- A level's uncertainty is the volume of the sensor's accuracy, plus one standard deviation, plus 0.2 mm for rounding.
- With a stated error, the exact mean is divided and then rounded to the nearest tenth of a millimeter, halves up. The millimeters behind its uncertainty are added up, divided and rounded up to a tenth. Against a table's ends, each divided reading is rounded to the nearest tenth.
- Correcting to 15 degrees comes after that. Each tank is rounded to the nearest milliliter, halves up. Its uncertainty is the furthest that this could be off, for any volume within the old uncertainty and any temperature in its range, rounded up.

**Fill-ups**
- Across a drive, a fill-up with no full tank has to exceed a quarter of the fuel burned, and either have a receipt or really raise the level. A gain that's taken in needn't.
- Fill-ups within 15 minutes of each other are one, if each is beyond its own uncertainty. A longer pause makes two.
- A fill-up's uncertainty comes from its two levels and the burn between them. A full tank adds none, even if it lacks a temperature.
- A fill-up tries the next gain before the previous one, and the 60 minutes run from level to level. If two fill-ups could take in the same gain, the earlier one does.

**Receipts**
- A fill-up may have several receipts, since a card limit or a second tank often splits a purchase.
- Receipts fit a fill-up exactly if they're within its uncertainty plus 0.5% of their volume. They match it if they're within 15% of it beyond that, and what's left then matches within 50%.
- A trip counts the receipts' volume, so a shortfall shows as a loss at the fill-up. An unmatched purchase is in no trip's balance.
- Two neighboring fill-ups that don't both fit their receipts exactly share all of them out again, in any order, if that makes both exact. Unmatched receipts within reach may join in. With over ten receipts in question, the earlier fill-up can only get consecutive ones, and the unmatched ones join in all together or not at all.
- If a fill-up's receipts don't fit exactly, or it has none, it takes a choice that does from them and the unmatched ones within reach, if those are at most ten in all. That's the closest in volume, then the fewest, then the one whose first receipt is earliest, and so on. What it gives up may match a fill-up that has no receipt. A full tank does this too, though it shows only the least that went in.

**Full tanks and refills**
- If a joined fill-up has no receipt, none of its full tanks counts. It's tried again beside those that are believed, in order of time, and is believed after all if every one of them then has a receipt.
- A joined fill-up is cut at each level where fuel is missing from its full tank, if every part then has a receipt and fewer are unmatched, or if its levels show a larger loss than it would whole.
- A full tank never keeps receipts that fit the levels of another fill-up, within their reach, that would be left with none, unless they fit its own levels too. Here, fit means the 15% limit. That goes for any consecutive ones among its receipts, unless all of them together fit its own levels.
- A refill lies between two full tanks of one fill-up, and counts what was burned. Its fall may show at a full tank or a level, and its rise may end at the fill-up's last level. Each has to exceed the uncertainties of the fill-up's two levels.
- Any fill-up with a full tank and a receipt takes more receipts if it's short of them, even with no refill. That comes after any cut, and after the exact choices, which are then tried again. Nearest means in time, and of two that are as near, the earlier.
- If the receipts within reach run out first, it still takes them if they fit within 15%, unless its own were enough for all that they'd then pay for.
- Refills count as paid one by one, the best fit first, for as long as that brings "Measured" nearer to what was bought.

**Balances**
- The first trip runs from the first level to leaving that stop. A trip never ends in the middle of a fill-up.
- Fuel that no meter sees is a loss once it exceeds the uncertainty. That includes a cab heater's, and idling that the engine log misses.
- A balance's uncertainty adds up those of its two levels, 0.5% of what was bought, the engine's tolerance, an engine row that straddles one of its ends, and the uncertainty of each fill-up with no receipt.
- An engine log has a gap if some moment of a drive is more than half of `--engine-gap` from any row. A drive reaches to the readings at rest on either side of it. One of at most two minutes between two such readings never makes a gap, but it still divides the stop.
- No drain or fill-up is judged in a trip with a gap, and it's never unfinished. One gap also keeps the truck's total from being judged.
- No drain begins or ends at a level if the next one at its stop is surer, and agrees with it within their uncertainties. With a temperature log, it has to be surer both as read and as corrected.
- A drain that's beyond its uncertainty by less than an engine row may be missed. If a drain and a fill-up are equally far beyond their uncertainties, the drain is listed.
- A visit is balanced as a trip is. So a fill-up with no receipt in it counts as fuel that went in, and makes up for no other's shortfall. Less is missing over a visit if its unexplained amount is smaller, whatever the two uncertainties are.
- What's surely gone from a full tank is what both the receipts and the full tank show to have gone in, less the gain to its fill-up's last level and its uncertainty.
- A stand is measured against a loss's exact times, though the report shows them without their seconds.
- A trip or total is unfinished if it's within its own uncertainty once its unfinished fill-ups' shortfalls (Bought less Measured) are taken off. A trip must also have no drain, and no other fill-up that's still a loss once its visit is judged. Otherwise it's judged as usual, with the shortfalls in it.
- An unfinished trip has one row to check, even if it's also a surplus or lacks a temperature.
- A run of trips is judged as one trip is, and the trips on either side of its loss are then judged again. A drain across trips allows for a sensor that reads 2% high, unless the sensor was found to be high or low.

**Sensors**
- "High" and "low" mean that the sensor overstates or understates changes of level. A constant offset cancels out of every balance, and can't be seen in this data.
- A sensor seems high or low if three in four of at least three fill-ups differ from their receipts by 2% or more in one direction, and the median of at least three stretches between fill-ups differs from the engine in that direction too, by more than its tolerance or half of the receipts' median. Changes under five times their uncertainty don't count, and nor do those across a gap in the engine log.
- Sensors are judged by levels alone. A fill-up isn't compared with its receipts if only its full tank brings it within 50% of them, though it still separates two stretches.
- Sensors are judged by the fill-ups as they were before taking in any gain. A low sensor's fill-ups can take in its long drives, and those would cancel the evidence against it.
- An error that's found this way isn't taken out of the amounts, as a stated one is. It is added to the uncertainty of each balance, as far as the engine confirms it.
