# Notes

## Open questions about the spec
- **Should rule 9's exception cover a gain that came before the full tank?** Today it does, since a fill-up takes in the previous gain by its good levels alone. With 100 liters, 100 more with no receipt, a pause of 20 minutes, 410 bought to the brim at 600, and 510 in the morning, the trip is "ok" where it was a loss of 100. Refusing that gain would list the theft. But a faulty full reading during an honest fill-up with a pause looks the same, and would be a loss.
- **Should a false full reading also give up receipts that fit a real fill-up only with something else?** Today it keeps a receipt for 450 beside an honest 250 and 200 with a pause between them, since neither alone is within 15%. It also keeps one half of a split purchase, if the real fill-up has the other. Both show as a loss.

## Rules that must always hold
1. No receipt is counted twice or dropped: each matches one fill-up, or is listed as unmatched.
2. Every trip balances to the milliliter, with its unexplained amount shown, and no fuel falls between trips.
3. Nobody is blamed for a difference that's within the sensor's uncertainty.
4. Fuel that's missing beyond the uncertainty between two good levels is always listed: as a loss, or as a trip to check if the engine log has a gap.
5. The vector code's integer sums are exactly those of a plain loop.
6. A row that can't be read stops the run, with its file and line. It's never skipped or guessed at.
7. No level rests on a reading at or beyond an end of its tank's table.
8. A loss is never put down to the road alone, or to a fill-up alone, if the truck stood for over 30 minutes at a stretch within its times.
9. If a receipt matches a full tank, all the fuel that's then missing beyond the uncertainty is listed, however much it is: as a loss, or as a trip to check if the engine log has a gap. The exception is that a joined refill with no receipt is set against the theft.
10. The full tanks that no receipt matches, taken all together, change nothing in the report.
11. Taking in a gain never hides a drain.
12. Over six logged hours before a truck's first level, or after its last, are always listed.
13. No two of a truck's listed losses share a trip.

## Other rules
**Files**
- The program reads only its own CSV layout. Exports from a telematics box or a fuel card have to be converted to it.

**Levels**
- A stop is at least 3 minutes under 2 km/h. A gap in the log between two such readings is part of the stop.
- A level is the mean of at least a minute and five readings at a stop. Every tank has to be steady. One reading at or beyond an end of its tank's table spoils the whole level, but a missing one (empty or 0) is just left out.
- A level's uncertainty is the volume of the sensor's accuracy, plus one standard deviation, plus 0.2 mm for rounding. The owner states the accuracy. The logs have no tilt or temperature, so it has to cover parking on a slope and diesel that expands.
- A log row with the same time as the one before is taken as resent, and left out. In an engine log, it's refused if its amount differs.
- Logs of trucks that aren't in tanks.csv are ignored. A truck that's there needs both of its logs.

**Fill-ups and receipts**
- A fill-up is a gain beyond the uncertainty. Across a drive, one with no full tank also has to exceed a quarter of the fuel burned, and either have a receipt or really raise the level.
- A fill-up may have several receipts, since a card limit or a second tank often splits a purchase.
- Fill-ups within 15 minutes of each other are one, if each is beyond its own uncertainty. A longer pause makes two.
- A fill-up whose receipts are too large to fit it exactly takes in the next gain, or else the previous one, if they then fit exactly by its good levels alone. Exactly means within its uncertainty plus 0.5% of the receipts.
- That gain is a fill-up with no receipt, or a gain across a drive that's beyond its own uncertainty, even if under a quarter of the burn. At most 60 minutes may separate the two, from level to level. A fill-up with a full tank takes in no later gain.
- No gain is taken in within a trip that would then list less than its drains surely show. That can happen if it has an engine log gap, two drains, or a part of a leak.
- If two fill-ups could take in the same gain, the earlier one does.
- A fill-up's uncertainty comes from its two levels and the burn between them. A full tank adds none.
- If a joined fill-up has no receipt, none of its full tanks counts.
- A fill-up whose full tanks were dropped is tried again beside those that are believed, in order of time. It's believed after all if every one of them then has a receipt.
- A joined fill-up is cut at each level where fuel is missing from its full tank, if every part then has a receipt and fewer are unmatched, or if its levels show a larger loss than it would whole. Otherwise a refill with no receipt is set against the theft.
- Receipts match a fill-up if their volume is within 15% of it, beyond the uncertainty. What's left then matches within 50%. The trip counts the receipts' volume, so a shortfall shows as a loss at the fill-up.
- A full tank never keeps receipts that fit the good levels of another fill-up, within their reach, that would be left with none, unless they fit its own good levels too. Here, fit means the 15% limit. That goes for any consecutive ones among its receipts, unless all of them together fit its own good levels.
- Two neighboring fill-ups that don't both fit their receipts exactly share them out again, if that makes both exact. Unmatched receipts within reach may join in.
- An unmatched purchase is in no trip's balance.
- A till's time with no zone is read and shown as if it were UTC.
- The same receipt number at the same place twice is refused. So is a receipt for no liters, or a credit note.

**Balances**
- A trip runs from leaving one stop to leaving the next, so parked time belongs to a trip too.
- Fuel that no meter sees is a loss once it exceeds the uncertainty. That includes a cab heater's, and idling that the engine log misses.
- A balance's uncertainty adds up those of its two levels, 0.5% of what was bought, the engine's tolerance, an engine row that straddles one of its ends, and the uncertainty of each fill-up with no receipt.
- The first trip runs from the first steady level to leaving that stop. A trip never ends in the middle of a fill-up.
- An engine log has a gap if some moment of a drive is more than half of `--engine-gap` from any row. A drive reaches to the readings at rest on either side of it. One of at most two minutes between two such readings never makes a gap, but it still divides the stop. One gap also keeps the truck's total from being judged.
- No drain begins or ends at a level if the next one at its stop is surer, and agrees with it within their uncertainties.
- A drain that's beyond its uncertainty by less than an engine row may be missed. None is looked for in a trip whose engine log has a gap.
- A stand is measured against a loss's exact times, though the report shows them without their seconds.
- Consecutive trips with no loss or gap are also judged together, as one trip is. The trips on either side of such a loss are then judged again. A drain across trips allows for a sensor that reads 2% high, unless the sensor was found to be high or low.

**Sensors**
- "High" and "low" mean that the sensor overstates or understates changes of level. A constant offset cancels out of every balance, and can't be seen in this data.
- A sensor seems high or low if three in four of at least three fill-ups differ from their receipts by 2% or more in one direction, and the median of at least three stretches between fill-ups differs from the engine in that direction too, by more than its tolerance or half of the receipts' median. Changes under five times their uncertainty don't count, and nor do those across a gap in the engine log.
- Sensors are judged by good levels alone. A fill-up isn't compared with its receipts if only its full tank brings it within 50% of them, though it still separates two stretches.
- Sensors are judged by the fill-ups as they were before taking in any gain. A low sensor makes gains on long drives, and those would cancel the evidence against it.
- Twin tanks' sensors are judged together.
- Such a sensor's amounts aren't corrected. Its error is added to the uncertainty of each balance, as far as the engine confirms it.
