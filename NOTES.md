# Notes

## Open questions about the spec
A fill-up to the brim is measured at the next good level, under the same limits as any other. Should a covered sensor count as evidence of a fill-up, so that its receipt matches in these two cases? Today it doesn't.
- **Over half of the purchase is stolen before the next good level.** With 200 liters, 410 bought and 250 stolen overnight, the report lists an unmatched purchase of 410 and a fill-up of 160 with no receipt. The 250 is only their difference, and the trip is "ok". If more goes than was bought, just the excess is a LOSS.
- **A top-up is under about a quarter of what's burned before the next good level.** An honest top-up of 30 liters before a drive that burns 150 is listed as an unmatched purchase, beside a surplus of 30.

## Rules that must always hold
1. No receipt is counted twice or dropped: each matches one fill-up, or is listed as unmatched.
2. Every trip balances to the milliliter, with its unexplained amount shown, and no fuel falls between trips.
3. Nobody is blamed for a difference that's within the sensor's uncertainty.
4. Fuel that's missing beyond the uncertainty between two good levels is always listed: as a loss, or as a trip to check if the engine log has a gap.
5. The vector code's integer sums are exactly those of a plain loop.
6. A row that can't be read stops the run, with its file and line. It's never skipped or guessed at.
7. No level rests on a reading at or beyond an end of its tank's table.
8. A loss is never put down to the road alone, or to a fill-up alone, if the truck stood for over 30 minutes at a stretch within its times.

## Other rules
**Files**
- The program reads only its own CSV layout. Exports from a telematics box or a fuel card have to be converted to it.

**Levels**
- A stop is at least 3 minutes under 2 km/h. A gap in the log between two such readings is part of the stop.
- A level is the mean of at least a minute and five readings at a stop. Every tank has to be steady. One reading at or beyond an end of its tank's table spoils the whole level, but a missing one (empty or 0) is just left out.
- A level's uncertainty is the volume of the sensor's accuracy, plus one standard deviation, plus 0.2 mm for rounding. The owner states the accuracy. The logs have no tilt or temperature, so it has to cover parking on a slope and diesel that expands.
- A log row with the same time as the one before is taken as resent, and left out. In an engine log, it's refused if its amount differs.
- Logs of trucks that aren't in tanks.csv are ignored. A truck that's there needs both of its logs.

**Fill-ups and receipts**
- A fill-up is a gain beyond the uncertainty. Across a drive it also has to exceed a quarter of the fuel burned, and either have a receipt or really raise the level.
- A fill-up may have several receipts, since a card limit or a second tank often splits a purchase.
- Rises within 15 minutes of each other are one fill-up. A longer pause makes two, and only one of them can have the receipt.
- Receipts match a fill-up if their volume is within 15% of it, beyond the uncertainty. What's left then matches within 50%. The trip counts the receipts' volume, so a shortfall shows as a loss at the fill-up.
- An unmatched purchase is in no trip's balance.
- A till's time with no zone is read and shown as if it were UTC.
- The same receipt number at the same place twice is refused. So is a receipt for no liters, or a credit note.

**Balances**
- A trip runs from leaving one stop to leaving the next, so parked time belongs to a trip too.
- Fuel that no meter sees is a loss once it exceeds the uncertainty. That includes a cab heater's, and idling that the engine log misses.
- A balance's uncertainty adds up those of its two levels, 0.5% of what was bought, the engine's tolerance, an engine row that straddles one of its ends, and the uncertainty of each fill-up with no receipt.
- The first trip runs from the first steady level to leaving that stop. A trip never ends in the middle of a fill-up.
- An engine log has a gap if some moment of a drive is more than half of `--engine-gap` from any row. A drive reaches to the readings at rest on either side of it. One gap also keeps the truck's total from being judged.
- A stand is measured against a loss's exact times, though the report shows them without their seconds.
- A truck whose total is a loss, though no one trip is, is listed as losing "a little at a time".

**Sensors**
- "High" and "low" mean that the sensor overstates or understates changes of level. A constant offset cancels out of every balance, and can't be seen in this data.
- A sensor seems high or low if three in four of at least three fill-ups differ from their receipts by 2% or more in one direction, and the median of at least three stretches between fill-ups differs from the engine in that direction too. Changes under five times their uncertainty don't count.
- Twin tanks' sensors are judged together.
- Such a sensor's amounts aren't corrected. Its error is added to the uncertainty of each balance, as far as the engine confirms it.
