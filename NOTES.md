# Notes

## Open questions about the spec
SPEC.md is a brief, so these were decided here. The owner should confirm them.
- **File formats.** None is given, so the program has its own CSV layout. Exports from a telematics box or a fuel card have to be converted to it.
- **What is a trip?** It runs from leaving one stop to leaving the next, so that parked time belongs to a trip too and no fuel falls between two trips.
- **What is a sensor's uncertainty?** The owner states each sensor's accuracy, and the slosh that's measured is added to it. The logs have no tilt or temperature, so the stated accuracy has to cover parking on a slope and diesel that expands.
- **May a fill-up have several receipts?** Yes, since a card limit or a second tank often splits a purchase.
- **What does "reads high or low" mean?** That the sensor overstates or understates changes of level. A constant offset cancels out of every balance, and can't be seen in this data.

## Rules that must always hold
1. No receipt is counted twice or dropped: each matches one fill-up, or is listed as unmatched.
2. Every trip balances to the milliliter, with its unexplained amount shown, and no fuel falls between trips.
3. Nobody is blamed for a difference that's within the sensor's uncertainty.
4. Fuel that's missing beyond the uncertainty is always reported.
5. The vector code's integer sums are exactly those of a plain loop.
6. A damaged file is refused with its name and line. It never turns into a wrong report.
