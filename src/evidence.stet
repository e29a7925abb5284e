// Decides which full tanks to believe. A faulty sensor can read full too, so it takes a receipt.
import ./engine { Engine }
import ./fill_ups { FillUp }
import ./levels { FullTank, Level, Measurements, full_tanks_between }
import ./matching { Matching, Receipt, Refueling, times_used }

// Finds the fill-ups, and matches the receipts to them. A till's clock may be off by `reach`.
pub fn match_fill_ups(
  measured: Measurements,
  engine: Engine,
  receipts: [Receipt],
  reach: Duration,
) -> Matching {
  claim every receipt: Receipt {
    times_used(receipt, result.refuelings, result.unmatched)
      == receipts.count(each => each == receipt)
  }

  claim every refueling in result.refuelings { not is_unpaid_full_tank(refueling) }

  var full_tanks = measured.full_tanks
  loop {
    found = fill_ups.find(measured.levels, full_tanks, engine)
    joined = matching.match_receipts(found, receipts, reach)
    parts = joined.refuelings.flat_map(refueling => {
      parts_of(refueling, joined.unmatched, measured.levels, full_tanks, engine, reach)
    })

    matches = matching.match_receipts(parts, receipts, reach)
    if not matches.refuelings.any(refueling => is_unpaid_full_tank(refueling)) { return matches }

    // Such a full tank may have hidden smaller fill-ups, which can take receipts from any other. So
    // everything is matched afresh, with fewer full tanks each time.
    paid = matches.refuelings.filter(refueling => not refueling.receipts.is_empty())
    full_tanks = paid.flat_map(refueling => {
      copy full_tanks_between(full_tanks, refueling.fill_up.before, refueling.fill_up.after)
    })
  }
}

fn is_unpaid_full_tank(refueling: Refueling) -> Bool {
  refueling.fill_up.has_full_tank() and refueling.receipts.is_empty()
}

// A full tank that's drained is soon filled again. Joined, the two fill-ups are no larger than the
// first, and the second would cancel the theft. So where that hides a purchase or a loss, this cuts
// the fill-up after each drain. Otherwise it returns it whole.
fn parts_of(
  refueling: Refueling,
  unmatched: [Receipt],
  levels: [Level],
  full_tanks: [FullTank],
  engine: Engine,
  reach: Duration,
) -> List<FillUp> {
  whole = refueling.fill_up
  if not whole.has_full_tank() or refueling.receipts.is_empty() { return [whole] }

  shortfall = max(refueling.bought() - whole.gain(), 0)
  first = levels.partition_point(level => level.time < whole.before.time)
  last = levels.partition_point(level => level.time < whole.after.time)
  var parts = List<FillUp>(), start = first, hides_loss = false
  for i in first + 1..last {
    step = FillUp.between(levels[i - 1], levels[i], full_tanks, engine)
    is_drained = step.added() - step.gain() > step.uncertainty
    if not is_drained { continue }
    if -step.gain() > shortfall + step.uncertainty { hides_loss = true }
    parts.append(fill_ups.find(levels[start..=i], full_tanks, engine))
    start = i
  }

  if start == first { return [whole] }
  parts.append(fill_ups.find(levels[start..=last], full_tanks, engine))
  apart = matching.match_receipts(parts, refueling.receipts + unmatched, reach)
  hides_purchase = apart.unmatched.size < unmatched.size
    and apart.refuelings.all(part => not part.receipts.is_empty())
  if hides_loss or hides_purchase { parts } else { [whole] }
}
