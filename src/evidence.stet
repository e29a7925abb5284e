// Decides which full tanks to believe. A faulty sensor can read full too, so it takes a receipt.
import ./engine { Engine }
import ./fill_ups
import ./levels { Measurements, full_tanks_between }
import ./matching { Matching, Receipt, Refueling, times_used }

// Finds the fill-ups, and matches the receipts to them.
pub fn match_fill_ups(
  measured: Measurements,
  engine: Engine,
  receipts: [Receipt],
  max_clock_difference: Duration,
) -> Matching {
  claim every receipt: Receipt {
    times_used(receipt, result.refuelings, result.unmatched)
      == receipts.count(each => each == receipt)
  }

  claim every refueling in result.refuelings { not is_unpaid_full_tank(refueling) }

  var full_tanks = measured.full_tanks
  loop {
    found = fill_ups.find(measured.levels, full_tanks, engine)
    matches = matching.match_receipts(found, receipts, max_clock_difference)
    if not matches.refuelings.any(refueling => is_unpaid_full_tank(refueling)) { return matches }

    // Such a full tank may have hidden smaller fill-ups, which can take receipts from any other. So
    // everything is matched afresh, with fewer full tanks each time.
    paid = matches.refuelings.filter(refueling => not refueling.receipts.is_empty())
    full_tanks = paid.flat_map(refueling => {
      copy full_tanks_between(full_tanks, refueling.fill_up.before, refueling.fill_up.after)
    })
  }
}

fn is_unpaid_full_tank(refueling: Refueling) -> Bool {
  refueling.fill_up.has_full_tank() and refueling.receipts.is_empty()
}
