// Decides which full tanks to believe. A faulty sensor can read full too, so it takes a receipt.
import ./engine { Engine }
import ./fill_ups { FillUp }
import ./levels { FullTank, Level, Measurements }
import ./matching { Matching, Receipt, Refueling, times_used }

// Finds the fill-ups, and matches the receipts to them. A till's clock may be off by `reach`.
pub fn match_fill_ups(
  measured: Measurements,
  engine: Engine,
  receipts: [Receipt],
  reach: Duration,
) -> Matching {
  claim every receipt: Receipt {
    times_used(receipt, result.refuelings, result.unmatched)
      == receipts.count(each => each == receipt)
  }

  claim every refueling in result.refuelings { not is_unpaid_full_tank(refueling) }

  var candidates = measured.full_tanks
  loop {
    with_all = match_with(candidates, measured.levels, engine, receipts, reach)
    if not with_all.refuelings.any(refueling => is_unpaid_full_tank(refueling)) { return with_all }

    // An unpaid full tank may have hidden smaller fill-ups, so everything is matched afresh.
    matches =
      match_with(without_unpaid(candidates, with_all), measured.levels, engine, receipts, reach)
    if not matches.refuelings.any(refueling => is_unpaid_full_tank(refueling)) { return matches }

    // Those took receipts back from other full tanks, which now go for good. The ones that they had
    // left unpaid get another try.
    candidates = without_unpaid(candidates, matches)
  }
}

fn match_with(
  full_tanks: [FullTank],
  levels: [Level],
  engine: Engine,
  receipts: [Receipt],
  reach: Duration,
) -> Matching {
  joined = matching.match_receipts(fill_ups.find(levels, full_tanks, engine), receipts, reach)
  parts = joined.refuelings.flat_map(refueling => {
    parts_of(refueling, joined.unmatched, levels, full_tanks, engine, reach)
  })

  matching.match_receipts(parts, receipts, reach)
}

fn without_unpaid(full_tanks: [FullTank], matches: Matching) -> List<FullTank> {
  unpaid = matches.refuelings.filter(refueling => is_unpaid_full_tank(refueling))
  full_tanks.filter(full_tank => {
    next = unpaid.get(unpaid.partition_point(each => each.fill_up.after.time < full_tank.time))
    not (next is some(refueling) and refueling.fill_up.before.time < full_tank.time)
  })
}

fn is_unpaid_full_tank(refueling: Refueling) -> Bool {
  refueling.fill_up.has_full_tank() and refueling.receipts.is_empty()
}

// A full tank that's drained is soon filled again. Joined, the two fill-ups are no larger than the
// first, and the second would cancel the theft. So where that hides a purchase or a loss, this cuts
// the fill-up after each drain. Otherwise it returns it whole.
fn parts_of(
  refueling: Refueling,
  unmatched: [Receipt],
  levels: [Level],
  full_tanks: [FullTank],
  engine: Engine,
  reach: Duration,
) -> List<FillUp> {
  whole = refueling.fill_up
  if not whole.has_full_tank() or refueling.receipts.is_empty() { return [whole] }

  parts = whole.cut_at_drains(levels, full_tanks, engine)
  if parts.size < 2 { return [whole] }

  shortfall = max(refueling.bought() - whole.gain(), 0)
  hides_loss = whole.largest_loss(levels, engine) > shortfall + whole.uncertainty
  apart = matching.match_receipts(parts, refueling.receipts + unmatched, reach)
  hides_purchase = apart.unmatched.size < unmatched.size
    and apart.refuelings.all(part => not part.receipts.is_empty())
  if hides_loss or hides_purchase { parts } else { [whole] }
}
