// Chooses the one loss that a trip is listed for: its own, or that of a drain, fill-up or visit
// within it.
part proofs/losses

import ./balance { Balance }
import ./bias { Bias }
import ./drains { is_drain, no_intake }
import ./ledger { Ledger }
import ./levels { levels_from_to }
import ./shortfalls { Shortfall, is_at_a_fill_up }

// A trip has at most one loss, and none if its engine log has a gap.
pub fn in_trip(ledger: Ledger, trip: Balance, shortfalls: [Shortfall]) -> Balance? {
  proved require ledger.is_consistent(), ledger.is_trip(trip)
  proved require every each in shortfalls { each.is_in(trip, ledger) }
  claim if result is some(loss) { is_chosen_from(ledger, loss, trip, shortfalls) }
  claim if result is some(loss) {
    ledger.levels.has(loss.opening)
      and (loss.intake == no_intake or ledger.can_cut_at(loss.opening))
  }

  claim if trip.verdict() is :loss {
    result is some(loss) and loss.unexplained >= trip.unexplained
  }

  claim every each in shortfalls {
    if trip.burn.is_complete { each.loss.surely_missing() <= (result?.unexplained else 0) }
  }

  if not trip.burn.is_complete { return none }
  whole_or_part(trip, worst_part(ledger, trip, shortfalls))
}

// A trip's drain or shortfall that's furthest beyond its uncertainty, if any is a loss.
fn worst_part(ledger: Ledger, trip: Balance, shortfalls: [Shortfall]) -> Balance? {
  proved require ledger.is_consistent(), ledger.is_trip(trip), trip.burn.is_complete
  proved require every each in shortfalls { each.is_in(trip, ledger) }
  claim if result is some(loss) { is_chosen_from(ledger, loss, trip, shortfalls) }
  claim every each in shortfalls {
    each.loss.surely_missing() <= (result?.surely_missing() else 0)
  }

  var worst = largest_drain(ledger, trip, ledger.bias)
  for each in shortfalls {
    if each.loss.surely_missing() > (worst?.surely_missing() else 0) { worst = each.loss }
  }

  worst
}

// A surplus or the uncertainty in one part of a balance can hide a theft in another. So its loss is
// that of its worst part, if that's surely more than it shows as a whole.
pub fn whole_or_part(whole: Balance, worst_part: Balance?) -> Balance? {
  shown = if whole.verdict() is :loss { whole } else { none }
  part = worst_part else return shown
  if part.surely_missing() > (shown?.unexplained else 0) { part } else { shown }
}

pub fn largest_drain(ledger: Ledger, whole: Balance, bias: Bias?) -> Balance? {
  proved require ledger.is_consistent()

  drains.largest(levels_from_to(ledger.levels, whole.opening, whole.closing), ledger.engine, bias)
}
