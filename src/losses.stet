// Chooses the one loss that a trip is listed for: its own, or that of a drain, fill-up or visit
// within it.
part proofs/losses

import ./balance { Balance }
import ./bias { Bias }
import ./drains { is_drain, no_intake }
import ./ledger { Ledger, has_fill_up }
import ./levels { levels_from_to }
import ./shortfalls { are_short_by_at_most, is_loss_at, is_short_by_at_most, loss_at }

// A trip has at most one loss, and none if its engine log has a gap.
pub fn in_trip(ledger: Ledger, trip: Balance) -> Balance? {
  proved require ledger.is_consistent(),
    ledger.can_cut_at(trip.opening),
    ledger.can_cut_at(trip.closing)
  claim if result is some(loss) { is_loss_in(ledger, loss, trip) }
  claim if result is some(loss) {
    ledger.levels.has(loss.opening)
      and (loss.intake == no_intake or ledger.can_cut_at(loss.opening))
  }

  claim if trip.verdict() is :loss {
    result is some(loss) and loss.unexplained >= trip.unexplained
  }

  claim if trip.burn.is_complete {
    are_short_by_at_most(ledger, trip, result?.unexplained else 0)
  }

  if trip.burn.is_complete { whole_or_part(trip, worst_part(ledger, trip)) } else { none }
}

// A surplus or the uncertainty in one part of a balance can hide a theft in another. So its loss is
// that of its worst part, if that's surely more than it shows as a whole.
pub fn whole_or_part(whole: Balance, worst_part: Balance?) -> Balance? {
  shown = if whole.verdict() is :loss { whole } else { none }
  part = worst_part else return shown
  if part.surely_missing() > (shown?.unexplained else 0) { part } else { shown }
}

// A trip's drain, fill-up or visit that's furthest beyond its uncertainty, if any is a loss.
fn worst_part(ledger: Ledger, trip: Balance) -> Balance? {
  proved require ledger.is_consistent(),
    ledger.can_cut_at(trip.opening),
    ledger.can_cut_at(trip.closing)
  proved require trip.burn.is_complete
  claim if result is some(loss) { is_loss_in(ledger, loss, trip) }
  claim are_short_by_at_most(ledger, trip, result?.surely_missing() else 0)

  var worst = largest_drain(ledger, trip, ledger.bias)
  own = ledger.refuelings_between(trip.opening, trip.closing)
  for i, refueling in own {
    invariant if worst is some(loss) { is_loss_in(ledger, loss, trip) }
    invariant every each in own[..i] {
      is_short_by_at_most(ledger, each, trip, worst?.surely_missing() else 0)
    }

    if loss_at(ledger, refueling, trip) is some(loss)
        and loss.surely_missing() > (worst?.surely_missing() else 0) {
      worst = loss
    }
  }

  worst
}

pub fn largest_drain(ledger: Ledger, whole: Balance, bias: Bias?) -> Balance? {
  proved require ledger.is_consistent()

  drains.largest(levels_from_to(ledger.levels, whole.opening, whole.closing), ledger.engine, bias)
}
