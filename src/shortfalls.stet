// Judges each paid fill-up by itself, and again over its visit. A shortfall is a loss that shows
// there, whatever the rest of the trip shows.
part proofs/shortfalls

import ./balance { Balance }
import ./bias { Bias }
import ./engine { Engine, logged_between }
import ./ledger {
  Ledger, counts_its_own, has_fill_up, intake_error, intake_of, is_between, is_intake_of,
}
import ./matching { Refueling }
import ./visits { Visit, visit_of }

// A fill-up with receipts is judged by itself too, as a trip is. If that's a loss, and less is
// missing over its visit, the visit takes its place.
pub fn loss_at(ledger: Ledger, refueling: Refueling, trip: Balance) -> Balance? {
  proved require ledger.is_consistent(),
    ledger.can_cut_at(trip.opening),
    ledger.can_cut_at(trip.closing)
  proved require ledger.refuelings.has(refueling), has_fill_up(trip, refueling.fill_up)
  claim if result is some(loss) {
    loss.verdict() is :loss and is_loss_at(ledger, loss, refueling, trip)
  }

  claim owed_for(ledger, refueling, trip) <= (result?.surely_missing() else 0)
  claim missing_from_full_tank(refueling, ledger.engine, ledger.bias)
    <= (result?.unexplained else 0)

  if refueling.receipts.is_empty() { return none }
  fill_up = refueling.fill_up
  alone = balance_at(ledger, refueling)
  if alone.verdict() is not :loss { return none }
  if not ledger.judges_visits { return alone }

  over_visit =
    balance_over(ledger, visits.find(fill_up, trip.span(), ledger.levels, ledger.refuelings))
  if over_visit.unexplained >= alone.unexplained { return alone }
  shown = if over_visit.verdict() is :loss { over_visit } else { none }

  // No drain begins at a full tank, so nothing but its fill-up can list a theft from one.
  when_full = fill_up.gain_when_full else return shown
  stolen = alone.surely_missing() - max(refueling.bought() - when_full, 0)
  if stolen > (shown?.unexplained else 0) { alone } else { shown }
}

fn balance_at(ledger: Ledger, refueling: Refueling) -> Balance {
  proved require ledger.is_consistent(),
    refueling.fill_up.is_among(ledger.levels),
    refueling.receipts.size > 0
  claim is_balance_of(result, refueling, ledger.engine)
  claim missing_at(refueling, ledger.engine, ledger.bias)
    == if result.burn.is_complete { result.surely_missing() } else { 0 }

  (before, after) = (refueling.fill_up.before, refueling.fill_up.after)
  Balance(
    before,
    intake_of([refueling]),
    ledger.engine.burned(before.time, after.time),
    after,
    ledger.bias,
  )
}

fn balance_over(ledger: Ledger, visit: Visit) -> Balance {
  proved require ledger.is_consistent(),
    ledger.can_cut_at(visit.first),
    ledger.can_cut_at(visit.last)
  proved require visit.first.time < visit.last.time
  claim result.opening == visit.first, result.closing == visit.last
  claim counts_its_own(result, ledger.refuelings, ledger.engine.rows())
  claim short_over(visit, ledger.refuelings, ledger.engine) == result.unexplained
  claim missing_over(visit, ledger.refuelings, ledger.engine, ledger.bias)
    == if result.burn.is_complete { result.surely_missing() } else { 0 }

  ledger.balance(visit.first, visit.last)
}
