// Judges each paid fill-up by itself, and again over its visit. A shortfall is a loss that shows
// there, whatever the rest of the trip shows.
part proofs/shortfalls

import ./balance { Balance }
import ./bias { Bias }
import ./engine { Engine, logged_between }
import ./fill_ups { FillUp }
import ./ledger {
  Ledger, counts_its_own, has_fill_up, intake_error, intake_of, is_between, is_intake_of,
}
import ./matching { Refueling }
import ./visits { Visit, visit_of }

// `loss` is the balance of the fill-up, or of the visit that took its place.
pub data Shortfall { fill_up: FillUp, loss: Balance }

// The shortfalls of a trip, in order. There are none if its engine log has a gap.
pub fn with_visits(ledger: Ledger, trip: Balance) -> List<Shortfall> {
  proved require ledger.is_consistent(), ledger.is_trip(trip)
  claim every each in result {
    each.is_in(trip, ledger) and is_at_a_fill_up(ledger, each.loss, trip)
  }

  claim every each in ledger.refuelings {
    if trip.burn.is_complete and has_fill_up(trip, each.fill_up) {
      is_covered(ledger, each, trip, result)
    }
  }

  if not trip.burn.is_complete { return [] }
  own = ledger.refuelings_between(trip.opening, trip.closing)
  var found = List<Shortfall>()
  for i, refueling in own {
    invariant every each in found {
      each.is_in(trip, ledger) and is_at_a_fill_up(ledger, each.loss, trip)
    }

    invariant every each in own[..i] { is_covered(ledger, each, trip, found) }

    if loss_at(ledger, refueling, trip) is some(loss) {
      found.push(Shortfall { fill_up: refueling.fill_up, loss })
    }
  }

  found
}

// The shortfalls that a trip would have if no fill-up were judged again. These are never reported,
// but they have a say in which gains are taken in.
pub fn without_visits(ledger: Ledger, trip: Balance) -> List<Shortfall> {
  proved require ledger.is_consistent(), ledger.is_trip(trip)
  claim every each in result { each.is_in(trip, ledger) }

  if not trip.burn.is_complete { return [] }
  ledger.refuelings_between(trip.opening, trip.closing).filter_map(refueling => {
    Shortfall { fill_up: refueling.fill_up, loss: try loss_alone(ledger, refueling) }
  })
}

// If a fill-up is a loss by itself, and less is missing over its visit, the visit takes its place.
fn loss_at(ledger: Ledger, refueling: Refueling, trip: Balance) -> Balance? {
  proved require ledger.is_consistent(),
    ledger.can_cut_at(trip.opening),
    ledger.can_cut_at(trip.closing)
  proved require ledger.refuelings.has(refueling), has_fill_up(trip, refueling.fill_up)
  claim if result is some(loss) {
    loss.verdict() is :loss and is_loss_at(ledger, loss, refueling, trip)
  }

  claim owed_for(ledger, refueling, trip) <= (result?.surely_missing() else 0)
  claim missing_from_full_tank(refueling, ledger.engine, ledger.bias)
    <= (result?.unexplained else 0)

  fill_up = refueling.fill_up
  alone = try loss_alone(ledger, refueling)
  over_visit =
    balance_over(ledger, visits.find(fill_up, trip.span(), ledger.levels, ledger.refuelings))
  if over_visit.unexplained >= alone.unexplained { return alone }
  shown = if over_visit.verdict() is :loss { over_visit } else { none }

  // No drain begins at a full tank, so nothing but its fill-up can list a theft from one.
  if not fill_up.has_full_tank() { return shown }
  stolen = alone.surely_missing() - max(refueling.bought() - refueling.measured(), 0)
  if stolen > (shown?.unexplained else 0) { alone } else { shown }
}

// A fill-up with receipts is judged by itself, from its first level to its last, as a trip is.
fn loss_alone(ledger: Ledger, refueling: Refueling) -> Balance? {
  proved require ledger.is_consistent(), refueling.fill_up.is_among(ledger.levels)
  claim if result is some(loss) {
    loss.verdict() is :loss
      and is_balance_of(loss, refueling, ledger.engine)
      and missing_at(refueling, ledger.engine, ledger.bias) == loss.surely_missing()
  } else {
    missing_at(refueling, ledger.engine, ledger.bias) <= 0
  }

  if refueling.receipts.is_empty() { return none }
  (before, after) = (refueling.fill_up.before, refueling.fill_up.after)
  burn = ledger.engine.burned(before.time, after.time)
  alone = Balance(before, intake_of([refueling]), burn, after, ledger.bias)
  if alone.verdict() is :loss { alone } else { none }
}

fn balance_over(ledger: Ledger, visit: Visit) -> Balance {
  proved require ledger.is_consistent(),
    ledger.can_cut_at(visit.first),
    ledger.can_cut_at(visit.last)
  proved require visit.first.time < visit.last.time
  claim result.opening == visit.first, result.closing == visit.last
  claim counts_its_own(result, ledger.refuelings, ledger.engine.rows())
  claim short_over(visit, ledger.refuelings, ledger.engine) == result.unexplained
  claim missing_over(visit, ledger.refuelings, ledger.engine, ledger.bias)
    == if result.burn.is_complete { result.surely_missing() } else { 0 }

  ledger.balance(visit.first, visit.last)
}
