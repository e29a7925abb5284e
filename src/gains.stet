// Lets a fill-up take in a gain beside it, if its receipts paid for that fuel too. A gain is a
// fill-up with no receipt, or a drive on which the level fell too little.
import ./balance { Balance }
import ./drains
import ./engine { Engine }
import ./fill_ups { FillUp, are_among }
import ./leaks
import ./ledger { Ledger }
import ./levels { Level, levels_from_to }
import ./matching { Receipt, Refueling, fill_ups_of, times_used }
import ./motion { Motion }
import ./truck { trips_in }
import ./units { Span }

// The longest time from a fill-up's level to that of a gain that it takes in.
const max_separation = 60m

// Taking in a gain can join trips. But a trip has only one row among the losses, and none if its
// engine log has a gap. So wherever that would hide a drain, the fill-ups stay as they were found.
pub fn take_in(edit ledger: Ledger, motion: Motion) {
  proved require ledger.is_consistent(), ledger.judges_visits
  claim ledger.is_consistent(),
    ledger.judges_visits,
    ledger.levels == old ledger.levels,
    identical(ledger.engine, old ledger.engine)
  claim every receipt: Receipt {
    times_used(receipt, ledger.refuelings, []) == times_used(receipt, old ledger.refuelings, [])
  }

  claim every each in ledger.refuelings {
    if each.receipts.is_empty() { (old ledger.refuelings).has(each) }
  }

  found = copy ledger.refuelings
  if with_gains(found, [], ledger.levels, ledger.engine) == found { return }
  var spared = List<Span>()

  // A visit changes no fill-up unless a drain would be hidden, so this first goes without visits.
  for judges_visits in [false, true] {
    ledger.refuelings = found
    ledger.judges_visits = judges_visits
    drained = listed_losses(ledger, motion).map(loss => drained_part(loss, ledger))
    loop {
      ledger.refuelings = with_gains(found, spared, ledger.levels, ledger.engine)
      listed = listed_losses(ledger, motion)
      hiding = ledger.trips()
        .map(trip => trip.span())
        .filter(trip => not spared.has(trip) and hides_a_drain(trip, drained, listed))
      if hiding.is_empty() { break }
      spared.append(hiding)
    }
  }
}

// An amount that's missing in a trip or a leak.
data Missing { within: Balance, volume: Int }

fn listed_losses(ledger: Ledger, motion: Motion) -> List<Missing> {
  proved require ledger.is_consistent()

  trips = trips_in(ledger, motion)
  trips.filter_map(trip => Missing {
    within: trip.balance,
    volume: try trip.loss?.balance.unexplained,
  }) + leaks.find(trips, ledger).map(leak => Missing { within: leak, volume: leak.unexplained })
}

// As much of a loss as drains surely show.
fn drained_part(loss: Missing, ledger: Ledger) -> Missing {
  proved require ledger.is_consistent()

  levels = levels_from_to(ledger.levels, loss.within.opening, loss.within.closing)
  Missing {
    ..loss,
    volume: min(loss.volume, drains.surely_missing(levels, ledger.engine, ledger.bias)),
  }
}

// Whether less is listed for the drains that reach into this trip than they surely show.
fn hides_a_drain(trip: Span, drained: [Missing], listed: [Missing]) -> Bool {
  own = drained.filter(each => each.within.span().overlaps(trip))
  shown = listed.filter(loss => own.any(each => each.within.span().overlaps(loss.within.span())))
  shown.sum(loss => loss.volume) < own.sum(each => each.volume)
}

// No fill-up that takes in a gain overlaps any of the `spared` times.
fn with_gains(
  refuelings: [Refueling],
  spared: [Span],
  levels: [Level],
  engine: Engine,
) -> List<Refueling> {
  proved require engine.knows_all(levels, []), are_among(fill_ups_of(refuelings), levels)
  claim are_among(fill_ups_of(result), levels)
  claim every receipt: Receipt {
    times_used(receipt, result, []) == times_used(receipt, refuelings, [])
  }

  claim every each in result {
    if each.receipts.is_empty() { refuelings.has(each) }
  }

  var all = copy refuelings, i = 0
  while i < all.size {
    invariant 0 <= i, are_among(fill_ups_of(all), levels)
    invariant every receipt: Receipt {
      times_used(receipt, all, []) == times_used(receipt, refuelings, [])
    }

    invariant every each in all {
      if each.receipts.is_empty() { refuelings.has(each) }
    }

    if widened(all[i], all.get(i - 1), all.get(i + 1), levels, engine) is some(wider)
        and not spared.any(span => span.overlaps(wider.span())) {
      if all.get(i + 1) is some(next) and next.fill_up.before.time < wider.after.time {
        _ = all.remove(i + 1)
      }

      if all.get(i - 1) is some(previous) and wider.before.time < previous.fill_up.after.time {
        i -= 1
        _ = all.remove(i)
      }

      all[i].fill_up = wider
    }

    i += 1
  }

  all
}

spec fn are_beside(previous: Refueling?, own: FillUp, next: Refueling?, levels: [Level]) -> Bool {
  (previous is not some(earlier) or are_among([earlier.fill_up, own], levels))
    and (next is not some(later) or are_among([own, later.fill_up], levels))
}

// The fill-up with the next gain, or else the previous one, if its receipts then fit exactly.
fn widened(
  own: Refueling,
  previous: Refueling?,
  next: Refueling?,
  levels: [Level],
  engine: Engine,
) -> FillUp? {
  proved require engine.knows_all(levels, []), own.fill_up.is_among(levels)
  proved require are_beside(previous, own.fill_up, next, levels)
  claim if result is some(wider) {
    wider.is_among(levels) and wider.spans([own.fill_up]) and not own.receipts.is_empty()
  }

  // It takes in all of a neighbor that has no receipt, or none of it.
  claim if result is some(wider)
      and previous is some(each)
      and wider.before.time < each.fill_up.after.time {
    each.receipts.is_empty() and each.fill_up.before == wider.before
  }

  claim if result is some(wider)
      and next is some(each)
      and each.fill_up.before.time < wider.after.time {
    each.receipts.is_empty() and each.fill_up.after == wider.after
  }

  if not own.is_overpaid() { return none }
  fill_up = own.fill_up

  // What follows a full tank may be its refill, which would cancel a theft from it.
  if not fill_up.has_full_tank()
      and end_of_next_gain(fill_up.after, next, levels, engine) is some(after) {
    wider = fill_up.widened_to(fill_up.before, after, engine)
    if Refueling { ..own, fill_up: wider }.fits_its_levels(:exact) { return wider }
  }

  before = try start_of_previous_gain(fill_up.before, previous, levels, engine)
  wider = fill_up.widened_to(before, fill_up.after, engine)
  if Refueling { ..own, fill_up: wider }.fits_its_levels(:exact) { wider } else { none }
}

// `next` is the first refueling from this level on. No gain is looked for beyond it.
fn end_of_next_gain(from: Level, next: Refueling?, levels: [Level], engine: Engine) -> Level? {
  proved require engine.knows_all(levels, [])

  later = levels_from_to(levels, from, next?.fill_up.before else try levels.last())
  for i in 1..later.size {
    if later[i - 1].time - from.time > max_separation { return none }
    if gains_on_a_drive(later[i - 1], later[i], engine) { return later[i] }
  }

  gain = try next
  is_near = gain.fill_up.before.time - from.time <= max_separation
  if is_near and gain.receipts.is_empty() { gain.fill_up.after } else { none }
}

// `previous` is the last refueling up to this level. No gain is looked for before it.
fn start_of_previous_gain(
  to: Level,
  previous: Refueling?,
  levels: [Level],
  engine: Engine,
) -> Level? {
  proved require engine.knows_all(levels, [])

  earlier = levels_from_to(levels, previous?.fill_up.after else try levels.first(), to)
  for i in reverse 1..earlier.size {
    if to.time - earlier[i].time > max_separation { return none }
    if gains_on_a_drive(earlier[i - 1], earlier[i], engine) { return earlier[i - 1] }
  }

  gain = try previous
  is_near = to.time - gain.fill_up.after.time <= max_separation
  if is_near and gain.receipts.is_empty() { gain.fill_up.before } else { none }
}

fn gains_on_a_drive(before: Level, after: Level, engine: Engine) -> Bool {
  proved require engine.knows(before.time), engine.knows(after.time)

  if before.stop == after.stop { return false }
  drive = FillUp.between(before, after, engine)
  drive.gain() > drive.uncertainty
}
