// Lets a fill-up take in a gain beside it, if its receipts paid for that fuel too. A gain is a
// fill-up with no receipt, or a drive on which the level fell too little.
part proofs/gains

import ./balance { Balance }
import ./drains
import ./engine { Engine }
import ./fill_ups { FillUp, are_among }
import ./leaks
import ./ledger { Ledger }
import ./levels { Level, levels_from_to }
import ./matching { Receipt, Refueling, fill_ups_of, times_used }
import ./motion { Motion }
import ./outcomes
import ./shortfalls
import ./units { Span }

// The longest time from a fill-up's level to that of a gain that it takes in.
const max_separation = 60m

// Taking in a gain can join trips. But a trip has only one row among the losses, and none if its
// engine log has a gap. So wherever that would hide a drain, the trip is spared, which means that
// its fill-ups stay as they were found.
pub fn take_in(edit ledger: Ledger, motion: Motion) {
  proved require ledger.is_consistent()
  claim ledger.is_consistent(),
    ledger.levels == old ledger.levels,
    identical(ledger.engine, old ledger.engine)
  claim keep_the_receipts(ledger.refuelings, old ledger.refuelings)

  found = copy ledger.refuelings
  if with_gains(found, [], ledger.levels, ledger.engine) == found { return }

  // The first pass protects the fill-ups' sizes from visits. A visit can lower the loss that's
  // listed for a trip, and so make a gain seem harmless that would otherwise be left out.
  spared = take_in_where_safe(edit ledger, [], :without_visits, motion)

  // The second protects the drains in the report, which does judge visits. It starts afresh, but
  // with the first pass's trips still spared, so that a visit can only ever leave more gains out.
  ledger.refuelings = found
  _ = take_in_where_safe(edit ledger, spared, :with_visits, motion)
}

// How a pass judges the fill-ups, when it works out which losses would be listed.
type Judging = without_visits | with_visits

// Takes in the gains outside the spared trips, and spares more until no drain is hidden. Returns
// all that are then spared.
fn take_in_where_safe(
  edit ledger: Ledger,
  already_spared: [Span],
  judging: Judging,
  motion: Motion,
) -> List<Span> {
  proved require ledger.is_consistent()
  claim ledger.is_consistent(),
    ledger.levels == old ledger.levels,
    identical(ledger.engine, old ledger.engine)
  claim keep_the_receipts(ledger.refuelings, old ledger.refuelings)

  found = copy ledger.refuelings
  drained = listed_losses(ledger, judging, motion).map(loss => drained_part(loss, ledger))
  var spared = copy already_spared
  loop {
    ledger.refuelings = with_gains(found, spared, ledger.levels, ledger.engine)
    listed = listed_losses(ledger, judging, motion)
    hiding = ledger.trips()
      .map(trip => trip.span())
      .filter(trip => not spared.has(trip) and hides_a_drain(trip, drained, listed))
    if hiding.is_empty() { return spared }
    spared.append(hiding)
  }
}

// An amount that's missing in a trip or a leak.
data Missing { within: Balance, volume: Int }

fn listed_losses(ledger: Ledger, judging: Judging, motion: Motion) -> List<Missing> {
  proved require ledger.is_consistent()

  trips = ledger.trips().map(trip => {
    at_fill_ups = match judging {
      :without_visits => shortfalls.without_visits(ledger, trip)
      :with_visits => shortfalls.with_visits(ledger, trip)
    }

    outcomes.judge(ledger, trip, at_fill_ups, motion)
  })

  trips.filter_map(trip => Missing {
    within: trip.balance,
    volume: try trip.loss()?.balance.unexplained,
  }) + leaks.find(trips, ledger).map(leak => Missing { within: leak, volume: leak.unexplained })
}

// As much of a loss as drains surely show.
fn drained_part(loss: Missing, ledger: Ledger) -> Missing {
  proved require ledger.is_consistent()

  levels = levels_from_to(ledger.levels, loss.within.opening, loss.within.closing)
  Missing {
    ..loss,
    volume: min(loss.volume, drains.surely_missing(levels, ledger.engine, ledger.bias)),
  }
}

// Whether less is listed for the drains that reach into this trip than they surely show.
fn hides_a_drain(trip: Span, drained: [Missing], listed: [Missing]) -> Bool {
  own = drained.filter(each => each.within.span().overlaps(trip))
  shown = listed.filter(loss => own.any(each => each.within.span().overlaps(loss.within.span())))
  shown.sum(loss => loss.volume) < own.sum(each => each.volume)
}

// No fill-up that takes in a gain overlaps any of the `spared` times.
fn with_gains(
  refuelings: [Refueling],
  spared: [Span],
  levels: [Level],
  engine: Engine,
) -> List<Refueling> {
  proved require engine.knows_all(levels, []), are_among(fill_ups_of(refuelings), levels)
  claim are_among(fill_ups_of(result), levels)
  claim keep_the_receipts(result, refuelings)

  var all = copy refuelings, i = 0
  while i < all.size {
    invariant 0 <= i, are_among(fill_ups_of(all), levels)
    invariant keep_the_receipts(all, refuelings)

    if widened(all[i], all.get(i - 1), all.get(i + 1), levels, engine) is some(wider)
        and not spared.any(span => span.overlaps(wider.span())) {
      if all.get(i + 1) is some(next) and next.fill_up.before.time < wider.after.time {
        _ = all.remove(i + 1)
      }

      if all.get(i - 1) is some(previous) and wider.before.time < previous.fill_up.after.time {
        i -= 1
        _ = all.remove(i)
      }

      all[i].fill_up = wider
    }

    i += 1
  }

  all
}

// The fill-up with the next gain, or else the previous one, if its receipts then fit exactly.
fn widened(
  own: Refueling,
  previous: Refueling?,
  next: Refueling?,
  levels: [Level],
  engine: Engine,
) -> FillUp? {
  proved require engine.knows_all(levels, []), own.fill_up.is_among(levels)
  proved require are_beside(previous, own.fill_up, next, levels)
  claim if result is some(wider) {
    wider.is_among(levels) and wider.spans([own.fill_up]) and not own.receipts.is_empty()
  }

  // It takes in all of a neighbor that has no receipt, or none of it.
  claim if result is some(wider)
      and previous is some(each)
      and wider.before.time < each.fill_up.after.time {
    each.receipts.is_empty() and each.fill_up.before == wider.before
  }

  claim if result is some(wider)
      and next is some(each)
      and each.fill_up.before.time < wider.after.time {
    each.receipts.is_empty() and each.fill_up.after == wider.after
  }

  if not own.is_overpaid() { return none }
  fill_up = own.fill_up

  // What follows a full tank may be its refill, which would cancel a theft from it.
  if not fill_up.has_full_tank()
      and end_of_next_gain(fill_up.after, next, levels, engine) is some(after) {
    wider = fill_up.widened_to(fill_up.before, after, engine)
    if Refueling { ..own, fill_up: wider }.fits_its_levels(:exact) { return wider }
  }

  before = try start_of_previous_gain(fill_up.before, previous, levels, engine)
  wider = fill_up.widened_to(before, fill_up.after, engine)
  if Refueling { ..own, fill_up: wider }.fits_its_levels(:exact) { wider } else { none }
}

// `next` is the first refueling from this level on. No gain is looked for beyond it.
fn end_of_next_gain(from: Level, next: Refueling?, levels: [Level], engine: Engine) -> Level? {
  proved require engine.knows_all(levels, [])

  later = levels_from_to(levels, from, next?.fill_up.before else try levels.last())
  for i in 1..later.size {
    if later[i - 1].time - from.time > max_separation { return none }
    if gains_on_a_drive(later[i - 1], later[i], engine) { return later[i] }
  }

  gain = try next
  is_near = gain.fill_up.before.time - from.time <= max_separation
  if is_near and gain.receipts.is_empty() { gain.fill_up.after } else { none }
}

// `previous` is the last refueling up to this level. No gain is looked for before it.
fn start_of_previous_gain(
  to: Level,
  previous: Refueling?,
  levels: [Level],
  engine: Engine,
) -> Level? {
  proved require engine.knows_all(levels, [])

  earlier = levels_from_to(levels, previous?.fill_up.after else try levels.first(), to)
  for i in reverse 1..earlier.size {
    if to.time - earlier[i].time > max_separation { return none }
    if gains_on_a_drive(earlier[i - 1], earlier[i], engine) { return earlier[i - 1] }
  }

  gain = try previous
  is_near = to.time - gain.fill_up.after.time <= max_separation
  if is_near and gain.receipts.is_empty() { gain.fill_up.before } else { none }
}

fn gains_on_a_drive(before: Level, after: Level, engine: Engine) -> Bool {
  proved require engine.knows(before.time), engine.knows(after.time)

  if before.stop == after.stop { return false }
  drive = FillUp.between(before, after, engine)
  drive.gain() > drive.uncertainty
}
