// Lets a fill-up take in a gain beside it, if its receipts paid for that fuel too. A gain is a
// fill-up with no receipt, or a drive on which the level fell too little.
import ./engine { Engine }
import ./fill_ups { FillUp, are_among }
import ./levels { Level, levels_from_to }
import ./matching { Receipt, Refueling, fill_ups_of, times_used }
import ./units { Span }

// The longest time from a fill-up's level to that of a gain that it takes in.
const max_separation = 60m

// No fill-up that takes in a gain overlaps any of the `spared` times.
pub fn take_in(
  refuelings: [Refueling],
  spared: [Span],
  levels: [Level],
  engine: Engine,
) -> List<Refueling> {
  proved require engine.knows_all(levels, []), are_among(fill_ups_of(refuelings), levels)
  claim are_among(fill_ups_of(result), levels)
  claim every receipt: Receipt {
    times_used(receipt, result, []) == times_used(receipt, refuelings, [])
  }

  claim every each in result {
    if each.receipts.is_empty() { refuelings.has(each) }
  }

  var all = copy refuelings, i = 0
  while i < all.size {
    invariant 0 <= i, are_among(fill_ups_of(all), levels)
    invariant every receipt: Receipt {
      times_used(receipt, all, []) == times_used(receipt, refuelings, [])
    }

    invariant every each in all {
      if each.receipts.is_empty() { refuelings.has(each) }
    }

    if widened(all[i], all.get(i - 1), all.get(i + 1), levels, engine) is some(wider)
        and not spared.any(span => span.overlaps(wider.span())) {
      if all.get(i + 1) is some(next) and next.fill_up.before.time < wider.after.time {
        _ = all.remove(i + 1)
      }

      if all.get(i - 1) is some(previous) and wider.before.time < previous.fill_up.after.time {
        i -= 1
        _ = all.remove(i)
      }

      all[i].fill_up = wider
    }

    i += 1
  }

  all
}

spec fn are_beside(previous: Refueling?, own: FillUp, next: Refueling?, levels: [Level]) -> Bool {
  (previous is not some(earlier) or are_among([earlier.fill_up, own], levels))
    and (next is not some(later) or are_among([own, later.fill_up], levels))
}

// The fill-up with the next gain, or else the previous one, if its receipts then fit exactly.
fn widened(
  own: Refueling,
  previous: Refueling?,
  next: Refueling?,
  levels: [Level],
  engine: Engine,
) -> FillUp? {
  proved require engine.knows_all(levels, []), own.fill_up.is_among(levels)
  proved require are_beside(previous, own.fill_up, next, levels)
  claim if result is some(wider) {
    wider.is_among(levels) and wider.spans([own.fill_up]) and not own.receipts.is_empty()
  }

  // It takes in all of a neighbor that has no receipt, or none of it.
  claim if result is some(wider)
      and previous is some(each)
      and wider.before.time < each.fill_up.after.time {
    each.receipts.is_empty() and each.fill_up.before == wider.before
  }

  claim if result is some(wider)
      and next is some(each)
      and each.fill_up.before.time < wider.after.time {
    each.receipts.is_empty() and each.fill_up.after == wider.after
  }

  if not own.is_overpaid() { return none }
  fill_up = own.fill_up

  // What follows a full tank may be its refill, which would cancel a theft from it.
  if not fill_up.has_full_tank()
      and end_of_next_gain(fill_up.after, next, levels, engine) is some(after) {
    wider = fill_up.widened_to(fill_up.before, after, engine)
    if Refueling { ..own, fill_up: wider }.fits_its_levels(:exact) { return wider }
  }

  before = try start_of_previous_gain(fill_up.before, previous, levels, engine)
  wider = fill_up.widened_to(before, fill_up.after, engine)
  if Refueling { ..own, fill_up: wider }.fits_its_levels(:exact) { wider } else { none }
}

// `next` is the first refueling from this level on. No gain is looked for beyond it.
fn end_of_next_gain(from: Level, next: Refueling?, levels: [Level], engine: Engine) -> Level? {
  proved require engine.knows_all(levels, [])

  later = levels_from_to(levels, from, next?.fill_up.before else try levels.last())
  for i in 1..later.size {
    if later[i - 1].time - from.time > max_separation { return none }
    if gains_on_a_drive(later[i - 1], later[i], engine) { return later[i] }
  }

  gain = try next
  is_near = gain.fill_up.before.time - from.time <= max_separation
  if is_near and gain.receipts.is_empty() { gain.fill_up.after } else { none }
}

// `previous` is the last refueling up to this level. No gain is looked for before it.
fn start_of_previous_gain(
  to: Level,
  previous: Refueling?,
  levels: [Level],
  engine: Engine,
) -> Level? {
  proved require engine.knows_all(levels, [])

  earlier = levels_from_to(levels, previous?.fill_up.after else try levels.first(), to)
  for i in reverse 1..earlier.size {
    if to.time - earlier[i].time > max_separation { return none }
    if gains_on_a_drive(earlier[i - 1], earlier[i], engine) { return earlier[i - 1] }
  }

  gain = try previous
  is_near = to.time - gain.fill_up.after.time <= max_separation
  if is_near and gain.receipts.is_empty() { gain.fill_up.before } else { none }
}

fn gains_on_a_drive(before: Level, after: Level, engine: Engine) -> Bool {
  proved require engine.knows(before.time), engine.knows(after.time)

  if before.stop == after.stop { return false }
  drive = FillUp.between(before, after, engine)
  drive.gain() > drive.uncertainty
}
