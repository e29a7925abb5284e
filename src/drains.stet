// Finds fuel that two levels show to be gone, whatever happened around them. A drain is a balance
// that counts no intake. So it doesn't depend on the receipts, and any fuel that did go in only
// means that more is missing.
import ./balance { Balance, Intake }
import ./bias { Bias }
import ./engine { Engine, logged_between }
import ./levels { Level, are_in_order }

pub const no_intake = Intake { bought: 0, unreceipted: 0, uncertainty: 0 }

// Whether it runs from one of these levels to a later one, and counts just what was burned.
pub spec fn is_drain(drain: Balance, levels: [Level], engine: Engine) -> Bool {
  levels.has(drain.opening)
    and levels.has(drain.closing)
    and drain.opening.time < drain.closing.time
    and drain.intake == no_intake
    and drain.burn.volume == logged_between(engine.rows(), drain.opening.time, drain.closing.time)
}

pub fn between(opening: Level, closing: Level, engine: Engine, bias: Bias?) -> Balance {
  proved require engine.knows(opening.time), engine.knows(closing.time)

  Balance(opening, no_intake, engine.burned(opening.time, closing.time), closing, bias)
}

// The drain that's furthest beyond its uncertainty, if any is a loss.
pub fn largest(levels: [Level], engine: Engine, bias: Bias?) -> Balance? {
  proved require engine.knows_all(levels, [])
  claim if result is some(drain) { is_drain(drain, levels, engine) and drain.verdict() is :loss }

  candidates = extremes(levels, engine)
  var opening = try candidates.first()
  var found: Balance? = none
  for level in candidates[1..] {
    drain = between(opening, level, engine, bias)
    if drain.verdict() is :loss and drain.surely_missing() > (found?.surely_missing() else 0) {
      found = drain
    }

    // If the stretch so far adds nothing that's sure, a later drain is better off without it.
    if drain.surely_missing() <= between(level, level, engine, bias).surely_missing() {
      opening = level
    }
  }

  found
}

// The most that's surely missing in drains that don't overlap.
pub fn surely_missing(levels: [Level], engine: Engine, bias: Bias?) -> Int {
  proved require engine.knows_all(levels, [])

  var opening: Level? = none, total = 0, total_by_opening = 0
  for i, level in levels {
    if levels.get(i + 1) is some(next) and is_corrected_by(level, next) { continue }
    with_drain =
      total_by_opening + between(opening else level, level, engine, bias).surely_missing()
    total = max(total, with_drain)
    if with_drain <= total + between(level, level, engine, bias).surely_missing() {
      (opening, total_by_opening) = (level, total)
    }
  }

  total
}

// Most levels are a parked truck's, and say nothing new. Among those with no engine row between
// them, this keeps each that's the highest so far, or the lowest since the highest.
fn extremes(levels: [Level], engine: Engine) -> List<Level> {
  proved require engine.knows_all(levels, [])
  claim are_in_order(result), every level in result { levels.has(level) }

  if levels.is_empty() { return [] }
  var kept = List<Level>(), next_row: Moment? = levels[0].time, highest = 0, lowest = 0
  for i, level in levels {
    (least, most) = (level.volume - level.uncertainty, level.volume + level.uncertainty)
    follows_a_row = next_row is some(time) and time <= level.time
    is_highest = follows_a_row or least > highest
    if not is_highest and most >= lowest { continue }
    if levels.get(i + 1) is some(next) and is_corrected_by(level, next) { continue }

    if follows_a_row { next_row = engine.next_row_time(level.time) }
    if is_highest { highest = least }
    lowest = most
    kept.push(level)
  }

  kept
}

// The readings of a dying wave can all fall on one side. Such a level is rare, but a search for
// extremes would find it. So it gives way to a surer one that shows no change. It has to be surer
// as read too, since the correction makes each level of a slow theft a little surer than the last.
fn is_corrected_by(level: Level, next: Level) -> Bool {
  next.stop == level.stop
    and next.uncertainty < level.uncertainty
    and next.uncertainty_as_read() < level.uncertainty_as_read()
    and (next.volume - level.volume).abs() <= level.uncertainty + next.uncertainty
}
