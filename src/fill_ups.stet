// Finds the times when fuel went into the tanks.
part proofs/fill_ups

import ./engine { Engine, logged_between }
import ./levels { FullTank, Level, full_tanks_are_in_order, levels_from_to }
import ./units { Percent, Span, share_of }

// Rises this close together are one fill-up, as when the driver moves on to the second tank.
const max_pause = 15m

// A sensor that reads low makes a long drive look as if fuel had been added. So across a drive, a
// gain with no full tank only counts if it's also more than this share of what was burned.
const low_sensor_allowance: Percent = 25

// A gain is a rise from `before` plus what was burned meanwhile, in milliliters. `gain_when_full`
// is the largest gain to a full tank between the two levels, if there is one. The levels may be at
// different stops, if the driver left the pump before the fuel had settled.
pub data FillUp {
  before: Level,
  after: Level,
  burned: Size = 0,
  gain_when_full: Int? = none,
  uncertainty: Size,
}

pub spec fn FillUp.is_among(self, levels: [Level]) -> Bool {
  levels.has(@before) and levels.has(@after) and @before.time < @after.time
}

// Whether each runs from one of these levels to a later one, and they're in order without overlap.
pub spec fn are_among(fill_ups: [FillUp], levels: [Level]) -> Bool {
  (every fill_up in fill_ups { fill_up.is_among(levels) }) and every later in 0..fill_ups.size {
    every earlier in 0..later { fill_ups[earlier].after.time <= fill_ups[later].before.time }
  }
}

pub spec fn FillUp.spans(self, parts: [FillUp]) -> Bool {
  every part in parts {
    @before.time <= part.before.time and part.after.time <= @after.time
  }
}

// A fill-up of no length, for `extended_to` to start from.
fn FillUp.at(level: Level) -> FillUp { FillUp { before: level, after: level, uncertainty: 0 } }

// This reads only the new part of the logs, since a faulty sensor can join fill-ups for months.
fn FillUp.extended_to(self, after: Level, full_tanks: [FullTank], engine: Engine) -> FillUp {
  proved require engine.knows(@before.time), engine.knows(@after.time), engine.knows(after.time)
  proved require every full_tank in full_tanks { engine.knows(full_tank.time) }
  claim result.before == @before, result.after == after
  claim result.uncertainty >= @before.uncertainty + after.uncertainty
  claim if full_tanks_between(full_tanks, @after, after).is_empty() {
    result.gain_when_full == @gain_when_full
      and result.burned == @burned + logged_between(engine.rows(), @after.time, after.time)
  }

  var gain_when_full = @gain_when_full, burned = @burned, counted_to = @after.time
  for full_tank in full_tanks_between(full_tanks, @after, after) {
    burned += engine.volume_burned(counted_to, full_tank.time)
    counted_to = full_tank.time
    gain = full_tank.volume - @before.volume + burned
    gain_when_full = max(gain, gain_when_full else gain)
  }

  burned += engine.volume_burned(counted_to, after.time)
  burn_uncertainty = engine.uncertainty_of(burned, @before.time, after.time)
  FillUp {
    before: @before,
    after,
    burned,
    gain_when_full,
    uncertainty: @before.uncertainty + after.uncertainty + burn_uncertainty,
  }
}

// What two levels show by themselves, which may be no gain at all.
pub fn FillUp.between(before: Level, after: Level, engine: Engine) -> FillUp {
  proved require engine.knows(before.time), engine.knows(after.time)

  FillUp.at(before).extended_to(after, [], engine)
}

// This fill-up between two levels that are further apart, with no full tank but its own.
pub fn FillUp.widened_to(self, before: Level, after: Level, engine: Engine) -> FillUp {
  proved require engine.knows(before.time), engine.knows(@before.time), engine.knows(after.time)
  claim result.before == before, result.after == after

  earlier_gain = FillUp.between(before, @before, engine).gain()
  FillUp {
    ..FillUp.between(before, after, engine),
    gain_when_full: @gain_when_full.map(gain => earlier_gain + gain),
  }
}

// The full tanks have to be in order of time.
pub fn full_tanks_between(full_tanks: [FullTank], from: Level, to: Level) -> [FullTank] {
  start = full_tanks.partition_point(full_tank => full_tank.time < from.time)
  end = full_tanks.partition_point(full_tank => full_tank.time < to.time)
  full_tanks[start..end]
}

pub fn FillUp.span(self) -> Span { Span { from: @before.time, to: @after.time } }
pub fn FillUp.has_full_tank(self) -> Bool { @gain_when_full is not none }

pub fn FillUp.by_its_levels(self) -> FillUp { FillUp { ..self, gain_when_full: none } }

// How much the level itself rose, which is negative if more went out than in.
pub fn FillUp.rise(self) -> Int { @after.volume - @before.volume }

// The gain that the two levels show by themselves.
pub fn FillUp.gain(self) -> Int { @rise() + @burned }

// The fill-up's size, without any refills.
pub fn FillUp.added(self) -> Int {
  claim result == @size()

  max(@gain(), @gain_when_full else @gain())
}

pub spec fn FillUp.size(self) -> Int {
  gain = @after.volume - @before.volume + @burned
  if @gain_when_full is some(when_full) and when_full > gain { when_full } else { gain }
}

fn FillUp.is_certain(self) -> Bool {
  allowance = if @has_full_tank() { 0 } else { share_of(@burned, low_sensor_allowance) }
  @added() > @uncertainty + allowance
}

// A slow pump leaves levels that look steady, each a little above the last. This tells such a step
// from noise, though it may be too small to be certain of by itself.
fn is_rising(before: Level, after: Level) -> Bool {
  before.stop == after.stop
    and 4 * (after.volume - before.volume) > before.uncertainty + after.uncertainty
}

// Whether there's no engine row or full tank from one moment until just before another.
spec fn is_quiet(from: Moment, until: Moment, full_tanks: [FullTank], engine: Engine) -> Bool {
  (every row in engine.rows() { not from <= row.time < until })
    and every full_tank in full_tanks { not from <= full_tank.time < until }
}

// The time of the first engine row or full tank from one level on, or else that of the last level.
fn end_of_quiet(from: Level, last: Level, full_tanks: [FullTank], engine: Engine) -> Moment {
  proved require engine.knows(from.time),
    full_tanks_are_in_order(full_tanks),
    from.time <= last.time
  claim is_quiet(from.time, result, full_tanks, engine)

  next_full = full_tanks_between(full_tanks, from, last).first()?.time else last.time
  min(next_full, engine.next_row_time(from.time) else last.time)
}

// Returns the fill-ups in order, taking each full tank at its word. They don't overlap.
pub fn find(levels: [Level], full_tanks: [FullTank], engine: Engine) -> List<FillUp> {
  proved require engine.knows_all(levels, full_tanks)
  claim are_among(result, levels)

  // Passing over flat levels loses no fill-up.
  claim same as plain_find

  if levels.is_empty() { return [] }
  var fill_ups = List<FillUp>(), start = 0, quiet_until = levels[0].time
  for i in 1..levels.size {
    invariant 0 <= start < i, are_among(fill_ups, levels)
    invariant every each in fill_ups { each.after.time <= levels[start].time }
    invariant is_quiet(levels[start].time, quiet_until, full_tanks, engine)
    invariant fill_ups == plain_find.after(i - 1).fill_ups, start == plain_find.after(i - 1).start

    levels.prefetch(i + 64)
    keeps_rising = i + 1 < levels.size and is_rising(levels[i], levels[i + 1])
    if keeps_rising and is_rising(levels[i - 1], levels[i]) { continue }
    (before, after) = (levels[start], levels[i])
    start = i

    // Most levels are a parked truck's, with no engine row or full tank to add to their rise.
    is_flat = after.volume - before.volume <= before.uncertainty + after.uncertainty
    if is_flat and after.time < quiet_until {
      proof nothing_is_added(before, after, quiet_until, full_tanks, engine)
      continue
    }

    quiet_until = end_of_quiet(after, levels[levels.size - 1], full_tanks, engine)

    fill_up = FillUp.at(before).extended_to(after, full_tanks, engine)
    if not fill_up.is_certain() { continue }
    if fill_ups.last() is some(last) and fill_up.before.time - last.after.time <= max_pause {
      joined = last.extended_to(fill_up.after, full_tanks, engine)
      if joined.is_certain() {
        fill_ups[fill_ups.size - 1] = joined
        continue
      }
    }

    fill_ups.push(fill_up)
  }

  fill_ups
}

// The fill-ups that this one was joined from, if none may go on past a level at which fuel is
// missing from its full tank.
pub fn FillUp.cut_at_drains(
  self,
  levels: [Level],
  full_tanks: [FullTank],
  engine: Engine,
) -> List<FillUp> {
  proved require engine.knows_all(levels, full_tanks), @is_among(levels)
  claim are_among(result, levels), @spans(result)

  own = levels_from_to(levels, @before, @after)
  prove engine.knows_all(own, full_tanks)
  var parts = List<FillUp>(), start = 0, part = FillUp.at(@before)
  for i in 1..own.size - 1 {
    invariant 0 <= start < i, engine.knows(part.before.time), engine.knows(part.after.time)
    invariant are_among(parts, own), every each in parts { each.after.time <= own[start].time }

    part = part.extended_to(own[i], full_tanks, engine)
    if part.is_certain() and part.added() - part.gain() > part.uncertainty {
      parts.append(find(own[start..=i], full_tanks, engine))
      (start, part) = (i, FillUp.at(own[i]))
    }
  }

  parts + find(own[start..], full_tanks, engine)
}

// The most fuel that went missing from one of its levels to a later one.
pub fn FillUp.largest_loss(self, levels: [Level], engine: Engine) -> Int {
  proved require engine.knows_all(levels, [])

  own = levels_from_to(levels, @before, @after)
  var largest = 0, missing = 0
  for i in 1..own.size {
    missing = max(missing - FillUp.between(own[i - 1], own[i], engine).gain(), 0)
    largest = max(largest, missing)
  }

  largest
}
