// Finds steady fuel levels and full tanks in a truck's sloshing sensor readings.
import ./shape { Shape }
import ./stats
import ./units { Height, Span }

// A shorter halt, such as one at a traffic light, gives no level.
const min_stop = 3m

// A truck that stands still for longer than this at a stretch counts as parked.
const max_brief_stop = 30m

// A level is the mean of a window of readings, which is at least this long and this full.
const min_window = 1m
const min_readings = 5

// Heights are read to a tenth of a millimeter, and their mean is rounded to one.
const rounding_margin = 2

// The sensor's reading may be off by `accuracy` either way, even when the fuel is still.
pub data Tank { name: Text, shape: Shape, accuracy: Height }

// A truck's sensor log, in columns, so that a window of one tank's readings is one slice. The
// times never go back. `heights` has a column for each tank, with 0 where there's no reading.
pub data LevelLog { times: List<Moment>, is_moving: List<Bool>, heights: List<List<Height>> }

// The fuel in all of a truck's tanks, in milliliters, give or take `uncertainty`. Levels from the
// same stop have the same `stop`.
pub data Level { time: Moment, stop: Int, volume: Int, uncertainty: Size }

// What would have been a level, but for readings at or above the top of a tank's table. There may
// be more fuel than `volume`, or the sensor may be faulty, so no balance can rest on it.
pub data FullTank { time: Moment, volume: Int }

// Both lists are in order of time.
pub data Measurements { levels: List<Level>, full_tanks: List<FullTank> }

type Measurement = level(Level) | full_tank(FullTank) | unusable

// The rows from `start` up to `end`, which is left out.
data Rows { start: Size, end: Size }

// The runs of rows in which the truck is moving, or those in which it isn't.
fn LevelLog.runs(self, is_moving: Bool) -> List<Rows> {
  var runs = List<Rows>(), end = 0
  while @is_moving[end..].find(is_moving) is some(skipped) {
    start = end + skipped
    end = start + (@is_moving[start..].find(not is_moving) else (@is_moving.size - start))
    runs.push(Rows { start, end })
  }

  runs
}

// The times when the truck may have been moving. Each reaches to the readings on either side of
// it, since nothing says when between two readings the truck started or stopped.
pub fn LevelLog.drives(self) -> List<Span> {
  @runs(true).map(rows => Span {
    from: @times[max(rows.start - 1, 0)],
    to: @times[min(rows.end, @times.size - 1)],
  })
}

pub spec fn LevelLog.is_in_order(self) -> Bool {
  @is_moving.size == @times.size and @times.is_sorted()
}

// Whether these rows and all between them are at rest, and take up over 30 minutes of the span.
spec fn LevelLog.is_long_stand(self, first: Int, last: Int, span: Span) -> Bool {
  0 <= first <= last < min(@times.size, @is_moving.size)
    and min(@times[last], span.to) - max(@times[first], span.from) > 30m
    and every row in first..=last { not @is_moving[row] }
}

pub spec fn LevelLog.stood_long(self, span: Span) -> Bool {
  any last in 0..@times.size {
    any first in 0..=last { @is_long_stand(first, last, span) }
  }
}

// Only the part of a stretch that's within the span counts, and it needn't have given any level.
pub fn LevelLog.was_parked_during(self, span: Span) -> Bool {
  claim if @is_in_order() { result == @stood_long(span) }

  first_row = max(@times.partition_point(time => time <= span.from) - 1, 0)
  var stretch_start = first_row
  for row in first_row..@times.size {
    invariant first_row <= stretch_start <= row
    invariant every earlier in stretch_start..row { not @is_moving[earlier] }
    invariant stretch_start == first_row or @is_moving[stretch_start - 1]
    invariant if @is_in_order() {
      every last in 0..row {
        every first in 0..=last { not @is_long_stand(first, last, span) }
      }
    }

    if @is_moving[row] {
      stretch_start = row + 1
    } else if min(@times[row], span.to) - max(@times[stretch_start], span.from) > max_brief_stop {
      prove if @is_in_order() { @is_long_stand(stretch_start, row, span) }
      return true
    }

    if @times[row] >= span.to { break }
  }

  false
}

// Measures each window at a stop in which no tank's readings have a standard deviation above
// `max_slosh`. That leaves out the slosh after braking, and fuel that's going in or out.
pub fn LevelLog.measurements(self, tanks: [Tank], max_slosh: Height) -> Measurements {
  require tanks.size == @heights.size

  var levels = List<Level>(), full_tanks = List<FullTank>()
  for stop, rows in @runs(false) {
    if @times[rows.end - 1] - @times[rows.start] < min_stop { continue }
    var start = rows.start
    while @first_window(start, rows.end) is some(window) {
      match @measure(window, stop, tanks, max_slosh) {
        :level(level) => levels.push(level)
        :full_tank(full_tank) => full_tanks.push(full_tank)
        :unusable => {}
      }

      start = window.end
    }
  }

  Measurements { levels, full_tanks }
}

// The shortest window that begins at `start`, or none if it would reach past `limit`.
fn LevelLog.first_window(self, start: Size, limit: Size) -> Rows? {
  if limit - start < min_readings { return none }
  earliest_end = @times[start] + min_window
  for last in start + min_readings - 1..limit {
    if @times[last] >= earliest_end { return Rows { start, end: last + 1 } }
  }

  none
}

fn LevelLog.measure(
  self,
  window: Rows,
  stop: Int,
  tanks: [Tank],
  max_slosh: Height,
) -> Measurement {
  // No level rests on a reading at or beyond an end of its tank's table.
  claim if result is :level(_) {
    every i in 0..tanks.size {
      every reading in @heights[i][window.start..window.end] {
        reading == 0 or tanks[i].shape.surrounds(reading)
      }
    }
  }

  // A full tank takes a reading at or above the top of a table, and has none at or below a bottom.
  claim if result is :full_tank(_) {
    any i in 0..tanks.size {
      any reading in @heights[i][window.start..window.end] { tanks[i].shape.ends_by(reading) }
    }
  }

  claim if result is :full_tank(_) {
    every i in 0..tanks.size {
      every reading in @heights[i][window.start..window.end] {
        reading == 0 or tanks[i].shape.surrounds(reading) or tanks[i].shape.ends_by(reading)
      }
    }
  }

  var volume = 0, uncertainty = 0, is_full = false
  for i, tank in tanks {
    readings = @heights[i][window.start..window.end]

    // A sensor flickers at the end of its range, so its mean can be inside the table even then.
    if readings.any(reading => reading != 0 and not tank.shape.can_measure(reading)) {
      if readings.any(reading => reading != 0 and tank.shape.bottoms_out(reading)) {
        return :unusable
      }

      is_full = true
    }

    sums = stats.sums(readings)
    if sums.count < min_readings { return :unusable }
    height = sums.mean()
    slosh = sums.deviation()
    if slosh > max_slosh { return :unusable }

    // Waves aren't independent samples, so the deviation isn't divided by the root of the count.
    volume += tank.shape.volume_at(height)
    uncertainty += tank.shape.volume_error(height, tank.accuracy + slosh + rounding_margin)
  }

  time = @times[(window.start + window.end) / 2]
  if is_full { return :full_tank(FullTank { time, volume }) }
  :level(Level { time, stop, volume, uncertainty })
}
