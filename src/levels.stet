// Finds steady fuel levels and full tanks in a truck's sloshing sensor readings.
import ./motion { Motion }
import ./shape { Shape }
import ./stats
import ./units { Height, Span }

// A shorter halt, such as one at a traffic light, gives no level.
const min_stop = 3m

// A level is the mean of a window of readings, which is at least this long and this full.
const min_window = 1m
const min_readings = 5

// Heights are read to a tenth of a millimeter, and their mean is rounded to one.
const rounding_margin = 2

// The sensor's reading may be off by `accuracy` either way, even when the fuel is still.
pub data Tank { name: Text, shape: Shape, accuracy: Height }

// The fuel in these tanks, if it stands at these heights.
spec fn fuel_in(tanks: [Tank], heights: [Height]) -> Int {
  require tanks.size <= heights.size

  last = tanks.last() else return 0
  fuel_in(tanks[..tanks.size - 1], heights) + last.shape.volume_at(heights[tanks.size - 1])
}

// Rows of a sensor log, in columns, so that a window of one tank's readings is one slice. The
// times rise. `heights` has a column for each tank, with 0 where there's no reading.
pub data Readings { times: List<Moment>, heights: List<List<Height>> }

// The fuel in all of a truck's tanks, in milliliters, give or take `uncertainty`. Levels from the
// same stop have the same `stop`.
pub data Level { time: Moment, stop: Int, volume: Int, uncertainty: Size }

// What would have been a level, but for readings at or above the top of a tank's table. There may
// be more fuel than `volume`, or the sensor may be faulty, so no balance can rest on it.
pub data FullTank { time: Moment, volume: Int }

// Both lists are in order of time.
pub data Measurements { levels: List<Level>, full_tanks: List<FullTank> }

// The time of the first level or full tank after this moment, or with none, the first of all.
pub fn Measurements.next_time(self, after: Moment?) -> Moment? {
  level = @levels.get(@levels.partition_point(each => after is some(time) and each.time <= time))
  full_tank = @full_tanks.get(
    @full_tanks.partition_point(each => after is some(time) and each.time <= time)
  ) else return level?.time
  min(full_tank.time, level?.time else full_tank.time)
}

// All that's kept of a truck's sensor log.
pub data Survey { measured: Measurements, motion: Motion }

type Measurement = level(Level) | full_tank(FullTank) | unusable

// The rows from `start` up to `end`, which is left out.
data Rows { start: Size, end: Size }

// The levels are most of a truck's memory, and a list that grows leaves its old space behind. So it
// starts with room for a month, which costs nothing until it's used.
const likely_levels = 31 * 24 * 60

type WindowSize = Int where min_readings <= it <= 1 << 56

// Makes a survey as the log is read, so that only a few of its rows are in memory at once. The
// reader adds rows at rest to `waiting`, and passes the others to `drive`.
pub type Surveyor {
  tanks: [Tank],
  max_slosh: Height,
  pub waiting: Readings,
  survey: Survey,
  usual_window_size: WindowSize = min_readings,
}

// A window is only measured if no tank's readings have a standard deviation above `max_slosh`.
// That leaves out the slosh after braking, and fuel that's going in or out.
pub fn Surveyor.new(tanks: [Tank], max_slosh: Height) -> Surveyor {
  var levels = List<Level>()
  levels.reserve(likely_levels)
  Surveyor {
    tanks,
    max_slosh,
    waiting: Readings { times: [], heights: tanks.map(_ => List<Height>()) },
    survey: Survey { measured: Measurements { levels, full_tanks: [] }, motion: Motion() },
  }
}

// Adds rows in which the truck is moving, which end any stop.
pub fn Surveyor.drive(edit self, rows: Span) {
  if not @waiting.times.is_empty() {
    @measure_waiting()
    @waiting.remove_first(@waiting.times.size)
  }

  @survey.motion.add(rows, true)
}

// Measures and removes the whole windows that are waiting, once their stop is long enough. How
// often this is called makes no difference to the survey.
pub fn Surveyor.measure_waiting(edit self) {
  last = @waiting.times.last() else return
  @survey.motion.add(Span { from: @waiting.times[0], to: last }, false)
  stop = @survey.motion.stands.size - 1
  if last - @survey.motion.stands[stop].from < min_stop { return }

  var start = 0
  while @waiting.first_window(start, @usual_window_size) is some(window) {
    match @waiting.measure(window, stop, @tanks, @max_slosh) {
      :level(level) => @survey.measured.levels.push(level)
      :full_tank(full_tank) => @survey.measured.full_tanks.push(full_tank)
      :unusable => {}
    }

    @usual_window_size = window.end - start
    start = window.end
  }

  @waiting.remove_first(start)
}

pub fn Surveyor.finish(take self) -> Survey {
  @measure_waiting()
  take @survey
}

fn Readings.remove_first(edit self, count: Size) {
  @times.remove_range(0, count)
  for edit column in @heights { column.remove_range(0, count) }
}

// The shortest window that begins at `start`, or none if it would reach past the last row.
fn Readings.first_window(self, start: Size, likely_size: WindowSize) -> Rows? {
  if @times.size - start < min_readings { return none }
  earliest_end = @times[start] + min_window
  end = start + likely_size
  if end <= @times.size and @times[end - 2] < earliest_end <= @times[end - 1] {
    return Rows { start, end }
  }

  if @times[@times.size - 1] < earliest_end { return none }
  for last in start + min_readings - 1..@times.size {
    if @times[last] >= earliest_end { return Rows { start, end: last + 1 } }
  }

  none
}

// Whether each tank's fuel may stand at its height: one that differs from the mean of its readings
// by no more than the sensor's accuracy, a standard deviation and the tenth that reading them
// drops.
spec fn Readings.allows(self, window: Rows, tanks: [Tank], heights: [Height]) -> Bool {
  heights.size == tanks.size and every i in 0..tanks.size {
    @heights.get(i)?.slice(window.start, window.end) is some(readings)
      and stats.is_near_mean(heights[i], readings, tanks[i].accuracy + 1)
  }
}

fn Readings.measure(
  self,
  window: Rows,
  stop: Int,
  tanks: [Tank],
  max_slosh: Height,
) -> Measurement {
  // No level rests on a reading at or beyond an end of its tank's table.
  claim if result is :level(_) {
    every i in 0..tanks.size {
      every reading in @heights[i][window.start..window.end] {
        reading == 0 or tanks[i].shape.surrounds(reading)
      }
    }
  }

  // A full tank takes a reading at or above the top of a table, and has none at or below a bottom.
  claim if result is :full_tank(_) {
    any i in 0..tanks.size {
      any reading in @heights[i][window.start..window.end] { tanks[i].shape.ends_by(reading) }
    }
  }

  claim if result is :full_tank(_) {
    every i in 0..tanks.size {
      every reading in @heights[i][window.start..window.end] {
        reading == 0 or tanks[i].shape.surrounds(reading) or tanks[i].shape.ends_by(reading)
      }
    }
  }

  // A level's uncertainty covers every amount of fuel that its readings allow.
  claim every heights: List<Height> {
    if result is :level(level) and @allows(window, tanks, heights) {
      (fuel_in(tanks, heights) - level.volume).abs() <= level.uncertainty
    }
  }

  var volume = 0, uncertainty = 0, is_full = false
  for i, tank in tanks {
    invariant every heights: List<Height> {
      if @allows(window, tanks, heights) {
        (fuel_in(tanks[..i], heights) - volume).abs() <= uncertainty
      }
    }

    found = stats.summary(@heights[i][window.start..], window.end - window.start)
    if found.sums.count < min_readings { return :unusable }

    // A sensor flickers at the end of its range, so its mean can be inside the table even then.
    if tank.shape.bottoms_out(found.lowest) { return :unusable }
    if not tank.shape.can_measure(found.highest) { is_full = true }

    height = found.sums.mean()
    slosh = found.sums.deviation()
    if slosh > max_slosh { return :unusable }

    // Waves aren't independent samples, so the deviation isn't divided by the root of the count.
    (amount, error) = tank.shape.volume_and_error(height, tank.accuracy + slosh + rounding_margin)
    spec readings = @heights[i][window.start..window.end]
    proof stats.variance_is_mean_squared_distance(found.sums, readings)
    prove every truth: Height {
      if stats.is_near_mean(truth, readings, tank.accuracy + 1) {
        (tank.shape.volume_at(truth) - amount).abs() <= error
      }
    } by {
      stats.rounding_is_covered(found.sums, readings, height, slosh, truth, tank.accuracy + 1)
    }

    volume += amount
    uncertainty += error
  }

  time = @times[(window.start + window.end) / 2]
  if is_full { return :full_tank(FullTank { time, volume }) }
  :level(Level { time, stop, volume, uncertainty })
}
