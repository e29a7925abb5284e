// Finds steady fuel levels and full tanks in a truck's sloshing sensor readings.
part proofs/levels

import ./motion { Motion, span_of, times_rise }
import ./row_format { SensorRow }
import ./shape { Shape }
import ./stats
import ./units { Amount, Height, Scale, Span, true_scale }

// A shorter halt, such as one at a traffic light, gives no level.
const min_stop = 3m

// A level is the mean of a window of readings, which is at least this long and this full.
const min_window = 1m
const min_readings = 5

// Heights are read to a tenth of a millimeter, and their mean is rounded to one.
const rounding_margin = 2

// The sensor's reading may be off by `accuracy` either way, even when the fuel is still. That's
// besides its stated error, which `scale` has.
pub data Tank { name: Text, shape: Shape, accuracy: Height, scale: Scale = true_scale }

// The height that one reading stands for, to the nearest tenth of a millimeter.
fn Tank.true_height(self, reading: Int) -> Int {
  claim if reading >= 0 { result == @without_error(reading) }

  (true_scale * reading + @scale / 2) / @scale
}

// A reading has to be inside the table as it is, or the sensor may be at the end of its range. So
// does the height that it stands for, or the table has no volume for it.
fn Tank.bottoms_out(self, reading: Int) -> Bool {
  @shape.bottoms_out(reading) or @shape.bottoms_out(@true_height(reading))
}

fn Tank.can_measure(self, reading: Int) -> Bool {
  @shape.can_measure(reading) and @shape.can_measure(@true_height(reading))
}

// How far off the true height may be, if the readings have this deviation. It's rounded up.
fn Tank.margin(self, slosh: Height) -> Size {
  claim (result - 1) * @scale < 1000 * (@accuracy + slosh + 2) <= result * @scale

  // Waves aren't independent samples, so the deviation isn't divided by the root of the count.
  as_shown = Int(@accuracy) + slosh + rounding_margin
  (true_scale * as_shown).ceil_div(@scale)
}

// The fuel in these tanks, if it stands at these heights.
spec fn fuel_in(tanks: [Tank], heights: [Height]) -> Int {
  require tanks.size <= heights.size

  last = tanks.last() else return 0
  fuel_in(tanks[..tanks.size - 1], heights) + last.shape.volume_at(heights[tanks.size - 1])
}

// Rows of a sensor log, in columns, so that a window of one tank's readings is one slice. The
// times rise. `heights` has a column for each tank, with 0 where there's no reading.
pub data Readings { times: List<Moment>, heights: List<List<Height>> }

pub spec fn Readings.rows(self) -> [SensorRow] { range_list(0, @times.size).map(at => @row(at)) }

pub spec fn Readings.row(self, at: Int) -> SensorRow {
  SensorRow {
    time: @times.get(at) else Moment.epoch(),
    is_moving: false,
    heights: @heights.map(column => column.get(at) else 0),
  }
}

pub spec fn Readings.has_columns(self, count: Int) -> Bool {
  @heights.size == count and every column in @heights { column.size == @times.size }
}

// The fuel in all of a truck's tanks, in milliliters, give or take `uncertainty`. Levels from the
// same stop have the same `stop`. The last two fields come from correcting it to 15 degrees.
pub data Level {
  time: Moment,
  stop: Int,
  volume: Int,
  uncertainty: Size,
  added_uncertainty: Int = 0,
  lacks_temperature: Bool = false,
}

pub fn Level.uncertainty_as_read(self) -> Int { @uncertainty - @added_uncertainty }

// What would have been a level, but for readings at or above the top of a tank's table. There may
// be more fuel than `volume`, or the sensor may be faulty, so no balance can rest on it.
pub data FullTank { time: Moment, volume: Int }

pub data Measurements { levels: List<Level>, full_tanks: List<FullTank> }

pub spec fn Measurements.is_in_order(self) -> Bool {
  are_in_order(@levels) and full_tanks_are_in_order(@full_tanks)
}

pub spec fn are_in_order(levels: [Level]) -> Bool {
  every later in 0..levels.size {
    every earlier in 0..later { levels[earlier].time < levels[later].time }
  }
}

pub spec fn full_tanks_are_in_order(full_tanks: [FullTank]) -> Bool {
  every later in 0..full_tanks.size {
    every earlier in 0..later { full_tanks[earlier].time < full_tanks[later].time }
  }
}

// Those of a truck's levels that are from one to another, including both.
pub fn levels_from_to(levels: [Level], first: Level, last: Level) -> [Level] {
  proved require are_in_order(levels)
  claim are_in_order(result),
    every level in result { levels.has(level) and first.time <= level.time <= last.time }

  start = levels.partition_point(level => level.time < first.time)
  end = levels.partition_point(level => level.time <= last.time)
  levels[start..end]
}

pub spec fn Measurements.times(self) -> [Moment] {
  claim every i, level in @levels { result.get(i) == level.time }
  claim every i, full_tank in @full_tanks { result.get(@levels.size + i) == full_tank.time }

  @levels.map(level => level.time) + @full_tanks.map(full_tank => full_tank.time)
}

// The time of the first level or full tank after this moment, or with none, the first of all.
pub fn Measurements.next_time(self, after: Moment?) -> Moment? {
  proved require @is_in_order()
  claim if result is some(next) and after is some(moment) { moment < next }
  claim every time in @times() {
    after is some(moment) and time <= moment or result is some(next) and next <= time
  }

  level = @levels.get(@levels.partition_point(each => after is some(time) and each.time <= time))
  full_tank = @full_tanks.get(
    @full_tanks.partition_point(each => after is some(time) and each.time <= time)
  ) else return level?.time
  min(full_tank.time, level?.time else full_tank.time)
}

// What each tank adds to the level or full tank at this time.
pub data Breakdown { time: Moment, amounts: List<Amount> }

// Whether they're in order of time, and each comes from a window of the log's rows.
spec fn all_come_from(breakdowns: [Breakdown], log: [SensorRow], tanks: [Tank]) -> Bool {
  (every each in breakdowns { each.comes_from(log, tanks) }) and every later in 0..breakdowns.size {
    every earlier in 0..later { breakdowns[earlier].time < breakdowns[later].time }
  }
}

spec fn Breakdown.comes_from(self, log: [SensorRow], tanks: [Tank]) -> Bool {
  opaque
  any end in 0..=log.size {
    any start in 0..end { @is_shown_by(log[start..end], tanks) }
  }
}

// Whether it has the middle row's time, and each amount covers all that its tank's readings allow.
spec fn Breakdown.is_shown_by(self, rows: [SensorRow], tanks: [Tank]) -> Bool {
  opaque
  rows.size >= 5
    and rows[rows.size / 2].time == @time
    and @amounts.size == tanks.size
    and every i, tank in tanks { tank.is_covered_by(@amounts[i], readings_of(rows, i)) }
}

spec fn Tank.is_covered_by(self, amount: Amount, readings: [Height]) -> Bool {
  opaque
  every truth: Height {
    if stats.is_near_mean(truth, @scale, readings, @accuracy + 1) {
      (@shape.volume_at(truth) - amount.volume).abs() <= amount.uncertainty
    }
  }
}

// All that's kept of a truck's sensor log. `breakdowns` is empty unless they were asked for.
pub type Survey {
  pub readonly measured: Measurements,
  pub readonly breakdowns: List<Breakdown>,
  pub readonly motion: Motion,
  pub readonly tanks: ProofOnly<List<Tank>>,
}
  claim @measured.is_in_order()

  // Each level and full tank comes from a window of the log's rows that shows it.
  claim @measured.come_from(@motion.rows, @tanks)
  claim all_come_from(@breakdowns, @motion.rows, @tanks)

pub fn Survey.into_parts(take self) -> (Measurements, Motion) {
  claim result.0 == @measured, result.1.rows == @motion.rows

  (take @measured, take @motion)
}

type Measurement = level(Level) | full_tank(FullTank) | unusable

fn Measurement.time(self) -> Moment? {
  match self {
    :level(level) => level.time
    :full_tank(full_tank) => full_tank.time
    :unusable => none
  }
}

spec fn Measurements.come_from(self, log: [SensorRow], tanks: [Tank]) -> Bool {
  (every level in @levels { Measurement.level(level).comes_from(log, tanks) })
    and every full in @full_tanks { Measurement.full_tank(full).comes_from(log, tanks) }
}

spec fn Measurement.comes_from(self, log: [SensorRow], tanks: [Tank]) -> Bool {
  opaque
  any end in 0..=log.size {
    any start in 0..end { @is_shown_by(log[start..end], tanks) }
  }
}

// Whether these rows, which are at rest, show this level or full tank at the middle one's time.
spec fn Measurement.is_shown_by(self, rows: [SensorRow], tanks: [Tank]) -> Bool {
  opaque
  middle = rows.get(rows.size / 2)?.time
  rows.size >= 5
    and (every row in rows { not row.is_moving and row.heights.size == tanks.size })
    and match self {
      :level(level) =>
        middle == level.time and are_inside_tables(rows, tanks) and level.covers(rows, tanks)
      :full_tank(full_tank) => middle == full_tank.time and reach_only_a_top(rows, tanks)
      :unusable => true
    }
}

spec fn readings_of(rows: [SensorRow], tank: Int) -> [Height] {
  rows.map(row => row.heights.get(tank) else 0)
}

// A reading with its sensor's stated error taken out, to the nearest tenth, halves up.
spec fn Tank.without_error(self, reading: Int) -> Int {
  opaque
  (2000 * reading + @scale) / (2 * @scale)
}

// No reading is at or beyond an end of its tank's table, with or without the stated error.
spec fn are_inside_tables(rows: [SensorRow], tanks: [Tank]) -> Bool {
  every i, tank in tanks {
    every reading in readings_of(rows, i) {
      reading == 0
        or tank.shape.surrounds(reading) and tank.shape.surrounds(tank.without_error(reading))
    }
  }
}

// Some reading is at or above the top of its table, with or without the stated error, and none is
// at or below the bottom.
spec fn reach_only_a_top(rows: [SensorRow], tanks: [Tank]) -> Bool {
  (any i, tank in tanks {
    any reading in readings_of(rows, i) {
      tank.shape.ends_by(reading) or tank.shape.ends_by(tank.without_error(reading))
    }
  })
    and every i, tank in tanks {
      every reading in readings_of(rows, i) {
        reading == 0
          or tank.shape.begins_below(reading)
            and tank.shape.begins_below(tank.without_error(reading))
      }
    }
}

// Whether its uncertainty covers every amount of fuel that the readings allow.
spec fn Level.covers(self, rows: [SensorRow], tanks: [Tank]) -> Bool {
  every heights: List<Height> {
    if allow(rows, tanks, heights) { (fuel_in(tanks, heights) - @volume).abs() <= @uncertainty }
  }
}

// Whether each tank's fuel may stand at its height: one that, with the sensor's stated error,
// differs from the mean of its readings by no more than the sensor's accuracy, a standard deviation
// and the tenth that reading them drops.
spec fn allow(rows: [SensorRow], tanks: [Tank], heights: [Height]) -> Bool {
  heights.size == tanks.size and every i, tank in tanks {
    stats.is_near_mean(heights[i], tank.scale, readings_of(rows, i), tank.accuracy + 1)
  }
}

// The rows from `start` up to `end`, which is left out.
data Rows { start: Size, end: Size }

// The levels are most of a truck's memory, and a list that grows leaves its old space behind. So it
// starts with room for a month, which costs nothing until it's used.
const likely_levels = 31 * 24 * 60

type WindowSize = Int where min_readings <= it <= 1 << 56

// Makes a survey as the log is read, so that only a few of its rows are in memory at once. The
// reader adds rows at rest to `waiting`, and passes the others to `drive`.
pub type Surveyor {
  pub readonly tanks: [Tank],
  max_slosh: Height,
  pub waiting: Readings,
  measured: Measurements,
  keeps_breakdowns: Bool,
  breakdowns: List<Breakdown> = [],
  motion: Motion = Motion(),
  usual_window_size: WindowSize = min_readings,
}
  claim @measured.is_in_order(), @measured.come_from(@motion.rows, @tanks)
  claim all_come_from(@breakdowns, @motion.rows, @tanks)

// A window is only measured if no tank's readings have a standard deviation above `max_slosh`.
// That leaves out the slosh after braking, and fuel that's going in or out.
pub fn Surveyor.new(tanks: [Tank], max_slosh: Height, keeps_breakdowns: Bool = false) -> Surveyor {
  claim result.is_ready(), result.log().size == 0

  var levels = List<Level>()
  levels.reserve(likely_levels)
  Surveyor {
    tanks,
    max_slosh,
    waiting: Readings { times: [], heights: tanks.map(_ => List<Height>()) },
    measured: Measurements { levels, full_tanks: [] },
    keeps_breakdowns,
  }
}

// Every row that it has been given.
pub spec fn Surveyor.log(self) -> [SensorRow] { @motion.rows + @waiting.rows() }

// What the reader has to keep true of the rows that it adds.
pub spec fn Surveyor.is_ready(self) -> Bool {
  @waiting.has_columns(@tanks.size) and times_rise(@log())
}

// Adds rows in which the truck is moving, which end any stop.
pub fn Surveyor.drive(edit self, span: Span, rows: ProofOnly<List<SensorRow>>) {
  proved require @is_ready(),
    span_of(rows) == span,
    times_rise(@log() + rows),
    every row in rows { row.is_moving }
  claim @is_ready(), @log() == (old self).log() + rows, @tanks == old @tanks

  @end_stop()
  proof more_rows_change_nothing(@measured, @breakdowns, @motion.rows, @motion.rows + rows, @tanks)
  @motion.add(span, true, rows)
}

// Measures and removes the whole windows that are waiting, once their stop is long enough. How
// often this is called makes no difference to the survey.
pub fn Surveyor.measure_waiting(edit self) {
  proved require @is_ready()
  claim @is_ready(), @log() == (old self).log(), @tanks == old @tanks

  last = @waiting.times.last() else return
  earlier_part = @motion.open_stand()
  if last - (earlier_part?.from else @waiting.times[0]) < min_stop { return }
  stop = @motion.stands.size - Int(earlier_part is not none)

  spec log = @log()
  spec passed = @motion.rows.size
  var start = 0, amounts = List.filled(@tanks.size, Amount { volume: 0, uncertainty: 0 })
  while @waiting.first_window(start, @usual_window_size) is some(window) {
    // All that's been kept so far comes from the rows before `start`.
    invariant 0 <= start <= @waiting.times.size,
      @measured.is_in_order(),
      @measured.come_from(log[..passed + start], @tanks)
    invariant amounts.size == @tanks.size, all_come_from(@breakdowns, log[..passed + start], @tanks)

    measurement = @waiting.measure(window, stop, @tanks, @max_slosh, edit amounts)
    proof next_window(@measured, measurement, log, passed + start, passed + window.end, @tanks)
    match measurement {
      :level(level) => @measured.levels.push(level)
      :full_tank(full_tank) => @measured.full_tanks.push(full_tank)
      :unusable => {}
    }

    proof breakdowns_stay(@breakdowns, log[..passed + start], log[..passed + window.end], @tanks)
    if @keeps_breakdowns and measurement.time() is some(time) {
      breakdown = Breakdown { time, amounts }
      proof next_breakdown(@breakdowns, breakdown, log, passed + start, passed + window.end, @tanks)
      @breakdowns.push(breakdown)
    }

    @usual_window_size = window.end - start
    start = window.end
  }

  @waiting.pass_on(start, edit @motion)
}

// Passes on the rows at the end of a stop, which are too few for a window.
fn Surveyor.end_stop(edit self) {
  proved require @is_ready()
  claim @is_ready(),
    @motion.rows == (old self).log(),
    @waiting.times.is_empty(),
    @tanks == old @tanks

  if @waiting.times.is_empty() { return }
  @measure_waiting()
  proof more_rows_change_nothing(@measured, @breakdowns, @motion.rows, @log(), @tanks)
  @waiting.pass_on(@waiting.times.size, edit @motion)
}

pub fn Surveyor.finish(take self) -> Survey {
  proved require @is_ready()
  claim result.motion.rows == @log(), result.tanks == @tanks

  @end_stop()
  Survey {
    measured: take @measured,
    breakdowns: take @breakdowns,
    motion: take @motion,
    tanks: proof_only(@tanks),
  }
}

// Removes the first rows, and adds them to the motion, so that it gets each row of the log once.
fn Readings.pass_on(edit self, count: Size, edit motion: Motion) {
  proved require @has_columns(@heights.size), times_rise(motion.rows + @rows())
  claim @has_columns(old @heights.size)
  claim motion.rows == old motion.rows + (old self).rows()[..count],
    @rows() == (old self).rows()[count..]

  if count == 0 { return }
  motion.add(Span { from: @times[0], to: @times[count - 1] }, false, proof_only(@rows()[..count]))
  @times.remove_range(0, count)
  for edit column in @heights { column.remove_range(0, count) }
  prove every at in 0..@times.size { @row(at) == (old self).row(at + count) }
}

// The shortest window that begins at `start`, or none if it would reach past the last row.
fn Readings.first_window(self, start: Size, likely_size: WindowSize) -> Rows? {
  claim if result is some(window) {
    window.start == start and start + 5 <= window.end <= @times.size
  }

  if @times.size - start < min_readings { return none }
  earliest_end = @times[start] + min_window
  end = start + likely_size
  if end <= @times.size and @times[end - 2] < earliest_end <= @times[end - 1] {
    return Rows { start, end }
  }

  if @times[@times.size - 1] < earliest_end { return none }
  for last in start + min_readings - 1..@times.size {
    if @times[last] >= earliest_end { return Rows { start, end: last + 1 } }
  }

  none
}

// Unless the window is unusable, `amounts` gets each tank's part.
fn Readings.measure(
  self,
  window: Rows,
  stop: Int,
  tanks: [Tank],
  max_slosh: Height,
  edit amounts: [Amount],
) -> Measurement {
  spec rows = @rows()[window.start..window.end]
  proved require @has_columns(tanks.size), window.start + 5 <= window.end <= @times.size
  proved require amounts.size == tanks.size
  claim result.is_shown_by(rows, tanks)
  claim if result.time() is some(time) { Breakdown { time, amounts }.is_shown_by(rows, tanks) }

  var volume = 0, uncertainty = 0, is_full = false
  for i, tank in tanks {
    invariant if is_full {
      reach_only_a_top(rows, tanks[..i])
    } else {
      are_inside_tables(rows, tanks[..i])
    }

    invariant every heights: List<Height> {
      if allow(rows, tanks, heights) {
        (fuel_in(tanks[..i], heights) - volume).abs() <= uncertainty
      }
    }

    prove readings_of(rows, i) == @heights[i][window.start..window.end]
    found = stats.summary(@heights[i][window.start..], window.end - window.start)
    if found.sums.count < min_readings { return :unusable }

    // A sensor flickers at the end of its range, so its mean can be inside the table even then.
    if tank.bottoms_out(found.lowest) { return :unusable }
    if not tank.can_measure(found.highest) { is_full = true }
    proof extremes_stay_extreme(tank, readings_of(rows, i), found.lowest, found.highest)

    height = found.sums.mean(tank.scale)
    slosh = found.sums.deviation()
    if slosh > max_slosh { return :unusable }

    (amount, error) = tank.shape.volume_and_error(height, tank.margin(Height(slosh)))
    spec readings = @heights[i][window.start..window.end]
    proof stats.variance_is_mean_squared_distance(found.sums, readings)
    prove every truth: Height {
      if stats.is_near_mean(truth, tank.scale, readings, tank.accuracy + 1) {
        (tank.shape.volume_at(truth) - amount).abs() <= error
      }
    } by {
      stats.rounding_is_covered(
        found.sums,
        readings,
        height,
        slosh,
        truth,
        tank.scale,
        tank.accuracy + 1,
      )
    }

    amounts[i] = Amount { volume: amount, uncertainty: error }
    volume += amount
    uncertainty += error
  }

  time = @times[(window.start + window.end) / 2]
  if is_full { return :full_tank(FullTank { time, volume }) }
  :level(Level { time, stop, volume, uncertainty })
}
