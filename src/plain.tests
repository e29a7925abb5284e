// The plain version of the work on a truck's logs, which keeps every row in memory. Tests compare
// the program's own version with it.
import ./engine { EngineLog }
import ./expansion { Range }
import ./levels { FullTank, Level, Measurements, Tank }
import ./thermometer { Reading }
import ./units { Height, Span }

// A whole sensor log. `heights` has a column for each tank, with 0 where there's no reading.
pub data LevelLog { times: List<Moment>, is_moving: List<Bool>, heights: List<List<Height>> }

// The rows from `start` up to `end`, which is left out.
data Rows { start: Size, end: Size }

// The runs of rows in which the truck is moving, or those in which it isn't.
fn runs(log: LevelLog, is_moving: Bool) -> List<Rows> {
  var found = List<Rows>(), end = 0
  while log.is_moving[end..].find(is_moving) is some(skipped) {
    start = end + skipped
    end = start + (log.is_moving[start..].find(not is_moving) else (log.is_moving.size - start))
    found.push(Rows { start, end })
  }

  found
}

pub fn drives(log: LevelLog) -> List<Span> {
  runs(log, true).map(rows => Span {
    from: log.times[max(rows.start - 1, 0)],
    to: log.times[min(rows.end, log.times.size - 1)],
  })
}

pub fn stood_long(log: LevelLog, span: Span) -> Bool {
  runs(log, false).any(rows => {
    min(log.times[rows.end - 1], span.to) - max(log.times[rows.start], span.from) > 30m
  })
}

// A whole temperature log, with a list for each tank.
pub data Temperatures { readings: List<List<Reading>>, accuracy: Int }

pub fn measurements(
  log: LevelLog,
  tanks: [Tank],
  max_slosh: Height,
  temperatures: Temperatures? = none,
) -> Measurements {
  var found = Measurements { levels: [], full_tanks: [] }
  for stop, rows in runs(log, false) {
    if log.times[rows.end - 1] - log.times[rows.start] < 3m { continue }
    var start = rows.start
    for last in rows.start..rows.end {
      if last - start < 4 or log.times[last] - log.times[start] < 1m { continue }
      measure(edit found, log, Rows { start, end: last + 1 }, stop, tanks, max_slosh, temperatures)
      start = last + 1
    }
  }

  found
}

fn measure(
  edit found: Measurements,
  log: LevelLog,
  window: Rows,
  stop: Int,
  tanks: [Tank],
  max_slosh: Height,
  temperatures: Temperatures?,
) {
  time = log.times[(window.start + window.end) / 2]
  var volume = 0, uncertainty = 0, as_read = 0, is_full = false, lacks_temperature = false
  for i, tank in tanks {
    readings = log.heights[i][window.start..window.end].filter(reading => reading != 0)
    count = readings.size
    both_ways = readings.flat_map(each => [Int(each), without_error(each, 1, tank, :half_up)])
    if count < 5 or both_ways.any(reading => tank.shape.bottoms_out(reading)) { return }
    if both_ways.any(reading => not tank.shape.can_measure(reading)) { is_full = true }

    sum = readings.sum(reading => Int(reading))
    squares = readings.sum(reading => Int(reading) * Int(reading))
    variance = (count * squares - sum * sum).ceil_div(count * count)
    slosh = if variance == 0 { 0 } else { (variance - 1).isqrt() + 1 }
    if slosh > max_slosh { return }

    height = without_error(sum, count, tank, :half_up)
    var amount = tank.shape.volume_at(height)
    margin = without_error(tank.accuracy + slosh + 2, 1, tank, :ceiling)
    var error = tank.shape.volume_error(height, margin)
    as_read += error
    if temperatures is some(logged) {
      range = range_at(logged.readings[i], time, logged.accuracy)
      lacks_temperature = lacks_temperature or range is none
      (amount, error) =
        at_15_degrees(amount, error, range?.coldest else -250, range?.warmest else 550)
    }

    volume += amount
    uncertainty += error
  }

  if is_full {
    found.full_tanks.push(FullTank { time, volume })
  } else {
    found.levels.push(Level {
      time,
      stop,
      volume,
      uncertainty,
      added_uncertainty: uncertainty - as_read,
      lacks_temperature,
    })
  }
}

// The mean of `count` heights with this sum, divided by (1 + E/100).
fn without_error(sum: Int, count: Int, tank: Tank, rounding: Round) -> Int {
  sum.mul_div(1000, count * tank.scale, rounding) else panic("a height is small")
}

// Leaves out each level whose stop's next one is surer, both as read and as corrected, and allows
// some of the same volumes.
pub fn settled(levels: [Level]) -> List<Level> {
  var found = List<Level>()
  for i, level in levels {
    gives_way = levels.get(i + 1) is some(next)
      and next.stop == level.stop
      and next.uncertainty < level.uncertainty
      and next.uncertainty - next.added_uncertainty < level.uncertainty - level.added_uncertainty
      and next.volume - next.uncertainty <= level.volume + level.uncertainty
      and level.volume - level.uncertainty <= next.volume + next.uncertainty
    if not gives_way { found.push(level) }
  }

  found
}

pub fn has_gap(log: EngineLog, drive: Span, max_gap: Duration) -> Bool {
  drive.to - drive.from > 2m and not covers(log, drive, max_gap / 2)
}

// Whether every moment of the drive is within `reach` of a row.
fn covers(log: EngineLog, drive: Span, reach: Duration) -> Bool {
  var covered_to = drive.from
  for time in log.times[log.times.partition_point(time => time < drive.from - reach)..] {
    if time - reach > covered_to { return false }
    covered_to = time + reach
    if covered_to >= drive.to { return true }
  }

  false
}

fn first_row_after(log: EngineLog, moment: Moment) -> Size {
  log.times.partition_point(time => time <= moment)
}

// The most fuel that may have been burned before this moment, but logged after it.
pub fn pending_at(log: EngineLog, moment: Moment) -> Size {
  row = first_row_after(log, moment)
  is_on_a_row = row > 0 and log.times[row - 1] == moment
  if is_on_a_row or row == log.times.size { 0 } else { log.used[row] }
}

pub fn volume_burned(log: EngineLog, from: Moment, to: Moment) -> Int {
  log.used[first_row_after(log, from)..first_row_after(log, to)].sum(used => Int(used))
}

// A tank's range of temperatures at a level's time, or none if it lacks a temperature.
pub fn range_at(readings: [Reading], time: Moment, accuracy: Int) -> Range? {
  before = readings
    .filter(reading => time - 15m <= reading.time <= time)
    .last_items(1)
    .map(each => each.temperature)
  after = readings
    .filter(reading => time <= reading.time <= time + 15m)
    .first_items(1)
    .map(each => each.temperature)
  both = before + after
  Range { coldest: try both.min() - accuracy, warmest: try both.max() + accuracy }
}

// This counts in ten-millionths of a milliliter, and tries each tenth of a degree in the range.
fn at_15_degrees(volume: Int, error: Int, coldest: Int, warmest: Int) -> (Int, Int) {
  whole = 10_000_000
  middle = 5 * (coldest + warmest)  // in hundredths of a degree
  amount = (volume * (whole - 85 * (middle - 1500)) + whole / 2) / whole
  var furthest = 0
  for tenths in coldest..=warmest {
    for truth in [volume - error, volume, volume + error] {
      furthest = max(furthest, (truth * (whole - 850 * (tenths - 150)) - amount * whole).abs())
    }
  }

  (amount, furthest.ceil_div(whole))
}
