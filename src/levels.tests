import random
import ./helpers { box_tank, minute, survey_of }
import ./plain { LevelLog }
import ./shape { Point }

const max_slosh: Height = 30

// Six readings make a minute: the window's seventh is the first that's a minute after its start.
const interval = 10s

fn empty_log() -> LevelLog { LevelLog { times: [], is_moving: [], heights: [[]] } }

fn LevelLog.add(edit self, is_moving: Bool, count: Int, height: fn(Int) -> Int) {
  for i in 0..count {
    @times.push(minute(0) + interval * @times.size)
    @is_moving.push(is_moving)
    @heights[0].push(Height(height(i)))
  }
}

fn LevelLog.measurements(self, tanks: [Tank], limit: Height) -> Measurements {
  survey_of(self, tanks, limit).measured
}

fn LevelLog.motion(self) -> Motion { survey_of(self, @heights.map(_ => box_tank())).motion }

fn LevelLog.volumes(self) -> List<Int> {
  @measurements([box_tank()], max_slosh).levels.map(level => level.volume)
}

test "a calm stop gives a level for each window" {
  var log = empty_log()
  log.add(false, 21, _ => 4000)
  expect log.measurements([box_tank()], max_slosh).levels == [30s, 100s, 170s].map(offset => {
    Level { time: minute(0) + offset, stop: 0, volume: 400_000, uncertainty: 3200 }
  })
}

test "driving, a short halt and an empty log give no level" {
  var log = empty_log()
  expect log.volumes() == []
  log.add(true, 50, _ => 4000)
  log.add(false, 18, _ => 4000)
  log.add(true, 50, _ => 4000)
  expect log.volumes() == []
}

test "the slosh after braking is left out" {
  var log = empty_log()
  log.add(false, 14, i => if i % 2 == 0 { 4400 } else { 3700 })
  log.add(false, 14, _ => 4000)
  expect log.volumes() == [400_000, 400_000]
}

test "the slosh that remains adds to the uncertainty, up to the limit" {
  for (wave, uncertainties) in [(32, [6200, 6200, 6200]), (33, [])] {
    var log = empty_log()
    log.add(false, 21, i => 4000 + [wave, -wave, wave, -wave, wave, -wave, 0][i % 7])
    expect log.measurements([box_tank()], max_slosh).levels.map(level => level.uncertainty)
      == uncertainties
  }
}

test "a stated error is taken out of a level and its uncertainty, but not out of its slosh" {
  (scale, wave, expected) = each(
    (940, 0, [(500_000, 3500)]),
    (1200, 0, [(391_700, 2700)]),
    (800, 32, [(587_500, 7800)]),
    (1200, 33, []),
  )
  var log = empty_log()
  log.add(false, 21, i => if i < 7 {
    4700 + [wave, -wave, wave, -wave, wave, -wave, 0][i]
  } else {
    0
  })

  levels = log.measurements([Tank { ..box_tank(), scale }], max_slosh).levels
  expect levels.map(level => (level.volume, Int(level.uncertainty))) == expected
}

test "missing readings are skipped, but a window needs five" {
  var log = empty_log()
  log.add(false, 7, i => if i < 2 { 0 } else { 4000 })
  log.add(false, 7, i => if i < 3 { 0 } else { 4100 })
  log.add(false, 7, _ => 0)
  expect log.volumes() == [400_000]
}

test "a sensor that's under the surface gives no level" {
  var log = empty_log()
  log.add(false, 21, _ => 7000)
  expect log.volumes() == []
}

test "a full tank has to be steady, and its mean counts for no more than the table's top" {
  var log = empty_log()
  log.add(false, 7, _ => 8000)
  log.add(false, 7, i => if i == 0 { 7000 } else { 6993 })
  log.add(false, 7, i => if i % 2 == 0 { 7000 } else { 6900 })
  log.add(false, 7, i => if i % 2 == 0 { 7000 } else { 7100 })
  expect log.measurements([box_tank()], max_slosh).full_tanks == [
    FullTank { time: minute(0) + 30s, volume: 700_000 },
    FullTank { time: minute(0) + 100s, volume: 699_400 },
  ]
}

test "a reading reaches an end of its table as it is, or with the stated error taken out" {
  (scale, first, others, levels, full_tanks) = each(
    (940, 5639, 5639, [599_900], []),
    (940, 5640, 5639, [], [599_900]),
    (940, 5800, 5800, [], [600_000]),
    (1050, 5999, 5999, [571_300], []),
    (1050, 6000, 5999, [], [571_300]),
    (940, 501, 501, [53_300], []),
    (940, 500, 501, [], []),
    (1200, 601, 601, [50_100], []),
    (1200, 600, 601, [], []),
  )
  ends = [Point { height: 500, volume: 50_000 }, Point { height: 6000, volume: 600_000 }]
  tank = Tank { ..box_tank(), shape: Shape.of(ends) else panic("the points rise"), scale }
  var log = empty_log()
  log.add(false, 21, i => if i == 0 { first } else if i < 7 { others } else { 0 })
  found = log.measurements([tank], max_slosh)
  expect found.levels.map(level => level.volume) == levels
  expect found.full_tanks.map(full => full.volume) == full_tanks
}

// A reading near an end of the table, and how far inside that end it is.
data Flicker { tank: TankIndex, row: RowIndex, inside_by: Margin? }
type TankIndex = Int where 0 <= it < 2
type RowIndex = Int where 0 <= it < 21
type Margin = Int where -2 <= it <= 2

test "a window gives a level unless a reading reaches an end of its own tank's table" (
  is_near_top: [Bool; 2],
  flickers: [Flicker; 4],
) {
  var margins = List.filled(2, List<Margin?>.filled(21, 1))
  for flicker in flickers { margins[flicker.tank][flicker.row] = flicker.inside_by }

  var log = empty_log(), tanks = List<Tank>()
  log.add(false, 21, _ => 0)
  log.heights.clear()
  for i, (bottom, top) in [(500, 6000), (300, 4500)] {
    ends = [Point { height: u16(bottom), volume: 0 }, Point { height: u16(top), volume: 500_000 }]
    tanks.push(Tank { ..box_tank(), shape: Shape.of(ends) else panic("the points rise") })
    log.heights.push(margins[i].map(margin => match margin {
      some(inside_by) => u16(if is_near_top[i] { top - inside_by } else { bottom + inside_by })
      none => 0
    }))
  }

  good_windows = [0, 7, 14].filter(start => margins.all(column => {
    present = column[start..start + 7].filter_map(margin => margin)
    present.size >= 5 and present.all(inside_by => inside_by > 0)
  }))

  // The others show a full tank, if it's only readings at a top that spoil them.
  full_windows = [0, 7, 14].filter(
    start => not good_windows.has(start) and [0, 1].all(i => {
      present = margins[i][start..start + 7].filter_map(margin => margin)
      present.size >= 5 and (is_near_top[i] or present.all(inside_by => inside_by > 0))
    })
  )

  found = log.measurements(tanks, max_slosh)
  expect found.levels.map(level => level.time) == good_windows.map(start => log.times[start + 3])
  expect found.full_tanks.map(full => full.time) == full_windows.map(start => log.times[start + 3])
}

test "twin tanks are added up, and both have to be steady" {
  var log = empty_log()
  log.add(false, 21, _ => 4000)
  log.heights.push(List.filled_by(21, i => if i == 20 { 1500 } else { 1000 }))
  found = log.measurements([box_tank(), box_tank()], max_slosh).levels
  expect found.map(level => (level.volume, level.uncertainty)) == [(500_000, 6400), (500_000, 6400)]
}

test "each tank's part of a level or a full tank is kept, if that's asked for" {
  var log = empty_log()
  log.add(false, 21, _ => 4000)
  log.heights.push(List.filled_by(21, i => u16([1000, 0, 7000][i / 7])))
  tanks = [box_tank(), Tank { ..box_tank(), accuracy: 10 }]
  first = Amount { volume: 400_000, uncertainty: 3200 }
  expect survey_of(log, tanks).breakdowns == []
  expect survey_of(log, tanks, keeps_breakdowns: true).breakdowns == [
    Breakdown {
      time: log.times[3],
      amounts: [first, Amount { volume: 100_000, uncertainty: 1200 }],
    },
    Breakdown {
      time: log.times[17],
      amounts: [first, Amount { volume: 700_000, uncertainty: 1200 }],
    },
  ]
}

test "a logger that reads every ten minutes gets longer windows" {
  log = LevelLog {
    times: List.filled_by(11, i => minute(10 * i)),
    is_moving: List.filled(11, false),
    heights: [List.filled(11, 4000)],
  }

  expect log.measurements([box_tank()], max_slosh).levels.map(level => level.time)
    == [minute(20), minute(70)]
}

test "parking takes over 30 minutes of the span, at one stretch" {
  // The truck stands from minute 0 to 100, from 102 to 122, and from 124 to 300.
  log = LevelLog {
    times: [0, 100, 101, 102, 122, 123, 124, 300].map(n => minute(n)),
    is_moving: [false, false, true, false, false, true, false, false],
    heights: [],
  }

  expect not log.motion().was_parked_during(Span { from: minute(70), to: minute(154) })
  expect log.motion().was_parked_during(Span { from: minute(70) - 1s, to: minute(154) })
  expect log.motion().was_parked_during(Span { from: minute(70), to: minute(154) + 1s })
  expect not log.motion().was_parked_during(Span { from: minute(270), to: minute(900) })
  expect not empty_log().motion().was_parked_during(Span { from: minute(0), to: minute(900) })
}

test "drives reach to the readings around them, and separate the stops" {
  var log = empty_log()
  log.add(true, 6, _ => 4000)
  log.add(false, 19, _ => 4000)
  log.add(true, 5, _ => 4000)
  log.add(false, 19, _ => 4000)
  expect log.motion().drives()
    == [Span { from: minute(0), to: minute(1) }, Span { from: minute(4), to: minute(5) }]
  expect log.measurements([box_tank()], max_slosh).levels.map(level => level.stop) == [0, 0, 1, 1]
}

// Rows that are the same time apart. The heights are around the bottom, middle or top of the tank.
data Stretch { is_moving: Bool, rows: u8, pace: u8, base: u8, noise: u8 }
type Stretches = List<Stretch> where it.size <= 8

test "a survey matches the plain version, however often it's brought up to date" (
  stretches: Stretches,
  batch_size: u8,
  from: u8,
  length: u8,
  scales: [Scale?; 2],
) {
  var log = LevelLog { times: [], is_moving: [], heights: [[], []] }, now = minute(0)
  var rng = random.new(Int(from))
  for stretch in stretches {
    for _ in 0..stretch.rows {
      now += [1s, 10s, 700ms, 15s, 1m, 30m][stretch.pace % 6]
      log.times.push(now)
      log.is_moving.push(stretch.is_moving)
      for edit column in log.heights {
        column.push(
          u16([4000, 0, 6950, 65_280][stretch.base % 4] + rng.below(1 + Int(stretch.noise)))
        )
      }
    }
  }

  points = [(2, 0), (4010, 300_000), (4050, 301_777), (7100, 500_000)]
  shape = Shape.of(points.map(point => Point { height: u16(point.0), volume: u32(point.1) }))
    else panic("the points rise")
  tanks = [
    Tank { ..box_tank(), scale: scales[0] else true_scale },
    Tank { ..box_tank(), shape, scale: scales[1] else true_scale },
  ]
  survey = survey_of(log, tanks, max_slosh, 1 + Int(batch_size))
  span = Span { from: minute(from), to: minute(Int(from) + length) }
  expect survey.measured == plain.measurements(log, tanks, max_slosh)
  expect survey.motion.drives() == plain.drives(log)
  expect survey.motion.was_parked_during(span) == plain.stood_long(log, span)
}
