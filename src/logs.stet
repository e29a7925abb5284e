// Reads the sensor and engine logs. They can have millions of rows, so they're read a line at a
// time.
import time
import ./engine { EngineLog, Meter }
import ./levels { Survey, Surveyor, Tank }
import ./units { Height, Milliliters }

must only panic explicitly

// A GPS speed wanders a little even when the truck is parked. This is in tenths of a km/h.
const min_moving_speed = 20

// Lines are counted from 1.
pub data BadLine { line: Int, problem: Text }

table RowProblem | message: Str {
  bad_time       | "the time should be Unix seconds, or like 2027-01-04T06:30:00Z"
  time_goes_back | "the time is earlier than the previous row's"
  time_repeats   | "the previous row has the same time, but another amount"
  bad_speed      | "the speed should be a number of km/h, like 82.5"
  bad_height     | "a height should be empty, or a number of millimeters from 0 to 6553.5"
  bad_amount     | "the fuel used should be a whole number of milliliters, up to 4294967295"
  wrong_width    | "the row doesn't have a cell for each column of the header"
}

// Passes every line but the header and blank ones to `read_row`.
type Lines { header: Text, count: Int = 0 }

inline fn Lines.add(edit self, line: [u8], read_row: fn([u8]) fails RowProblem) {
  @count += 1
  if @count == 1 {
    if line != @header.bytes { fail @bad_header() }
  } else if not line.is_empty() {
    read_row(line) catch problem { fail BadLine { line: @count, problem: problem.message } }
  }
}

fn Lines.bad_header(self) -> BadLine {
  BadLine { line: 1, problem: "the header should be {@header}" }
}

// `heights` and `last_time` are those of the latest row.
pub type LevelLogReader {
  lines: Lines,
  surveyor: Surveyor,
  heights: List<Height>,
  last_time: Moment? = none,
}

pub fn LevelLogReader.new(tanks: [Tank], max_slosh: Height) -> LevelLogReader {
  LevelLogReader {
    lines: Lines { header: "time,speed_kmh,{tanks.map(tank => tank.name).join(",")}" },
    surveyor: Surveyor(tanks, max_slosh),
    heights: List.filled(tanks.size, 0),
  }
}

pub fn LevelLogReader.add_line(edit self, line: [u8]) {
  edit surveyor = @surveyor
  edit heights = @heights
  edit last_time = @last_time
  @lines.add(line, row => add_level_row(edit surveyor, edit heights, edit last_time, row))
  if @lines.count % 4096 == 0 { @surveyor.measure_waiting() }
}

pub fn LevelLogReader.finish(take self) -> Survey {
  if @lines.count == 0 { fail @lines.bad_header() }
  @surveyor.finish()
}

data EngineRow { time: Moment, used: Milliliters }

// `waiting` has the rows that the meter hasn't been given yet.
pub type EngineLogReader {
  lines: Lines,
  meter: Meter,
  waiting: EngineLog,
  last_row: EngineRow? = none,
}

pub fn EngineLogReader.new(take meter: Meter) -> EngineLogReader {
  EngineLogReader {
    lines: Lines { header: "time,used_ml" },
    meter,
    waiting: EngineLog { times: [], used: [] },
  }
}

pub fn EngineLogReader.add_line(edit self, line: [u8]) {
  edit waiting = @waiting
  edit last_row = @last_row
  @lines.add(line, row => add_engine_row(edit waiting, edit last_row, row))
  if @lines.count % 4096 == 0 { @flush() }
}

fn EngineLogReader.flush(edit self) {
  @meter.add(@waiting)
  @waiting.times.clear()
  @waiting.used.clear()
}

pub fn EngineLogReader.finish(take self) -> Meter {
  if @lines.count == 0 { fail @lines.bad_header() }
  @flush()
  take @meter
}

// Loggers send a row again after a lost connection, so a row whose time repeats is left out.
inline fn add_level_row(
  edit surveyor: Surveyor,
  edit heights: [Height],
  edit last_time: Moment?,
  row: [u8],
) {
  var at: Size = 0
  moment = read_time(row, edit at)
  is_repeat = repeats_last(last_time, moment)
  skip_comma(row, edit at)
  speed = read_tenths(row, edit at) else fail RowProblem.bad_speed
  for edit height in heights {
    skip_comma(row, edit at)
    tenths = if ends_cell(row, at) {
      0
    } else {
      read_tenths(row, edit at) else fail RowProblem.bad_height
    }

    height = Height.of(tenths) else fail RowProblem.bad_height
  }

  if at < row.size { fail RowProblem.wrong_width }
  if is_repeat { return }
  last_time = moment
  surveyor.add_row(moment, speed >= min_moving_speed, heights)
}

inline fn add_engine_row(edit log: EngineLog, edit last_row: EngineRow?, row: [u8]) {
  var at: Size = 0
  moment = read_time(row, edit at)
  skip_comma(row, edit at)
  number = read_digits(row, edit at) else fail RowProblem.bad_amount
  if not ends_cell(row, at) { fail RowProblem.bad_amount }
  used = Milliliters.of(number) else fail RowProblem.bad_amount
  if at < row.size { fail RowProblem.wrong_width }

  if not repeats_last(last_row?.time, moment) {
    log.times.push(moment)
    log.used.push(used)
    last_row = EngineRow { time: moment, used }
  } else if last_row?.used != used {
    fail RowProblem.time_repeats
  }
}

inline fn repeats_last(last_time: Moment?, moment: Moment) -> Bool {
  last = last_time else return false
  if moment < last { fail RowProblem.time_goes_back }
  moment == last
}

// The functions below read from `at`, and move it past what they've read.

inline fn ends_cell(row: [u8], at: Size) -> Bool { at >= row.size or row[at] == ',' }

inline fn skip_comma(row: [u8], edit at: Size) {
  if at >= row.size { fail RowProblem.wrong_width }
  at += 1
}

inline fn read_time(row: [u8], edit at: Size) -> Moment {
  if read_digits(row, edit at) is some(seconds) and ends_cell(row, at) {
    // This also refuses Unix milliseconds, which would be tens of thousands of years away.
    if seconds > time.max_millis / 1000 { fail RowProblem.bad_time }
    return Moment.from_seconds(seconds)
  }

  at = row.find_or_end(',')
  time.parse(row[..at]) else fail RowProblem.bad_time
}

// Reads a whole cell such as 412 or 412.57. Digits after the tenths are dropped.
inline fn read_tenths(row: [u8], edit at: Size) -> Int? {
  var tenths = 10 * try read_digits(row, edit at)
  if at + 1 < row.size and row[at] == '.' and row[at + 1].is_digit() {
    tenths += row[at + 1] - '0'
    at += 2
    while at < row.size and row[at].is_digit() { at += 1 }
  }

  if ends_cell(row, at) { tenths } else { none }
}

// No cell can validly hold a number this large, and ten times it still fits in an Int.
const too_large = 1 << 48

inline fn read_digits(row: [u8], edit at: Size) -> Int? {
  start = at
  var number = 0
  while at < row.size and row[at].is_digit() {
    number = 10 * number + (row[at] - '0')
    if number >= too_large { return none }
    at += 1
  }

  if at > start { number } else { none }
}
