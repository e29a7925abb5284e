// Reads one row of a log. This decides which rows are valid, and what's wrong with the others.
import time
import ./row_format {
  amount_of_row, cell_end, cell_start, digits_end, height_at, is_sensor_row, is_temperature_cell,
  is_temperature_row, temperature_at, tenths_at, time_of_row,
}
import ./units { Height, Milliliters, Temperature }

must only panic explicitly

// A GPS speed wanders a little even when the truck is parked. This is in tenths of a km/h.
const min_moving_speed = 20

pub table RowProblem | message: Str {
  bad_time           | "the time should be Unix seconds, or like 2027-01-04T06:30:00Z"
  time_goes_back     | "the time is earlier than the previous row's"
  time_repeats       | "the previous row has the same time, but another amount"
  bad_speed          | "the speed should be a number of km/h, like 82.5"
  bad_height         | "a height should be empty, or a number of millimeters from 0 to 6553.5"
  bad_amount         | "the fuel used should be a whole number of milliliters, up to 4294967295"
  bad_temperature    | "a temperature should be empty, or from -50 to 100 with at most one decimal"
  wrong_width        | "the row doesn't have a cell for each column of the header"
}

pub data LevelRow { time: Moment, is_moving: Bool }
pub data EngineRow { time: Moment, used: Milliliters }

// Loggers send a row again after a lost connection, so a row whose time repeats gives none. The
// heights of any other row at rest are added to `columns`.
pub inline fn read_level_row(
  row: [u8],
  last_time: Moment?,
  edit columns: [List<Height>],
) -> LevelRow? {
  // It accepts just the valid rows whose time doesn't go back, and reads what they say.
  claim succeeds == (is_sensor_row(row, columns.size) and not goes_back(row, last_time))
  claim if succeeds {
    time_of_row(row) == (result?.time else last_time).map(time => time.micros())
  }

  claim if succeeds and result is some(parsed) {
    parsed.is_moving == row_format.is_moving(row) and last_time != parsed.time
  }

  claim columns.size == old columns.size
  claim every tank in 0..columns.size {
    if fails {
      (old columns)[tank].is_prefix_of(columns[tank])
    } else if result is some(parsed) and not parsed.is_moving {
      has_gained(columns[tank], (old columns)[tank], height_at(row, cell_start(row, tank + 2)))
    } else {
      columns[tank] == (old columns)[tank]
    }
  }

  var at: Size = 0
  moment = read_time(row, edit at)
  is_repeat = repeats_last(last_time, moment)
  skip_comma(row, edit at)
  speed = read_tenths(row, edit at) else fail RowProblem.bad_speed
  is_moving = speed >= min_moving_speed
  for tank in 0..columns.size {
    invariant at <= row.size, at + 1 == cell_start(row, tank + 2), columns.size == old columns.size
    invariant every done in 0..tank { height_at(row, cell_start(row, done + 2)) is not none }

    skip_comma(row, edit at)
    tenths = if ends_cell(row, at) {
      0
    } else {
      read_tenths(row, edit at) else fail RowProblem.bad_height
    }

    height = Height.of(tenths) else fail RowProblem.bad_height
    if not is_repeat and not is_moving { columns[tank].push(height) }
  }

  if at < row.size { fail RowProblem.wrong_width }
  if is_repeat { none } else { LevelRow { time: moment, is_moving } }
}

pub spec fn has_gained(column: [Height], before: [Height], height: Int?) -> Bool {
  column.size == before.size + 1
    and column[..before.size] == before
    and height == Int(column[before.size])
}

spec fn goes_back(row: [u8], last_time: Moment?) -> Bool {
  last_time is some(last) and time_of_row(row) is some(micros) and micros < last.micros()
}

pub spec fn EngineRow.is_spelled_by(self, row: [u8]) -> Bool {
  row_format.engine_row_says(row, @time, @used)
}

// A row that repeats the last one gives none.
pub inline fn read_engine_row(row: [u8], last_row: EngineRow?) -> EngineRow? {
  // It accepts just the valid rows that are later than the last or repeat it, and reads what they
  // say.
  spec is_repeat = last_row is some(last) and last.is_spelled_by(row)
  spec is_later = not goes_back(row, last_row?.time)
    and time_of_row(row) != last_row.map(last => last.time.micros())
  claim succeeds == (is_repeat or is_later and amount_of_row(row) is not none)
  claim if succeeds {
    if result is some(parsed) { is_later and parsed.is_spelled_by(row) } else { is_repeat }
  }

  var at: Size = 0
  moment = read_time(row, edit at)
  skip_comma(row, edit at)
  number = read_digits(row, edit at) else fail RowProblem.bad_amount
  if not ends_cell(row, at) { fail RowProblem.bad_amount }
  used = Milliliters.of(number) else fail RowProblem.bad_amount
  if at < row.size { fail RowProblem.wrong_width }

  if not repeats_last(last_row?.time, moment) { return EngineRow { time: moment, used } }
  if last_row?.used != used { fail RowProblem.time_repeats }
  none
}

// Returns the row's time, or none if that repeats. `cells` gets each tank's reading, if it has one.
pub inline fn read_temperature_row(
  row: [u8],
  last_time: Moment?,
  edit cells: [Temperature?],
) -> Moment? {
  claim cells.size == old cells.size

  // It accepts just the valid rows whose time doesn't go back, and reads what they say.
  claim succeeds == (is_temperature_row(row, cells.size) and not goes_back(row, last_time))
  claim if succeeds {
    time_of_row(row) == (result else last_time).map(time => time.micros())
      and (result is none or result != last_time)
      and every tank, cell in cells {
        is_temperature(cell, temperature_at(row, cell_start(row, tank + 1)))
      }
  }

  var at: Size = 0
  moment = read_time(row, edit at)
  is_repeat = repeats_last(last_time, moment)
  for tank in 0..cells.size {
    invariant at <= row.size, at + 1 == cell_start(row, tank + 1)
    invariant every done in 0..tank {
      is_temperature_cell(row, cell_start(row, done + 1))
        and is_temperature(cells[done], temperature_at(row, cell_start(row, done + 1)))
    }

    skip_comma(row, edit at)
    cells[tank] = if ends_cell(row, at) {
      none
    } else {
      read_temperature(row, edit at) else fail RowProblem.bad_temperature
    }
  }

  if at < row.size { fail RowProblem.wrong_width }
  if is_repeat { none } else { moment }
}

pub spec fn is_temperature(cell: Temperature?, tenths: Int?) -> Bool {
  if cell is some(temperature) { tenths == Int(temperature) } else { tenths is none }
}

inline fn repeats_last(last_time: Moment?, moment: Moment) -> Bool {
  last = last_time else return false
  if moment < last { fail RowProblem.time_goes_back }
  moment == last
}

// The functions below read from `at`, and move it past what they've read.

inline fn ends_cell(row: [u8], at: Size) -> Bool { at >= row.size or row[at] == ',' }

inline fn skip_comma(row: [u8], edit at: Size) {
  if at >= row.size { fail RowProblem.wrong_width }
  at += 1
}

inline fn read_time(row: [u8], edit at: Size) -> Moment {
  proved require at == 0
  claim succeeds == (time_of_row(row) is not none)
  claim if succeeds {
    time_of_row(row) == result.micros() and at == cell_end(row, 0)
  }

  spec cell = row[..cell_end(row, 0)]
  proof row_format.same_digits(cell, row, 0, 0, cell.size)
  if read_digits(row, edit at) is some(seconds) and ends_cell(row, at) {
    // This also refuses Unix milliseconds, which would be tens of thousands of years away.
    if seconds > time.max_millis / 1000 { fail RowProblem.bad_time }
    return Moment.from_seconds(seconds)
  }

  at = row.find_or_end(',')
  time.parse(row[..at]) else fail RowProblem.bad_time
}

// Reads a whole cell such as 412 or 412.57. Digits after the tenths are dropped.
inline fn read_tenths(row: [u8], edit at: Size) -> Int? {
  proved require at <= row.size
  claim result == tenths_at(row, old at)
  claim if result is not none { at == cell_end(row, old at) }

  var tenths = 10 * try read_digits(row, edit at)
  if at + 1 < row.size and row[at] == '.' and row[at + 1].is_digit() {
    tenths += row[at + 1] - '0'
    at += 2
    while at < row.size and row[at].is_digit() { at += 1 }
  }

  if ends_cell(row, at) { tenths } else { none }
}

// Reads a whole cell such as 21 or -5.5.
inline fn read_temperature(row: [u8], edit at: Size) -> Temperature? {
  proved require at < row.size
  claim is_temperature(result, temperature_at(row, old at))
  claim if result is not none { at == cell_end(row, old at) }

  is_negative = row[at] == '-'
  if is_negative { at += 1 }
  var tenths = 10 * try read_digits(row, edit at)
  if at + 1 < row.size and row[at] == '.' and row[at + 1].is_digit() {
    tenths += row[at + 1] - '0'
    at += 2
  }

  if ends_cell(row, at) {
    Temperature.of(if is_negative { -tenths } else { tenths })
  } else {
    none
  }
}

// No cell can validly hold a number this large, and ten times it still fits in an Int.
const too_large = 1 << 48

inline fn read_digits(row: [u8], edit at: Size) -> Int? {
  spec end = digits_end(row, old at)
  spec value = row_format.number(row, old at, end)
  claim if end > old at and value < too_large {
    result == value and at == end
  } else {
    result is none
  }

  start = at
  var number = 0
  while at < row.size and row[at].is_digit() {
    invariant start <= at <= end, number == row_format.number(row, start, at), number < too_large

    number = 10 * number + (row[at] - '0')
    if number >= too_large { return none }
    at += 1
  }

  if at > start { number } else { none }
}
