// What the rows of the logs mean, for claims to use. The plain reader and the patterns are each
// proved against this, and none of it is compiled.
import time
import ./units { Height }

// `heights` is empty if the truck is moving, since nothing is measured then.
pub spec data SensorRow { time: Moment, is_moving: Bool, heights: List<Height> }

// Whether this is a valid row of a sensor log, without its line ending.
pub spec fn is_sensor_row(row: [u8], tank_count: Int) -> Bool {
  time_of_row(row) is not none
    and tenths_at(row, cell_start(row, 1)) is not none
    and (every tank in 0..tank_count { height_at(row, cell_start(row, tank + 2)) is not none })
    and cell_start(row, tank_count + 2) == row.size + 1
}

// Whether it's valid, and means this.
pub spec fn sensor_row_says(row: [u8], tank_count: Int, meaning: SensorRow) -> Bool {
  opaque
  is_sensor_row(row, tank_count)
    and time_of_row(row) == meaning.time.micros()
    and meaning.is_moving == is_moving(row)
    and meaning.heights.size == (if meaning.is_moving { 0 } else { tank_count })
    and every tank, height in meaning.heights {
      height_at(row, cell_start(row, tank + 2)) == Int(height)
    }
}

pub spec fn is_moving(row: [u8]) -> Bool {
  tenths_at(row, cell_start(row, 1)) is some(speed) and speed >= 20
}

pub spec fn engine_row_says(row: [u8], moment: Moment, used: Int) -> Bool {
  opaque
  time_of_row(row) == moment.micros() and amount_of_row(row) == used
}

// The milliliters in a row of an engine log, or none if the row isn't valid.
pub spec fn amount_of_row(row: [u8]) -> Int? {
  start = cell_start(row, 1)
  if time_of_row(row) is none or not are_digits(row, start, row.size) { return none }
  if number(row, start, row.size) < 1 << 32 { number(row, start, row.size) } else { none }
}

// Whether this is a valid row of a temperature log.
pub spec fn is_temperature_row(row: [u8], tank_count: Int) -> Bool {
  time_of_row(row) is not none
    and (every tank in 0..tank_count { is_temperature_cell(row, cell_start(row, tank + 1)) })
    and cell_start(row, tank_count + 1) == row.size + 1
}

pub spec fn is_temperature_cell(row: [u8], start: Int) -> Bool {
  0 <= start <= row.size and (ends_cell(row, start) or temperature_at(row, start) is not none)
}

// The tenths of a degree in the cell that begins at `start`, or none if it's empty or isn't valid.
pub spec fn temperature_at(row: [u8], start: Int) -> Int? {
  if not 0 <= start < row.size { return none }
  first_digit = start + Int(row[start] == '-')
  tenths = try tenths_at(row, first_digit)
  if cell_end(row, first_digit) > digits_end(row, first_digit) + 2 { return none }
  signed = if row[start] == '-' { -tenths } else { tenths }
  if -500 <= signed <= 1000 { signed } else { none }
}

// A line without its line feed, or a carriage return before that. It's empty if there's no line
// feed.
spec fn row_of(line: [u8]) -> [u8] {
  if line.size < 2 or line[line.size - 1] != '\n' { return [] }
  if line[line.size - 2] == '\r' { line[..line.size - 2] } else { line[..line.size - 1] }
}

// The row whose line is from `start` up to `end`.
pub spec fn row_between(text: [u8], start: Int, end: Int) -> [u8] {
  opaque
  if 0 <= start <= end <= text.size { row_of(text[start..end]) } else { [] }
}

pub spec fn time_of_row(row: [u8]) -> Int? { time_of(row[..cell_end(row, 0)]) }

// The microseconds since 1970 that a cell stands for, in Unix seconds or RFC 3339.
pub spec fn time_of(cell: [u8]) -> Int? {
  opaque
  if are_digits(cell, 0, cell.size) {
    unix = number(cell, 0, cell.size)
    return if unix <= 253_402_300_799 { 1_000_000 * unix } else { none }
  }

  (seconds, nanos, _) = try time.parsed_timestamp(cell)
  if time.is_valid_timestamp(cell) { 1_000_000 * seconds + nanos / 1000 } else { none }
}

// The height in the cell that begins at `start`, which is 0 if it's empty.
pub spec fn height_at(row: [u8], start: Int) -> Int? {
  if not 0 <= start <= row.size { return none }
  if ends_cell(row, start) { return 0 }
  tenths = try tenths_at(row, start)
  if tenths <= 65_535 { tenths } else { none }
}

// The number in the cell that begins at `start`, in whole tenths.
pub spec fn tenths_at(row: [u8], start: Int) -> Int? {
  if not 0 <= start <= row.size { return none }
  point = digits_end(row, start)
  whole = number(row, start, point)
  if point == start or whole >= 1 << 48 { return none }
  if ends_cell(row, point) { return 10 * whole }
  end = digits_end(row, point + 1)
  if row[point] != '.' or end == point + 1 or not ends_cell(row, end) { return none }
  10 * whole + digit_at(row, point + 1)
}

// Where a cell begins, counting them from 0. It's past the row's end if there's no such cell.
pub spec fn cell_start(row: [u8], cell: Int) -> Int {
  decreases max(cell, 0)
  claim result >= 0

  if cell <= 0 { 0 } else { cell_end(row, cell_start(row, cell - 1)) + 1 }
}

pub spec fn cell_end(row: [u8], start: Int) -> Int {
  require start >= 0
  decreases max(row.size - start, 0)
  claim start <= result <= max(start, row.size), ends_cell(row, result)
  claim every at in start..result { row[at] != ',' }

  if ends_cell(row, start) { start } else { cell_end(row, start + 1) }
}

pub spec fn ends_cell(row: [u8], at: Int) -> Bool { not 0 <= at < row.size or row[at] == ',' }

pub spec fn digits_end(row: [u8], start: Int) -> Int {
  require start >= 0
  decreases max(row.size - start, 0)
  claim start <= result <= max(start, row.size), not is_digit_at(row, result)
  claim every at in start..result { '0' <= row[at] <= '9' }

  if is_digit_at(row, start) { digits_end(row, start + 1) } else { start }
}

pub spec fn is_digit_at(text: [u8], at: Int) -> Bool {
  0 <= at < text.size and '0' <= text[at] <= '9'
}

// Whether there's at least one byte from `start` up to `end`, and all are digits.
pub spec fn are_digits(text: [u8], start: Int, end: Int) -> Bool {
  0 <= start < end <= text.size and every at in start..end { '0' <= text[at] <= '9' }
}

pub spec fn digit_at(text: [u8], at: Int) -> Int {
  if is_digit_at(text, at) { text[at] - '0' } else { 0 }
}

// The number that the digits from `start` up to `end` spell.
pub spec fn number(text: [u8], start: Int, end: Int) -> Int {
  decreases max(end - start, 0)
  claim result >= 0

  if end <= start { 0 } else { 10 * number(text, start, end - 1) + digit_at(text, end - 1) }
}

pub proof fn more_digits_are_no_less(text: [u8], start: Int, middle: Int, end: Int) {
  require start <= middle <= end
  decreases end - middle
  claim number(text, start, middle) <= number(text, start, end)

  if middle < end { more_digits_are_no_less(text, start, middle, end - 1) }
}

pub proof fn same_digits(a: [u8], b: [u8], a_start: Int, b_start: Int, count: Int) {
  require 0 <= a_start <= a_start + count <= a.size, 0 <= b_start <= b.size - count
  require every k in 0..count { a[a_start + k] == b[b_start + k] }
  decreases count
  claim number(a, a_start, a_start + count) == number(b, b_start, b_start + count)

  if count > 0 { same_digits(a, b, a_start, b_start, count - 1) }
}

pub proof fn timestamp_layout(cell: [u8]) {
  claim if time.parsed_timestamp(cell) is not none { cell.size >= 20 and cell[4] == '-' }
}
