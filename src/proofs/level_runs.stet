// Why a row that fits a sensor log's pattern is valid: it has its digits, points and commas where
// the known row has them, and the pattern limits the digits that matter.
part of patterns

spec fn Bounds.hold_sensor_row(self, row: [u8], size: Int, is_moving: Bool, cells: [Cell]) -> Bool {
  speed_at = cell_start(row, 1)
  row_format.is_sensor_row(row, cells.size)
    and @are_like(row, row.size)
    and @end_line(row.size, size)
    and digits_end(row, speed_at) - speed_at <= 4
    and @hold_motion(speed_at, digits_end(row, speed_at), is_moving)
    and every tank, cell in cells { @hold_cell(row, cell_start(row, tank + 2), cell) }
}

spec fn Bounds.are_like(self, row: [u8], end: Int) -> Bool {
  end <= row.size and every at in 0..end {
    if '0' <= row[at] <= '9' {
      @are_within(at, '0', '9')
    } else {
      @are_within(at, row[at], row[at])
    }
  }
}

spec fn Bounds.end_line(self, row_size: Int, size: Int) -> Bool {
  @are_within(size - 1, '\n', '\n')
    and (size == row_size + 1 or size == row_size + 2 and @are_within(row_size, '\r', '\r'))
}

spec fn Bounds.hold_motion(self, start: Int, point: Int, is_moving: Bool) -> Bool {
  if not 0 <= start <= point <= view_size { return false }
  if is_moving {
    any at in start..point { @are_within(at, least_moving(at, point), '9') }
  } else {
    every at in start..point { @are_within(at, '0', least_moving(at, point) - 1) }
  }
}

spec fn Bounds.hold_cell(self, row: [u8], start: Int, cell: Cell) -> Bool {
  require start >= 0

  point = digits_end(row, start)
  cell.at == point - 4
    and picks_cell(cell.mask, point - start, row.get(point) == '.')
    and (point - start < 4 or point - start == 4 and @are_within(start, '0', '5'))
}

spec fn picks_cell(mask: u64, whole_digits: Int, has_tenths: Bool) -> Bool {
  every k in 0..8 {
    digits.byte(mask, k)
      == if 4 - whole_digits <= k < 4 or k == 5 and has_tenths { 0x0f } else { 0 }
  }
}

spec fn Bounds.only_differ_within(self, other: Bounds, start: Int, end: Int) -> Bool {
  every k in 0..view_size {
    start <= k < end or @lowest[k] == other.lowest[k] and @spread[k] == other.spread[k]
  }
}

spec fn picked(text: [u8], at: Int, mask: u64, k: Int) -> Int {
  if 0 <= k < 8 and digits.byte(mask, k) != 0 { digit_at(text, at + k) } else { 0 }
}

spec fn tenths_in(text: [u8], at: Int, mask: u64) -> Int {
  10_000 * picked(text, at, mask, 0)
    + 1000 * picked(text, at, mask, 1)
    + 100 * picked(text, at, mask, 2)
    + 10 * picked(text, at, mask, 3)
    + picked(text, at, mask, 5)
}

spec fn height_in(text: [u8], at: Int, mask: u64) -> Height {
  opaque
  Height(min(tenths_in(text, at, mask), 65_535))
}

spec fn is_readable(text: [u8], at: Int, mask: u64) -> Bool {
  opaque
  tenths_in(text, at, mask) <= 65_535 and every k in 0..8 {
    digits.byte(mask, k) == 0
      or k < 6 and digits.byte(mask, k) == 0x0f and is_digit_at(text, at + k)
  }
}

spec fn are_readable(text: [u8], cell: Cell, step: Int, count: Int) -> Bool {
  every row in 0..count { is_readable(text, row * step + cell.at, cell.mask) }
}

proof fn row_is_readable(text: [u8], cell: Cell, step: Int, count: Int, row: Int, at: Int) {
  require are_readable(text, cell, step, count), at == row * step + cell.at
  claim if 0 <= row < count {
    is_readable(text, at, cell.mask)
      and heights_in(text, cell, step, count)[row] == height_in(text, at, cell.mask)
  }
}

proof fn tenths_are_height(text: [u8], at: Int, mask: u64) {
  require is_readable(text, at, mask), 0 <= at <= text.size - 8
  claim digits.tenths(text.load_le64(at) & mask) == height_in(text, at, mask)

  word = digits.load(text, at, mask)
  prove word == text.load_le64(at) & mask
  prove every k in 0..8 { digits.byte(word, k) == picked(text, at, mask, k) }
}

spec fn are_alike(a: [u8], b: [u8]) -> Bool {
  a.size == b.size
    and every k in 0..a.size { a[k] == b[k] or '0' <= a[k] <= '9' and '0' <= b[k] <= '9' }
}

proof fn alike_ends(a: [u8], b: [u8], start: Int) {
  require are_alike(a, b), start >= 0
  claim cell_end(a, start) == cell_end(b, start), digits_end(a, start) == digits_end(b, start)
}

proof fn alike_cell_start(a: [u8], b: [u8], cell: Int) {
  require are_alike(a, b), cell >= 0
  decreases cell
  claim cell_start(a, cell) == cell_start(b, cell)

  if cell > 0 { alike_cell_start(a, b, cell - 1) }
}

// The value of a cell that's like a valid one with up to four whole digits.
proof fn alike_tenths(row: [u8], known: [u8], start: Int, point: Int) {
  require are_alike(row, known), start >= 0, row_format.tenths_at(known, start) is not none
  require point == digits_end(known, start), point - start <= 4
  claim row_format.tenths_at(row, start)
    == 10 * short_number(row, start, point)
      + if known.get(point) == '.' { digit_at(row, point + 1) } else { 0 }
  claim known.get(point) != '.' or is_digit_at(row, point + 1)

  alike_ends(row, known, start)
  alike_ends(row, known, point + 1)
  number_is_short(row, start, point)
}

proof fn last_byte_is_no_return(row: [u8], tank_count: Int) {
  require tank_count > 0, row_format.is_sensor_row(row, tank_count)
  claim row.size > 0 and row[row.size - 1] != '\r'

  start = cell_start(row, tank_count - 1 + 2)
  prove height_at(row, start) is not none, cell_end(row, start) == row.size
}

proof fn time_is_like(bounds: Bounds, clock: Clock, row: [u8]) {
  require bounds.hold_time(clock),
    row.get(clock.known.size) == ',',
    row[..clock.known.size] == clock.known
  claim bounds.are_like(row, clock.known.size + 1)
}

proof fn row_is_alike(pattern: Pattern, text: [u8], at: Int) {
  require pattern.cells.size > 0, pattern.fits_at(text, at)
  claim row_between(text, at, at + pattern.size) == text[at..at + pattern.known_row.size]
  claim are_alike(row_between(text, at, at + pattern.size), pattern.known_row)
  claim pattern.clock.known.size < pattern.known_row.size

  unfold row_between(text, at, at + pattern.size)
  last_byte_is_no_return(pattern.known_row, pattern.cells.size)
}

proof fn speed_fits(pattern: Pattern, text: [u8], at: Int) {
  spec row = row_between(text, at, at + pattern.size)

  require pattern.cells.size > 0, pattern.fits_at(text, at)

  claim row_format.tenths_at(row, cell_start(row, 1)) is some(speed)
    and (speed >= 20) == pattern.is_moving

  start = cell_start(pattern.known_row, 1)
  point = digits_end(pattern.known_row, start)
  row_is_alike(pattern, text, at)
  alike_tenths(row, pattern.known_row, start, point)
  motion_is_held(pattern.bounds, row, start, point, pattern.is_moving)
}

proof fn motion_is_held(bounds: Bounds, row: [u8], start: Int, point: Int, is_moving: Bool) {
  require bounds.hold_motion(start, point, is_moving), point <= min(start + 4, row.size)
  require every k in start..point { row[k] -% bounds.lowest[k] <= bounds.spread[k] }
  claim (short_number(row, start, point) >= 2) == is_moving
}

proof fn height_fits(pattern: Pattern, text: [u8], at: Int, tank: Int) {
  spec row = row_between(text, at, at + pattern.size)
  spec cell = pattern.cells[tank]

  require 0 <= tank < pattern.cells.size, pattern.fits_at(text, at)

  claim is_readable(text, at + cell.at, cell.mask)
  claim height_at(row, cell_start(row, tank + 2)) == Int(height_in(text, at + cell.at, cell.mask))

  start = cell_start(pattern.known_row, tank + 2)
  row_is_alike(pattern, text, at)

  alike_height(text, at, pattern.known_row, start, cell)
}

proof fn alike_height(text: [u8], at: Int, known: [u8], start: Int, cell: Cell) {
  spec row = text[at..at + known.size]
  spec point = digits_end(known, start)

  require 0 <= at <= text.size - known.size,
    are_alike(row, known),
    start >= 0,
    height_at(known, start) is not none
  require cell.at == point - 4, picks_cell(cell.mask, point - start, known.get(point) == '.')
  require point - start < 4 or point - start == 4 and digit_at(text, at + start) <= 5

  claim is_readable(text, at + cell.at, cell.mask)
  claim height_at(row, start) == Int(height_in(text, at + cell.at, cell.mask))

  if not row_format.ends_cell(known, start) { alike_tenths(row, known, start, point) }
}
