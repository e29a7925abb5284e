// Reads runs of a sensor log's rows, which are all of one width.
part of patterns

// The eight bytes from `at` have up to four whole digits, and then the point and the tenths.
// `mask` picks the digits that the cell has.
type Cell { at: digits.Offset, mask: u64 }

// A pattern for a whole row of a sensor log, and its line ending. Returns none if it's too unusual.
pub fn Pattern.of_level_row(
  row: [u8],
  has_return: Bool,
  time: Moment,
  tank_count: Size,
) -> Pattern? {
  proved require time_of_row(row) == time.micros(), row_format.is_sensor_row(row, tank_count)

  size = try RowSize.of(row.size + 1 + Int(has_return))
  of_time = try Pattern.of_time(row, time)
  speed_at = of_time.size
  speed_end = row.skip(speed_at, digits.all)
  prove speed_at == cell_start(row, 1), speed_end == digits_end(row, speed_at)
  if speed_end - speed_at > 4 or tank_count == 0 { return none }

  var bounds = of_time.bounds
  proof time_is_like(bounds, of_time.clock, row)
  bounds.allow_like(row, speed_at, size)
  is_moving = bounds.fix_motion(row, speed_at, speed_end)

  var cells = List<Cell>(), start = speed_at
  for tank in 0..tank_count {
    invariant cells.size == tank,
      start == cell_start(row, tank + 1),
      speed_end <= cell_end(row, start)
    invariant bounds.hold_time(of_time.clock),
      bounds.are_like(row, row.size),
      bounds.end_line(row.size, size)
    invariant every done in 0..tank {
      bounds.hold_cell(row, cell_start(row, done + 2), cells[done])
    }

    start += row[start..].find_or_end(',') + 1
    point = row.skip(start, digits.all)
    prove point == digits_end(row, start)
    if point - start > 4 { return none }

    // Any four digits could be above the largest height.
    if point - start == 4 { bounds.allow(start, '0', '5') }
    cells.push(Cell { at: point - 4, mask: cell_mask(point - start, row.get(point) == '.') })
  }

  Pattern { bounds, clock: of_time.clock, size, is_moving, cells, known_row: proof_only(row) }
}

fn cell_mask(whole_digits: Int, has_tenths: Bool) -> u64 {
  claim picks_cell(result, whole_digits, has_tenths)

  (whole, tenths) = (digits.mask(4 - whole_digits, 4), digits.mask(5, 5 + Int(has_tenths)))
  whole | tenths
}

// From `start` on, this allows any digit where the row has one, and otherwise only the row's own
// byte. Its line ending then takes up the rest of `size`.
fn Bounds.allow_like(edit self, row: [u8], start: Size, size: RowSize) {
  proved require start <= row.size < size <= row.size + 2, @are_like(row, start)
  claim @are_like(row, row.size),
    @end_line(row.size, size),
    @only_differ_within(old self, start, size)

  for at in start..row.size {
    if row[at].is_digit() { @allow(at, '0', '9') } else { @allow(at, row[at], row[at]) }
  }

  @allow(row.size, '\r', '\r')
  @allow(size - 1, '\n', '\n')
}

// Narrows the speed's whole digits, so that the rows that fit are all under 2 km/h, or none is.
// Returns whether they're moving.
fn Bounds.fix_motion(edit self, row: [u8], start: Int, point: Int) -> Bool {
  proved require 0 <= start <= point <= view_size,
    every at in start..point { @are_within(at, '0', '9') }
  claim every at in start..point { @are_within(at, '0', '9') }
  claim @hold_motion(start, point, result), @only_differ_within(old self, start, point)

  for at in start..point {
    least = least_moving(at, point)
    if row[at] >= least {
      @allow(at, least, '9')
      return true
    }

    @allow(at, '0', least - 1)
  }

  false
}

fn least_moving(at: Int, point: Int) -> u8 {
  if at < point and at + 1 == point { '2' } else { '1' }
}

pub fn Pattern.tank_count(self) -> Size { @cells.size }

pub spec fn Pattern.row_start(self, row: Int) -> Int { row * @size }

// The times of the text's first rows.
pub spec fn Pattern.level_times(self, text: [u8], count: Int) -> [Moment] {
  range_list(0, count).map(row => @time_at(text, @row_start(row)))
}

// What a row of the text says, going by the pattern.
pub spec fn Pattern.sensor_row(self, text: [u8], row: Int) -> SensorRow {
  at = @row_start(row)
  heights = if @is_moving {
    []
  } else {
    @cells.map(cell => height_in(text, at + cell.at, cell.mask))
  }

  SensorRow { time: @time_at(text, at), is_moving: @is_moving, heights }
}

pub spec fn Pattern.sensor_rows(self, text: [u8], run: Run) -> [SensorRow] {
  opaque

  claim result.size == run.count

  range_list(0, run.count).map(row => @sensor_row(text, row))
}

// Whether the run's lines are valid, and say these rows.
pub spec fn Run.says(self, text: [u8], tank_count: Int, rows: [SensorRow]) -> Bool {
  @lines_fill_it()
    and rows.size == @count
    and every i, row in rows { row_format.sensor_row_says(@row(text, i), tank_count, row) }
}

pub proof fn level_run_is_valid(pattern: Pattern, text: [u8], run: Run) {
  spec rows = pattern.sensor_rows(text, run)

  require pattern.tank_count() > 0, pattern.is_level_run(text, run)

  claim run.says(text, pattern.tank_count(), rows),
    motion.times_rise(rows),
    motion.span_of(rows) == run.span
  claim every row in rows { row.is_moving == pattern.is_moving }

  unfold pattern.sensor_rows(text, run)
  prove every i, row in rows {
    row_format.sensor_row_says(run.row(text, i), pattern.tank_count(), row)
  } by {
    fitting_level_row_is_valid(pattern, text, i)
  }

  prove every i, row in rows { row.time == pattern.level_times(text, run.count)[i] }
  spaced_times_rise(pattern.level_times(text, run.count))
}

// Every row that fits a pattern is valid, and says what the pattern makes of it.
proof fn fitting_level_row_is_valid(pattern: Pattern, text: [u8], row: Int) {
  require pattern.tank_count() > 0, pattern.fits_at(text, pattern.row_start(row))
  claim row_format.sensor_row_says(
    row_between(text, pattern.row_start(row), pattern.row_start(row + 1)),
    pattern.tank_count(),
    pattern.sensor_row(text, row),
  )

  at = pattern.row_start(row)
  bytes = row_between(text, at, at + pattern.size)
  row_is_alike(pattern, text, at)
  row_has_time(pattern, text, at, pattern.known_row.size)
  speed_fits(pattern, text, at)
  alike_cell_start(bytes, pattern.known_row, pattern.cells.size + 2)
  prove every tank, cell in pattern.cells {
    height_at(bytes, cell_start(bytes, tank + 2)) == Int(height_in(text, at + cell.at, cell.mask))
  } by {
    height_fits(pattern, text, at, tank)
  }
}

pub spec fn Pattern.is_level_run(self, text: [u8], run: Run) -> Bool {
  run.lines_fill_it()
    and run.size <= text.size
    and (every row, start in run.starts { start == @row_start(row) })
    and @run_has_times(run, @level_times(text, run.count))
    and every row in 0..run.count { @fits_at(text, @row_start(row)) }
}

// The longest run of a sensor log's rows, or none unless the first is later than `last_time`.
pub simd fn Pattern.level_run(self, text: [u8], last_time: Moment) -> Run? {
  proved require @fits_at(text, 0)
  claim if result is some(run) { @is_level_run(text, run) and last_time < run.span.from }

  if text.size < view_size { return none }
  proof time_fits(self, text, 0)
  from = @clock.time(text, 0)
  if from <= last_time { return none }

  // The copies stay in registers.
  (lowest, spread, size, clock_at) = (@bounds.lowest, @bounds.spread, @size, @clock.at)
  var at: Size = size, count = 1, last_digits = text.load_be64(clock_at)
  while at <= text.size - view_size and fits(text, at, lowest, spread) {
    invariant count >= 1,
      at == @row_start(count),
      at - size == @row_start(count - 1),
      @fits_at(text, at - size)
    invariant last_digits == text.load_be64(at - size + clock_at)
    invariant every row in 0..count { @fits_at(text, @row_start(row)) }
    invariant every row in 1..count { @is_later(text, @row_start(row - 1), @row_start(row)) }

    // Digits are in the same order as the times that they stand for.
    next_digits = text.load_be64(at + clock_at)
    if next_digits <= last_digits { break }
    proof later_digits(self, text, at - size, at)
    last_digits = next_digits
    at += size
    count += 1
  }

  proof time_fits(self, text, at - size)
  Run {
    count,
    size: at,
    span: Span { from, to: @clock.time(text, at - size) },
    starts: proof_only(range_list(0, count + 1).map(row => @row_start(row))),
  }
}

// Adds the times and heights of a run that `level_run` found in this text.
pub fn Pattern.add_readings(self, text: [u8], run: Run, edit readings: Readings) {
  proved require readings.has_columns(@cells.size), not @is_moving, @is_level_run(text, run)
  claim readings.has_columns(@cells.size),
    readings.rows() == (old readings).rows() + @sensor_rows(text, run)

  @add_level_times(text, run, edit readings.times)
  for tank, cell in @cells {
    invariant readings.heights.size == @cells.size
    invariant every other in 0..@cells.size {
      readings.heights[other]
        == if other < tank {
          (old readings.heights)[other] + heights_in(text, @cells[other], @size, run.count)
        } else {
          (old readings.heights)[other]
        }
    }

    prove every row in 0..run.count { is_readable(text, @row_start(row) + cell.at, cell.mask) } by {
      height_fits(self, text, @row_start(row), tank)
    }

    add_heights(text, cell, @size, run.count, edit readings.heights[tank])
  }

  spec kept = old readings.times.size
  prove every row in 0..kept { readings.row(row) == (old readings).row(row) }
  prove every row in 0..run.count { readings.row(kept + row) == @sensor_row(text, row) }
  proof unfold @sensor_rows(text, run)
}

inline fn Pattern.add_level_times(self, text: [u8], run: Run, edit times: List<Moment>) {
  proved require @is_level_run(text, run)
  claim times == old times + @level_times(text, run.count)

  if @has_every_second(run) {
    proof no_second_is_skipped(@level_times(text, run.count))
    return add_seconds(run, edit times)
  }

  for row in 0..run.count {
    invariant times == old times + @level_times(text, row)

    proof time_fits(self, text, @row_start(row))
    times.push(@clock.time(text, row * @size))
  }
}

spec fn heights_in(text: [u8], cell: Cell, step: Int, count: Int) -> [Height] {
  range_list(0, count).map(row => height_in(text, row * step + cell.at, cell.mask))
}

simd fn add_heights(
  text: [u8],
  cell: Cell,
  step: RowSize,
  count: Size,
  edit heights: List<Height>,
) {
  proved require are_readable(text, cell, step, count)
  claim heights == old heights + heights_in(text, cell, step, count)

  spec start = heights.size
  spec wanted = heights + heights_in(text, cell, step, count)
  (end, mask) = (heights.size + count, cell.mask)
  var at: Size = cell.at
  while heights.size < end and at + batch_size * view_size <= text.size {
    invariant heights.size >= start, at == (heights.size - start) * step + cell.at
    invariant every i in 0..min(heights.size, end) { heights[i] == wanted[i] }

    values = read_batch(text, at, step, mask)

    heights.extend(values)
    at += batch_size * step
  }

  heights.truncate(end)
  while heights.size < end {
    invariant start <= heights.size <= end, heights == wanted[..heights.size]

    proof row_is_readable(text, cell, step, count, heights.size - start, at)
    heights.push(digits.tenths(text.load_le64(at) & mask))
    proof tenths_are_height(text, at, mask)
    at += step
  }
}

inline fn read_batch(text: [u8], at: Size, step: RowSize, mask: u64) -> [Height; batch_size] {
  require at + batch_size * view_size <= text.size
  claim every k in 0..batch_size {
    if is_readable(text, at + k * step, mask) { result[k] == height_in(text, at + k * step, mask) }
  } by {
    if is_readable(text, at + k * step, mask) { tenths_are_height(text, at + k * step, mask) }
  }

  var words = [u64(0); batch_size], values = [u16(0); batch_size]
  for k in 0..batch_size { words[k] = text.load_le64(at + k * step) }
  for k in 0..batch_size { values[k] = digits.tenths(words[k] & mask) }
  values
}
