// Reads runs of a sensor log's rows, which are all of one width.
part of patterns

spec fn Pattern.row_start(self, row: Int) -> Int { row * @size }

// The times of the text's first rows.
pub spec fn Pattern.level_times(self, text: [u8], count: Int) -> [Moment] {
  range_list(0, count).map(row => @time_at(text, @row_start(row)))
}

pub spec fn Pattern.is_level_run(self, text: [u8], run: Run) -> Bool {
  run.size == @row_start(run.count) <= text.size
    and @run_has_times(run, @level_times(text, run.count))
    and every row in 0..run.count { @fits_at(text, @row_start(row)) }
}

// The longest run of a sensor log's rows, or none unless the first is later than `last_time`.
pub simd fn Pattern.level_run(self, text: [u8], last_time: Moment) -> Run? {
  proved require @fits_at(text, 0)
  claim if result is some(run) { @is_level_run(text, run) and last_time < run.span.from }

  if text.size < view_size { return none }
  proof time_fits(self, text, 0)
  from = @clock.time(text, 0)
  if from <= last_time { return none }

  // The copies stay in registers.
  (lowest, spread, size, clock_at) = (@bounds.lowest, @bounds.spread, @size, @clock.at)
  var at: Size = size, count = 1, last_digits = text.load_be64(clock_at)
  while at <= text.size - view_size and fits(text, at, lowest, spread) {
    invariant count >= 1,
      at == @row_start(count),
      at - size == @row_start(count - 1),
      @fits_at(text, at - size)
    invariant last_digits == text.load_be64(at - size + clock_at)
    invariant every row in 0..count { @fits_at(text, @row_start(row)) }
    invariant every row in 1..count { @is_later(text, @row_start(row - 1), @row_start(row)) }

    // Digits are in the same order as the times that they stand for.
    next_digits = text.load_be64(at + clock_at)
    if next_digits <= last_digits { break }
    proof later_digits(self, text, at - size, at)
    last_digits = next_digits
    at += size
    count += 1
  }

  proof time_fits(self, text, at - size)
  Run { count, size: at, span: Span { from, to: @clock.time(text, at - size) } }
}

// Adds the times and heights of a run that `level_run` found in this text.
pub fn Pattern.add_readings(self, text: [u8], run: Run, edit readings: Readings) {
  proved require @is_level_run(text, run)
  claim readings.times == old readings.times + @level_times(text, run.count)

  @add_level_times(text, run, edit readings.times)
  for tank, cell in @cells {
    add_heights(text[cell.at..], @size, run.count, cell.mask, edit readings.heights[tank])
  }
}

inline fn Pattern.add_level_times(self, text: [u8], run: Run, edit times: List<Moment>) {
  proved require @is_level_run(text, run)
  claim times == old times + @level_times(text, run.count)

  if @has_every_second(run) {
    proof no_second_is_skipped(@level_times(text, run.count))
    return add_seconds(run, edit times)
  }

  for row in 0..run.count {
    invariant times == old times + @level_times(text, row)

    proof time_fits(self, text, @row_start(row))
    times.push(@clock.time(text, row * @size))
  }
}

simd fn add_heights(text: [u8], step: RowSize, count: Size, mask: u64, edit heights: List<Height>) {
  var at: Size = 0
  end = heights.size + count
  while heights.size < end and at + batch_size * view_size <= text.size {
    var words = [u64(0); batch_size], values = [u16(0); batch_size]
    for k in 0..batch_size { words[k] = text.load_le64(at + k * step) }
    for k in 0..batch_size { values[k] = digits.tenths(words[k] & mask) }
    heights.extend(values)
    at += batch_size * step
  }

  heights.truncate(end)
  while heights.size < end {
    heights.push(digits.tenths(text.load_le64(at) & mask))
    at += step
  }
}
