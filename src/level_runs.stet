// Reads runs of a sensor log's rows, which are all of one width.
part of patterns

// The longest run of a sensor log's rows. The first has to fit, and this returns none unless it's
// later than `last_time`.
pub simd fn Pattern.level_run(self, text: [u8], last_time: Moment) -> Run? {
  if text.size < view_size { return none }
  from = @clock.time(text, 0)
  if from <= last_time { return none }

  // The copies stay in registers.
  (lowest, spread, size, clock_at) = (@lowest, @spread, @size, @clock.at)
  var at: Size = size, count = 1, last_digits = text.load_be64(clock_at)
  while at <= text.size - view_size and fits(text, at, lowest, spread) {
    // Digits are in the same order as the times that they stand for.
    next_digits = text.load_be64(at + clock_at)
    if next_digits <= last_digits { break }
    last_digits = next_digits
    at += size
    count += 1
  }

  Run { count, size: at, span: Span { from, to: @clock.time(text, at - size) } }
}

// Adds the times and heights of a run that `level_run` found in this text.
pub fn Pattern.add_readings(self, text: [u8], run: Run, edit readings: Readings) {
  if @has_every_second(run) {
    add_seconds(run, edit readings.times)
  } else {
    for row in 0..run.count { readings.times.push(@clock.time(text, row * @size)) }
  }

  for tank, cell in @cells {
    add_heights(text[cell.at..], @size, run.count, cell.mask, edit readings.heights[tank])
  }
}

simd fn add_heights(text: [u8], step: RowSize, count: Size, mask: u64, edit heights: List<Height>) {
  var at: Size = 0
  end = heights.size + count
  while heights.size < end and at + batch_size * view_size <= text.size {
    var words = [u64(0); batch_size], values = [u16(0); batch_size]
    for k in 0..batch_size { words[k] = text.load_le64(at + k * step) }
    for k in 0..batch_size { values[k] = digits.tenths(words[k] & mask) }
    heights.extend(values)
    at += batch_size * step
  }

  heights.truncate(end)
  while heights.size < end {
    heights.push(digits.tenths(text.load_le64(at) & mask))
    at += step
  }
}
