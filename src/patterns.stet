// Reads many rows of a log at once. Nearly every row looks like an earlier one, with other digits
// in the same places. So a valid row becomes a pattern, which gives a range for each byte, and one
// vector comparison then checks a whole row. Every row that fits a pattern has to be valid.
import masks
import ./clocks { Clock }
import ./digits
import ./units { Span }

// A row is checked together with what follows it, up to this many bytes.
pub const view_size = 64

// This leaves room to load eight bytes around any cell.
type RowSize = Int where 1 <= it <= view_size - 4

// The eight bytes from `at` have up to four whole digits, and then the point and the tenths.
// `mask` picks the digits that the cell has.
pub type Cell { at: digits.Offset, mask: u64 }

// Byte k may be from `lowest[k]` to `lowest[k] + spread[k]`. `size` includes the line ending.
// `cells` are the heights of a sensor log's row, or the amount of an engine log's.
pub type Pattern {
  lowest: [u8; view_size] = [0; view_size],
  spread: [u8; view_size] = [255; view_size],
  clock: Clock,
  pub readonly size: RowSize,
  pub readonly is_moving: Bool = false,
  pub readonly cells: List<Cell> = [],
}

// `line` has to be a valid row with its line ending, and `time` its time. Returns none if it's too
// unusual for a pattern.
pub fn Pattern.of(line: [u8], time: Moment, has_speed: Bool) -> Pattern? {
  size = try RowSize.of(line.size)
  var end = line.find_or_end(',')
  var pattern = Pattern { size, clock: try Clock.of(line[..end], time) }
  pattern.lowest[..size].copy_from(line)
  pattern.spread[..size].fill(0)
  clock = pattern.clock
  clock.each_changing_digit(line, (at, highest) => pattern.allow(at, '0', highest))

  var is_speed = has_speed
  while line[end] == ',' {
    start = end + 1
    point = line.skip(start, digits.all)
    end = if line[point] == '.' { line.skip(point + 1, digits.all) } else { point }
    if point - start > 4 { return none }
    for at in start..end {
      if at != point { pattern.allow(at, '0', '9') }
    }

    if is_speed {
      pattern.fix_motion(line, start, point)
    } else {
      // Any four digits could be above the largest height.
      if has_speed and point - start == 4 { pattern.allow(start, '0', '5') }
      tenths = digits.mask(5, if end > point { 6 } else { 5 })
      pattern.cells.push(Cell { at: point - 4, mask: digits.mask(4 + start - point, 4) | tenths })
    }

    is_speed = false
  }

  pattern
}

fn Pattern.allow(edit self, at: Int, lowest: u8, highest: u8) {
  @lowest[at] = lowest
  @spread[at] = highest - lowest
}

// Narrows the speed's whole digits, so that the rows that fit are all under 2 km/h, or none is.
fn Pattern.fix_motion(edit self, line: [u8], start: Int, point: Int) {
  for at in start..point {
    least_moving: u8 = if at == point - 1 { '2' } else { '1' }
    if line[at] >= least_moving {
      @allow(at, least_moving, '9')
      @is_moving = true
      return
    }

    @allow(at, '0', least_moving - 1)
  }
}

// Whether the log has moved on from the times that this pattern allows.
pub fn Pattern.is_outdated_by(self, newer: Pattern) -> Bool { @clock.base < newer.clock.base }

inline fn fits(text: [u8], at: Size, lowest: [u8; view_size], spread: [u8; view_size]) -> Bool {
  require at + view_size <= text.size

  masks.bitmask_x64(k => text[at + k] -% lowest[k] > spread[k]) == 0
}

// The position of a pattern that the text's first row fits.
pub inline fn find(patterns: [Pattern], text: [u8]) -> Int? {
  require text.size >= view_size

  for i, pattern in patterns {
    if fits(text, 0, pattern.lowest, pattern.spread) { return i }
  }

  none
}

// Consecutive rows at the start of `text`, which fit one pattern and whose times rise.
pub type Run { text: [u8], pub readonly count: Size, pub readonly span: Span }

// The longest run that ends within `view_size` of the text's end. The first row has to fit. Returns
// none unless it's later than `last_time`.
pub inline fn Pattern.run(self, text: [u8], last_time: Moment) -> Run? {
  require text.size >= view_size

  from = @clock.time(text, 0)
  if from <= last_time { return none }

  var lowest = [u8(0); view_size], spread = [u8(0); view_size]
  for k in 0..view_size { (lowest[k], spread[k]) = (@lowest[k], @spread[k]) }

  (size, clock_at) = (@size, @clock.at)
  var at: Size = size, count = 1, last_digits = text.load_be64(clock_at)
  while at <= text.size - view_size and fits(text, at, lowest, spread) {
    // Digits are in the same order as the times that they stand for.
    next_digits = text.load_be64(at + clock_at)
    if next_digits <= last_digits { break }
    last_digits = next_digits
    at += size
    count += 1
  }

  Run { text, count, span: Span { from, to: @clock.time(text, at - size) } }
}

pub simd fn Pattern.append_times(self, run: Run, edit times: List<Moment>) {
  // Times that rise by whole seconds, and no more in all than this, rise by one each.
  if @clock.has_whole_seconds() and run.span.to - run.span.from == 1s * (run.count - 1) {
    for i in 0..run.count { times.push(run.span.from + 1s * i) }
  } else {
    for i in 0..run.count { times.push(@clock.time(run.text, i * @size)) }
  }
}

pub simd fn Pattern.append_tenths(self, run: Run, cell: Cell, edit column: List<u16>) {
  for i in 0..run.count {
    column.push(digits.tenths(run.text.load_le64(i * @size + cell.at) & cell.mask))
  }
}

pub simd fn Pattern.append_wholes(self, run: Run, cell: Cell, edit column: List<u32>) {
  for i in 0..run.count {
    column.push(digits.first_four(run.text.load_le64(i * @size + cell.at) & cell.mask))
  }
}
