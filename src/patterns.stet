// Reads many rows of a log at once. Nearly every row looks like an earlier one, with other digits
// in the same places. So a valid row becomes a pattern, which gives a range for each byte, and one
// vector comparison then checks a whole row. Every row that fits a pattern has to be valid.
//
// Each hot loop is a `simd fn` that's called from ordinary code, so that it isn't inlined. They get
// narrower vectors or fewer registers if they share a function.
part engine_runs, level_runs

import masks
import ./clocks { Clock }
import ./digits
import ./engine { EngineLog }
import ./levels { Readings }
import ./units { Height, Span }

// A row is checked together with what follows it, up to this many bytes.
pub const view_size = 64

// Numbers are converted for this many rows at once.
const batch_size = 16

// This leaves room to load eight bytes around any cell.
type RowSize = Int where 1 <= it <= view_size - 8

// The eight bytes from `at` have up to four whole digits, and then the point and the tenths.
// `mask` picks the digits that the cell has.
type Cell { at: digits.Offset, mask: u64 }

// Byte k may be from `lowest[k]` to `lowest[k] + spread[k]`. Those from `size` on may be
// anything. `cells` are the heights of a sensor log's row.
pub type Pattern {
  lowest: [u8; view_size] = [0; view_size],
  spread: [u8; view_size] = [255; view_size],
  clock: Clock,
  size: RowSize,
  pub readonly is_moving: Bool = false,
  cells: List<Cell> = [],
}

// A pattern for just a row's time and the comma after it. `line` has to be a valid row, and `time`
// its time. Returns none if it's too unusual for a pattern.
pub fn Pattern.of_time(line: [u8], time: Moment) -> Pattern? {
  size = try RowSize.of(line.find_or_end(',') + 1)
  clock = try Clock.of(line[..size - 1], time)
  var pattern = Pattern { size, clock }
  for at, byte in line[..size] { pattern.allow(at, byte, byte) }
  clock.each_changing_digit(line, (at, highest) => pattern.allow(at, '0', highest))
  pattern
}

// The same for a whole row of a sensor log, with its line ending.
pub fn Pattern.of_level_row(line: [u8], time: Moment) -> Pattern? {
  size = try RowSize.of(line.size)
  var pattern = try Pattern.of_time(line, time)
  speed_at = replace(edit pattern.size, size)
  for at in speed_at..size {
    byte = line[at]
    if byte.is_digit() { pattern.allow(at, '0', '9') } else { pattern.allow(at, byte, byte) }
  }

  for start in speed_at..size {
    if line[start - 1] != ',' { continue }
    point = line.skip(start, digits.all)
    if point - start > 4 { return none }
    if start == speed_at {
      pattern.fix_motion(line, start, point)
      continue
    }

    // Any four digits could be above the largest height.
    if point - start == 4 { pattern.allow(start, '0', '5') }
    tenths = if line[point] == '.' { digits.mask(5, 6) } else { 0 }
    pattern.cells.push(Cell { at: point - 4, mask: digits.mask(4 + start - point, 4) | tenths })
  }

  pattern
}

fn Pattern.allow(edit self, at: Int, lowest: u8, highest: u8) {
  @lowest[at] = lowest
  @spread[at] = highest - lowest
}

// Narrows the speed's whole digits, so that the rows that fit are all under 2 km/h, or none is.
fn Pattern.fix_motion(edit self, line: [u8], start: Int, point: Int) {
  for at in start..point {
    least_moving: u8 = if at == point - 1 { '2' } else { '1' }
    if line[at] >= least_moving {
      @allow(at, least_moving, '9')
      @is_moving = true
      return
    }

    @allow(at, '0', least_moving - 1)
  }
}

// Whether the log has moved on from the times that this pattern allows.
pub fn Pattern.is_outdated_by(self, newer: Pattern) -> Bool { @clock.base < newer.clock.base }

inline fn fits(text: [u8], at: Size, lowest: [u8; view_size], spread: [u8; view_size]) -> Bool {
  require at + view_size <= text.size

  masks.bitmask_x64(k => text[at + k] -% lowest[k] > spread[k]) == 0
}

// The position of a pattern that the text's first row fits.
pub simd fn find(patterns: [Pattern], text: [u8]) -> Int? {
  require text.size >= view_size

  for i, pattern in patterns {
    if fits(text, 0, pattern.lowest, pattern.spread) { return i }
  }

  none
}

// Consecutive rows at the start of a text, which fit one pattern and whose times rise. They take
// `size` bytes. A run stops short of any row that begins in the text's last `view_size` bytes.
pub data Run { count: Size, size: Size, span: Span }

// Times that rise by whole seconds, and no more in all than this, rise by one each.
inline fn Pattern.has_every_second(self, run: Run) -> Bool {
  @clock.has_whole_seconds() and (run.span.to - run.span.from).seconds() == run.count - 1
}

simd fn add_seconds(run: Run, edit times: List<Moment>) {
  end = times.size + run.count
  var next = [run.span.from; batch_size]
  for k in 0..batch_size { next[k] += 1s * k }
  while times.size < end {
    times.extend(next)
    for k in 0..batch_size { next[k] += 1s * batch_size }
  }

  times.truncate(end)
}
