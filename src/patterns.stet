// Reads many rows of a log at once. Nearly every row looks like an earlier one, with other digits
// in the same places. So a valid row becomes a pattern, which gives a range for each byte, and one
// vector comparison then checks a whole row. Every row that fits a pattern has to be valid.
//
// Each hot loop is a `simd fn` that's called from ordinary code, so that it isn't inlined. They get
// narrower vectors or fewer registers if they share a function.
part engine_runs, level_runs, proofs/engine_runs, proofs/level_runs, proofs/patterns

import masks
import ./clocks { Clock }
import ./digits
import ./engine { EngineLog }
import ./levels { Readings }
import ./motion
import ./row_format {
  SensorRow, cell_end, cell_start, digit_at, digits_end, height_at, is_digit_at, number,
  row_between, time_of_row,
}
import ./units { Height, Span }

// A row is checked together with what follows it, up to this many bytes.
pub const view_size = 64

// Numbers are converted for this many rows at once.
const batch_size = 16

// This leaves room to load eight bytes around any cell.
type RowSize = Int where 1 <= it <= view_size - 8

// Byte k may be from `lowest[k]` to `lowest[k] + spread[k]`.
type Bounds { lowest: [u8; view_size] = [0; view_size], spread: [u8; view_size] = [255; view_size] }

spec fn Bounds.are_within(self, at: Int, lowest: u8, highest: u8) -> Bool {
  0 <= at < view_size and lowest <= @lowest[at] and Int(@lowest[at]) + @spread[at] <= highest
}

// Whether they only allow the clock's times, and a comma after each.
spec fn Bounds.hold_time(self, clock: Clock) -> Bool {
  @are_within(clock.known.size, ',', ',') and every at in 0..clock.known.size {
    clock.known[at] != ',' and @are_within(at, clock.range(at).0, clock.range(at).1)
  }
}

// The bytes from `size` on may be anything. `cells` are the heights of a sensor log's row.
pub type Pattern {
  bounds: Bounds,
  clock: Clock,
  size: RowSize,
  pub readonly is_moving: Bool = false,
  cells: List<Cell> = [],
  known_row: ProofOnly<List<u8>> = proof_only([]),
}
  claim @clock.known.size < @size, @bounds.hold_time(@clock)
  claim if @cells.is_empty() {
    @size == @clock.known.size + 1
  } else {
    @bounds.hold_sensor_row(@known_row, @size, @is_moving, @cells)
  }

pub spec fn Pattern.fits_at(self, text: [u8], at: Int) -> Bool {
  opaque

  claim if result { 0 <= at <= text.size - @size }

  0 <= at <= text.size - @size
    and every k in 0..@size { text[at + k] -% @bounds.lowest[k] <= @bounds.spread[k] }
}

// The time of a row that fits.
pub spec fn Pattern.time_at(self, text: [u8], at: Int) -> Moment {
  opaque
  Moment.checked_from_micros(@clock.micros(@clock.cell_at(text, at))) else Moment.epoch()
}

// A pattern for just a row's time and the comma after it. Returns none if the time is too unusual
// for a pattern.
pub fn Pattern.of_time(row: [u8], time: Moment) -> Pattern? {
  proved require time_of_row(row) == time.micros()
  claim if result is some(pattern) {
    pattern.clock.known == row[..cell_end(row, 0)]
      and pattern.size == cell_end(row, 0) + 1 == pattern.clock.known.size + 1
  }

  cell = row[..row.find_or_end(',')]
  size = try RowSize.of(cell.size + 1)
  clock = try Clock.of(cell, time)
  var bounds = Bounds {}
  for at in 0..cell.size {
    (lowest, highest) = clock.range_at(cell, at)
    bounds.allow(at, lowest, highest)
  }

  bounds.allow(cell.size, ',', ',')
  Pattern { bounds, clock, size }
}

fn Bounds.allow(edit self, at: Int, lowest: u8, highest: u8) {
  @lowest[at] = lowest
  @spread[at] = highest - lowest
}

// Whether the log has moved on from the times that this pattern allows.
pub fn Pattern.is_outdated_by(self, newer: Pattern) -> Bool { @clock.base < newer.clock.base }

inline fn fits(text: [u8], at: Size, lowest: [u8; view_size], spread: [u8; view_size]) -> Bool {
  require at + view_size <= text.size
  claim if result {
    every k in 0..view_size { text[at + k] -% lowest[k] <= spread[k] }
  }

  masks.bitmask_x64(k => text[at + k] -% lowest[k] > spread[k]) == 0
}

// The position of a pattern that the text's first row fits.
pub simd fn find(patterns: [Pattern], text: [u8]) -> Int? {
  require text.size >= view_size
  claim if result is some(i) {
    patterns.get(i) is some(pattern) and pattern.fits_at(text, 0)
  }

  for i, pattern in patterns {
    if fits(text, 0, pattern.bounds.lowest, pattern.bounds.spread) { return i }
  }

  none
}

// Consecutive rows at the start of a text, which fit one pattern and whose times rise. They take
// `size` bytes. A run stops short of any row that begins in the text's last `view_size` bytes.
// `starts` has where each line begins, and then where the last one ends.
pub data Run { count: Size, size: Size, span: Span, starts: ProofOnly<List<Int>> }

pub spec fn Run.lines_fill_it(self) -> Bool {
  @starts.size == @count + 1 and @starts[0] == 0 and @starts[@count] == @size
}

pub spec fn Run.row(self, text: [u8], row: Int) -> [u8] { row_at(text, @starts, row) }

spec fn row_at(text: [u8], starts: [Int], row: Int) -> [u8] {
  if 0 <= row < starts.size - 1 { row_between(text, starts[row], starts[row + 1]) } else { [] }
}

// Whether these are the times of the run's rows, which rise.
spec fn Pattern.run_has_times(self, run: Run, times: [Moment]) -> Bool {
  times.size == run.count
    and times.first() == run.span.from
    and times.last() == run.span.to
    and are_spaced(times, @least_step())
}

// In microseconds.
spec fn Pattern.least_step(self) -> Int {
  if @clock.has_whole_seconds() { 1_000_000 } else { 1 }
}

spec fn Pattern.is_later(self, text: [u8], earlier: Int, later: Int) -> Bool {
  @time_at(text, earlier).micros() + @least_step() <= @time_at(text, later).micros()
}

// Times that rise by whole seconds, and no more in all than this, rise by one each.
inline fn Pattern.has_every_second(self, run: Run) -> Bool {
  @clock.has_whole_seconds()
    and (run.span.to - run.span.from).micros() == 1_000_000 * (run.count - 1)
}

// In microseconds, up to the last that a Moment can have.
spec fn seconds_after(from: Moment, seconds: Int) -> Int {
  min(from.micros() + 1_000_000 * seconds, 1 << 59)
}

simd fn add_seconds(run: Run, edit times: List<Moment>) {
  spec start = old times.size
  claim times.size == start + run.count, times[..start] == old times
  claim every i in start..times.size {
    times[i].micros() == seconds_after(run.span.from, i - start)
  }

  end = times.size + run.count
  var next = [run.span.from; batch_size]
  for k in 0..batch_size { next[k] += 1s * k }
  while times.size < end {
    invariant every k in 0..batch_size {
      next[k].micros() == seconds_after(run.span.from, times.size - start + k)
    }

    times.extend(next)
    for k in 0..batch_size { next[k] += 1s * batch_size }
  }

  times.truncate(end)
}
