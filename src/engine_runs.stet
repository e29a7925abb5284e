// Reads runs of an engine log's rows. An amount that hovers around 10 or 100 keeps changing its
// width, so the pattern only covers the time. Separate passes find the lines, check their times and
// read their amounts, so that no row has to wait for the one before it.
part of patterns

// An engine log is read in blocks of up to this many views, which can't hold more than
// `max_block_rows` rows that fit a pattern.
const max_block_views = 64
const max_rows_per_view = 6
const max_block_rows = max_block_views * max_rows_per_view

// Scratch space. `starts` has where each line of a block begins, and `tails` its last eight bytes.
pub type Block {
  starts: [u16; max_block_rows + 1],
  tails: [u64; max_block_rows],
  amounts: [u32; max_block_rows],
}
  claim @starts[0] == 0

pub fn Block.new() -> Block {
  Block {
    starts: [0; max_block_rows + 1],
    tails: [0; max_block_rows],
    amounts: [0; max_block_rows],
  }
}

// Like `level_run`, for an engine log and a pattern of its time alone, and it also adds the rows to
// `log`.
pub fn Pattern.add_engine_run(
  self,
  text: [u8],
  last_time: Moment,
  edit block: Block,
  edit log: EngineLog,
) -> Run? {
  claim if result is some(run) { run.size <= text.size and log.used.size > 0 }

  // The blocks start small, so that little work is wasted if the run is short.
  var at: Size = 0, count = 0, latest = last_time, views = 2
  while @add_engine_block(text[at..], views, latest, edit block, edit log) is some(part) {
    invariant at <= text.size, 0 <= count <= log.used.size

    (at, count, latest) = (at + part.size, count + part.count, part.span.to)
    if part.size <= (views - 1) * view_size { break }
    views = min(2 * views, max_block_views)
  }

  if count == 0 { return none }
  Run { count, size: at, span: Span { from: log.times[log.times.size - count], to: latest } }
}

fn Pattern.add_engine_block(
  self,
  text: [u8],
  views: Size,
  last_time: Moment,
  edit block: Block,
  edit log: EngineLog,
) -> Run? {
  claim if result is some(run) {
    log.times == old log.times + @block_times(text, block, run.count)
      and @run_has_times(run, @block_times(text, block, run.count))
      and last_time < run.span.from
      and run.size <= text.size
      and log.used.size == old log.used.size + run.count
  } else {
    log == old log
  }

  lines = block.find_lines(text, min(views, text.size / view_size - 1))
  count = block.read_amounts(@check_times(text, lines, edit block), @size)
  if count == 0 { return none }
  proof time_fits(self, text, 0)
  proof time_fits(self, text, block.starts[count - 1])
  span = Span { from: @clock.time(text, 0), to: @clock.time(text, block.starts[count - 1]) }
  if span.from <= last_time { return none }

  run = Run { count, size: block.starts[count], span }
  @add_block_times(text, block, run, edit log.times)
  log.used.extend(block.amounts[..count])
  run
}

spec fn Pattern.block_times(self, text: [u8], block: Block, count: Int) -> [Moment] {
  block.starts.first_items(max(count, 0)).map(start => @time_at(text, start))
}

inline fn Pattern.add_block_times(
  self,
  text: [u8],
  block: Block,
  run: Run,
  edit times: List<Moment>,
) {
  proved require run.count <= max_block_rows,
    @run_has_times(run, @block_times(text, block, run.count))
  proved require every row in 0..run.count { @fits_at(text, block.starts[row]) }
  claim times == old times + @block_times(text, block, run.count)

  if @has_every_second(run) {
    proof no_second_is_skipped(@block_times(text, block, run.count))
    return add_seconds(run, edit times)
  }

  for row, start in block.starts[..run.count] {
    invariant times == old times + @block_times(text, block, row)

    proof time_fits(self, text, start)
    times.push(@clock.time(text, start))
  }
}

// Whether each of the first lines ends with a line feed.
spec fn has_lines(starts: [u16], text: [u8], count: Int) -> Bool {
  count < starts.size and every line in 1..count + 1 { text.get(starts[line] - 1) == '\n' }
}

// Fills in `starts`, and returns the number of whole lines. It stops at a view with too many.
simd fn Block.find_lines(edit self, text: [u8], views: Int) -> Size {
  require views <= max_block_views, views * view_size <= text.size
  claim has_lines(@starts, text, result)

  var count: Size = 0
  for view in 0..views {
    // This shows that the writes below are in range, so they need no guards.
    invariant count <= view * max_rows_per_view
    invariant has_lines(@starts, text, count), @starts[0] == 0

    at = view * view_size
    var ends = masks.bitmask_x64(k => text[at + k] == '\n')
    found = ends.count_ones()
    if found > max_rows_per_view { break }

    // Writing too many is quicker than a loop whose length can't be predicted.
    for k in 0..max_rows_per_view {
      invariant has_lines(@starts, text, count + min(k, found)),
        @starts[0] == 0,
        ends.count_ones() == max(found - k, 0)
      invariant every bit in 0..64 { not has_bit(ends, bit) or text[at + bit] == '\n' }

      @starts[count + k + 1] = u16(at + 1 + masks.first_set_bit(ends))
      ends = masks.clear_first_set_bit(ends)
    }

    count += found
  }

  count
}

spec fn Pattern.are_checked(self, text: [u8], block: Block, count: Int) -> Bool {
  count <= max_block_rows and every row in 0..count {
    @fits_at(text, block.starts[row])
      and (row == 0 or @is_later(text, block.starts[row - 1], block.starts[row]))
  }
}

// Returns how many of the block's first lines fit and have rising times, and fills in their
// `tails`.
simd fn Pattern.check_times(self, text: [u8], lines: Size, edit block: Block) -> Size {
  require lines <= max_block_rows
  claim result <= lines, block.starts == old block.starts, @are_checked(text, block, result)

  (lowest, spread, clock_at) = (@bounds.lowest, @bounds.spread, @clock.at)
  var at: Size = 0, last_digits: u64 = 0
  for row in 0..lines {
    invariant block.starts == old block.starts,
      at == block.starts[row],
      @are_checked(text, block, row)
    invariant row == 0
      or @fits_at(text, block.starts[row - 1])
        and last_digits == text.load_be64(block.starts[row - 1] + clock_at)

    if not fits(text, at, lowest, spread) { return row }
    next_digits = text.load_be64(at + clock_at)
    if next_digits <= last_digits { return row }
    prove @fits_at(text, at)
    proof if row > 0 { later_digits(self, text, block.starts[row - 1], at) }
    last_digits = next_digits
    at = block.starts[row + 1]
    block.tails[row] = text.load_le64(at - 8)
  }

  lines
}

// Fills in `amounts`, and returns how many of the first rows have one.
simd fn Block.read_amounts(edit self, rows: Size, time_size: RowSize) -> Size {
  require rows <= max_block_rows

  for first in 0..rows by batch_size {
    var amounts = [u32(0); batch_size]
    for k in 0..batch_size {
      // Lanes past the last row have what an earlier block left, so their sizes may wrap.
      size = u32(@starts[first + k + 1]) -% u32(@starts[first + k]) -% u32(time_size)
      amounts[k] = digits.last_number(@tails[first + k], size)
    }

    for k in 0..batch_size { @amounts[first + k] = amounts[k] }
    missing = masks.bitmask_x16(k => amounts[k] == digits.no_number)
    if missing != 0 { return min(first + missing.trailing_zeros(), rows) }
  }

  rows
}
