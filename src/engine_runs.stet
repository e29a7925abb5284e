// Reads runs of an engine log's rows. An amount that hovers around 10 or 100 keeps changing its
// width, so the pattern only covers the time. Separate passes find the lines, check their times and
// read their amounts, so that no row has to wait for the one before it.
part of patterns

// An engine log is read in blocks of up to this many views, which can't hold more than
// `max_block_rows` rows that fit a pattern.
const max_block_views = 64
const max_rows_per_view = 6
const max_block_rows = max_block_views * max_rows_per_view

// Scratch space. `starts` has where each line of a block begins, and `tails` its last eight bytes.
pub type Block {
  starts: [u16; max_block_rows + 1],
  tails: [u64; max_block_rows],
  amounts: [u32; max_block_rows],
}
  claim @starts[0] == 0

pub fn Block.new() -> Block {
  Block {
    starts: [0; max_block_rows + 1],
    tails: [0; max_block_rows],
    amounts: [0; max_block_rows],
  }
}

// Like `level_run`, for an engine log and a pattern of its time alone, and it also adds the rows to
// `log`.
pub fn Pattern.add_engine_run(
  self,
  text: [u8],
  last_time: Moment,
  edit block: Block,
  edit log: EngineLog,
) -> Run? {
  proved require @tank_count() == 0, log.times.size == log.used.size
  claim if result is some(run) {
    run.lines_fill_it()
      and run.size <= text.size
      and log.times.last() == run.span.to
      and has_added(log, old log, text, run.starts)
      and rise_after(log.times[old log.times.size..], last_time)
  } else {
    log == old log
  }

  // The blocks start small, so that little work is wasted if the run is short.
  var at: Size = 0, count = 0, latest = last_time, views = 2
  spec var starts: List<Int> = [0]
  loop {
    invariant at <= text.size,
      count >= 0,
      starts.size == count + 1,
      starts[0] == 0,
      starts[count] == at
    invariant has_added(log, old log, text, starts),
      rise_after(log.times[old log.times.size..], last_time)
    invariant if count == 0 {
      latest == last_time and log == old log
    } else {
      log.times.last() == latest
    }

    spec before = log
    part = @add_engine_block(text[at..], views, latest, edit block, edit log) else break
    proof blocks_join(old log, before, log, text, starts, part.starts)
    spec starts = joined(starts, part.starts)
    (at, count, latest) = (at + part.size, count + part.count, part.span.to)
    if part.size <= (views - 1) * view_size { break }
    views = min(2 * views, max_block_views)
  }

  if count == 0 { return none }
  span = Span { from: log.times[log.times.size - count], to: latest }
  Run { count, size: at, span, starts: proof_only(starts) }
}

// Whether the log is what it was before, and then what these lines say.
pub spec fn has_added(log: EngineLog, before: EngineLog, text: [u8], starts: [Int]) -> Bool {
  first = before.times.size
  log.used.size == log.times.size == first + starts.size - 1
    and starts.size > 0
    and log.times[..first] == before.times
    and log.used[..first] == before.used
    and every row in 0..starts.size - 1 {
      row_format.engine_row_says(
        row_at(text, starts, row),
        log.times[first + row],
        log.used[first + row],
      )
    }
}

fn Pattern.add_engine_block(
  self,
  text: [u8],
  views: Size,
  last_time: Moment,
  edit block: Block,
  edit log: EngineLog,
) -> Run? {
  proved require @tank_count() == 0, log.times.size == log.used.size
  claim if result is some(run) {
    run.lines_fill_it()
      and run.count > 0
      and (every start in run.starts { 0 <= start <= text.size })
      and log.times.last() == run.span.to
      and has_added(log, old log, text, run.starts)
      and rise_after(log.times[old log.times.size..], last_time)
  } else {
    log == old log
  }

  lines = block.find_lines(text, min(views, text.size / view_size - 1))
  count = block.read_amounts(@check_times(text, lines, edit block), @size)
  if count == 0 { return none }
  proof time_fits(self, text, 0)
  proof time_fits(self, text, block.starts[count - 1])
  span = Span { from: @clock.time(text, 0), to: @clock.time(text, block.starts[count - 1]) }
  if span.from <= last_time { return none }

  run = Run {
    count,
    size: block.starts[count],
    span,
    starts: proof_only(block.starts[..=count].map(start => Int(start))),
  }

  @add_block_times(text, block, run, edit log.times)
  prove every row in 0..count {
    row_format.engine_row_says(
      run.row(text, row),
      @time_at(text, block.starts[row]),
      block.amounts[row],
    )
  } by {
    fitting_engine_row_is_valid(
      self,
      text,
      block.starts[row],
      block.starts[row + 1],
      block.amounts[row],
    )
  }

  log.used.extend(block.amounts[..count])
  run
}

spec fn Pattern.block_times(self, text: [u8], block: Block, count: Int) -> [Moment] {
  block.starts.first_items(max(count, 0)).map(start => @time_at(text, start))
}

inline fn Pattern.add_block_times(
  self,
  text: [u8],
  block: Block,
  run: Run,
  edit times: List<Moment>,
) {
  proved require run.count <= max_block_rows,
    @run_has_times(run, @block_times(text, block, run.count))
  proved require every row in 0..run.count { @fits_at(text, block.starts[row]) }
  claim times == old times + @block_times(text, block, run.count)

  if @has_every_second(run) {
    proof no_second_is_skipped(@block_times(text, block, run.count))
    return add_seconds(run, edit times)
  }

  for start in block.starts[..run.count] {
    proof time_fits(self, text, start)
    times.push(@clock.time(text, start))
  }
}

// Whether each of the first lines ends with a line feed.
spec fn has_lines(starts: [u16], text: [u8], count: Int) -> Bool {
  count < starts.size and every line in 1..count + 1 { text.get(starts[line] - 1) == '\n' }
}

// Fills in `starts`, and returns the number of whole lines. It stops at a view with too many.
simd fn Block.find_lines(edit self, text: [u8], views: Int) -> Size {
  require views <= max_block_views, views * view_size <= text.size
  claim has_lines(@starts, text, result)

  var count: Size = 0
  for view in 0..views {
    // This shows that the writes below are in range, so they need no guards.
    invariant count <= view * max_rows_per_view

    at = view * view_size
    var ends = masks.bitmask_x64(k => text[at + k] == '\n')
    found = ends.count_ones()
    if found > max_rows_per_view { break }

    // Writing too many is quicker than a loop whose length can't be predicted.
    for k in 0..max_rows_per_view {
      invariant has_lines(@starts, text, count + min(k, found)),
        @starts[0] == 0,
        ends.count_ones() == max(found - k, 0)
      invariant every bit in 0..64 { not has_bit(ends, bit) or text[at + bit] == '\n' }

      @starts[count + k + 1] = u16(at + 1 + masks.first_set_bit(ends))
      ends = masks.clear_first_set_bit(ends)
    }

    count += found
  }

  count
}

spec fn Block.has_tail(self, text: [u8], row: Int) -> Bool {
  require 0 <= row < max_block_rows

  8 <= @starts[row + 1] <= text.size and @tails[row] == text.load_le64(@starts[row + 1] - 8)
}

spec fn Pattern.are_checked(self, text: [u8], block: Block, count: Int) -> Bool {
  count <= max_block_rows and every row in 0..count {
    block.has_tail(text, row)
      and @fits_at(text, block.starts[row])
      and (row == 0 or @is_later(text, block.starts[row - 1], block.starts[row]))
  }
}

// Returns how many of the block's first lines fit and have rising times, and fills in their
// `tails`.
simd fn Pattern.check_times(self, text: [u8], lines: Size, edit block: Block) -> Size {
  require lines <= max_block_rows
  claim result <= lines, block.starts == old block.starts, @are_checked(text, block, result)

  (lowest, spread, clock_at) = (@bounds.lowest, @bounds.spread, @clock.at)
  var at: Size = 0, last_digits: u64 = 0
  for row in 0..lines {
    invariant block.starts == old block.starts,
      at == block.starts[row],
      @are_checked(text, block, row)
    invariant row == 0
      or @fits_at(text, block.starts[row - 1])
        and last_digits == text.load_be64(block.starts[row - 1] + clock_at)

    if not fits(text, at, lowest, spread) { return row }
    next_digits = text.load_be64(at + clock_at)
    if next_digits <= last_digits { return row }
    proof if row > 0 { later_digits(self, text, block.starts[row - 1], at) }
    last_digits = next_digits
    at = block.starts[row + 1]
    block.tails[row] = text.load_le64(at - 8)
  }

  lines
}

spec fn Block.has_amounts(self, count: Int, time_size: RowSize) -> Bool {
  count <= max_block_rows and every row in 0..count {
    @amounts[row] != digits.no_number
      and is_amount(@amounts[row], @tails[row], @starts[row], @starts[row + 1], time_size)
  }
}

// Fills in `amounts`, and returns how many of the first rows have one.
simd fn Block.read_amounts(edit self, rows: Size, time_size: RowSize) -> Size {
  require rows <= max_block_rows
  claim result <= rows,
    @starts == old @starts,
    @tails == old @tails,
    @has_amounts(result, time_size)

  for first in 0..rows by batch_size {
    var amounts = [u32(0); batch_size]
    for k in 0..batch_size {
      invariant every done in 0..k {
        is_amount(
          amounts[done],
          @tails[first + done],
          @starts[first + done],
          @starts[first + done + 1],
          time_size,
        )
      }

      // Lanes past the last row have what an earlier block left, so their sizes may wrap.
      size = u32(@starts[first + k + 1]) -% u32(@starts[first + k]) -% u32(time_size)
      amounts[k] = digits.last_number(@tails[first + k], size)
    }

    for k in 0..batch_size { @amounts[first + k] = amounts[k] }
    missing = masks.bitmask_x16(k => amounts[k] == digits.no_number)
    if missing != 0 { return min(first + missing.trailing_zeros(), rows) }
  }

  rows
}
