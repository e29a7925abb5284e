// How much fuel the engine burned between two moments.
import ./levels { Measurements }
import ./stats
import ./units { Milliliters, Percent, Span, share_of }

// Each row has the fuel that was burned since the row before it. The times rise.
pub data EngineLog { times: List<Moment>, used: List<Milliliters> }

// A row of the log that was kept. `total` is the sum of all the rows up to and including it.
data Checkpoint { previous_row: Moment?, time: Moment, used: Milliliters, total: Size }

// An engine can only be asked about the times of its truck's levels and full tanks. It has a
// checkpoint for the first row at or after each of those, and one for the last row.
// `unmetered_drives` are those that the log misses a part of, in order.
pub type Engine {
  checkpoints: List<Checkpoint>,
  pub readonly tolerance: Percent,
  unmetered_drives: List<Span>,
}

// Milliliters, give or take `uncertainty`. If it isn't complete, more may have been burned.
pub data Burn { volume: Size, uncertainty: Size, is_complete: Bool }

// Adds up an engine log as it's read. `covered` has the times that are within `reach` of a row.
pub type Meter {
  measured: read Measurements,
  next_measured: Moment?,
  reach: Duration,
  checkpoints: List<Checkpoint> = [],
  last_row: Checkpoint? = none,
  covered: List<Span> = [],
}

// While the truck drives, the log is expected to have a row at least once in `max_gap`.
pub fn Meter.new(measured: Measurements, max_gap: Duration) -> Meter {
  Meter { measured, next_measured: measured.next_time(none), reach: max_gap / 2 }
}

// Rows are searched for a gap this many at a time, and only taken singly where there is one.
const rows_per_gap_search = 257

// Adds the log's next rows.
pub fn Meter.add(edit self, rows: EngineLog) {
  for times in rows.times.chunks(rows_per_gap_search) { @cover(times) }

  var start = 0
  while start < rows.times.size {
    end = if @next_measured is some(moment) {
      min(rows.times.partition_point(time => time < moment) + 1, rows.times.size)
    } else {
      rows.times.size
    }

    row = Checkpoint {
      previous_row: if end > 1 { rows.times[end - 2] } else { @last_row?.time },
      time: rows.times[end - 1],
      used: rows.used[end - 1],
      total: (@last_row?.total else 0) + stats.total(rows.used[start..end]),
    }

    if @next_measured is some(moment) and moment <= row.time {
      @checkpoints.push(row)
      @next_measured = @measured.next_time(row.time)
    }

    @last_row = row
    start = end
  }
}

fn Meter.cover(edit self, times: [Moment]) {
  // Nearly always there's no gap among the rows, and they can be taken together.
  step = if longest_wait(times) <= (@reach * 2).micros() { times.size } else { 1 }
  for rows in times.chunks(step) {
    span = Span { from: rows[0] - @reach, to: rows[rows.size - 1] + @reach }
    if @covered.last() is some(last) and span.from <= last.to {
      @covered[@covered.size - 1].to = span.to
    } else {
      @covered.push(span)
    }
  }
}

// The longest time between two rows, in microseconds.
simd fn longest_wait(times: [Moment]) -> Int {
  var longest = 0
  for i in 1..times.size {
    longest = max(longest, times[i].micros() - times[i - 1].micros())
  }

  longest
}

// `tolerance` is how far off the engine's meter may be.
pub fn Meter.finish(take self, drives: [Span], tolerance: Percent) -> Engine {
  if @last_row is some(row) and @checkpoints.last() != row { @checkpoints.push(row) }
  unmetered_drives = drives.filter(drive => not @covers(drive))
  Engine { checkpoints: take @checkpoints, tolerance, unmetered_drives }
}

fn Meter.covers(self, drive: Span) -> Bool {
  @covered.get(@covered.partition_point(span => span.to < drive.to)) is some(around)
    and around.from <= drive.from
}

// `logged` adds up the rows that aren't after some moment. `pending` is the most fuel that may have
// been burned before that moment, but logged after it.
data Consumption { logged: Size, pending: Size = 0 }

fn Engine.first_row_from(self, moment: Moment) -> Checkpoint? {
  row = try @checkpoints.get(@checkpoints.partition_point(each => each.time < moment))
  if row.previous_row is some(previous) and moment <= previous {
    panic("only the times of levels and full tanks are asked about")
  }

  row
}

// The time of the first row at or after this moment.
pub fn Engine.next_row_time(self, moment: Moment) -> Moment? { @first_row_from(moment)?.time }

fn Engine.consumption_at(self, moment: Moment) -> Consumption {
  row = @first_row_from(moment)
    else return Consumption { logged: @checkpoints.last()?.total else 0 }
  if row.time == moment { return Consumption { logged: row.total } }
  Consumption { logged: row.total - row.used, pending: row.used }
}

// Adds up the rows that are after `from`, and not after `to`.
pub fn Engine.volume_burned(self, from: Moment, to: Moment) -> Size {
  require from <= to

  @consumption_at(to).logged - @consumption_at(from).logged
}

// How far off the volume that was burned between these moments may be.
pub fn Engine.uncertainty_of(self, volume: Size, from: Moment, to: Moment) -> Size {
  // What's pending at the start makes the sum too large, and what's pending at the end too small.
  share_of(volume, @tolerance) + max(@consumption_at(from).pending, @consumption_at(to).pending)
}

pub fn Engine.burned(self, from: Moment, to: Moment) -> Burn {
  require from <= to

  volume = @volume_burned(from, to)
  next_unmetered = @unmetered_drives.get(@unmetered_drives.partition_point(d => d.to <= from))
  Burn {
    volume,
    uncertainty: @uncertainty_of(volume, from, to),
    is_complete: not (next_unmetered is some(drive) and drive.from < to),
  }
}
