// How much fuel the engine burned between two moments.
part proofs/engine

import ./levels { FullTank, Level, Measurements, are_in_order, full_tanks_are_in_order }
import ./rows { EngineRow }
import ./stats
import ./units { Milliliters, Percent, Span, share_of }

// Each row has the fuel that was burned since the row before it. The times rise.
pub data EngineLog { times: List<Moment>, used: List<Milliliters> }

pub spec fn EngineLog.rows(self) -> [EngineRow] {
  range_list(0, @times.size)
    .map(at => EngineRow { time: @times.get(at) else Moment.epoch(), used: @used.get(at) else 0 })
}

pub spec fn times_rise(rows: [EngineRow]) -> Bool {
  every later in 0..rows.size {
    every earlier in 0..later { rows[earlier].time < rows[later].time }
  }
}

// The sum of the rows that are after `from`, and not after `to`.
pub spec fn logged_between(rows: [EngineRow], from: Moment, to: Moment) -> Int {
  opaque
  rows.sum(row => if from < row.time <= to { Int(row.used) } else { 0 })
}

// What the first row after this moment has, unless there's a row at the moment itself.
pub spec fn pending_at(rows: [EngineRow], moment: Moment) -> Int {
  opaque
  at = rows.find_where(row => row.time >= moment) else return 0
  if rows[at].time == moment { 0 } else { rows[at].used }
}

// Every row so far. Only proofs have them, so they make no difference to `==`.
type WholeLog { rows: ProofOnly<List<EngineRow>> = proof_only([]) }
  claim times_rise(@rows)

WholeLog is Equal {
  fn equals(self, _other: WholeLog) -> Bool { true }
}

// A row of the log that was kept. `total` is the sum of all the rows up to and including it.
data Checkpoint { previous_row: Moment?, time: Moment, used: Milliliters, total: Size }

spec fn Checkpoint.is_row(self, rows: [EngineRow], at: Int) -> Bool {
  rows.get(at) == EngineRow { time: @time, used: @used }
    and @previous_row == rows.get(at - 1)?.time
    and @total == rows[..at + 1].sum(row => Int(row.used))
}

spec fn Checkpoint.is_from(self, rows: [EngineRow]) -> Bool {
  opaque
  any at in 0..rows.size { @is_row(rows, at) }
}

// Whether it's the first row at or after this moment.
spec fn Checkpoint.follows(self, moment: Moment) -> Bool {
  moment <= @time and not (@previous_row is some(previous) and moment <= previous)
}

spec fn are_from(checkpoints: [Checkpoint], rows: [EngineRow]) -> Bool {
  (every checkpoint in checkpoints { checkpoint.is_from(rows) })
    and every later in 0..checkpoints.size {
      every earlier in 0..later { checkpoints[earlier].time <= checkpoints[later].time }
    }
}

spec fn begin_with_first_row(checkpoints: [Checkpoint], rows: [EngineRow]) -> Bool {
  rows.size == 0
    or checkpoints.size > 0
      and checkpoints[0].time == rows[0].time
      and checkpoints[0].previous_row is none
}

spec fn is_kept(checkpoints: [Checkpoint], moment: Moment) -> Bool {
  any checkpoint in checkpoints { checkpoint.follows(moment) }
}

// Within its log, an engine can only be asked about the times of its truck's levels and full tanks.
// It has a checkpoint for the first row at or after each of those, and for both ends of the log.
// `unmetered_drives` are those that the log misses a part of, in order.
pub type Engine {
  checkpoints: List<Checkpoint>,
  pub readonly tolerance: Percent,
  unmetered_drives: List<Span>,
  log: WholeLog,
}
  claim are_from(@checkpoints, @log.rows), @checkpoints.last()?.time == @log.rows.last()?.time
  claim begin_with_first_row(@checkpoints, @log.rows)

pub spec fn Engine.rows(self) -> [EngineRow] { @log.rows }

// Whether it can be asked about this moment.
pub spec fn Engine.knows(self, moment: Moment) -> Bool {
  opaque
  is_kept(@checkpoints, moment) or every row in @log.rows { row.time < moment }
}

// Whether these are in order of time, and it can be asked about each.
pub spec fn Engine.knows_all(self, levels: [Level], full_tanks: [FullTank]) -> Bool {
  are_in_order(levels)
    and full_tanks_are_in_order(full_tanks)
    and (every level in levels { @knows(level.time) })
    and every full_tank in full_tanks { @knows(full_tank.time) }
}

// Milliliters, give or take `uncertainty`. If it isn't complete, more may have been burned.
pub data Burn { volume: Size, uncertainty: Size, is_complete: Bool }

// Adds up an engine log as it's read. `covered` has the times that are within `reach` of a row.
pub type Meter {
  pub readonly measured: read Measurements,
  next_measured: Moment?,
  reach: Duration,
  checkpoints: List<Checkpoint> = [],
  last_row: Checkpoint? = none,
  covered: List<Span> = [],
  log: WholeLog = WholeLog {},
}
  claim @measured.is_in_order(), has_added(@log.rows, @checkpoints, @last_row)
  claim has_kept(@measured, @checkpoints, @last_row, @next_measured)

pub spec fn Meter.rows(self) -> [EngineRow] { @log.rows }

spec fn has_added(rows: [EngineRow], checkpoints: [Checkpoint], last_row: Checkpoint?) -> Bool {
  last = last_row else return rows.size == 0 and checkpoints.size == 0
  last.is_row(rows, rows.size - 1)
    and are_from(checkpoints, rows)
    and begin_with_first_row(checkpoints, rows)
    and every each in checkpoints { each.time <= last.time }
}

// Whether every measured time before `next` has its checkpoint, and no row has reached `next` yet.
spec fn has_kept(
  measured: Measurements,
  checkpoints: [Checkpoint],
  last_row: Checkpoint?,
  next: Moment?,
) -> Bool {
  not (last_row is some(last) and next is some(moment) and moment <= last.time)
    and every time in measured.times() {
      is_kept(checkpoints, time) or next is some(first) and first <= time
    }
}

// While the truck drives, the log is expected to have a row at least once in `max_gap`.
pub fn Meter.new(measured: Measurements, max_gap: Duration) -> Meter {
  proved require measured.is_in_order()
  claim result.rows().size == 0, result.measured == measured

  Meter { measured, next_measured: measured.next_time(none), reach: max_gap / 2 }
}

// Rows are searched for a gap this many at a time, and only taken singly where there is one.
const rows_per_gap_search = 257

// Adds the log's next rows.
pub fn Meter.add(edit self, rows: EngineLog) {
  proved require rows.used.size == rows.times.size, times_rise(@rows() + rows.rows())
  claim @rows() == (old self).rows() + rows.rows(), @measured == old @measured

  for times in rows.times.chunks(rows_per_gap_search) { @cover(times) }

  spec earlier = @log.rows.size
  spec all = @log.rows + rows.rows()
  prove every at in 0..rows.times.size {
    all[earlier + at].time == rows.times[at] and all[earlier + at].used == rows.used[at]
  }

  var start = 0
  while start < rows.times.size {
    invariant 0 <= start <= rows.times.size,
      has_added(all[..earlier + start], @checkpoints, @last_row)
    invariant has_kept(@measured, @checkpoints, @last_row, @next_measured)

    is_first = @last_row is none
    end = if is_first {
      start + 1
    } else if @next_measured is some(moment) {
      min(rows.times.partition_point(time => time < moment) + 1, rows.times.size)
    } else {
      rows.times.size
    }

    row = Checkpoint {
      previous_row: if end > 1 { rows.times[end - 2] } else { @last_row?.time },
      time: rows.times[end - 1],
      used: rows.used[end - 1],
      total: (@last_row?.total else 0) + stats.total(rows.used[start..end]),
    }

    prove start < end
    proof total_goes_on(all, earlier + start, rows.used[start..end])
    proof checkpoints_stay(@checkpoints, row, all[..earlier + start], all[..earlier + end])
    if is_first or @next_measured is some(moment) and moment <= row.time {
      @checkpoints.push(row)
      @next_measured = @measured.next_time(row.time)
    }

    @last_row = row
    start = end
  }

  @log = WholeLog { rows: proof_only(all) }
}

fn Meter.cover(edit self, times: [Moment]) {
  // Nearly always there's no gap among the rows, and they can be taken together.
  step = if longest_wait(times) <= (@reach * 2).micros() { times.size } else { 1 }
  for rows in times.chunks(step) {
    span = Span { from: rows[0] - @reach, to: rows[rows.size - 1] + @reach }
    if @covered.last() is some(last) and span.from <= last.to {
      @covered[@covered.size - 1].to = span.to
    } else {
      @covered.push(span)
    }
  }
}

// The longest time between two rows, in microseconds.
simd fn longest_wait(times: [Moment]) -> Int {
  var longest = 0
  for i in 1..times.size {
    longest = max(longest, times[i].micros() - times[i - 1].micros())
  }

  longest
}

// A drive of up to this long between two readings at rest may be a stray GPS speed, so it needs no
// rows. One at an end of the sensor log is let off too, since it's in no balance anyway.
const max_stray_drive = 2m

// `tolerance` is how far off the engine's meter may be.
pub fn Meter.finish(take self, drives: [Span], tolerance: Percent) -> Engine {
  claim result.rows() == @rows(), result.knows_all(@measured.levels, @measured.full_tanks)

  unmetered_drives =
    drives.filter(drive => drive.to - drive.from > max_stray_drive and not @covers(drive))
  var checkpoints = take @checkpoints
  if @last_row is some(row) and checkpoints.last() != row { checkpoints.push(row) }

  engine = Engine { checkpoints, tolerance, unmetered_drives, log: @log }
  engine
}

fn Meter.covers(self, drive: Span) -> Bool {
  @covered.get(@covered.partition_point(span => span.to < drive.to)) is some(around)
    and around.from <= drive.from
}

// `logged` adds up the rows that aren't after some moment. `pending` is the most fuel that may have
// been burned before that moment, but logged after it.
data Consumption { logged: Size, pending: Size = 0 }

fn Engine.first_row_from(self, moment: Moment) -> Checkpoint? {
  proved require @knows(moment)
  claim if result is some(row) {
    row.is_from(@log.rows) and row.follows(moment)
  } else {
    every row in @log.rows { row.time < moment }
  }

  at = @checkpoints.partition_point(each => each.time < moment)
  @checkpoints.get(at)
}

// From the log's first row to its last. It can be asked about those, and any moment beyond them.
pub fn Engine.logged(self) -> Span? {
  claim result?.from == @rows().first()?.time, result?.to == @rows().last()?.time
  claim every moment: Moment {
    @knows(moment) or result is some(span) and span.from < moment < span.to
  }

  Span { from: try @checkpoints.first()?.time, to: try @checkpoints.last()?.time }
}

// The time of the first row at or after this moment.
pub fn Engine.next_row_time(self, moment: Moment) -> Moment? {
  proved require @knows(moment)
  claim every row in @rows() {
    row.time < moment or result is some(next) and next <= row.time
  }

  row = try @first_row_from(moment)
  row.time
}

fn Engine.consumption_at(self, moment: Moment) -> Consumption {
  proved require @knows(moment)
  claim result.logged == logged_by(@log.rows, moment),
    result.pending == pending_at(@log.rows, moment)

  row = @first_row_from(moment)
    else return Consumption { logged: @checkpoints.last()?.total else 0 }
  proof checkpoint_answers(row, @log.rows, moment)
  if row.time == moment { return Consumption { logged: row.total } }
  Consumption { logged: row.total - row.used, pending: row.used }
}

// Adds up the rows that are after `from`, and not after `to`.
pub fn Engine.volume_burned(self, from: Moment, to: Moment) -> Size {
  require from <= to
  proved require @knows(from), @knows(to)
  claim result == logged_between(@rows(), from, to)

  @consumption_at(to).logged - @consumption_at(from).logged
}

// How far off the volume that was burned between these moments may be.
pub fn Engine.uncertainty_of(self, volume: Size, from: Moment, to: Moment) -> Size {
  proved require @knows(from), @knows(to)
  claim result
    == share_of(volume, @tolerance) + max(pending_at(@rows(), from), pending_at(@rows(), to))

  // What's pending at the start makes the sum too large, and what's pending at the end too small.
  share_of(volume, @tolerance) + max(@consumption_at(from).pending, @consumption_at(to).pending)
}

pub fn Engine.burned(self, from: Moment, to: Moment) -> Burn {
  require from <= to
  proved require @knows(from), @knows(to)
  claim result.volume == logged_between(@rows(), from, to)
  claim result.uncertainty == @uncertainty_of(result.volume, from, to)

  volume = @volume_burned(from, to)
  next_unmetered = @unmetered_drives.get(@unmetered_drives.partition_point(d => d.to <= from))
  Burn {
    volume,
    uncertainty: @uncertainty_of(volume, from, to),
    is_complete: not (next_unmetered is some(drive) and drive.from < to),
  }
}
