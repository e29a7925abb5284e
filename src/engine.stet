// How much fuel the engine burned between two moments.
import ./stats
import ./units { Milliliters, Percent, Span, share_of }

// Each row has the fuel that was burned since the row before it. The times rise.
pub data EngineLog { times: List<Moment>, used: List<Milliliters> }

// `unmetered_drives` are those that the log misses a part of, in order.
pub type Engine { log: EngineLog, pub readonly tolerance: Percent, unmetered_drives: List<Span> }

// Milliliters, give or take `uncertainty`. If it isn't complete, more may have been burned.
pub data Burn { volume: Size, uncertainty: Size, is_complete: Bool }

// `tolerance` is how far off the engine's meter may be. While the truck drives, the log is expected
// to have a row at least once in `max_gap`.
pub fn Engine.new(
  take log: EngineLog,
  drives: [Span],
  tolerance: Percent,
  max_gap: Duration,
) -> Engine {
  unmetered_drives = drives.filter(drive => not log.covers(drive, max_gap / 2))
  Engine { log, tolerance, unmetered_drives }
}

// Whether every moment of the drive is within `reach` of a row.
fn EngineLog.covers(self, drive: Span, reach: Duration) -> Bool {
  var covered_to = drive.from
  for time in @times[@times.partition_point(time => time < drive.from - reach)..] {
    if time - reach > covered_to { return false }
    covered_to = time + reach
    if covered_to >= drive.to { return true }
  }

  false
}

fn EngineLog.first_row_after(self, moment: Moment) -> Size {
  @times.partition_point(time => time <= moment)
}

// The most fuel that may have been burned before this moment, but logged after it.
fn EngineLog.pending_at(self, moment: Moment) -> Size {
  row = @first_row_after(moment)
  is_on_a_row = row > 0 and @times[row - 1] == moment
  if is_on_a_row or row == @times.size { 0 } else { @used[row] }
}

// Adds up the rows that are after `from`, and not after `to`.
pub fn Engine.volume_burned(self, from: Moment, to: Moment) -> Size {
  require from <= to

  stats.total(@log.used[@log.first_row_after(from)..@log.first_row_after(to)])
}

// How far off the volume that was burned between these moments may be.
pub fn Engine.uncertainty_of(self, volume: Size, from: Moment, to: Moment) -> Size {
  // What's pending at the start makes the sum too large, and what's pending at the end too small.
  share_of(volume, @tolerance) + max(@log.pending_at(from), @log.pending_at(to))
}

pub fn Engine.burned(self, from: Moment, to: Moment) -> Burn {
  require from <= to

  volume = @volume_burned(from, to)
  next_unmetered = @unmetered_drives.get(@unmetered_drives.partition_point(d => d.to <= from))
  Burn {
    volume,
    uncertainty: @uncertainty_of(volume, from, to),
    is_complete: not (next_unmetered is some(drive) and drive.from < to),
  }
}
