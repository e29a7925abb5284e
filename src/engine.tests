import ./helpers { engine_of, measured_at, minute }
import ./plain

// An engine that logs half a liter at each of these minutes, and drives from minute 10 to 30.
fn engine_with_rows(minutes: [Int]) -> Engine {
  require every i in 1..minutes.size { 0 <= minutes[i - 1] < minutes[i] <= 1000 }

  log = EngineLog { times: minutes.map(n => minute(n)), used: minutes.map(_ => Milliliters(500)) }
  engine_of(log, measured_at(log.times), [Span { from: minute(10), to: minute(30) }], 2, 5m)
}

test "a row counts toward the stretch that it ends" {
  engine = engine_with_rows([10, 15, 20, 25, 30])
  expect engine.burned(minute(10), minute(20))
    == Burn { volume: 1000, uncertainty: 20, is_complete: true }
  expect engine.burned(minute(20), minute(20)).volume == 0
  expect engine.burned(minute(0), minute(99)).volume == 2500
}

test "a row that straddles either end adds to the uncertainty" {
  engine = engine_with_rows([10, 15, 20, 25, 30])
  expect engine.burned(minute(12), minute(20)).uncertainty == 520
  expect engine.burned(minute(10), minute(22)).uncertainty == 520
  expect engine.burned(minute(10), minute(99)).uncertainty == 40
}

test "a log that misses a part of a drive is incomplete for that drive alone" {
  rows: List<List<Int>> = [[], [10, 15, 21, 25, 30], [13, 15, 20, 25, 30], [10, 15, 20, 25, 27]]
  engine = engine_with_rows(rows[each(0..4)])
  expect not engine.burned(minute(0), minute(40)).is_complete
  expect engine.burned(minute(0), minute(10)).is_complete
  expect engine.burned(minute(30), minute(40)).is_complete
}

test "rows near the ends of a drive are enough" {
  expect engine_with_rows([12, 17, 22, 27, 32]).burned(minute(0), minute(40)).is_complete
}

test "a gap is found wherever it is among many rows" {
  rows = List.filled_by(600, i => minute(i))
  drive = Span { from: minute(0), to: minute(599) }
  for missing in 0..600 {
    log = EngineLog { times: rows[..missing] + rows[missing + 1..], used: List.filled(599, 1) }
    expect engine_of(log, measured_at([]), [drive], 0, 1m).unmetered_drives == [drive]
  }
}

test "the fuel burned matches a plain loop" (rows: List<(u8, u32)>, a: u8, b: u8) {
  var log = EngineLog { times: [], used: [] }, now = 0, expected = 0
  for (gap, used) in rows {
    now += 1 + Int(gap) % 20
    log.times.push(minute(now))
    log.used.push(used)
    if min(a, b) < now <= max(a, b) { expected += used }
  }

  expect engine_of(log, measured_at(log.times), [], 2, 5m)
      .burned(minute(min(a, b)), minute(max(a, b))).volume
    == expected
}

test "a meter matches the plain version, whichever rows it keeps and however they arrive" (
  rows: List<(u8, u32)>,
  asked: [u8; 4],
  batch_size: u8,
  max_gap: u8,
) {
  var log = EngineLog { times: [], used: [] }, now = 0
  for (gap, used) in rows {
    now += 1 + Int(gap) % 6
    log.times.push(minute(now))
    log.used.push(used)
  }

  moments = asked.map(n => minute(Int(n) % (now + 3))).sorted()
  gap = 1m * (Int(max_gap) % 8)
  size = 1 + Int(batch_size) % 9
  measured = measured_at(moments)
  var meter = Meter(measured, gap)
  for start in 0..rows.size by size {
    end = min(start + size, rows.size)
    meter.add(EngineLog { times: log.times[start..end], used: log.used[start..end] })
  }

  for i, from in moments {
    for to in moments[i..] {
      drive = Span { from, to }
      engine = (copy meter).finish([drive], 0)
      expect engine.unmetered_drives.is_empty() == not plain.has_gap(log, drive, gap)
      expect engine.volume_burned(from, to) == plain.volume_burned(log, from, to)
      expect engine.burned(from, to).uncertainty
        == max(plain.pending_at(log, from), plain.pending_at(log, to))
    }
  }
}
