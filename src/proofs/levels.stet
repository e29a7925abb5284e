// Why what's been measured stays true of the log, and in order, as more rows arrive.
part of levels

proof fn more_rows_change_nothing(
  measured: Measurements,
  breakdowns: [Breakdown],
  rows: [SensorRow],
  longer: [SensorRow],
  tanks: [Tank],
) {
  require measured.come_from(rows, tanks), rows.is_prefix_of(longer)
  require all_come_from(breakdowns, rows, tanks)
  claim measured.come_from(longer, tanks), all_come_from(breakdowns, longer, tanks)
}

proof fn breakdowns_stay(
  breakdowns: [Breakdown],
  rows: [SensorRow],
  longer: [SensorRow],
  tanks: [Tank],
) {
  require all_come_from(breakdowns, rows, tanks), rows.is_prefix_of(longer)
  claim all_come_from(breakdowns, longer, tanks)
}

proof fn next_window(
  measured: Measurements,
  next: Measurement,
  log: [SensorRow],
  start: Int,
  end: Int,
  tanks: [Tank],
) {
  require 0 <= start < end <= log.size, times_rise(log)
  require measured.come_from(log[..start], tanks), next.is_shown_by(log[start..end], tanks)
  claim measured.come_from(log[..end], tanks), next.comes_from(log[..end], tanks)
  claim if next.time() is some(time) {
    (every level in measured.levels { level.time < time })
      and every full in measured.full_tanks { full.time < time }
  }
}

proof fn next_breakdown(
  breakdowns: [Breakdown],
  next: Breakdown,
  log: [SensorRow],
  start: Int,
  end: Int,
  tanks: [Tank],
) {
  require 0 <= start < end <= log.size, times_rise(log)
  require all_come_from(breakdowns, log[..start], tanks), next.is_shown_by(log[start..end], tanks)
  claim next.comes_from(log[..end], tanks), every each in breakdowns { each.time < next.time }
}

// So only the lowest and the highest reading have to be compared with the table's ends.
proof fn extremes_stay_extreme(tank: Tank, readings: [Height], lowest: Int, highest: Int) {
  require every reading in readings { reading == 0 or lowest <= reading <= highest }
  claim every reading in readings {
    reading == 0
      or tank.without_error(lowest) <= tank.without_error(reading) <= tank.without_error(highest)
  }
}
