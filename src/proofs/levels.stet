// Why what's been measured stays true of the log, and in order, as more rows arrive.
part of levels

proof fn still_comes_from(
  measurement: Measurement,
  rows: [SensorRow],
  longer: [SensorRow],
  tanks: [Tank],
) {
  require measurement.comes_from(rows, tanks), rows.is_prefix_of(longer)
  claim measurement.comes_from(longer, tanks)

  unfold measurement.comes_from(rows, tanks)
  unfold measurement.comes_from(longer, tanks)
  prove every end in 0..=rows.size {
    every start in 0..end { rows[start..end] == longer[start..end] }
  }
}

proof fn more_rows_change_nothing(
  measured: Measurements,
  rows: [SensorRow],
  longer: [SensorRow],
  tanks: [Tank],
) {
  require measured.come_from(rows, tanks), rows.is_prefix_of(longer)
  claim measured.come_from(longer, tanks)

  prove every level in measured.levels { Measurement.level(level).comes_from(longer, tanks) } by {
    still_comes_from(:level(level), rows, longer, tanks)
  }

  prove every full in measured.full_tanks {
    Measurement.full_tank(full).comes_from(longer, tanks)
  } by {
    still_comes_from(:full_tank(full), rows, longer, tanks)
  }
}

spec fn Measurement.time(self) -> Moment? {
  match self {
    :level(level) => level.time
    :full_tank(full_tank) => full_tank.time
    :unusable => none
  }
}

proof fn time_is_the_middle(
  measurement: Measurement,
  rows: [SensorRow],
  start: Int,
  end: Int,
  tanks: [Tank],
) {
  require 0 <= start < end <= rows.size
  claim if measurement.is_shown_by(rows[start..end], tanks) and measurement.time() is some(time) {
    time == rows[(start + end) / 2].time
  }

  unfold measurement.is_shown_by(rows[start..end], tanks)
}

proof fn is_before(measurement: Measurement, rows: [SensorRow], tanks: [Tank], limit: Moment) {
  require measurement.comes_from(rows, tanks), every row in rows { row.time < limit }
  claim if measurement.time() is some(time) { time < limit }

  unfold measurement.comes_from(rows, tanks)
  prove every end in 0..=rows.size {
    every start in 0..end {
      if measurement.is_shown_by(rows[start..end], tanks) and measurement.time() is some(time) {
        time < limit
      }
    }
  } by {
    time_is_the_middle(measurement, rows, start, end, tanks)
  }
}

proof fn next_window(
  measured: Measurements,
  next: Measurement,
  log: [SensorRow],
  start: Int,
  end: Int,
  tanks: [Tank],
) {
  require 0 <= start < end <= log.size, times_rise(log)
  require measured.come_from(log[..start], tanks), next.is_shown_by(log[start..end], tanks)
  claim measured.come_from(log[..end], tanks), next.comes_from(log[..end], tanks)
  claim if next.time() is some(time) {
    (every level in measured.levels { level.time < time })
      and every full in measured.full_tanks { full.time < time }
  }

  more_rows_change_nothing(measured, log[..start], log[..end], tanks)
  prove log[..end][start..end] == log[start..end]
  unfold next.comes_from(log[..end], tanks)
  time_is_the_middle(next, log, start, end, tanks)
  limit = log[start].time
  prove every level in measured.levels { level.time < limit } by {
    is_before(:level(level), log[..start], tanks, limit)
  }

  prove every full in measured.full_tanks { full.time < limit } by {
    is_before(:full_tank(full), log[..start], tanks, limit)
  }
}
