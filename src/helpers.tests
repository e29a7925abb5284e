// What the tests of several modules share.
import ./correction
import ./engine { Engine, EngineLog, Meter }
import ./levels { FullTank, Level, Measurements, Survey, Surveyor, Tank }
import ./matching { Receipt }
import ./plain { LevelLog }
import ./shape { Point, Shape }
import ./thermometer { Reading, Thermometer }
import ./units { Percent, Span, TemperatureError }

// Tests count time in minutes from midnight on Monday 2027-01-04.
pub fn minute(n: Int) -> Moment { Moment.from_seconds(1_799_020_800 + 60 * n) }

// A box that holds a liter for each of its 700 mm, with a sensor that's accurate to 3 mm.
pub fn box_tank() -> Tank {
  shape = Shape.of([Point { height: 0, volume: 0 }, Point { height: 7000, volume: 700_000 }])
    else panic("the points rise")
  Tank { name: "main", shape, accuracy: 30 }
}

// A level that's uncertain by 3 liters.
pub fn level(at_minute: Int, stop: Int, liters: Int) -> Level {
  Level { time: minute(at_minute), stop, volume: liters * 1000, uncertainty: 3000 }
}

pub fn full_tank(at_minute: Int, liters: Int) -> FullTank {
  FullTank { time: minute(at_minute), volume: liters * 1000 }
}

// The receipts are given as (minute, liters), and are named a, b, c and so on.
pub fn receipts_of(bought: [(Int, Int)]) -> List<Receipt> {
  List.filled_by(bought.size, i => {
    (at, liters) = bought[i]
    Receipt {
      id: "{Char(u8(97 + i % 26))}",
      place: "",
      time: minute(at),
      volume: u32(liters * 1000),
    }
  })
}

// An exact engine, from rows of a minute and the liters burned by then since the last row.
pub fn engine_burning(rows: [(Int, Int)]) -> Engine {
  log = EngineLog {
    times: rows.map(row => minute(row.0)),
    used: rows.map(row => u32(row.1 * 1000)),
  }

  engine_of(log, measured_at(log.times), [], 0, 5m)
}

// A level or a full tank at each of these times. As in a survey, no time has two.
pub fn measured_at(times: [Moment]) -> Measurements {
  var measured = Measurements { levels: [], full_tanks: [] }
  for i, time in times {
    if times.get(i - 1) == time { continue }
    if time.seconds() % 180 == 0 {
      measured.full_tanks.push(FullTank { time, volume: 0 })
    } else {
      measured.levels.push(Level { time, stop: 0, volume: 0, uncertainty: 0 })
    }
  }

  measured
}

// With a measurement at each of its rows, an engine can be asked about any time.
pub fn engine_of(
  log: EngineLog,
  measured: Measurements,
  drives: [Span],
  tolerance: Percent,
  max_gap: Duration,
) -> Engine {
  var meter = Meter(measured, max_gap)
  meter.add(log)
  meter.finish(drives, tolerance)
}

// What the program keeps of a sensor log, if it measures after every `batch_size` rows.
pub fn survey_of(
  log: LevelLog,
  tanks: [Tank],
  max_slosh: u16 = 30,
  batch_size: Int = 50,
  keeps_breakdowns: Bool = false,
) -> Survey {
  var surveyor = Surveyor(tanks, max_slosh, keeps_breakdowns)
  for i, time in log.times {
    if log.is_moving[i] {
      surveyor.drive(Span { from: time, to: time }, proof_only([]))
    } else {
      surveyor.waiting.times.push(time)
      for tank, column in log.heights { surveyor.waiting.heights[tank].push(column[i]) }
    }

    if i % batch_size == 0 { surveyor.measure_waiting() }
  }

  surveyor.finish()
}

// The survey has to have its breakdowns. `readings` has a list for each tank.
pub fn corrected_survey(
  survey: Survey,
  readings: [List<Reading>],
  accuracy: TemperatureError,
) -> Measurements {
  times = survey.breakdowns.map(each => each.time)
  var thermometers = readings.map(_ => Thermometer(times, accuracy))
  for tank, own in readings {
    for reading in own { thermometers[tank].add(reading) }
  }

  correction.corrected(survey.measured, survey.breakdowns, thermometers)
}
