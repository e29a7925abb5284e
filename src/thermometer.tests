import ./helpers { minute }
import ./plain

fn after_reading(readings: [Reading], times: [Moment], accuracy: TemperatureError) -> Thermometer {
  var thermometer = Thermometer(times, accuracy)
  for reading in readings { thermometer.add(reading) }
  thermometer
}

// Each reading is how long after the level it was taken, and its temperature.
fn range_from(readings: [(Duration, Temperature)]) -> (Int, Int)? {
  (logged, times) =
    (readings.map(each => Reading { time: minute(0) + each.0, temperature: each.1 }), [minute(0)])
  range = try after_reading(logged, times, 20).range(0)
  (range.coldest, range.warmest)
}

test range_from {
  []                                   => none
  [(-2m, 900), (-1m, 200), (1m, 0), (2m, 900)] => (-20, 220)
  [(-1s, -500), (0s, 250), (1s, 1000)] => (230, 270)
  [(-15m, -500), (15m, 1000)]          => (-520, 1020)
  [(-901s, 500), (1m, -55)]            => (-75, -35)
  [(-1m, 300), (901s, 500)]            => (280, 320)
  [(-901s, 500), (901s, 500)]          => none
}

// What a log has after the next few minutes.
data Step { wait: u8, has_level: Bool, temperature: Temperature? }

test "the ranges and extremes are those of the whole log" (
  steps: List<Step>,
  accuracy: TemperatureError,
) {
  var now = minute(0), times = List<Moment>(), readings = List<Reading>()
  for step in steps {
    now += [1us, 1m, 5m, 10m, 15m, 1h][step.wait % 6]
    if step.has_level { times.push(now) }
    if step.temperature is some(temperature) { readings.push(Reading { time: now, temperature }) }
  }

  thermometer = after_reading(readings, times, accuracy)
  for i, time in times {
    expect thermometer.range(i) == plain.range_at(readings, time, accuracy)
  }

  logged = readings.map(reading => Int(reading.temperature))
  expect thermometer.extremes.map(range => Int(range.coldest)) == logged.min()
  expect thermometer.extremes.map(range => Int(range.warmest)) == logged.max()
}
