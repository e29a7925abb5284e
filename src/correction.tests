import random
import ./helpers { box_tank, corrected_survey, minute, survey_of }
import ./levels { Tank }
import ./plain { LevelLog }
import ./thermometer { Reading }
import ./units { Scale, Temperature, TemperatureError, true_scale }

// Five rows at rest, with the heights of twin tanks, and what their thermometers read meanwhile.
data Window { heights: [u16; 2], temperatures: [Temperature?; 2], pace: u8 }

test "levels and full tanks are corrected as the plain version corrects them" (
  seed: u32,
  windows: List<Window>,
  accuracy: TemperatureError,
  scale: Scale?,
) {
  var log = LevelLog { times: [], is_moving: [], heights: [[], []] }, now = minute(0)
  var readings = List.filled(2, List<Reading>()), rng = random.new(seed)
  for window in windows {
    read_at = rng.below(5)
    for row in 0..5 {
      now += [1m, 5m, 15m][window.pace % 3]
      log.times.push(now)
      log.is_moving.push(false)
      for tank in 0..2 {
        log.heights[tank].push(u16(7500 - Int(window.heights[tank]) * 997 % 7500 + rng.below(9)))
        if row == read_at and window.temperatures[tank] is some(temperature) {
          readings[tank].push(Reading { time: now, temperature })
        }
      }
    }
  }

  tanks = [box_tank(), Tank { ..box_tank(), accuracy: 55, scale: scale else true_scale }]
  survey = survey_of(log, tanks, keeps_breakdowns: true)
  expect corrected_survey(survey, readings, accuracy)
    == plain.measurements(log, tanks, 30, plain.Temperatures { readings, accuracy })
}
