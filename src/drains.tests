import ./engine { EngineLog }
import ./helpers { engine_of, measured_at, minute }

data Step { liters: u8, uncertainty: u8, burned: u8? }

test "the largest drain is the largest of every two levels" (steps: List<Step>) {
  var levels = List<Level>(), log = EngineLog { times: [], used: [] }
  for i, step in steps {
    // The empty row keeps the next from straddling the level before it.
    if step.burned is some(tenths) {
      log.times.extend([minute(10 * i - 1), minute(10 * i)])
      log.used.extend([0, 100 * u32(tenths)])
    }

    (volume, uncertainty) = (1000 * Int(step.liters), 100 * Int(step.uncertainty))
    levels.push(Level { time: minute(10 * i), stop: 0, volume, uncertainty })
  }

  engine = engine_of(log, measured_at(log.times), [], 2, 5m)
  var expected = 0
  for i, closing in levels {
    for opening in levels[..i] {
      drain = between(opening, closing, engine, none)
      expected = max(expected, drain.unexplained - drain.uncertainty)
    }
  }

  expect largest(levels, engine, none)?.surely_missing()
    == if expected > 0 { expected } else { none }
}
