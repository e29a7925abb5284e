import ./engine { EngineLog }
import ./helpers { engine_of, measured_at, minute }
import ./plain

data Step { liters: u8, uncertainty: u8, added: u8?, burned: u8?, has_moved: Bool }

test "the largest drain, and the most in several, are those of every two settled levels" (
  steps: List<Step>,
) {
  var levels = List<Level>(), log = EngineLog { times: [], used: [] }, stop = 0
  for i, step in steps {
    // The empty row keeps the next from straddling the level before it.
    if step.burned is some(tenths) {
      log.times.extend([minute(10 * i - 1), minute(10 * i)])
      log.used.extend([0, 100 * u32(tenths)])
    }

    (volume, uncertainty) = (1000 * Int(step.liters), 100 * Int(step.uncertainty))
    added_uncertainty = 100 * Int(step.added else 0)
    stop += Int(step.has_moved)
    levels.push(Level {
      time: minute(10 * i),
      stop,
      volume,
      uncertainty: uncertainty + added_uncertainty,
      added_uncertainty,
    })
  }

  engine = engine_of(log, measured_at(log.times), [], 2, 5m)
  var expected = 0, most_by = List<Int>()
  settled = plain.settled(levels)
  for i, closing in settled {
    var most = most_by.last() else 0
    for k, opening in settled[..i] {
      drain = between(opening, closing, engine, none)
      expected = max(expected, drain.unexplained - drain.uncertainty)
      most = max(most, most_by[k] + drain.unexplained - drain.uncertainty)
    }

    most_by.push(most)
  }

  expect surely_missing(levels, engine, none) == (most_by.last() else 0)
  expect largest(levels, engine, none)?.surely_missing()
    == if expected > 0 { expected } else { none }
}
