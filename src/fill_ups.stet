// Finds the times when fuel went into the tanks.
import ./engine { Engine }
import ./levels { Level }
import ./units { Percent, share_of }

// Rises this close together are one fill-up, as when the driver moves on to the second tank.
const max_pause = 15m

// A sensor that reads low makes a long drive look as if fuel had been added. So across a drive, a
// gain only counts if it's also more than this share of what was burned.
const low_sensor_allowance: Percent = 25

// `added` is the rise from one level to the other plus what was burned meanwhile, in milliliters.
// The levels may be at different stops, if the driver left the pump before the fuel had settled.
pub data FillUp { before: Level, after: Level, added: Int, uncertainty: Size }

fn FillUp.between(before: Level, after: Level, engine: Engine) -> FillUp {
  burn = engine.burned(before.time, after.time)
  FillUp {
    before,
    after,
    added: after.volume - before.volume + burn.volume,
    uncertainty: before.uncertainty + after.uncertainty + burn.uncertainty,
  }
}

// How much the level itself rose, which is negative if more was burned than added.
pub fn FillUp.rise(self) -> Int { @after.volume - @before.volume }

fn FillUp.is_certain(self) -> Bool {
  @added > @uncertainty + share_of(@added - @rise(), low_sensor_allowance)
}

// A slow pump leaves levels that look steady, each a little above the last. This tells such a step
// from noise, though it may be too small to be certain of by itself.
fn is_rising(before: Level, after: Level) -> Bool {
  before.stop == after.stop
    and 4 * (after.volume - before.volume) > before.uncertainty + after.uncertainty
}

// Returns the fill-ups in order. They don't overlap.
pub fn find(levels: [Level], engine: Engine) -> List<FillUp> {
  var fill_ups = List<FillUp>(), start = 0
  for i in 1..levels.size {
    keeps_rising = i + 1 < levels.size and is_rising(levels[i], levels[i + 1])
    if keeps_rising and is_rising(levels[i - 1], levels[i]) { continue }
    fill_up = FillUp.between(levels[start], levels[i], engine)
    start = i
    if not fill_up.is_certain() { continue }
    if fill_ups.last() is some(last) and fill_up.before.time - last.after.time <= max_pause {
      joined = FillUp.between(last.before, fill_up.after, engine)
      if joined.is_certain() {
        fill_ups[fill_ups.size - 1] = joined
        continue
      }
    }

    fill_ups.push(fill_up)
  }

  fill_ups
}
