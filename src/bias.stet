// Finds sensors that seem to read consistently high or low.
//
// Receipts alone can't show that: a tank that gains 5% less than was bought may have a low sensor,
// or a driver with a can. But a low sensor also falls too slowly as the engine burns fuel, and an
// honest one doesn't. So the receipts and the engine both have to point the same way.
import ./engine { Engine }
import ./fill_ups { are_among }
import ./levels { Level }
import ./matching { Refueling, fill_ups_of }
import ./units { basis_points, basis_points_in_whole }

const min_observations = 3
const min_bias = 200  // in basis points

// A change of level only says something about the sensor if it's this many times its uncertainty.
const min_change_to_uncertainty = 5

// How much larger the sensor's figure for a change is than the true one, in basis points. It's
// negative for a sensor that reads low.
pub type Excess = Int where it > -basis_points_in_whole

// `by_receipts` and `by_engine` are the medians of the two kinds of evidence.
pub data Bias { excess: Excess, by_receipts: Excess, by_engine: Excess, fill_up_count: Size }

// About as high as a sensor can read without being found.
pub const unnoticed = Bias { excess: min_bias, by_receipts: 0, by_engine: 0, fill_up_count: 0 }

pub spec fn Bias.error_bound(self, measured_change: Int) -> Int {
  opaque
  (measured_change.abs() * @excess.abs()).ceil_div(10_000 + @excess)
}

// How far off a change that the sensor measured is, rounded up.
pub fn Bias.error_in(self, measured_change: Int) -> Int {
  claim result == @error_bound(measured_change)

  measured_change.abs().mul_div(@excess.abs(), basis_points_in_whole + @excess, :ceiling)
    else panic("the true change fits in an Int")
}

pub fn find(levels: [Level], refuelings: [Refueling], engine: Engine) -> Bias? {
  proved require engine.knows_all(levels, []), are_among(fill_ups_of(refuelings), levels)

  at_fill_ups = refuelings.filter_map(refueling => excess_at_fill_up(refueling, engine))
  between_fill_ups = excesses_between_fill_ups(levels, refuelings, engine)
  if min(at_fill_ups.size, between_fill_ups.size) < min_observations { return none }

  by_receipts = median(at_fill_ups)
  by_engine = median(between_fill_ups)
  direction = by_receipts.sign()
  if 4 * at_fill_ups.count(excess => excess * direction >= min_bias) < 3 * at_fill_ups.size {
    return none
  }

  // The engine has to show more than its meter could be off by, or else half of what receipts do.
  tolerance = engine.tolerance.units
  if by_engine * direction <= min(tolerance, by_receipts.abs() / 2) { return none }

  // Pumps are the better measure, but what the engine can't confirm isn't put down to the sensor.
  excess = direction * min(by_receipts.abs(), by_engine.abs() + tolerance)
  Bias { excess, by_receipts, by_engine, fill_up_count: at_fill_ups.size }
}

// Receipts that only a full tank accounts for say nothing of the sensor, since the fuel was gone
// before the next level. Nor does a fill-up across a drive that the engine log missed.
fn excess_at_fill_up(refueling: Refueling, engine: Engine) -> Excess? {
  proved require engine.knows(refueling.fill_up.before.time),
    engine.knows(refueling.fill_up.after.time)

  if refueling.receipts.is_empty() or not refueling.fits_its_levels(:far) { return none }
  fill_up = refueling.fill_up
  if not engine.burned(fill_up.before.time, fill_up.after.time).is_complete { return none }
  excess_of(fill_up.rise(), refueling.bought() - fill_up.burned, fill_up.uncertainty)
}

fn excesses_between_fill_ups(
  levels: [Level],
  refuelings: [Refueling],
  engine: Engine,
) -> List<Excess> {
  proved require engine.knows_all(levels, []), are_among(fill_ups_of(refuelings), levels)

  if levels.is_empty() { return [] }
  starts = [levels[0]] + refuelings.map(refueling => refueling.fill_up.after)
  ends = refuelings.map(refueling => refueling.fill_up.before) + [levels[levels.size - 1]]

  var excesses = List<Excess>()
  for i, start in starts {
    end = ends[i]
    burn = engine.burned(start.time, end.time)
    if not burn.is_complete { continue }
    fall = start.volume - end.volume
    if excess_of(fall, burn.volume, start.uncertainty + end.uncertainty) is some(excess) {
      excesses.push(excess)
    }
  }

  excesses
}

// Returns none if the change is too small to judge by, or the sensor didn't follow it at all.
fn excess_of(measured: Int, expected: Int, uncertainty: Size) -> Excess? {
  if measured <= 0 or expected <= min_change_to_uncertainty * uncertainty { return none }
  basis_points(measured - expected, expected)
}

// Of two middle values, this takes the one that's nearer to zero.
fn median(excesses: [Excess]) -> Excess {
  require not excesses.is_empty()

  in_order = excesses.sorted()
  (low, high) = (in_order[(in_order.size - 1) / 2], in_order[in_order.size / 2])
  if low.abs() <= high.abs() { low } else { high }
}
