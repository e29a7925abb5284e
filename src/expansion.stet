// Diesel expands as it warms. This says what an amount of it would be at 15 degrees.
import ./units { Amount }

// In tenths of a degree. This has room for any reading, and any thermometer's error.
type Bound = Int where -700 <= it <= 1200

// The temperatures that some fuel may have, including both ends.
pub data Range { coldest: Bound, warmest: Bound }

pub spec fn Range.has(self, temperature: Int) -> Bool { @coldest <= temperature <= @warmest }

// A corrected volume is exact in these parts of a milliliter.
const parts_per_ml = 200_000
const parts_per_tenth_degree = 17
const standard_temperature = 150

// V × (1 − 0.00085 × (T − 15)) in those parts, for milliliters at tenths of a degree.
pub spec fn at_15_degrees(volume: Int, temperature: Int) -> Int {
  volume * (200_000 - 17 * (temperature - 150))
}

// Whether a true amount, in those parts, is within this one's uncertainty.
pub spec fn covers(amount: Amount, parts: Int) -> Bool {
  (parts - 200_000 * amount.volume).abs() <= 200_000 * amount.uncertainty
}

// Whether it covers any volume within the uncertainty as read, at any temperature in the range.
pub spec fn covers_all(amount: Amount, as_read: Amount, range: Range) -> Bool {
  every volume: Int {
    every temperature: Int {
      if (volume - as_read.volume).abs() <= as_read.uncertainty and range.has(temperature) {
        covers(amount, at_15_degrees(volume, temperature))
      }
    }
  }
}

fn parts_of(volume: Int, temperature: Bound) -> Int {
  volume * (parts_per_ml - parts_per_tenth_degree * (temperature - standard_temperature))
}

pub fn corrected(as_read: Amount, range: Range) -> Amount {
  spec least = as_read.volume - as_read.uncertainty
  spec most = as_read.volume + as_read.uncertainty
  spec twice_middle =
    at_15_degrees(as_read.volume, range.coldest) + at_15_degrees(as_read.volume, range.warmest)

  // It's corrected at the middle of the range, to the nearest milliliter, halves up.
  claim -200_000 <= twice_middle - 400_000 * result.volume < 200_000

  // The uncertainty covers any volume and temperature that the fuel may have, and no less would.
  claim covers_all(result, as_read, range) by { corners_cover_all(result, as_read, range) }

  claim [least, most].any(volume => [range.coldest, range.warmest].any(temperature => {
    (at_15_degrees(volume, temperature) - 200_000 * result.volume).abs()
      > 200_000 * (result.uncertainty - 1)
  }))

  both_ends = parts_of(as_read.volume, range.coldest) + parts_of(as_read.volume, range.warmest)
  volume = (both_ends + parts_per_ml).floor_div(2 * parts_per_ml)
  furthest = max(
    furthest_from(volume, as_read.volume - as_read.uncertainty, range),
    furthest_from(volume, as_read.volume + as_read.uncertainty, range),
  )
  Amount { volume, uncertainty: furthest.ceil_div(parts_per_ml) }
}

// How many parts a corrected volume may be off by, if the tank really holds `truth`.
fn furthest_from(volume: Int, truth: Int, range: Range) -> Int {
  max(
    (parts_of(truth, range.coldest) - parts_per_ml * volume).abs(),
    (parts_of(truth, range.warmest) - parts_per_ml * volume).abs(),
  )
}

proof fn corners_cover_all(amount: Amount, as_read: Amount, range: Range) {
  spec least = as_read.volume - as_read.uncertainty
  spec most = as_read.volume + as_read.uncertainty

  require covers(amount, at_15_degrees(least, range.coldest)),
    covers(amount, at_15_degrees(least, range.warmest)),
    covers(amount, at_15_degrees(most, range.coldest)),
    covers(amount, at_15_degrees(most, range.warmest))

  claim covers_all(amount, as_read, range)

  prove every volume: Int {
    every temperature: Int {
      if least <= volume <= most and range.has(temperature) {
        covers(amount, at_15_degrees(volume, temperature))
      }
    }
  } by {
    // The truth lies between the least and the most, and each of those between the range's ends.
    more_stays_more(least, volume, temperature)
    more_stays_more(volume, most, temperature)
    lies_between_ends(least, temperature, range)
    lies_between_ends(most, temperature, range)
  }
}

proof fn more_stays_more(less: Int, more: Int, temperature: Int) {
  claim if less <= more and temperature <= 1200 {
    at_15_degrees(less, temperature) <= at_15_degrees(more, temperature)
  }
}

proof fn lies_between_ends(volume: Int, temperature: Int, range: Range) {
  spec cold = at_15_degrees(volume, range.coldest)
  spec warm = at_15_degrees(volume, range.warmest)
  claim if range.has(temperature) {
    min(cold, warm) <= at_15_degrees(volume, temperature) <= max(cold, warm)
  }
}
