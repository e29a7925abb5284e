// Corrects a truck's levels and full tanks to 15 degrees, a tank at a time.
import ./balance { Balance }
import ./expansion { Range, at_15_degrees, covers }
import ./levels { Breakdown, FullTank, Level, Measurements }
import ./thermometer { Thermometer }
import ./units { Amount }

// What's assumed of a tank that has no reading near a level.
const any_temperature = Range { coldest: -250, warmest: 550 }

// What the report says of a truck with a temperature log. `extremes` are none if that has no
// readings. `as_read` has the volumes of the total's two levels, if there's a total.
pub data Summary { extremes: Range?, as_read: (Int, Int)? }

pub fn summary(as_read: [Level], thermometers: [Thermometer]) -> Summary {
  Summary {
    extremes: widest(thermometers.filter_map(thermometer => thermometer.extremes)),
    as_read: if as_read.size < 2 {
      none
    } else {
      (as_read[0].volume, as_read[as_read.size - 1].volume)
    },
  }
}

fn widest(ranges: [Range]) -> Range? {
  Range {
    coldest: try ranges.map(range => range.coldest).min(),
    warmest: try ranges.map(range => range.warmest).max(),
  }
}

// What's really in a tank, in milliliters and tenths of a degree.
spec data Truth { volume: Int, temperature: Int }

// Whether each tank's volume is within its uncertainty as read, and its temperature in its range.
spec fn are_allowed(truths: [Truth], breakdown: Breakdown, thermometers: [Thermometer]) -> Bool {
  truths.size == breakdown.amounts.size == thermometers.size and every tank, truth in truths {
    (truth.volume - breakdown.amounts[tank].volume).abs() <= breakdown.amounts[tank].uncertainty
      and if thermometers[tank].range_at(breakdown.time) is some(range) {
        range.has(truth.temperature)
      } else {
        -250 <= truth.temperature <= 550
      }
  }
}

spec fn fuel_in(truths: [Truth]) -> Int {
  truths.sum(truth => at_15_degrees(truth.volume, truth.temperature))
}

spec fn covers_the_truth(total: Amount, breakdown: Breakdown, thermometers: [Thermometer]) -> Bool {
  every truths: List<Truth> {
    if are_allowed(truths, breakdown, thermometers) { covers(total, fuel_in(truths)) }
  }
}

spec fn is_corrected(level: Level, breakdown: Breakdown, thermometers: [Thermometer]) -> Bool {
  level.time == breakdown.time
    and level.lacks_temperature == thermometers.any(each => each.range_at(level.time) is none)
    and covers_the_truth(
      Amount { volume: level.volume, uncertainty: level.uncertainty },
      breakdown,
      thermometers,
    )
}

// If the tanks hold as much fuel at both levels, however warm it is, then nobody is blamed.
pub proof fn warming_or_cooling_is_no_loss(
  trip: Balance,
  thermometers: [Thermometer],
  opening: Breakdown,
  closing: Breakdown,
  before: List<Truth>,
  after: List<Truth>,
) {
  require is_corrected(trip.opening, opening, thermometers),
    are_allowed(before, opening, thermometers)
  require is_corrected(trip.closing, closing, thermometers),
    are_allowed(after, closing, thermometers)
  require fuel_in(before) == fuel_in(after), trip.intake.bought + trip.intake.unreceipted == 0

  claim trip.verdict() is not :loss
}

// Each tank has a thermometer, whose times are those of the breakdowns.
pub fn corrected(
  as_read: Measurements,
  breakdowns: [Breakdown],
  thermometers: [Thermometer],
) -> Measurements {
  // Every level and full tank is kept, with its time.
  claim result.levels.size == as_read.levels.size, result.full_tanks.size == as_read.full_tanks.size
  claim every i, level in result.levels {
    level.time == as_read.levels[i].time and level.stop == as_read.levels[i].stop
  }

  claim every i, full_tank in result.full_tanks { full_tank.time == as_read.full_tanks[i].time }

  // A level covers all that its tanks may hold at 15 degrees, and says if it lacks a temperature.
  claim every level in result.levels {
    any breakdown in breakdowns { is_corrected(level, breakdown, thermometers) }
  }

  levels = as_read.levels.map(level => {
    (amount, lacks_temperature) = corrected_at(level.time, breakdowns, thermometers)
    Level {
      ..level,
      volume: amount.volume,
      uncertainty: amount.uncertainty,
      added_uncertainty: amount.uncertainty - level.uncertainty,
      lacks_temperature,
    }
  })

  full_tanks = as_read.full_tanks.map(full_tank => {
    FullTank {
      ..full_tank,
      volume: corrected_at(full_tank.time, breakdowns, thermometers).0.volume,
    }
  })

  Measurements { levels, full_tanks }
}

// The sum of the tanks' corrected amounts, and whether any of them lacks a temperature.
fn corrected_at(
  time: Moment,
  breakdowns: [Breakdown],
  thermometers: [Thermometer],
) -> (Amount, Bool) {
  claim result.1 == thermometers.any(each => each.range_at(time) is none)
  claim any breakdown in breakdowns {
    breakdown.time == time and covers_the_truth(result.0, breakdown, thermometers)
  }

  at = breakdowns.partition_point(each => each.time < time)
  breakdown = breakdowns[at]
  if breakdown.time != time
      or breakdown.amounts.size != thermometers.size
      or thermometers.any(each => each.times[at] != time) {
    panic("each level has a breakdown, and each of its tanks a thermometer")
  }

  var total = Amount { volume: 0, uncertainty: 0 }, lacks_temperature = false
  for tank, as_read in breakdown.amounts {
    invariant every truths: List<Truth> {
      if are_allowed(truths, breakdown, thermometers) { covers(total, fuel_in(truths[..tank])) }
    }

    range = thermometers[tank].range(at)
    if range is none { lacks_temperature = true }
    amount = expansion.corrected(as_read, range else any_temperature)
    total.volume += amount.volume
    total.uncertainty += amount.uncertainty
  }

  (total, lacks_temperature)
}
