// Corrects a truck's levels and full tanks to 15 degrees, a tank at a time.
import ./expansion { Range }
import ./levels { Breakdown, FullTank, Level, Measurements }
import ./thermometer { Thermometer }
import ./units { Amount }

// What's assumed of a tank that has no reading near a level.
const any_temperature = Range { coldest: -250, warmest: 550 }

// What the report says of a truck with a temperature log. `extremes` are none if that has no
// readings. `as_read` has the volumes of the total's two levels, if there's a total.
pub data Summary { extremes: Range?, as_read: (Int, Int)? }

pub fn summary(as_read: [Level], thermometers: [Thermometer]) -> Summary {
  Summary {
    extremes: widest(thermometers.filter_map(thermometer => thermometer.extremes)),
    as_read: if as_read.size < 2 {
      none
    } else {
      (as_read[0].volume, as_read[as_read.size - 1].volume)
    },
  }
}

fn widest(ranges: [Range]) -> Range? {
  Range {
    coldest: try ranges.map(range => range.coldest).min(),
    warmest: try ranges.map(range => range.warmest).max(),
  }
}

// Each tank has a thermometer, whose times are those of the breakdowns.
pub fn corrected(
  as_read: Measurements,
  breakdowns: [Breakdown],
  thermometers: [Thermometer],
) -> Measurements {
  levels = as_read.levels.map(level => {
    (amount, lacks_temperature) = corrected_at(level.time, breakdowns, thermometers)
    Level {
      ..level,
      volume: amount.volume,
      uncertainty: amount.uncertainty,
      added_uncertainty: amount.uncertainty - level.uncertainty,
      lacks_temperature,
    }
  })

  full_tanks = as_read.full_tanks.map(full_tank => {
    FullTank {
      ..full_tank,
      volume: corrected_at(full_tank.time, breakdowns, thermometers).0.volume,
    }
  })

  Measurements { levels, full_tanks }
}

// The sum of the tanks' corrected amounts, and whether any of them lacks a temperature.
fn corrected_at(
  time: Moment,
  breakdowns: [Breakdown],
  thermometers: [Thermometer],
) -> (Amount, Bool) {
  at = breakdowns.partition_point(each => each.time < time)
  var total = Amount { volume: 0, uncertainty: 0 }, lacks_temperature = false
  for tank, as_read in breakdowns[at].amounts {
    range = thermometers[tank].range(at)
    if range is none { lacks_temperature = true }
    amount = expansion.corrected(as_read, range else any_temperature)
    total.volume += amount.volume
    total.uncertainty += amount.uncertainty
  }

  (total, lacks_temperature)
}
