// Finds the fuel that went in between a fill-up's full tanks, and that its size leaves out. One
// twin tank can be drained and filled again while the other stays at the brim, with no level to
// show it. The top of evidence.stet says where this comes in matching.
import ./engine { Engine }
import ./fill_ups { FillUp, full_tanks_between }
import ./levels { FullTank, Level, levels_from_to }

// A refill is a rise after a fall between two full tanks. This returns as much of each as only made
// up for a fall, in milliliters, since a rise to a new height is in the fill-up's size already.
pub fn find(fill_up: FillUp, levels: [Level], full_tanks: [FullTank], engine: Engine) -> List<Int> {
  proved require engine.knows_all(levels, full_tanks), fill_up.is_among(levels)

  (before, after) = (fill_up.before, fill_up.after)
  own = full_tanks_between(full_tanks, before, after)
  if own.size < 2 { return [] }

  // What the tanks would have held at each time, had nothing been burned.
  var unburned = List<(Moment, Int)>()
  for full_tank in own {
    burned = engine.volume_burned(before.time, full_tank.time)
    unburned.push((full_tank.time, full_tank.volume + burned))
  }

  for level in levels_from_to(levels, before, after) {
    if level == after or own[0].time < level.time < own[own.size - 1].time {
      unburned.push((level.time, level.volume + engine.volume_burned(before.time, level.time)))
    }
  }

  turns = turns_in(unburned.sorted().map(each => each.1), before.uncertainty + after.uncertainty)
  var refills = List<Int>(), highest = turns[0]
  for i in 2..turns.size by 2 {
    refills.push(min(turns[i], highest) - turns[i - 1])
    highest = max(highest, turns[i])
  }

  refills
}

// The peaks and the troughs by turns, from the first peak on. A change of up to `noise` is no turn.
fn turns_in(volumes: [Int], noise: Int) -> List<Int> {
  require not volumes.is_empty()

  var turns: List<Int> = [volumes[0]]
  for volume in volumes {
    last = turns.size - 1
    further = if last % 2 == 0 { volume - turns[last] } else { turns[last] - volume }
    if further > 0 { turns[last] = volume } else if -further > noise { turns.push(volume) }
  }

  turns
}

// How much of the refills was paid for, if the receipts exceed the fill-up's size by `excess`. They
// count one by one, the best fit first, for as long as that brings the two nearer.
pub fn paid_part(refills: [Int], excess: Int) -> Int {
  var rest = copy refills, paid = 0
  while rest.find_min_by(refill => (excess - paid - refill).abs()) is some(best)
      and rest[best] < 2 * (excess - paid) {
    paid += rest.remove(best)
  }

  paid
}
