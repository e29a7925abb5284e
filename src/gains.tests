import ./helpers { engine_burning, full_tank, level, minute, receipts_of }
import ./levels { FullTank }

// The receipts and the burns are given as (minute, liters). Returns each fill-up's first and last
// minutes, its size and what was bought.
fn outcome(
  levels: [Level],
  receipts: [(Int, Int)],
  burns: [(Int, Int)] = [],
  full_tanks: [FullTank] = [],
) -> List<(Int, Int, Int, Int)> {
  engine = engine_burning(burns)
  bought = receipts_of(receipts)
  matches = matching.match_receipts(fill_ups.find(levels, full_tanks, engine), bought, 4h)
  with_gains(matches.refuelings, [], levels, engine).map(
    each => (
      (each.fill_up.before.time - minute(0)).seconds() / 60,
      (each.fill_up.after.time - minute(0)).seconds() / 60,
      each.fill_up.added() / 1000,
      each.bought() / 1000,
    )
  )
}

// A parked truck takes on each of these amounts in ten minutes, with a pause after each.
fn pumping(amounts: [Int], pause: Int = 20) -> List<Level> {
  var levels = List<Level>()
  for i, liters in amounts {
    (start, before) = (i * (10 + pause), 50 + amounts[..i].sum())
    levels.extend([level(start, 0, before), level(start + 10, 0, before + liters)])
  }

  levels
}

test "a gain on either side is taken in, up to an hour away" {
  expect outcome(pumping([300, 100], 60), [(5, 400)]) == [(0, 80, 400, 400)]
  expect outcome(pumping([100, 300], 60), [(5, 400)]) == [(0, 80, 400, 400)]
  expect outcome(pumping([300, 100], 61), [(5, 400)]) == [(0, 10, 300, 400), (71, 81, 100, 0)]
  expect outcome(pumping([100, 300], 61), [(5, 400)]) == [(0, 10, 100, 0), (71, 81, 300, 400)]
}

test "the receipt has to reach a fill-up that it matches, and not just the gain" {
  expect outcome(pumping([130, 100], 50), [(250, 230)]) == [(0, 70, 230, 230)]
  expect outcome(pumping([130, 100], 50), [(251, 230)]) == [(0, 10, 130, 0), (60, 70, 100, 0)]
}

test "to take in a gain, the receipts have to be too large before, and exact after" {
  expect [392, 393, 408, 409].map(liters => outcome(pumping([300, 100]), [(5, liters)]).size)
    == [2, 1, 1, 2]
  expect [307, 308].map(liters => outcome(pumping([300, 8]), [(5, liters)]).size) == [2, 1]
  expect outcome(pumping([300, 8]), [(5, 280)]).size == 2
}

test "the next gain comes before the previous one, and only one is taken in" {
  expect outcome(pumping([99, 300, 100]), [(35, 399)]) == [(0, 10, 99, 0), (30, 70, 400, 399)]
  expect outcome(pumping([99, 300, 50]), [(35, 399)]) == [(0, 40, 399, 399), (60, 70, 50, 0)]
  expect outcome(pumping([300, 50, 50]), [(5, 400)]).size == 3
}

test "a gain that's paid for isn't taken in, even by the second of two that it would fit" {
  expect outcome(pumping([300, 100]), [(5, 400), (35, 100)]).size == 2
  expect outcome(pumping([100, 300]), [(5, 100), (35, 400)]).size == 2
  expect outcome(pumping([200, 30, 300]), [(5, 230), (65, 330)])
    == [(0, 40, 230, 230), (60, 70, 300, 330)]
}

test "a drive's gain counts if it's beyond its own uncertainty, and within the hour" {
  (gained, pause, is_taken) = each((7, 60, true), (6, 60, false), (7, 61, false))
  burns = [(100, 0), (300, 150)]
  filled = [level(90 - pause, 0, 100), level(100 - pause, 0, 500), level(100, 0, 500)]
  expect outcome(filled + [level(300, 1, 350 + gained)], [(95, 410)], burns)
    == [if is_taken { (30, 300, 407, 410) } else { (90 - pause, 100 - pause, 400, 410) }]

  driven = [level(100, 0, 250 - gained), level(300, 1, 100), level(300 + pause, 1, 100)]
  expect outcome(driven + [level(310 + pause, 1, 500)], [(305, 410)], burns)
    == [if is_taken { (100, 370, 407, 410) } else { (300 + pause, 310 + pause, 400, 410) }]
}

test "a rise at a stop that's too slow to be a fill-up isn't a gain" {
  creeping = List.filled_by(12, i => level(11 + i, 0, 351 + i))
  expect outcome(pumping([300]) + creeping, [(5, 312)]) == [(0, 10, 300, 312)]
}

test "a fill-up with a full tank takes in an earlier gain by its good levels, but no later one" {
  expect outcome(pumping([100, 300]), [(35, 400)], full_tanks: [full_tank(35, 470)])
    == [(0, 40, 420, 400)]
  expect outcome(pumping([100, 300]), [(35, 420)], full_tanks: [full_tank(35, 470)])
    == [(0, 10, 100, 0), (30, 40, 320, 420)]
  expect outcome(pumping([300, 100]), [(5, 400)], full_tanks: [full_tank(5, 370)])
    == [(0, 10, 320, 400), (30, 40, 100, 0)]
}

// README.md lists this as a limit, since it misses a theft.
test "an earlier gain is set against a theft from the full tank" {
  levels = [level(0, 0, 100), level(10, 0, 200), level(30, 0, 200), level(600, 0, 510)]
  expect outcome(levels, [(35, 410)], full_tanks: [full_tank(40, 600)]) == [(0, 600, 500, 410)]
}
