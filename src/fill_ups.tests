import ./engine { EngineLog }
import ./helpers { engine_burning, engine_of, full_tank, level, measured_at, minute }

fn added(levels: [Level], burns: [(Int, Int)] = [], full_tanks: [FullTank] = []) -> List<Int> {
  find(levels, full_tanks, engine_burning(burns)).map(fill_up => fill_up.added())
}

test "a rise at a stop is a fill-up" {
  levels = [level(0, 0, 100), level(1, 0, 100), level(8, 0, 500), level(9, 0, 500)]
  expect find(levels, [], engine_burning([]))
    == [FillUp { before: levels[1], after: levels[2], burned: 0, uncertainty: 6000 }]
  expect added(levels) == [400_000]
}

test "neither a rise within the uncertainty nor a fall is a fill-up" {
  expect added([]) == []
  expect added([level(0, 0, 100), level(1, 0, 106), level(2, 0, 50)]) == []
  expect added([level(0, 0, 100), level(1, 0, 107)]) == [7000]
}

test "a pause at the pump doesn't split a fill-up, but a long wait does" {
  expect added([level(0, 0, 100), level(5, 0, 300), level(20, 0, 300), level(25, 0, 450)])
    == [350_000]
  expect added([level(0, 0, 100), level(5, 0, 300), level(21, 0, 300), level(25, 0, 450)])
    == [200_000, 150_000]
}

test "a pump so slow that no one step is certain is still seen, from end to end" {
  pumping = List.filled_by(21, i => level(1 + i, 0, 100 + 5 * i))
  expect added([level(0, 0, 100)] + pumping + [level(22, 0, 200)]) == [100_000]
}

test "two rises aren't joined if the fuel went out again between them" {
  expect added([level(0, 0, 100), level(5, 0, 200), level(9, 0, 20), level(15, 0, 100)])
    == [100_000, 80_000]
}

test "a fill-up is seen at the next stop if the driver left at once" {
  burns = [(0, 0), (200, 100)]
  expect added([level(0, 0, 100), level(200, 1, 400)], burns) == [400_000]
  expect added([level(0, 0, 100), level(200, 1, 80)], burns) == [80_000]
}

test "a fill-up's uncertainty has the engine's tolerance, and a row that straddles an end" {
  log = EngineLog { times: [minute(1), minute(200)], used: [700, 99_300] }
  engine = engine_of(log, measured_at(log.times), [], 2, 5m)
  expect find([level(0, 0, 100), level(200, 1, 400)], [], engine).map(each => each.uncertainty)
    == [6000 + 2000 + 700]
}

test "a sensor that reads low doesn't turn a drive into a fill-up" {
  expect added([level(0, 0, 400), level(200, 1, 240)], [(0, 0), (200, 200)]) == []
}

test "a full tank makes a fill-up if it's between two levels, and gains over their uncertainty" {
  levels = [level(10, 0, 500), level(30, 0, 100)]
  expect added(levels, full_tanks: [full_tank(20, 507)]) == [7000]
  expect added(levels, full_tanks: [full_tank(20, 506)]) == []
  expect added(levels, full_tanks: [full_tank(0, 600), full_tank(40, 600)]) == []
}

test "with a full tank, a gain needn't exceed a quarter of the burn" {
  (levels, burns) = ([level(0, 0, 593), level(200, 1, 400)], [(0, 0), (200, 200)])
  expect added(levels, burns, [full_tank(10, 600)]) == [7000]
}

test "a full tank joins a rise within 15 minutes on either side" {
  (pause, sizes) = each((15, "[500000]"), (16, "[100000, 200000, 200000]"))
  levels = [
    level(0, 0, 100),
    level(30 - pause, 0, 200),
    level(30, 0, 200),
    level(40, 1, 400),
    level(40 + pause, 1, 400),
    level(70, 1, 600),
  ]
  expect "{added(levels, full_tanks: [full_tank(35, 390)])}" == sizes
}

test "a long quiet stretch doesn't hide a burn, a full tank or a rise that follows it" {
  parked = List.filled_by(5, i => level(10 * i, 0, 100))
  at = each(1..=40)
  expect added(parked, [(at - 1, 0), (at, 50)]) == [50_000]
  expect added(parked, full_tanks: [full_tank(each(1, 11, 29, 39), 600)]) == [500_000]
  expect added(parked + [level(50, 0, 107), level(60, 0, 107)]) == [7000]
}

data Step { minutes: u8, is_full: Bool, liters: u8, burned: u8 }

test "a fill-up's size is its largest gain, to its last level or a full tank" (steps: List<Step>) {
  var levels = List<Level>(), full_tanks = List<FullTank>(), burns = List<(Int, Int)>(), now = 0

  // What the tank would have held at each step, had nothing been burned.
  var unburned = List<(Moment, Int)>()
  for step in steps {
    now += 1 + Int(step.minutes) % 30
    burns.push((now, Int(step.burned)))
    unburned.push((minute(now), 1000 * (burns.sum(burn => burn.1) + step.liters)))
    if step.is_full {
      full_tanks.push(full_tank(now, step.liters))
    } else {
      levels.push(level(now, 0, step.liters))
    }
  }

  for fill_up in find(levels, full_tanks, engine_burning(burns)) {
    (from, to) = (fill_up.before.time, fill_up.after.time)
    counted = unburned.filter(((time, _)) => {
      time == from or time == to or (from < time < to and full_tanks.any(full => full.time == time))
    })

    expect counted.map(step => step.1 - counted[0].1).max() == fill_up.added()
  }
}
