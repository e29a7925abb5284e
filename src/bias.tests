import ./engine { EngineLog }
import ./fill_ups
import ./helpers { engine_burning, engine_of, full_tank, level, measured_at, minute, receipts_of }
import ./levels { FullTank }
import ./matching
import ./units { Span }

// In each round, the engine logs 200 liters and then a receipt says that 200 were bought. A round
// is given as the fall and the rise that the sensor showed. With `full_at`, each fill-up also has a
// full tank of that many liters.
fn bias_after(rounds: [(Int, Int)], full_at: Int? = none) -> Bias? {
  var levels: List<Level> = [level(0, 0, 1000)], liters = 1000
  var burns = List<(Int, Int)>(), bought = List<(Int, Int)>(), full_tanks = List<FullTank>()
  for i, (fall, rise) in rounds {
    arrival = 1000 * (i + 1)
    levels.push(level(arrival, i + 1, liters - fall))
    if full_at is some(full) { full_tanks.push(full_tank(arrival + 5, full)) }
    liters += rise - fall
    levels.push(level(arrival + 10, i + 1, liters))
    burns.extend([(arrival - 990, 0), (arrival, 200), (arrival + 9, 0)])
    bought.push((arrival, 200))
  }

  (engine, receipts) = (engine_burning(burns), receipts_of(bought))
  find(
    levels,
    matching.match_receipts(fill_ups.find(levels, full_tanks, engine), receipts, 4h).refuelings,
    engine,
  )
}

test "a sensor that overstates or understates every change is found" {
  expect bias_after([(210, 210), (212, 212), (208, 208)])
    == Bias { excess: 500, by_receipts: 500, by_engine: 500, fill_up_count: 3 }
  expect bias_after([(188, 188); 4])?.excess == -600
}

test "finding a sensor high or low takes three fill-ups and two percent" {
  expect bias_after([]) is none
  expect bias_after([(210, 210); 2]) is none
  expect bias_after([(203, 203); 5]) is none
  expect bias_after([(204, 204); 5])?.excess == 200
}

test "three fill-ups in four have to agree that a sensor is off" {
  expect bias_after([(210, 210), (210, 210), (210, 210), (200, 200)]) is not none
  expect bias_after([(210, 210), (210, 210), (210, 210), (200, 200), (190, 190)]) is none
}

test "skimming every purchase isn't put down to the sensor" {
  expect bias_after([(200, 188); 5]) is none
}

test "siphoning between every two fill-ups isn't put down to the sensor" {
  expect bias_after([(220, 200); 5]) is none
}

test "a low sensor only excuses as much as the engine confirms" {
  expect bias_after([(190, 170); 5])?.excess == -500
}

test "one theft doesn't hide a low sensor" {
  expect bias_after([(190, 190), (270, 190), (190, 190), (190, 190)])?.excess == -500
}

test "a stretch whose drive the engine log missed says nothing of the sensor" {
  levels = [level(0, 0, 400), level(100, 1, 190)]
  log = EngineLog { times: [minute(0), minute(100)], used: [0, 200_000] }
  for (max_gap, excesses) in [(100m, "[500]"), (99m, "[]")] {
    engine = engine_of(
      log,
      measured_at(log.times),
      [Span { from: minute(0), to: minute(100) }],
      0,
      max_gap,
    )
    expect "{excesses_between_fill_ups(levels, [], engine)}" == excesses
  }
}

test "a full tank's volume has no say in judging a sensor" {
  rounds = [(210, 210), (212, 212), (208, 208)]
  expect bias_after(rounds, full_at: 1060) == bias_after(rounds)
}

test "the error is the difference from the true change" {
  high = Bias { excess: 500, by_receipts: 500, by_engine: 500, fill_up_count: 3 }
  expect high.error_in(-210_000) == 10_000
  expect high.error_in(1) == 1
  expect Bias { ..high, excess: -500 }.error_in(190_000) == 10_000
}
