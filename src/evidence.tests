import ./helpers { engine_burning, full_tank, level, minute }

// The receipts are given as (minute, liters). Returns each fill-up's size and what was bought.
fn outcome(levels: [Level], full_tanks: [FullTank], receipts: [(Int, Int)]) -> List<(Int, Int)> {
  bought = receipts.map(((at, liters)) => {
    Receipt { id: "{at}", place: "", time: minute(at), volume: u32(liters * 1000) }
  })

  matches = match_fill_ups(Measurements { levels, full_tanks }, engine_burning([]), bought, 4h)
  matches.refuelings.map(each => (each.fill_up.added() / 1000, each.bought() / 1000))
}

test "a full tank that holds a receipt at first, and then loses it, changes nothing" {
  // The second full tank fits the receipt better than the first, but worse than the plain rise.
  levels = [level(0, 0, 50), level(20, 0, 320), level(60, 0, 320), level(80, 0, 320)]
  expect outcome(levels, [full_tank(10, 600)], [(10, 270)]) == [(550, 270)]
  expect outcome(levels, [full_tank(10, 600), full_tank(70, 600)], [(10, 270)]) == [(550, 270)]
}

// A tank has 200 liters, reads full at 600, has `lowest` by `at_minute`, and then rises to 590.
fn refilled(at_minute: Int, lowest: Int, receipts: [(Int, Int)]) -> List<(Int, Int)> {
  levels = [level(0, 0, 200), level(at_minute, 0, lowest), level(at_minute + 10, 0, 590)]
  outcome(levels, [full_tank(10, 600)], receipts)
}

test "a drained tank and its refill are two fill-ups if each has a receipt" {
  expect refilled(600, 360, [(5, 410), (605, 230)]) == [(400, 410), (230, 230)]
  expect refilled(600, 110, [(5, 410), (605, 480)]) == [(400, 410), (480, 480)]
}

test "a refill with no receipt doesn't cancel a loss that two levels show" {
  expect refilled(600, 110, [(5, 400)]) == [(400, 400), (480, 0)]

  // The refill may be to the brim too, or the loss may be in a pause between the two.
  levels = [level(0, 0, 200), level(600, 0, 110), level(610, 0, 590)]
  expect outcome(levels, [full_tank(10, 600), full_tank(605, 600)], [(5, 400)])
    == [(400, 400), (480, 0)]
  paused = [levels[0], level(590, 0, 598), level(595, 0, 350)] + levels[1..]
  expect outcome(paused, [full_tank(10, 600)], [(5, 400)]) == [(400, 400), (480, 0)]
}

test "they stay joined if that hides neither a purchase nor such a loss" {
  expect refilled(20, 300, [(25, 390)]) == [(400, 390)]
  expect refilled(20, 400, [(15, 200), (25, 190)]) == [(400, 390)]
  expect refilled(20, 110, [(25, 480)]) == [(400, 480)]
}
