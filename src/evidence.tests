import ./helpers { engine_burning, full_tank, level, minute }

// A tank has 200 liters, reads full at 600, has `lowest` by `at_minute`, and then rises to 590. The
// receipts are given as (minute, liters). Returns each fill-up's size and what was bought for it.
fn refilled(at_minute: Int, lowest: Int, receipts: [(Int, Int)]) -> List<(Int, Int)> {
  measured = Measurements {
    levels: [level(0, 0, 200), level(at_minute, 0, lowest), level(at_minute + 10, 0, 590)],
    full_tanks: [full_tank(10, 600)],
  }

  bought = receipts.map(((at, liters)) => {
    Receipt { id: "{at}", place: "", time: minute(at), volume: u32(liters * 1000) }
  })

  match_fill_ups(measured, engine_burning([]), bought, 4h).refuelings.map(refueling => {
    (refueling.fill_up.added() / 1000, refueling.bought() / 1000)
  })
}

test "a drained tank and its refill are two fill-ups if each has a receipt" {
  expect refilled(600, 360, [(5, 410), (605, 230)]) == [(400, 410), (230, 230)]
  expect refilled(600, 110, [(5, 410), (605, 480)]) == [(400, 410), (480, 480)]
}

test "a refill with no receipt doesn't cancel a loss that two levels show" {
  expect refilled(600, 110, [(5, 400)]) == [(400, 400), (480, 0)]
}

test "they stay joined if that hides neither a purchase nor such a loss" {
  expect refilled(20, 300, [(25, 390)]) == [(400, 390)]
  expect refilled(20, 400, [(15, 200), (25, 190)]) == [(400, 390)]
  expect refilled(20, 110, [(25, 480)]) == [(400, 480)]
}
