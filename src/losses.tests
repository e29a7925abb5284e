import ./helpers { level }
import ./ledger { ledger_of }

fn loss_in(ledger: Ledger, trip: Balance) -> Balance? {
  in_trip(ledger, trip, shortfalls.with_visits(ledger, trip))
}

test "a trip's one loss is its drain or fill-up that's furthest beyond its uncertainty" {
  // 200 too many go in at first. Then there's a drain, and a fill-up that's 50 short, give or
  // take 7.
  (drained, listed) = each((0, 50), (48, 50), (49, 49), (80, 80))
  levels = [(0, 50), (10, 450), (600, 450 - drained), (610, 600 - drained)].map(
    ((at, liters)) => level(at, 0, liters)
  )
  ledger = ledger_of(levels, receipts: [(5, 200), (605, 200)])
  expect loss_in(ledger, ledger.trips()[0])?.unexplained == 1000 * listed
}

test "a trip's own loss gives way only to a fill-up that's surely short by more" {
  (surplus, listed) = each((7, 43), (8, 50))
  levels = [(0, 50), (10, 350), (600, 350), (610, 500)].map(((at, liters)) => level(at, 0, liters))
  ledger = ledger_of(levels, receipts: [(5, 300 - surplus), (605, 200)])
  expect loss_in(ledger, ledger.trips()[0])?.unexplained == 1000 * listed
}

test "a fill-up allows for a sensor that's known to read low" {
  bias = Bias { excess: -500, by_receipts: -500, by_engine: -500, fill_up_count: 3 }
  levels = [level(0, 0, 500), level(300, 1, 120), level(310, 1, 500)]
  ledger = ledger_of(levels, [(0, 0), (300, 400)], [(305, 400)])
  expect loss_in(ledger, ledger.trips()[0])?.unexplained == 20_000
  expect loss_in(Ledger { ..ledger, bias }, ledger.trips()[0]) is none
}
