import ./fill_ups
import ./helpers { engine_burning, level, receipts_of }
import ./matching
import ./motion { Motion }
import ./places

// The burns and the receipts are given as (minute, liters).
pub fn ledger_of(levels: [Level], burns: [(Int, Int)] = [], receipts: [(Int, Int)] = []) -> Ledger {
  engine = engine_burning(burns)
  bought = receipts_of(receipts)
  refuelings = matching.match_receipts(fill_ups.find(levels, [], engine), bought, 4h).refuelings
  Ledger { levels, refuelings, engine, bias: none }
}

// Opening, bought, unreceipted, burned, unexplained and closing, in liters.
fn columns(trip: Balance) -> List<Int> {
  [
    trip.opening.volume,
    trip.intake.bought,
    trip.intake.unreceipted,
    trip.burn.volume,
    trip.unexplained,
    trip.closing.volume,
  ].map(milliliters => milliliters / 1000)
}

test "it takes two levels to make a trip" {
  expect ledger_of([]).trips().is_empty() and ledger_of([level(0, 0, 50)]).overall() is none
}

test "a trip runs from leaving one stop to leaving the next" {
  ledger = ledger_of(
    [
      level(0, 0, 200),
      level(9, 0, 200),
      level(100, 1, 150),
      level(110, 1, 548),
      level(300, 2, 400),
    ],
    [(9, 0), (100, 50), (110, 0), (300, 90)],
    [(170, 400)],
  )
  expect ledger.trips().map(trip => columns(trip))
    == [[200, 0, 0, 0, 0, 200], [200, 400, 0, 50, 2, 548], [548, 0, 0, 90, 58, 400]]
  expect ledger.trips().map(trip => trip.uncertainty) == [6000, 8000, 6000]
  expect ledger.overall().map(whole => columns(whole)) == [200, 400, 0, 140, 60, 400]
}

test "a fill-up with no receipt doesn't hide a loss at the same stop" {
  trips = ledger_of([level(0, 0, 200), level(60, 0, 120), level(70, 0, 420)]).trips()
  expect trips.map(trip => (columns(trip), trip.uncertainty))
    == [([200, 0, 300, 0, 80, 420], 12_000)]
}

test "pulling forward to fill the second tank doesn't end the trip" {
  ledger = ledger_of(
    [level(0, 0, 100), level(5, 0, 300), level(8, 1, 300), level(14, 1, 500)],
    receipts: [(15, 400)],
  )
  expect ledger.trips().map(trip => columns(trip)) == [[100, 400, 0, 0, 0, 500]]
}

test "a leak that's too small for any trip shows overall" {
  ledger = ledger_of(List.filled_by(10, i => level(600 * i, i, 500 - 4 * i)))
  expect ledger.trips().all(trip => trip.verdict() == :within_uncertainty)
  expect ledger.overall()?.verdict() == :loss
}

test "a sensor that's known to read high isn't taken for a loss, but a theft still is" {
  bias = Bias { excess: 500, by_receipts: 500, by_engine: 500, fill_up_count: 3 }
  ledger = ledger_of(
    [level(0, 0, 630), level(300, 1, 420), level(600, 2, 180)],
    [(0, 0), (300, 200), (600, 200)],
  )
  expect ledger.trips().map(trip => trip.verdict()) == [:loss, :loss]
  expect Ledger { ..ledger, bias }.trips().map(trip => trip.verdict())
    == [:within_uncertainty, :loss]
}

test "each fill-up with no receipt adds its uncertainty, but no error of a sensor that's off" {
  bias = Bias { excess: 500, by_receipts: 500, by_engine: 500, fill_up_count: 3 }
  ledger = ledger_of([level(0, 0, 100), level(5, 0, 200), level(60, 0, 200), level(65, 0, 300)])
  expect Ledger { ..ledger, bias }.trips().map(trip => trip.uncertainty) == [18_000]
}

data Step { minutes: u8, drives: Bool, liters: u8, burned: u8, receipt: u8? }

test "the trips add up to the overall balance, whatever happens" (steps: List<Step>) {
  var levels: List<Level> = [level(0, 0, 100)], now = 0, stop = 0
  var burns = List<(Int, Int)>(), receipts = List<(Int, Int)>()
  for step in steps {
    now += 1 + Int(step.minutes)
    stop += Int(step.drives)
    levels.push(level(now, stop, step.liters))
    burns.push((now, Int(step.burned)))
    if step.receipt is some(liters) { receipts.push((now, 1 + Int(liters))) }
  }

  ledger = ledger_of(levels, burns, receipts)
  whole = ledger.overall() else return
  trips = ledger.trips()
  expect trips.sum(trip => trip.unexplained) == whole.unexplained
  expect trips.sum(trip => trip.burn.volume) == 1000 * burns.sum(burn => burn.1)
  expect trips.sum(trip => trip.intake.bought) == ledger.refuelings.sum(each => each.bought())
  for trip in trips.filter(trip => trip.verdict() == :loss) {
    span = places.locate(ledger, trip, Motion()).span
    expect trip.opening.time <= span.from < span.to <= trip.closing.time
  }
}
