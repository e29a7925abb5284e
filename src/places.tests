import ./helpers { level, minute }
import ./ledger { ledger_of }

// With this log, a loss's place follows from the levels alone.
const empty_log = Motion()

// The truck leaves with 400 liters, and then has these at a stop, ten minutes apart.
fn loss_at(liters: [Int], receipts: [(Int, Int)] = []) -> (Span, Place) {
  stop = List.filled_by(liters.size, i => level(10 + 10 * i, 1, liters[i]))
  ledger = ledger_of([level(0, 0, 400)] + stop, receipts: receipts)
  loss = locate(ledger, ledger.trips()[0], empty_log)
  (loss.span, loss.place)
}

fn between(from: Int, to: Int, place: Place) -> (Span, Place) {
  (Span { from: minute(from), to: minute(to) }, place)
}

test "a loss is traced to the part of the trip where it grew" {
  expect loss_at([300, 301, 300]) == between(0, 10, :on_the_road)
  expect loss_at([399, 400, 370, 340, 301, 300]) == between(20, 50, :parked)
  expect loss_at([400, 400, 600, 600], [(25, 300)]) == between(20, 30, :at_a_fill_up)
  expect loss_at([350, 350, 300]) == between(0, 30, :on_the_road_or_parked)
}

test "a loss is followed through a fill-up that has a pause" {
  expect loss_at([400, 500, 500, 600, 600, 600, 500], [(25, 200)]) == between(60, 70, :parked)
}
