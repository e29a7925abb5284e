import ./helpers { level }
import ./ledger { ledger_of }

test "a sensor that's 2% high doesn't turn a tankful into a leak, but a little more is one" {
  // The engine burns 500 liters in five trips, and the tank is then filled again.
  (lowest, leaked) = each((84, "[]"), (83, "[17000]"))
  levels = List.filled_by(5, i => level(600 * i, i, 600 - 103 * i))
    + [level(3000, 5, lowest), level(3010, 5, 600)]
  ledger = ledger_of(levels, List.filled_by(6, i => (600 * i, 100)), [(3005, 500)])
  expect "{in_run(ledger, ledger.trips()).map(leak => leak.unexplained)}" == leaked
}
