// Losses that only show over several trips.
import server/scenarios
import /src/helpers { minute }
import ./fleets { TestFleet, golden_report, one_truck }
import ./log_rows { LogRows, driving, parked, steady }

// Long stops, each given as the liters burned on the way and the height in mm.
fn long_stops(stops: [(Int, Int)]) -> List<LogRows> {
  var rows = LogRows {}
  for i, (burned, height) in stops {
    start = 600 * i
    rows.levels.add("{minute(start).seconds()},50,{height}\n")
    rows.engine.add("{minute(start).seconds()},{burned * 1000}\n")
    rows.engine.add("{minute(start + 599).seconds()},0\n")
    for n in [1, 2, 3, 4, 5, 599] {
      rows.levels.add("{minute(start + n).seconds()},0,{height}\n")
    }
  }

  [rows]
}

test "a slow leak, a surplus and a log with no levels each get a line" with scenarios {
  expect one_truck(long_stops([(0, 400), (0, 396), (0, 392)]))
    .summary()
    .contains("WA1 all 8.000 6.400 2027-01-04 00:03 2027-01-04 20:03 a little at a time")
  expect one_truck(long_stops([(0, 400), (50, 360)])).summary().contains("-10.000 surplus")
  expect one_truck([], [(113, 250), (160, 90)])
    .summary()
    .contains("WA1 340.000 too few steady levels")
}

test "one trip's loss doesn't hide a slow leak in the others" with scenarios {
  summary = one_truck(long_stops([400, 390, 385, 380, 375].map(height => (0, height)))).summary()
  expect summary.contains("WA1 1 10.000 6.400")
  expect summary.contains(
    "WA1 2-4 15.000 6.400 2027-01-04 10:03 2027-01-05 16:03 a little at a time"
  )
}

test "leaks on both sides of a larger one are listed too" with scenarios {
  // A surplus follows each leak, so that the total is ok.
  stops: List<(Int, Int)> = [(0, 400), (0, 395), (0, 390), (100, 305), (0, 300), (0, 295), (0, 290)]
    + [(100, 210), (0, 205), (0, 200)]
  summary = one_truck(long_stops(stops)).summary()
  expect ["1-2 10.000", "4-6 15.000", "8-9 10.000"].all(row => summary.contains("WA1 {row}"))
}

test "each trip is in at most one of the listed losses" with scenarios {
  var logs: List<LogRows> = [steady(0, "500")], height = 500
  for i, skimmed in [5, 5, 5, 12, 5, 5, 5] {
    start = 5 + 30 * i
    logs.push(driving(start, start + 10, 5000, first_row: 0))
    logs.append(parked([(start + 10, height - 10), (start + 25, height - 10 - skimmed)]))
    height -= 10 + skimmed
  }

  expect TestFleet { trucks: [logs] }.run() == golden_report("leaks-beside-a-loss.txt")
}

test "a leak may run over all the trips, or over those after a surplus" with scenarios {
  heights: List<List<Int>> = [[486, 472, 458], [500, 485, 470, 455]]
  trucks = heights.map(at_stops => {
    var logs: List<LogRows> = [steady(0, "500")]
    for i, height in at_stops {
      logs.extend([driving(26 * i + 5, 26 * i + 25, first_row: 0), steady(26 * i + 26, "{height}")])
    }

    logs
  })

  expect TestFleet { trucks }.run() == golden_report("leaks.txt")
}
