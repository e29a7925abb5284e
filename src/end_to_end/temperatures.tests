// Correcting to 15 degrees, and trips that lack a temperature.
import server/scenarios
import /src/helpers { minute }
import ./fleets { TestFleet, golden_report, one_truck, twins }
import ./log_rows { LogRows, driving, parked, steady, temperatures_at }

test "fuel that cools overnight is no loss, on a truck with a temperature log" with scenarios {
  night: List<LogRows> = [steady(0, "500"), steady(600, "487.3")]
  fleet = TestFleet { trucks: [night + [temperatures_at([(2, "40"), (602, "10")])], night] }
  expect fleet.run() == golden_report("cooling.txt")
}

test "fuel that warms on the road hides no theft" with scenarios {
  logs = [
    LogRows { ..steady(0, "500"), engine: "{minute(2).seconds()},0\n" },
    driving(5, 60),
    steady(62, "464.3"),
    temperatures_at([(2, "0"), (30, "20"), (64, "35")]),
  ]
  expect TestFleet { trucks: [logs] }.run("--summary") == golden_report("warming.txt")
}

test "a level goes by the nearest reading on each side, up to 15 minutes away" with scenarios {
  first = parked([(20, 500), (600, 491)]) + [
    temperatures_at([(0, "60"), (7, "20"), (21, ""), (30, "30"), (31, "90")]),
    LogRows { temperatures: "{(minute(602) - 901s).seconds()},50\n" },
    temperatures_at([(603, "-5.5"), (603, "99"), (604, "-20"), (2000, "5")]),
  ]
  second = parked([(0, 500), (60, 500)])
    + [temperatures_at([(1, "-50"), (2, "25"), (3, "100"), (62, "25")])]
  expect TestFleet { trucks: [first, second] }.run() == golden_report("nearest-temperatures.txt")
}

test "fill-ups are measured at 15 degrees, and a table's top as it's read" with scenarios {
  trucks = [
    parked([(0, 200), (10, 590)]) + [temperatures_at([(2, "35"), (12, "10")])],
    parked([(0, 200), (10, 598)]) + [temperatures_at([(5, "-15")])],
  ]
  receipts = "R1,WA1,2027-01-04 00:08,396,Kutno\nR2,WA2,2027-01-04 00:08,408,Kutno\n"
  expect TestFleet { trucks, receipts }.run() == golden_report("corrected-fill-ups.txt")
}

test "a full tank is corrected to 15 degrees" with scenarios {
  logs = parked([(0, 200), (10, 600), (300, 500)])
    + [temperatures_at([(2, "-15"), (12, "-15"), (302, "-15")])]
  receipts = "R1,WA1,2027-01-04 00:08,410,Kutno\n"
  expect TestFleet { trucks: [logs], receipts }.run() == golden_report("corrected-full-tank.txt")
}

test "twin tanks are corrected apart, and each needs a temperature" with scenarios {
  trucks: List<List<LogRows>> = [
    [
      steady(0, "400,300"),
      steady(600, "389.6,296.2"),
      temperatures_at([(2, "40,25"), (602, "10,10")]),
    ],
    [steady(0, "400,300"), steady(600, "400,300"), temperatures_at([(2, "15,15"), (602, "15,")])],
  ]
  fleet = TestFleet { trucks, tanks: [twins, twins] }
  expect fleet.run("--thermometer-accuracy 0.5") == golden_report("twin-temperatures.txt")
}

fn at_15_degrees(minutes: [Int]) -> LogRows { temperatures_at(minutes.map(at => (at, "15"))) }

// Less fuel is surer at 15 degrees, since the thermometer's error counts for less.
test "a slow theft is listed whole, though the correction makes each level surer than the last"
    with scenarios {
  siphoned = parked([(0, 150), (10, 550), (40, 544), (50, 538), (60, 532), (70, 526)])
  expect one_truck(siphoned, [(15, 380)]).summary().contains("WA1 1 24.000 6.400")
  expect one_truck(siphoned + [at_15_degrees([2, 12, 42, 52, 62, 72])], [(15, 380)])
    .summary()
    .contains("WA1 1 24.000 8.241")
}

test "fuel that warms to the brim is no loss, unless a receipt fits it and it has no temperature"
    with scenarios {
  logs = parked([(0, 677), (300, 700), (600, 677)])
  expect one_truck(logs + [at_15_degrees([2, 602])]).summary().contains("losses: none")
  expect one_truck(logs + [at_15_degrees([2, 602])], [(300, 20)]).summary().contains("WA1 1 20.000")
  warmed = logs + [temperatures_at([(2, "15"), (302, "54"), (602, "15")])]
  expect one_truck(warmed, [(300, 20)]).summary().contains("losses: none")
}

test "a trip that closes without a temperature is listed, as a loss or to check" with scenarios {
  trucks = [
    parked([(0, 500), (600, 480)]) + [temperatures_at([(2, "15"), (602, "")])],
    parked([(0, 500), (600, 440)]) + [temperatures_at([])],
    parked([(0, 500)]) + [temperatures_at([(2, "-0.5")])],
  ]
  expect TestFleet { trucks }.run() == golden_report("no-temperature.txt")
}

test "trips with no temperature are in order among the others to check, each once" with scenarios {
  // Only the third and fourth stops have a temperature.
  var logs: List<LogRows> = [steady(0, "500")]
  for (start, height) in [(45, 490), (90, 430), (135, 420), (180, 410)] {
    logs.extend([
      driving(start - 40, start, if start == 90 { 20_000 } else { 1250 }, first_row: 0),
      steady(start, "{height}"),
    ])
  }

  expect one_truck(logs + [at_15_degrees([92, 137])])
    .summary()
    .contains(
      "Why WA1 1 2027-01-04 00:02 2027-01-04 00:47 0.000 no temperature"
        + " WA1 2 2027-01-04 00:47 2027-01-04 01:32 -100.000 surplus"
        + " WA1 4 2027-01-04 02:17 2027-01-04 03:02 0.000 no temperature Sensors"
    )
}

test "only an ok trip's own two levels make it one with no temperature" with scenarios {
  quiet = parked([(0, 500), (100, 500), (200, 500)])
  for minutes in [[2, 102], [102, 202]] {
    summary = one_truck(quiet + [at_15_degrees(minutes)]).summary()
    expect summary.contains("no temperature") and summary.contains("ok in part")
  }

  in_the_middle = one_truck(quiet + [at_15_degrees([2, 202])]).summary()
  expect in_the_middle.contains("check: none") and not in_the_middle.contains("ok in part")

  // This trip is a "LOSS in part".
  drained =
    one_truck(parked([(0, 500), (100, 485), (200, 485)]) + [at_15_degrees([2, 102])]).summary()
  expect drained.contains("WA1 1 15.000") and drained.contains("check: none")
  expect not drained.contains("ok in part")
}
