// Sensors whose error is stated in tanks.csv.
import server/scenarios { run_command, write_file }
import /src/helpers { minute }
import ./fleets { Tank, TestFleet, golden_report, refusal }
import ./log_rows { LogRows, driving, parked, standing, steady, temperatures_at }

// One truck with one box, whose sensor has this stated error.
fn with_error(error_percent: Str, logs: [LogRows], receipts: Str = "") -> TestFleet {
  TestFleet { trucks: [logs], receipts, tanks: [[Tank { error_percent }]] }
}

test "a low sensor whose error is stated makes no loss at the pump" with scenarios {
  fleet = with_error("-6", parked([(0, 188), (10, 470)]), "R1,WA1,2027-01-04 00:07,300,Kutno\n")
  expect fleet.run() == golden_report("stated-low.txt")
}

test "a theft is measured without a high sensor's stated error" with scenarios {
  expect with_error("+5.0", parked([(0, 525), (60, 462)])).run() == golden_report("stated-high.txt")
}

test "each tank has its own stated error, and an empty cell means none" with scenarios {
  drive = LogRows {
    levels: "{minute(5).seconds()},80,260,290\n{minute(60).seconds()},80,250,280\n",
    engine: "{minute(2).seconds()},0\n" + driving(5, 60, 5000).engine,
  }

  fleet = TestFleet {
    trucks: [[steady(0, "270,300"), drive, steady(61, "243,270")], parked([(0, 300), (10, 294)])],
    tanks: [
      [Tank { name: "left", error_percent: "-10" }, Tank { name: "right", error_percent: "" }],
      [Tank { error_percent: "0" }],
    ],
  }

  expect fleet.run() == golden_report("stated-twin.txt")
}

test "a stated error is taken out of the height, and not out of the liters" with scenarios {
  fleet = TestFleet {
    trucks: [[steady(0, "300.3"), steady(10, "216")], [steady(0, "200"), steady(10, "193.6")]],
    tanks: [[Tank { shape: "step", error_percent: "20" }], [Tank { error_percent: "-20" }]],
  }

  expect fleet.run("--summary") == golden_report("stated-extremes.txt")
}

test "a stated error is taken out before correcting to 15 degrees" with scenarios {
  logs = parked([(0, 470), (300, 462)]) + [temperatures_at([(2, "35"), (302, "15")])]
  expect with_error("-6", logs).run("--summary") == golden_report("stated-and-warm.txt")
}

test "a stated error may have a decimal comma, and leaves steadiness alone" with scenarios {
  TestFleet { trucks: [[steady(0, "281.7"), standing(10, "185 191 185 191 188")]] }.on_disk(() => {
    write_file(
      "fleet/tanks.csv",
      "truck;tank;shape;accuracy_mm;error_percent\nWA1;main;box;3;-6,1\n",
    )
    expect run_command("fleet --summary") == golden_report("stated-with-slosh.txt")
  })
}

test "a bad stated error stops the run" with scenarios {
  bad = each("-20.1", "6.15")
  fleet = TestFleet {
    trucks: [[steady(0, "300,300"), steady(10, "300,300")]],
    tanks: [
      [Tank { name: "left", error_percent: "-6" }, Tank { name: "right", error_percent: bad }],
    ],
  }

  expect fleet.run()
    == refusal("tanks.csv, line 3: error_percent: must be from -20 to 20, with at most one decimal")
}

// The tank goes from 200 liters to 620, and then the truck burns 120. The low sensor follows it
// beyond the table, and the high one stops at the table's top.
test "filling beyond the table is no loss, whichever way the sensor is off" with scenarios {
  (error, before, full, after) = each(("-6", "188", "582.8", "470"), ("5", "210", "600", "525"))
  logs = [
    steady(0, before),
    steady(10, full),
    driving(15, 135, 5000, first_row: 0),
    steady(136, after),
  ]
  summary = with_error(error, logs, "R1,WA1,2027-01-04 00:07,420,Kutno\n").summary()
  expect summary.contains("losses: none") and summary.contains("check: none")
  expect summary.contains("WA1 0.000 200.000 420.000 0.000 120.000 0.000 500.000")
}
