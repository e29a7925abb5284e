// These tests run the real main on a simulated machine, and cover the report as a whole, the files
// and the options. Those of each other subject are in end_to_end/.
import server/scenarios { CommandResult, run_command, start_command, write_file }
import ./end_to_end/fleets { TestFleet, golden_report, one_truck, refusal }
import ./end_to_end/log_rows { LogRows, driving, parked, standing, steady, unmetered }
import ./helpers { minute }

const receipts_of_the_day = """
  PL-1,WGM1,2027-01-04 01:53,250,Kutno
  PL-2,WGM1,2027-01-04 01:55,150.5,Kutno
  DE-1,WGM1,2027-01-04 02:40,90,Forst
  LT-1,WGM1,2027-02-01 10:00,300,Kaunas
  LT-2,WGM9,2027-01-04 10:00,200,Kaunas
  """

// The truck's day, as minutes, km/h and the height in mm. It buys 400 liters, loses 80 while
// parked, and then takes on 100 that have no receipt.
const day = [
  (10, 0, 200),
  (30, 80, 190),
  (10, 0, 185),
  (10, 0, 585),
  (20, 80, 580),
  (20, 0, 575),
  (20, 0, 495),
  (300, 80, 400),
  (10, 0, 345),
  (10, 0, 445),
]

// Both logs have a row for each minute, and the engine burns half a liter in each that it drives.
fn fleet_of_a_day() -> TestFleet {
  var rows = LogRows {}, now = 0
  for (minutes, speed, height) in day {
    for _ in 0..minutes {
      rows.levels.add("{minute(now).seconds()},{speed},{height}\n")
      rows.engine.add("{minute(now).seconds()},{if speed > 0 { 500 } else { 0 }}\n")
      now += 1
    }
  }

  TestFleet { trucks: [[rows]], receipts: receipts_of_the_day, top_mm: 700, name_prefix: "WGM" }
}

test "the whole report for a day" with scenarios {
  expect fleet_of_a_day().run() == golden_report("day.txt")
}

test "a summary is the same, without the trips and fill-ups" with scenarios {
  sections = golden_report("day.txt").stdout.split_text("\n\n").map(section => "{section}")
  expected = sections.filter(section => not section.contains(" of WGM1")).join("\n\n")
  expect fleet_of_a_day().run("--summary") == CommandResult { stdout: expected }
}

// Three times, it burns 100 liters and buys 100, which its sensor shows as `fall` and `rise`. Then
// it loses 80, takes on 50 with no receipt, and drives with no engine log.
fn with_every_finding(fall: Int, rise: Int) -> List<LogRows> {
  var height = 400, logs: List<LogRows> = [steady(0, "400")]
  for start in [0, 600, 1200] {
    logs.extend([driving(start + 5, start + 200), steady(start + 201, "{height - fall}")])
    height += rise - fall
    logs.extend([steady(start + 210, "{height}"), steady(start + 600, "{height}")])
  }

  logs + [
    steady(1830, "{height - 80}"),
    steady(1860, "{height - 30}"),
    unmetered(1865, 1900),
    steady(1901, "{height - 50}"),
  ]
}

test "every section has the rows of every truck, and every stray receipt" with scenarios {
  var receipts = ""
  for truck in ["WA1", "WA2", "WX8", "WX9"] {
    for i, time in ["04 03:25", "04 13:25", "04 23:25", "06 12:00"] {
      receipts.add("{truck}-{i},{truck},2027-01-{time},100,Kutno\n")
    }
  }

  fleet = TestFleet { trucks: [with_every_finding(106, 105), with_every_finding(93, 95)], receipts }
  expect fleet.run() == golden_report("every-finding.txt")
}

test "a purchase before the first level or after the last is outside the logged time"
    with scenarios {
  (clock, is_outside) = each(("00:01", true), ("00:02", false), ("07:17", false), ("07:18", true))
  fleet_of_a_day().on_disk(() => {
    write_file("fleet/receipts.csv", "receipt,truck,time,liters\n1,WGM1,2027-01-04 {clock},5")
    expect run_command("fleet").stdout
      .contains(if is_outside { "outside the logged time" } else { "no fill-up fits" })
  })
}

test "a reader that goes away ends the tool with 141" with scenarios {
  fleet_of_a_day().on_disk(() => {
    process = start_command("fleet")
    process.close_output()
    expect process.wait_for_exit(1m) == 141
  })
}

test "a log's last row counts without a line ending" with scenarios {
  rows = steady(0, "400").levels + steady(10, "393").levels
  logs = LogRows { levels: rows.trim(), engine: "{minute(7).seconds()},7000" }
  expect one_truck([logs]).report().contains(" 7.000 0.000 393.000 ")
}

test "logs may be in RFC 3339 with different zones, and a total may be a surplus" with scenarios {
  var rows = LogRows {}
  for i in 0..5 { rows.levels.add("2027-01-04T01:0{i}:00+01:00,0,400\n") }
  rows.levels.add("2027-01-04T01:06:00+01:00,80,\n2027-01-04T04:24:00+01:00,80,\n")
  for i in 26..=30 { rows.levels.add("2027-01-04T04:{i}:00+01:00,0,315\n") }
  for now in 5..=205 by 5 {
    rows.engine.add("{minute(now)},{if now == 5 { 0 } else { 2500 }}\n")
  }

  receipts = "R1,WA9,2027-01-04 01:40,250,Kutno\n"
  expect TestFleet { trucks: [[rows]], receipts }.run() == golden_report("surplus-and-a-stray.txt")
}

test "a truck's report doesn't change unless the temperature log is its own" with scenarios {
  file = each("temperatures", "temperatures/WGM9.csv")
  fleet_of_a_day().on_disk(() => {
    write_file("fleet/{file}", "not a log")
    expect run_command("fleet") == golden_report("day.txt")
  })
}

test "a bad file is named with its line, and there's no report" with scenarios {
  fleet_of_a_day().on_disk(() => {
    expect run_command("nowhere") == refusal("nowhere/shapes.csv: no such file or folder")
    write_file("fleet/engine/WGM1.csv", "time,used_ml\n9,1\n8,1\n")
    expect run_command("fleet")
      == refusal("engine/WGM1.csv, line 3: the time is earlier than the previous row's")
    write_file("fleet/levels/WGM1.csv", "time,speed_kmh,left\n")
    expect run_command("fleet")
      == refusal("levels/WGM1.csv, line 1: the header should be time,speed_kmh,main")
    repeated = "{receipts_of_the_day}\nPL-1,WGM1,2027-01-04 01:53,250,Kutno"
    write_file("fleet/receipts.csv", "receipt,truck,time,liters,place\n{repeated}")
    expect run_command("fleet")
      == refusal("receipts.csv, line 7: receipt PL-1 is already on line 2")
  })
}

test "a receipt that's given twice stops the run" with scenarios {
  row = "R1,WA1,2027-01-04 00:10,300,Kutno\n"
  expect TestFleet { trucks: [parked([(0, 200), (10, 500)])], receipts: row + row }.run()
    == refusal("receipts.csv, line 3: receipt R1 is already on line 2")
}

test "a bad temperature log stops the run, even after the last level" with scenarios {
  fleet_of_a_day().on_disk(() => {
    write_file("fleet/temperatures/WGM1.csv", "time,main\n1799020920,15\n1799056920,100.1\n")
    expect run_command("fleet") == refusal(
      "temperatures/WGM1.csv, line 3: a temperature should be empty, or from -50 to 100 with at most one decimal"
    )
    write_file("fleet/temperatures/WGM1.csv", "")
    expect run_command("fleet")
      == refusal("temperatures/WGM1.csv, line 1: the header should be time,main")
  })
}

test "a truck's name can't lead out of the logs' folder" with scenarios {
  fleet_of_a_day().on_disk(() => {
    write_file("fleet/tanks.csv", "truck,tank,shape,accuracy_mm\n../levels/WGM1,main,box,3\n")
    result = run_command("fleet")
    expect result.exit_code == 2 and result.stdout == "" and result.stderr.contains("invalid")
  })
}

test "the options take effect, and are checked" with scenarios {
  fleet_of_a_day().on_disk(() => {
    expect not run_command("fleet --clock-difference 30m").stdout.contains("+1:01")
    expect run_command("fleet --engine-gap 30s").stdout.contains("engine log gap")
    expect run_command("fleet --engine-tolerance 10").stdout.contains(" 27.800  ok")
    expect run_command("fleet --engine-tolerance 101").exit_code == 2
    expect run_command("fleet --max-slosh -1").exit_code == 2
    expect run_command("--help").stdout.contains("usage")
  })
}

test "--max-slosh decides which readings are steady" with scenarios {
  waves = one_truck([standing(0, "396 404 ".repeat(5))])
  expect waves.report("--max-slosh 3.9").contains("too few steady levels")
  expect waves.report("--max-slosh 4").contains(" 14.400 ok")
}

test "--thermometer-accuracy is from 0 to 20, with at most one decimal" with scenarios {
  fleet_of_a_day().on_disk(() => {
    for good in ["0", "0.5", "20", "20.0"] {
      expect run_command("fleet --thermometer-accuracy {good}").exit_code == 0
    }

    for bad in ["-0.1", "20.1", "1.25", "2.50", "warm"] {
      result = run_command("fleet --thermometer-accuracy {bad}")
      expect result.exit_code == 2 and result.stdout == ""
      expect result.stderr.contains("from 0 to 20, with at most one decimal")
    }
  })
}
