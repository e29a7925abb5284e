// These tests run the real main on a simulated machine.
import server/scenarios { CommandResult, run_command, start_command, write_file }
import ./end_to_end/fleets { TestFleet, golden_report, one_truck, refusal }
import ./end_to_end/log_rows {
  LogRows, after_a_gain_of_70, driving, parked, standing, steady, temperatures_at, unmetered,
  unplugged,
}
import ./helpers { minute }

const receipts = """
  PL-1,WGM1,2027-01-04 01:53,250,Kutno
  PL-2,WGM1,2027-01-04 01:55,150.5,Kutno
  DE-1,WGM1,2027-01-04 02:40,90,Forst
  LT-1,WGM1,2027-02-01 10:00,300,Kaunas
  LT-2,WGM9,2027-01-04 10:00,200,Kaunas
  """

// The truck's day, as minutes, km/h and the height in mm. It buys 400 liters, loses 80 while
// parked, and then takes on 100 that have no receipt.
const day = [
  (10, 0, 200),
  (30, 80, 190),
  (10, 0, 185),
  (10, 0, 585),
  (20, 80, 580),
  (20, 0, 575),
  (20, 0, 495),
  (300, 80, 400),
  (10, 0, 345),
  (10, 0, 445),
]

// Both logs have a row for each minute, and the engine burns half a liter in each that it drives.
pub fn fleet_of_a_day() -> TestFleet {
  var rows = LogRows {}, now = 0
  for (minutes, speed, height) in day {
    for _ in 0..minutes {
      rows.levels.add("{minute(now).seconds()},{speed},{height}\n")
      rows.engine.add("{minute(now).seconds()},{if speed > 0 { 500 } else { 0 }}\n")
      now += 1
    }
  }

  TestFleet { trucks: [[rows]], receipts, top_mm: 700, name_prefix: "WGM" }
}

fn with_fleet(scene: fn()) { fleet_of_a_day().on_disk(scene) }

test "the whole report for a day" with scenarios {
  expect fleet_of_a_day().run() == golden_report("day.txt")
}

test "a summary is the same, without the trips and fill-ups" with scenarios {
  sections = golden_report("day.txt").stdout.split_text("\n\n").map(section => "{section}")
  expected = sections.filter(section => not section.contains(" of WGM1")).join("\n\n")
  expect fleet_of_a_day().run("--summary") == CommandResult { stdout: expected }
}

test "a truck's report doesn't change unless the temperature log is its own" with scenarios {
  file = each("temperatures", "temperatures/WGM9.csv")
  with_fleet(() => {
    write_file("fleet/{file}", "not a log")
    expect run_command("fleet") == golden_report("day.txt")
  })
}

test "a log's last row counts without a line ending" with scenarios {
  rows = steady(0, "400").levels + steady(10, "393").levels
  logs = LogRows { levels: rows.trim(), engine: "{minute(7).seconds()},7000" }
  expect one_truck([logs]).report().contains(" 7.000 0.000 393.000 ")
}

test "a receipt that's given twice stops the run" with scenarios {
  row = "R1,WA1,2027-01-04 00:10,300,Kutno\n"
  expect TestFleet { trucks: [parked([(0, 200), (10, 500)])], receipts: row + row }.run()
    == refusal("receipts.csv, line 3: receipt R1 is already on line 2")
}

test "--max-slosh decides which readings are steady" with scenarios {
  waves = one_truck([standing(0, "396 404 ".repeat(5))])
  expect waves.report("--max-slosh 3.9").contains("too few steady levels")
  expect waves.report("--max-slosh 4").contains(" 14.400 ok")
}

test "a purchase before the first level or after the last is outside the logged time"
    with scenarios {
  (clock, is_outside) = each(("00:01", true), ("00:02", false), ("07:17", false), ("07:18", true))
  with_fleet(() => {
    write_file("fleet/receipts.csv", "receipt,truck,time,liters\n1,WGM1,2027-01-04 {clock},5")
    expect run_command("fleet").stdout
      .contains(if is_outside { "outside the logged time" } else { "no fill-up fits" })
  })
}

test "a bad file is named with its line, and there's no report" with scenarios {
  with_fleet(() => {
    expect run_command("nowhere") == refusal("nowhere/shapes.csv: no such file or folder")
    write_file("fleet/engine/WGM1.csv", "time,used_ml\n9,1\n8,1\n")
    expect run_command("fleet")
      == refusal("engine/WGM1.csv, line 3: the time is earlier than the previous row's")
    write_file("fleet/levels/WGM1.csv", "time,speed_kmh,left\n")
    expect run_command("fleet")
      == refusal("levels/WGM1.csv, line 1: the header should be time,speed_kmh,main")
    repeated = "{receipts}\nPL-1,WGM1,2027-01-04 01:53,250,Kutno"
    write_file("fleet/receipts.csv", "receipt,truck,time,liters,place\n{repeated}")
    expect run_command("fleet")
      == refusal("receipts.csv, line 7: receipt PL-1 is already on line 2")
  })
}

test "a truck's name can't lead out of the logs' folder" with scenarios {
  with_fleet(() => {
    write_file("fleet/tanks.csv", "truck,tank,shape,accuracy_mm\n../levels/WGM1,main,box,3\n")
    result = run_command("fleet")
    expect result.exit_code == 2 and result.stdout == "" and result.stderr.contains("invalid")
  })
}

test "the options take effect, and are checked" with scenarios {
  with_fleet(() => {
    expect not run_command("fleet --clock-difference 30m").stdout.contains("+1:01")
    expect run_command("fleet --engine-gap 30s").stdout.contains("engine log gap")
    expect run_command("fleet --engine-tolerance 10").stdout.contains(" 27.800  ok")
    expect run_command("fleet --engine-tolerance 101").exit_code == 2
    expect run_command("fleet --max-slosh -1").exit_code == 2
    expect run_command("--help").stdout.contains("usage")
  })
}

test "a reader that goes away ends the tool with 141" with scenarios {
  with_fleet(() => {
    process = start_command("fleet")
    process.close_output()
    expect process.wait_for_exit(1m) == 141
  })
}

fn write_logs(name: Str, parts: [LogRows], tank_names: Str = "main") {
  levels = parts.map(rows => rows.levels).join("")
  engine = parts.map(rows => rows.engine).join("")
  write_file("fleet/levels/{name}.csv", "time,speed_kmh,{tank_names}\n{levels}")
  write_file("fleet/engine/{name}.csv", "time,used_ml\n{engine}")
  temperatures = parts.filter_map(rows => rows.temperatures)
  if not temperatures.is_empty() {
    write_file("fleet/temperatures/{name}.csv", "time,{tank_names}\n{temperatures.join("")}")
  }
}

// The trucks are named WA1, WA2 and so on. Their tanks have a liter for each millimeter, and a
// table that ends at `top_mm`.
fn expect_report(
  golden_name: Str,
  trucks: [List<LogRows>],
  receipt_rows: Str = "",
  tank_names: Str = "main",
  bottom_mm: Int = 0,
  top_mm: Int = 600,
  command: Str = "fleet",
) {
  with_fleet(() => {
    var tank_rows = ""
    for i, parts in trucks {
      name = "WA{i + 1}"
      for tank in tank_names.split(',') { tank_rows.add("{name},{tank},box,3\n") }
      write_logs(name, parts, tank_names)
    }

    shape_rows = "box,{bottom_mm},{bottom_mm}\nbox,{top_mm},{top_mm}\n"
    write_file("fleet/shapes.csv", "shape,height_mm,liters\n{shape_rows}")
    write_file("fleet/tanks.csv", "truck,tank,shape,accuracy_mm\n{tank_rows}")
    write_file("fleet/receipts.csv", "receipt,truck,time,liters,place\n{receipt_rows}")
    expect run_command(command) == golden_report(golden_name)
  })
}

// Three times, it burns 100 liters and buys 100, which its sensor shows as `fall` and `rise`. Then
// it loses 80, takes on 50 with no receipt, and drives with no engine log.
fn with_every_finding(fall: Int, rise: Int) -> List<LogRows> {
  var height = 400, logs: List<LogRows> = [steady(0, "400")]
  for start in [0, 600, 1200] {
    logs.extend([driving(start + 5, start + 200), steady(start + 201, "{height - fall}")])
    height += rise - fall
    logs.extend([steady(start + 210, "{height}"), steady(start + 600, "{height}")])
  }

  logs + [
    steady(1830, "{height - 80}"),
    steady(1860, "{height - 30}"),
    unmetered(1865, 1900),
    steady(1901, "{height - 50}"),
  ]
}

test "every section has the rows of every truck, and every stray receipt" with scenarios {
  var bought = ""
  for truck in ["WA1", "WA2", "WX8", "WX9"] {
    for i, time in ["04 03:25", "04 13:25", "04 23:25", "06 12:00"] {
      bought.add("{truck}-{i},{truck},2027-01-{time},100,Kutno\n")
    }
  }

  expect_report(
    "every-finding.txt",
    [with_every_finding(106, 105), with_every_finding(93, 95)],
    bought,
  )
}

// The summary of one truck with these logs and one receipt. Runs of spaces are squeezed to one.
fn summary_of(parts: [LogRows], liters: Int, bought_at: Int = 15) -> Text {
  write_file("fleet/levels/WGM1.csv", "time,speed_kmh,main\n" + parts.map(p => p.levels).join(""))
  write_file("fleet/engine/WGM1.csv", "time,used_ml\n" + parts.map(p => p.engine).join(""))
  write_file("fleet/receipts.csv", "receipt,truck,time,liters\n1,WGM1,{minute(bought_at)},{liters}")
  run_command("fleet --summary").stdout.words().list().join(" ")
}

test "a bad temperature log stops the run, even after the last level" with scenarios {
  with_fleet(() => {
    write_file("fleet/temperatures/WGM1.csv", "time,main\n1799020920,15\n1799056920,100.1\n")
    expect run_command("fleet") == refusal(
      "temperatures/WGM1.csv, line 3: a temperature should be empty, or from -50 to 100 with at most one decimal"
    )
    write_file("fleet/temperatures/WGM1.csv", "")
    expect run_command("fleet")
      == refusal("temperatures/WGM1.csv, line 1: the header should be time,main")
  })
}

test "--thermometer-accuracy is from 0 to 20, with at most one decimal" with scenarios {
  with_fleet(() => {
    for good in ["0", "0.5", "20", "20.0"] {
      expect run_command("fleet --thermometer-accuracy {good}").exit_code == 0
    }

    for bad in ["-0.1", "20.1", "1.25", "2.50", "warm"] {
      result = run_command("fleet --thermometer-accuracy {bad}")
      expect result.exit_code == 2 and result.stdout == ""
      expect result.stderr.contains("from 0 to 20, with at most one decimal")
    }
  })
}

test "a stray receipt between the parts of a split purchase is the unmatched one" with scenarios {
  filled = parked([(0, 100), (20, 550)])
  bought = """
    R1,WA1,2027-01-04 00:10,300,Kutno
    R2,WA1,2027-01-04 00:12,200,Kutno
    R3,WA1,2027-01-04 00:14,150,Kutno
    R4,WA2,2027-01-04 00:10,300,Kutno
    R5,WA2,2027-01-04 00:10,200,Kutno
    R6,WA2,2027-01-04 00:10,150,Kutno
    """
  expect_report("stray-receipt.txt", [filled, filled], bought)
}

test "a till's time zone makes no loss, even if it puts a receipt among another fill-up's"
    with scenarios {
  trucks = [
    parked([(0, 100), (10, 400)])
      + [driving(15, 114, 500, interval: 1)]
      + parked([(115, 350), (130, 505)]),
    parked([(0, 170), (10, 600)])
      + [driving(15, 514, 500, interval: 1), steady(515, "350"), standing(525, "470 ".repeat(30))]
      + [driving(555, 594, 500, interval: 1), steady(595, "450"), steady(605, "595")],
  ]
  bought = """
    R1,WA1,2027-01-04 02:10,170,Kutno
    R2,WA1,2027-01-04 02:20,130,Kutno
    R3,WA1,2027-01-04 02:11,155,Kutno
    R4,WA2,2027-01-04 00:10,430,Kutno
    R5,WA2,2027-01-04 10:45,120,Kutno
    R6,WA2,2027-01-04 10:05,145,Kutno
    """
  expect_report("time-zones.txt", trucks, bought)
}

// The whole report, if the truck has these receipts, given as (minute, liters).
fn report_of(parts: [LogRows], bought: [(Int, Int)]) -> Text {
  write_logs("WGM1", parts)
  rows = bought.map(((at, liters)) => "{at},WGM1,{minute(at)},{liters}\n").join("")
  write_file("fleet/receipts.csv", "receipt,truck,time,liters\n{rows}")
  run_command("fleet").stdout.words().list().join(" ")
}

test "a receipt matches up to the given clock difference, with the engine's options set too"
    with scenarios {
  logs = [steady(0, "400"), driving(5, 205, 10_000, interval: 20, first_row: 0)]
    + parked([(206, 290), (216, 490), (300, 490)])
  expect_report(
    "options.txt",
    [logs, logs],
    "R1,WA1,2027-01-04 04:08,200,Kutno\nR2,WA2,2027-01-04 04:09,200,Kutno\n",
    command: "fleet --clock-difference 30m --engine-tolerance 5 --engine-gap 20m",
  )
}

test "logs may be in RFC 3339 with different zones, and a total may be a surplus" with scenarios {
  var rows = LogRows {}
  for i in 0..5 { rows.levels.add("2027-01-04T01:0{i}:00+01:00,0,400\n") }
  rows.levels.add("2027-01-04T01:06:00+01:00,80,\n2027-01-04T04:24:00+01:00,80,\n")
  for i in 26..=30 { rows.levels.add("2027-01-04T04:{i}:00+01:00,0,315\n") }
  for now in 5..=205 by 5 {
    rows.engine.add("{minute(now)},{if now == 5 { 0 } else { 2500 }}\n")
  }

  expect_report("surplus-and-a-stray.txt", [[rows]], "R1,WA9,2027-01-04 01:40,250,Kutno\n")
}
