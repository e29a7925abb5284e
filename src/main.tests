// These tests run the real main on a simulated machine.
import server/scenarios { CommandResult, run_command, start_command, write_file }
import ./helpers { minute }

const shapes = "shape,height_mm,liters\nbox,0,0\nbox,700,700\n"
const tanks = "truck,tank,shape,accuracy_mm\nWGM1,main,box,3\n"
const receipts = """
  receipt,truck,time,liters,place
  PL-1,WGM1,2027-01-04 01:53,250,Kutno
  PL-2,WGM1,2027-01-04 01:55,150.5,Kutno
  DE-1,WGM1,2027-01-04 02:40,90,Forst
  LT-1,WGM1,2027-02-01 10:00,300,Kaunas
  LT-2,WGM9,2027-01-04 10:00,200,Kaunas
  """

// The truck's day, as minutes, km/h and the height in mm. It buys 400 liters, loses 80 while
// parked, and then takes on 100 that have no receipt.
const day = [
  (10, 0, 200),
  (30, 80, 190),
  (10, 0, 185),
  (10, 0, 585),
  (20, 80, 580),
  (20, 0, 575),
  (20, 0, 495),
  (300, 80, 400),
  (10, 0, 345),
  (10, 0, 445),
]

// Both logs have a row for each minute, and the engine burns half a liter in each that it drives.
fn logs_of_day() -> (Text, Text) {
  var levels = "time,speed_kmh,main\n", engine = "time,used_ml\n", now = 0
  for (minutes, speed, height) in day {
    for _ in 0..minutes {
      levels.add("{minute(now).seconds()},{speed},{height}\n")
      engine.add("{minute(now).seconds()},{if speed > 0 { 500 } else { 0 }}\n")
      now += 1
    }
  }

  (levels, engine)
}

fn with_fleet(scene: fn()) {
  (levels, engine) = logs_of_day()
  files: List<(Str, [u8])> = [
    ("fleet/shapes.csv", shapes.bytes),
    ("fleet/tanks.csv", tanks.bytes),
    ("fleet/receipts.csv", receipts.bytes),
    ("fleet/levels/WGM1.csv", levels.bytes),
    ("fleet/engine/WGM1.csv", engine.bytes),
  ]
  scenarios.run(main, autostart: false, files: files, scene)
}

const expected_report: [u8] = embed "../test/golden/day.txt"

test "the whole report for a day" with scenarios {
  with_fleet(() => {
    expect run_command("fleet") == CommandResult { stdout: expected_report.utf8_lossy() }
  })
}

test "a summary is the same, without the trips and fill-ups" with scenarios {
  sections = expected_report.utf8_lossy().split_text("\n\n").map(section => "{section}")
  expected = sections.filter(section => not section.contains(" of WGM1")).join("\n\n")
  with_fleet(() => {
    expect run_command("fleet --summary") == CommandResult { stdout: expected }
  })
}

// Replaces the day with long stops, each given as the liters burned on the way and the height in
// mm. Runs of spaces in the result are squeezed to one.
fn summary_of_stops(stops: [(Int, Int)]) -> Text {
  var levels = "time,speed_kmh,main\n", engine = "time,used_ml\n"
  for i, (burned, height) in stops {
    start = 600 * i
    levels.add("{minute(start).seconds()},50,{height}\n")
    engine.add("{minute(start).seconds()},{burned * 1000}\n{minute(start + 599).seconds()},0\n")
    for n in [1, 2, 3, 4, 5, 599] { levels.add("{minute(start + n).seconds()},0,{height}\n") }
  }

  write_file("fleet/levels/WGM1.csv", levels)
  write_file("fleet/engine/WGM1.csv", engine)
  run_command("fleet --summary").stdout.words().list().join(" ")
}

test "a slow leak, a surplus and a log with no levels each get a line" with scenarios {
  with_fleet(() => {
    expect summary_of_stops([(0, 400), (0, 396), (0, 392)])
      .contains("WGM1 all 8.000 6.400 2027-01-04 00:03 2027-01-04 20:03 a little at a time")
    expect summary_of_stops([(0, 400), (50, 360)]).contains("-10.000 surplus")
    expect summary_of_stops([]).contains("WGM1 790.500 too few steady levels")
  })
}

fn refusal(message: Str) -> CommandResult {
  CommandResult { exit_code: 2, stderr: "fuel: {message}\n" }
}

test "a bad file is named with its line, and there's no report" with scenarios {
  with_fleet(() => {
    expect run_command("nowhere") == refusal("nowhere/shapes.csv: no such file or folder")
    write_file("fleet/engine/WGM1.csv", "time,used_ml\n9,1\n8,1\n")
    expect run_command("fleet")
      == refusal("engine/WGM1.csv, line 3: the time is earlier than the previous row's")
    write_file("fleet/levels/WGM1.csv", "time,speed_kmh,left\n")
    expect run_command("fleet")
      == refusal("levels/WGM1.csv, line 1: the header should be time,speed_kmh,main")
    write_file("fleet/receipts.csv", receipts + "\nPL-1,WGM1,2027-01-04 01:53,250,Kutno")
    expect run_command("fleet")
      == refusal("receipts.csv, line 7: receipt PL-1 is already on line 2")
  })
}

test "a truck's name can't lead out of the logs' folder" with scenarios {
  with_fleet(() => {
    write_file("fleet/tanks.csv", "truck,tank,shape,accuracy_mm\n../levels/WGM1,main,box,3\n")
    result = run_command("fleet")
    expect result.exit_code == 2 and result.stdout == "" and result.stderr.contains("invalid")
  })
}

test "the options take effect, and are checked" with scenarios {
  with_fleet(() => {
    expect not run_command("fleet --clock-difference 30m").stdout.contains("+1:01")
    expect run_command("fleet --engine-gap 30s").stdout.contains("engine log gap")
    expect run_command("fleet --engine-tolerance 10").stdout.contains(" 27.800  ok")
    expect run_command("fleet --engine-tolerance 101").exit_code == 2
    expect run_command("fleet --max-slosh -1").exit_code == 2
    expect run_command("--help").stdout.contains("usage")
  })
}

test "a reader that goes away ends the tool with 141" with scenarios {
  with_fleet(() => {
    process = start_command("fleet")
    process.close_output()
    expect process.wait_for_exit(1m) == 141
  })
}
