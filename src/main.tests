// These tests run the real main on a simulated machine.
import server/scenarios { CommandResult, run_command, start_command, write_file }
import ./helpers { minute }

const shapes = "shape,height_mm,liters\nbox,0,0\nbox,700,700\n"
const tanks = "truck,tank,shape,accuracy_mm\nWGM1,main,box,3\n"
const receipts = """
  receipt,truck,time,liters,place
  PL-1,WGM1,2027-01-04 01:53,250,Kutno
  PL-2,WGM1,2027-01-04 01:55,150.5,Kutno
  DE-1,WGM1,2027-01-04 02:40,90,Forst
  LT-1,WGM1,2027-02-01 10:00,300,Kaunas
  LT-2,WGM9,2027-01-04 10:00,200,Kaunas
  """

// The truck's day, as minutes, km/h and the height in mm. It buys 400 liters, loses 80 while
// parked, and then takes on 100 that have no receipt.
const day = [
  (10, 0, 200),
  (30, 80, 190),
  (10, 0, 185),
  (10, 0, 585),
  (20, 80, 580),
  (20, 0, 575),
  (20, 0, 495),
  (300, 80, 400),
  (10, 0, 345),
  (10, 0, 445),
]

// Both logs have a row for each minute, and the engine burns half a liter in each that it drives.
fn logs_of_day() -> (Text, Text) {
  var levels = "time,speed_kmh,main\n", engine = "time,used_ml\n", now = 0
  for (minutes, speed, height) in day {
    for _ in 0..minutes {
      levels.add("{minute(now).seconds()},{speed},{height}\n")
      engine.add("{minute(now).seconds()},{if speed > 0 { 500 } else { 0 }}\n")
      now += 1
    }
  }

  (levels, engine)
}

fn with_fleet(scene: fn()) {
  (levels, engine) = logs_of_day()
  files: List<(Str, [u8])> = [
    ("fleet/shapes.csv", shapes.bytes),
    ("fleet/tanks.csv", tanks.bytes),
    ("fleet/receipts.csv", receipts.bytes),
    ("fleet/levels/WGM1.csv", levels.bytes),
    ("fleet/engine/WGM1.csv", engine.bytes),
  ]
  scenarios.run(main, autostart: false, files: files, scene)
}

const expected_report: [u8] = embed "../test/golden/day.txt"

test "the whole report for a day" with scenarios {
  with_fleet(() => {
    expect run_command("fleet") == CommandResult { stdout: expected_report.utf8_lossy() }
  })
}

fn refusal(message: Str) -> CommandResult {
  CommandResult { exit_code: 2, stderr: "fuel: {message}\n" }
}

test "a bad file is named with its line, and there's no report" with scenarios {
  with_fleet(() => {
    expect run_command("nowhere") == refusal("nowhere/shapes.csv: no such file or folder")
    write_file("fleet/engine/WGM1.csv", "time,used_ml\n9,1\n8,1\n")
    expect run_command("fleet")
      == refusal("engine/WGM1.csv, line 3: the time is earlier than the previous row's")
    write_file("fleet/levels/WGM1.csv", "time,speed_kmh,left\n")
    expect run_command("fleet")
      == refusal("levels/WGM1.csv, line 1: the header should be time,speed_kmh,main")
    write_file("fleet/receipts.csv", receipts + "\nPL-1,WGM1,2027-01-04 01:53,250,Kutno")
    expect run_command("fleet")
      == refusal("receipts.csv, line 7: receipt PL-1 is already on line 2")
  })
}

test "a truck's name can't lead out of the logs' folder" with scenarios {
  with_fleet(() => {
    write_file("fleet/tanks.csv", "truck,tank,shape,accuracy_mm\n../levels/WGM1,main,box,3\n")
    result = run_command("fleet")
    expect result.exit_code == 2 and result.stdout == "" and result.stderr.contains("invalid")
  })
}

test "the options take effect, and are checked" with scenarios {
  with_fleet(() => {
    expect not run_command("fleet --clock-difference 30m").stdout.contains("+1:01")
    expect run_command("fleet --engine-gap 30s").stdout.contains("engine log gap")
    expect run_command("fleet --engine-tolerance 10").stdout.contains(" 27.800  ok")
    expect run_command("fleet --engine-tolerance 101").exit_code == 2
    expect run_command("fleet --max-slosh -1").exit_code == 2
    expect run_command("--help").stdout.contains("usage")
  })
}

test "a reader that goes away ends the tool with 141" with scenarios {
  with_fleet(() => {
    process = start_command("fleet")
    process.close_output()
    expect process.wait_for_exit(1m) == 141
  })
}
