// Writes a fleet's folder on a simulated machine, and runs the real main on it.
import server/scenarios { CommandResult, run_command }
import /src/helpers { minute }
import /src/main
import ./log_rows { LogRows }

// A "box" holds a liter for each millimeter. A "step" is narrower below 200 mm, and wider above.
pub data Tank { name: Text = "main", shape: Text = "box", error_percent: Text? = none }

pub const twins: List<Tank> = [Tank { name: "left" }, Tank { name: "right" }]

// The trucks are named WA1, WA2 and so on, and each is given as the parts of its logs. A truck has
// one plain box, unless `tanks` has a list for it. `receipts` has the rows of receipts.csv.
pub data TestFleet {
  trucks: List<List<LogRows>>,
  receipts: Text = "",
  tanks: List<List<Tank>> = [],
  bottom_mm: Int = 0,
  top_mm: Int = 600,
  name_prefix: Text = "WA",
}

// One truck whose box ends at 700 mm. Its receipts are given as (minute, liters).
pub fn one_truck(logs: [LogRows], bought: [(Int, Int)] = []) -> TestFleet {
  var receipts = ""
  for i, (at, liters) in bought { receipts.add("R{i + 1},WA1,{minute(at)},{liters},\n") }
  TestFleet { trucks: [logs], receipts, top_mm: 700 }
}

fn TestFleet.files(self) -> List<(Text, Text)> {
  has_errors = @tanks.any(own => own.any(tank => tank.error_percent is not none))
  var tank_table = "truck,tank,shape,accuracy_mm{if has_errors { ",error_percent" } else { "" }}\n"
  var files = List<(Text, Text)>()
  for i, parts in @trucks {
    name = "{@name_prefix}{i + 1}"
    tanks: List<Tank> = @tanks.get(i) else [Tank {}]
    for tank in tanks {
      error = if has_errors { ",{tank.error_percent else ""}" } else { "" }
      tank_table.add("{name},{tank.name},{tank.shape},3{error}\n")
    }

    columns = tanks.map(tank => tank.name).join(",")
    levels = parts.map(rows => rows.levels).join("")
    engine = parts.map(rows => rows.engine).join("")
    temperatures = parts.filter_map(rows => rows.temperatures)
    files.push(("fleet/levels/{name}.csv", "time,speed_kmh,{columns}\n{levels}"))
    files.push(("fleet/engine/{name}.csv", "time,used_ml\n{engine}"))
    if not temperatures.is_empty() {
      files.push(("fleet/temperatures/{name}.csv", "time,{columns}\n{temperatures.join("")}"))
    }
  }

  box = "box,{@bottom_mm},{@bottom_mm}\nbox,{@top_mm},{@top_mm}\n"
  step = "step,0,0\nstep,200,100\nstep,600,700\n"
  files.push(("fleet/shapes.csv", "shape,height_mm,liters\n{box}{step}"))
  files.push(("fleet/tanks.csv", tank_table))
  files.push(("fleet/receipts.csv", "receipt,truck,time,liters,place\n{@receipts}"))
  files
}

// Runs a scene in which the folder is "fleet". The scene may change its files.
pub fn TestFleet.on_disk(self, scene: fn()) {
  files = @files()
  borrowed: List<(Str, [u8])> = files.map(file => (file.0[..], file.1.bytes))
  scenarios.run(main.main, autostart: false, files: borrowed, scene)
}

pub fn TestFleet.run(self, options: Str = "") -> CommandResult {
  var result = CommandResult {}
  @on_disk(() => { result = run_command("fleet {options}") })
  result
}

// The report, with each run of spaces and line breaks squeezed to one space.
pub fn TestFleet.report(self, options: Str = "") -> Text {
  @run(options).stdout.words().list().join(" ")
}

pub fn TestFleet.summary(self) -> Text { @report("--summary") }

const golden = embed "../../test/golden/"

pub fn golden_report(name: Str) -> CommandResult {
  (_, expected) = golden.first_where(file => file.0 == name) else panic("no such report")
  CommandResult { stdout: expected.utf8_lossy() }
}

pub fn refusal(message: Str) -> CommandResult {
  CommandResult { exit_code: 2, stderr: "fuel: {message}\n" }
}
