// Reads a fleet's folder, and reconciles its trucks on all cores.
import cores
import io
import ./engine { Meter }
import ./levels { Tank }
import ./logs { BadLine }
import ./matching { Receipt }
import ./pieces
import ./tables
import ./truck { Findings, Limits }

pub data Truck { name: Text, findings: Findings }

// `strays` has the receipts of trucks that aren't in tanks.csv, by the name on the receipt.
pub data Fleet { trucks: List<Truck>, strays: Map<Text, List<Receipt>> }

// `file` is the file's name within the fleet's folder.
pub data BadFile { file: Text, reason: BadLine }

pub fn reconcile(folder: Path, limits: Limits) -> Fleet {
  shapes = reading("shapes.csv", () => tables.read_shapes(io.read_text("{folder}/shapes.csv")))
  tanks = reading("tanks.csv", () => tables.read_tanks(io.read_text("{folder}/tanks.csv"), shapes))
  var receipts =
    reading("receipts.csv", () => tables.read_receipts(io.read_text("{folder}/receipts.csv")))

  trucks = cores.map(tanks.keys(), name => {
    reconcile_truck(folder, name, tanks[name], receipts.get(name) else [], limits)
  })

  receipts.retain((name, _) => not tanks.has(name))
  Fleet { trucks, strays: receipts }
}

fn reconcile_truck(
  folder: Path,
  name: Str,
  tanks: [Tank],
  receipts: [Receipt],
  limits: Limits,
) -> Truck {
  file = "{name}.csv"
  survey = reading("levels/{file}", () => {
    var reader = logs.level_reader(tanks, limits.max_slosh)
    last_line = pieces.read("{folder}/levels/{file}", text => reader.add(text))
    reader.finish(last_line).into_survey()
  })

  engine = reading("engine/{file}", () => {
    var reader = logs.engine_reader(Meter(survey.measured, limits.max_engine_gap))
    last_line = pieces.read("{folder}/engine/{file}", text => reader.add(text))
    reader.finish(last_line).into_meter().finish(survey.motion.drives(), limits.engine_tolerance)
  })

  Truck { name, findings: truck.reconcile(survey, engine, receipts, limits) }
}

// Adds the file's name to a failure that only knows its line.
fn reading<R>(file: Str, read: fn() -> R fails BadLine | io.Error) -> R {
  read() catch BadLine(reason) { fail BadFile { file, reason } }
}
