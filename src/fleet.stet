// Reads a fleet's folder, and reconciles its trucks on all cores.
import cores
import io
import ./correction { Summary }
import ./engine { Meter }
import ./levels { Measurements, Survey, Tank }
import ./logs { BadLine }
import ./matching { Receipt, times_used }
import ./pieces
import ./tables
import ./truck { Findings, Limits }
import ./units { TemperatureError }

// `temperatures` is none if it has no temperature log.
pub data Truck { name: Text, findings: Findings, temperatures: Summary? }

// `strays` has the receipts of trucks that aren't in tanks.csv, by the name on the receipt.
pub data Fleet { trucks: List<Truck>, strays: Map<Text, List<Receipt>> }

// `file` is the file's name within the fleet's folder.
pub data BadFile { file: Text, reason: BadLine }

// How often a receipt is listed under this name: with a fill-up, as unmatched or as a stray.
spec fn Fleet.times_listed(self, name: Text, receipt: Receipt) -> Int {
  @trucks.sum(each => if each.name == name { each.times_listed(receipt) } else { 0 })
    + times_given(@strays, name, receipt)
}

spec fn Truck.times_listed(self, receipt: Receipt) -> Int {
  times_used(receipt, @findings.refuelings, @findings.unmatched)
}

spec fn times_given(receipts: Map<Text, List<Receipt>>, name: Text, receipt: Receipt) -> Int {
  if receipts.get(name) is some(own) { own.count(each => each == receipt) } else { 0 }
}

spec fn Fleet.lists_just(self, receipts: Map<Text, List<Receipt>>) -> Bool {
  every name: Text {
    every receipt: Receipt {
      @times_listed(name, receipt) == times_given(receipts, name, receipt)
    }
  }
}

pub fn reconcile(folder: Path, limits: Limits) -> Fleet {
  // Each receipt that was read is listed once, under its own truck's name, known or not.
  claim if succeeds {
    any tables.read_receipts(_) returned read { result.lists_just(read) }
  }

  shapes = reading("shapes.csv", () => tables.read_shapes(io.read_text("{folder}/shapes.csv")))
  tanks = reading("tanks.csv", () => tables.read_tanks(io.read_text("{folder}/tanks.csv"), shapes))
  receipts =
    reading("receipts.csv", () => tables.read_receipts(io.read_text("{folder}/receipts.csv")))
  reconcile_trucks(folder, tanks, receipts, limits)
}

fn reconcile_trucks(
  folder: Path,
  tanks: Map<Text, List<Tank>>,
  take receipts: Map<Text, List<Receipt>>,
  limits: Limits,
) -> Fleet {
  claim if succeeds { result.lists_just(old receipts) }

  names = tanks.keys()
  trucks = cores.map(names, name => {
    reconcile_truck(folder, name, tanks[name], receipts.get(name) else [], limits)
  })

  prove every later in 0..names.size {
    every earlier in 0..later { names[earlier] != names[later] }
  }

  prove trucks.size == names.size, every i, each in trucks { each.name == names[i] }
  prove every each in trucks {
    every receipt: Receipt {
      each.times_listed(receipt) == times_given(receipts, each.name, receipt)
    }
  }

  prove every name: Text {
    every receipt: Receipt {
      trucks.sum(each => if each.name == name { each.times_listed(receipt) } else { 0 })
        == if names.has(name) { times_given(receipts, name, receipt) } else { 0 }
    }
  }

  receipts.retain((name, _) => not tanks.has(name))
  Fleet { trucks, strays: receipts }
}

fn reconcile_truck(
  folder: Path,
  name: Str,
  tanks: [Tank],
  receipts: [Receipt],
  limits: Limits,
) -> Truck {
  claim if succeeds {
    result.name == name and every receipt: Receipt {
      result.times_listed(receipt) == receipts.count(each => each == receipt)
    }
  }

  file = "{name}.csv"

  // If it can't even be looked for, reading it says why, after any fault in the sensor log.
  has_temperatures = io.exists("{folder}/temperatures/{file}") catch _ { true }
  survey = reading("levels/{file}", () => {
    var reader = logs.level_reader(tanks, limits.max_slosh, keeps_breakdowns: has_temperatures)
    last_line = pieces.read("{folder}/levels/{file}", text => reader.add(text))
    reader.finish(last_line).into_survey()
  })

  var temperatures: Summary? = none
  (measured, motion) = if has_temperatures {
    (corrected, summary) = correct(folder, file, survey, tanks, limits.thermometer_accuracy)
    temperatures = summary
    (corrected, survey.into_parts().1)
  } else {
    survey.into_parts()
  }

  engine = reading("engine/{file}", () => {
    var reader = logs.engine_reader(Meter(measured, limits.max_engine_gap))
    last_line = pieces.read("{folder}/engine/{file}", text => reader.add(text))
    reader.finish(last_line).into_meter().finish(motion.drives(), limits.engine_tolerance)
  })

  Truck {
    name,
    findings: truck.reconcile(measured, motion, engine, receipts, limits),
    temperatures,
  }
}

// Reads a truck's temperature log, and corrects its survey by it.
fn correct(
  folder: Path,
  file: Str,
  survey: Survey,
  tanks: [Tank],
  accuracy: TemperatureError,
) -> (Measurements, Summary) {
  times = survey.breakdowns.map(each => each.time)
  reading("temperatures/{file}", () => {
    var reader = logs.temperature_reader(tanks, times, accuracy)
    last_line = pieces.read("{folder}/temperatures/{file}", text => reader.add(text))
    thermometers = reader.finish(last_line).thermometers
    (
      correction.corrected(survey.measured, survey.breakdowns, thermometers),
      correction.summary(survey.measured.levels, thermometers),
    )
  })
}

// Adds the file's name to a failure that only knows its line.
fn reading<R>(file: Str, read: fn() -> R fails BadLine | io.Error) -> R {
  read() catch BadLine(reason) { fail BadFile { file, reason } }
}
