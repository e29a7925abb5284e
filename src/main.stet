// fuel FOLDER
//
// Exits with 0 once the report is written, whatever it found, with 2 for a bad option or file, and
// with 3 if the report couldn't be written.
import cli
import io
import system
import ./fleet { BadFile }
import ./report
import ./truck { Limits }
import ./units { Degrees, Height, Millimeters, Percent, TemperatureError }

type Interval = Duration where it >= 0s, "can't be negative"

// A Decimal by itself would also take 2.50.
data Accuracy { tenths: TemperatureError }

Accuracy is Shown {
  fn text(self) -> Text { Degrees.units(@tenths).text() }
}

Accuracy is FromText {
  misfit = "must be from 0 to 20, with at most one decimal"

  fn read(text: Str) -> Accuracy? {
    if text.cut('.').1 is some(decimals) and decimals.size > 1 { return none }
    Accuracy { tenths: try TemperatureError.of(try Degrees.read(text)?.units) }
  }
}

// Reconciles a fleet's tank levels with its fuel receipts and engine consumption.
data Options {
  folder: cli.File,                 // has shapes.csv, tanks.csv, receipts.csv, levels/ and engine/
  summary: Bool,                    // leave out each truck's trips and fill-ups
  clock_difference: Interval = 4h,  // how far a till's clock may be from the truck's
  max_slosh: Millimeters = 3,       // the largest standard deviation of a steady level
  engine_tolerance: Percent = 2,    // how far off an engine's fuel meter may be
  engine_gap: Interval = 5m,        // the longest that an engine log is silent during a drive
  // how far off a tank's thermometer may be
  thermometer_accuracy: Accuracy = Accuracy { tenths: 20 },
}

Options is cli.Cli {
  folder as "FOLDER",
  max_slosh as "--max-slosh MM",
  engine_tolerance as "--engine-tolerance PERCENT",
  thermometer_accuracy as "--thermometer-accuracy DEGREES"
}

fn Options.limits(self) -> Limits {
  Limits {
    max_clock_difference: @clock_difference,
    max_slosh: Height(@max_slosh.units),
    engine_tolerance: @engine_tolerance,
    max_engine_gap: @engine_gap,
    thermometer_accuracy: @thermometer_accuracy.tenths,
  }
}

// Prints the message on standard error, with any control characters escaped, and returns the code.
fn report_error(exit_code: u8, message: Str) -> u8 {
  io.report(exit_code, "fuel: {system.unquoted_line(message)}")
}

pub fn main() -> u8 {
  options = cli.read<Options>("fuel") catch e { return cli.report(e) }
  results = fleet.reconcile(options.folder.path(), options.limits()) catch e {
    return match e {
      BadFile(bad) => report_error(2, "{bad.file}, line {bad.reason.line}: {bad.reason.problem}")
      io.Error(error) => report_error(2, error.unquoted())
    }
  }

  text = report.write(results, options.summary)
  io.with_stdout(add => add(text)) catch e {
    return report_error(3, "the report is incomplete: {e.unquoted()}")
  }

  0
}
