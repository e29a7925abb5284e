// Reads the small tables that people keep in a spreadsheet: shapes, tanks and receipts.
import csv
import time
import ./levels { Tank }
import ./logs { BadLine }
import ./matching { Receipt }
import ./shape { Point, Shape }
import ./units { Height, Liters, Millimeters, Milliliters, Scale, true_scale }

type Name = Text where not it.is_empty(), "can't be blank"

// Its `units` are thousandths of the true height.
type ErrorPercent = Decimal(1)

data ShapeRow { shape: Name, height_mm: Millimeters, liters: Liters }

data TankRow {
  truck: Name,
  tank: Name,
  shape: Name,
  accuracy_mm: Millimeters,
  error_percent: Text = "",
}

data ReceiptRow { receipt: Name, truck: Name, time: Text, liters: Liters, place: Text = "" }

ShapeRow is csv.Csv
TankRow is csv.Csv
ReceiptRow is csv.Csv

// A Polish spreadsheet puts semicolons between cells, and then writes a decimal comma.
fn decimal_mark_of(text: Str) -> csv.DecimalMark {
  if csv.guess_separator(text) == ';' { :comma } else { :point }
}

// Returns each row with its line.
fn rows_of<T: csv.Csv + Owned>(text: Str) -> List<(Int, T)> {
  separator = csv.guess_separator(text)
  options = csv.RecordOptions {
    allow_missing: ["place", "error_percent"],
    trim_cells: true,
    decimal_mark: decimal_mark_of(text),
  }

  var rows = List<(Int, T)>()
  {
    var reader = csv.named_reader(text, separator)
    if reader.names.is_empty() { fail BadLine { line: 1, problem: "the header is missing" } }
    for column in csv.column_names<T>() {
      if not options.allow_missing.has(column)
          and not reader.names.any(name => name.trim() == column) {
        fail BadLine { line: 1, problem: "the header has no column called {column}" }
      }
    }

    while reader.next() { rows.push((reader.line, reader.decode<T>(options))) }
  } catch e {
    match e {
      csv.ParseError(error) => fail BadLine { line: error.line, problem: "{error.kind.message()}" }
      csv.RecordError(error) => fail BadLine {
        line: error.line,
        problem: "{error.column}: {error.message}",
      }
      BadLine(error) => fail error
    }
  }

  rows
}

pub fn read_shapes(text: Str) -> Map<Text, Shape> {
  var points = Map<Text, List<Point>>(), last_lines = Map<Text, Int>()
  for (line, row) in rows_of<ShapeRow>(text) {
    point = Point { height: Height(row.height_mm.units), volume: Milliliters(row.liters.units) }
    edit so_far = points.get_or_insert(row.shape, [])
    if so_far.last() is some(previous) and not point.may_follow(previous) {
      fail BadLine { line, problem: "a shape's heights have to rise, and its liters can't fall" }
    }

    so_far.push(point)
    last_lines[row.shape] = line
  }

  var shapes = Map<Text, Shape>()
  for name, line in last_lines {
    shapes[name] = Shape.of(points[name])
      else fail BadLine { line, problem: "a shape needs at least two rows" }
  }

  shapes
}

// Returns each truck's tanks.
pub fn read_tanks(text: Str, shapes: Map<Text, Shape>) -> Map<Text, List<Tank>> {
  decimal_mark = decimal_mark_of(text)
  var trucks = Map<Text, List<Tank>>()
  for (line, row) in rows_of<TankRow>(text) {
    shape = shapes.get(row.shape)
      else fail BadLine { line, problem: "there's no shape called {row.shape}" }
    edit tanks = trucks.get_or_insert(row.truck, [])
    if tanks.any(tank => tank.name == row.tank) {
      fail BadLine { line, problem: "{row.truck} already has a tank called {row.tank}" }
    }

    scale = parse_error_percent(row.error_percent, decimal_mark) else fail BadLine {
      line,
      problem: "error_percent: must be from -20 to 20, with at most one decimal",
    }

    tanks.push(Tank { name: row.tank, shape, accuracy: Height(row.accuracy_mm.units), scale })
  }

  trucks
}

// A Decimal column would also take 6.10.
fn parse_error_percent(cell: Str, decimal_mark: csv.DecimalMark) -> Scale? {
  if cell.is_empty() { return true_scale }
  (whole, fraction) = cell.cut(if decimal_mark == :comma { ',' } else { '.' })
  decimals = fraction else ""
  if decimals.size > 1 { return none }
  error = try ErrorPercent.read("{whole}.{decimals}")
  Scale.of(try error.units.checked_add(true_scale))
}

// Returns each truck's receipts. Two stations may use the same number, but a receipt that's
// entered twice is refused, since its copy could match a second fill-up.
pub fn read_receipts(text: Str) -> Map<Text, List<Receipt>> {
  group_receipts(rows_of<ReceiptRow>(text))
}

// Whether there's one receipt for each row, with its truck, number and liters, and no other.
spec fn are_grouped(by_truck: Map<Text, List<Receipt>>, rows: [(Int, ReceiptRow)]) -> Bool {
  every wanted: (Text, Text, Int) {
    (if by_truck.get(wanted.0) is some(own) {
      own.count(each => each.id == wanted.1 and each.volume == wanted.2)
    } else {
      0
    })
      == rows.count(
        ((_, row)) => row.truck == wanted.0
          and row.receipt == wanted.1
          and row.liters.units == wanted.2
      )
  }
}

fn group_receipts(rows: [(Int, ReceiptRow)]) -> Map<Text, List<Receipt>> {
  claim if succeeds { are_grouped(result, rows) }

  var by_truck = Map<Text, List<Receipt>>(), first_lines = Map<(Text, Text), Int>()
  for i, (line, row) in rows {
    invariant are_grouped(by_truck, rows[..i])

    moment = parse_till_time(row.time)
      else fail BadLine { line, problem: "time: should be like 2027-01-04 06:30" }
    if row.liters == 0 { fail BadLine { line, problem: "liters: can't be 0" } }
    first_line = first_lines.get_or_insert((row.receipt, row.place), line)
    if first_line != line {
      fail BadLine { line, problem: "receipt {row.receipt} is already on line {first_line}" }
    }

    by_truck.get_or_insert(row.truck, []).push(Receipt {
      id: row.receipt,
      place: row.place,
      time: moment,
      volume: Milliliters(row.liters.units),
    })
  }

  by_truck
}

// A till seldom prints its time zone. Such a time is taken as UTC, and matching allows for that.
fn parse_till_time(text: Str) -> Moment? {
  if time.parse(text) is some(moment) { return moment }
  (day, clock) = text.cut(if text.has('T') { 'T' } else { ' ' })
  date = try time.Date.parse(day)
  date.at(try time.TimeOfDay.parse(try clock))
}
