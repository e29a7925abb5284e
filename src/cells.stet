// How values and tables look in the report.
import time
import unicode { Align }
import ./units { Degrees }

type SignedLiters = Decimal(3)

// Shows milliliters as liters, with every digit, so that the columns add up as they're printed.
pub fn liters(milliliters: Int) -> Text { SignedLiters.units(milliliters).text() }

pub fn degrees(tenths: Int) -> Text { Degrees.units(tenths).text() }

// In UTC, to the minute.
pub fn date_and_time(moment: Moment) -> Text {
  clock = time.time_of_day(moment)
  "{time.date(moment)} {clock.hour.zero_pad(2)}:{clock.minute.zero_pad(2)}"
}

// To the nearest minute, as in +1:05.
pub fn clock_difference(difference: Duration) -> Text {
  minutes = (difference.seconds().abs() + 30) / 60
  sign = if difference < 0s and minutes > 0 { "-" } else { "+" }
  "{sign}{minutes / 60}:{(minutes % 60).zero_pad(2)}"
}

// To the nearest tenth, as in +5.3%.
pub fn signed_percent(basis_points: Int) -> Text {
  tenths = (basis_points.abs() + 5) / 10
  "{if basis_points < 0 { "-" } else { "+" }}{tenths / 10}.{tenths % 10}%"
}

pub data Column { heading: Str, align: Align }

pub fn words(heading: Str) -> Column { Column { heading, align: :left } }
pub fn numbers(heading: Str) -> Column { Column { heading, align: :right } }

// A titled table, or just the title and "none" if there are no rows.
pub fn section(title: Str, columns: [Column], rows: [List<Text>]) -> Text {
  if rows.is_empty() { return "{title}: none\n" }
  var cells: List<List<Text>> = [columns.map(column => "{column.heading}")]
  cells.extend(rows)
  "{title}\n{unicode.format_table(cells, columns.map(column => column.align))}"
}

test liters {
  0       => "0.000"
  -7      => "-0.007"
  412_530 => "412.530"
}

test signed_percent {
  534   => "+5.3%"
  -1195 => "-12.0%"
}

test clock_difference {
  -20s  => "+0:00"
  -5m   => "-0:05"
  3899s => "+1:05"
}

test "a printed amount is the exact one" (milliliters: i32) {
  expect liters(milliliters).replace(".", "").to_int() == Int(milliliters)
}
