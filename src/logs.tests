import random { Rng }
import time
import ./helpers { box_tank, measured_at, minute }
import ./levels { Readings }
import ./units { Span }

const no_levels = measured_at([])

// The text arrives `piece_size` bytes at a time.
fn read_all<S: Sink>(take reader: LogReader<S>, text: [u8], piece_size: Int = 1000) -> S {
  var at = 0
  for end in 0..text.size + piece_size by piece_size {
    at += reader.add(text[at..min(end, text.size)])
  }

  reader.finish(text[at..])
}

// Returns the readings since the truck last moved, and its drives.
fn level_log(text: Str, tank_names: [Text] = ["main"]) -> (Readings, List<Span>) {
  tanks = tank_names.map(name => Tank { ..box_tank(), name })
  sink = read_all(level_reader(tanks, 30), text)
  waiting = sink.surveyor.waiting
  (waiting, sink.into_survey().motion.drives())
}

// This never flushes, so all the rows are still waiting.
fn engine_log(text: Str) -> EngineLog {
  var reader = engine_reader(Meter(no_levels, 5m))
  for line in text.lines() { reader.add_line(line) }
  reader.finish("").waiting
}

test "a level log with every kind of cell" {
  text = """
    time,speed_kmh,left,right
    1799020800,0,412,0.5

    2027-01-04T01:01:00+01:00,1.99,412.57,
    2027-01-04T00:01:00Z,80,1,1
    2027-01-04T00:02:00Z,1,,6553.5
    """
  readings = Readings {
    times: [minute(0), minute(1), minute(2)],
    heights: [[4120, 4125, 0], [5, 0, 65_535]],
  }

  expect level_log(text, ["left", "right"]) == (readings, [])
  expect level_log("{text}\n2027-01-04T00:03:00Z,2,,6553.5", ["left", "right"]).1
    == [Span { from: minute(2), to: minute(3) }]
}

test "a byte-order mark only counts at the start, and a carriage return only before a line feed" {
  expect level_log("\u{feff}time,speed_kmh,main\r\n\r\n60,0,5\r\n").0.heights == [[50]]
  row = each("60,0,5\r", "60,0,5\r\r\n", "\r", "\u{feff}60,0,5\n")
  expect level_log("time,speed_kmh,main\n{row}") fails BadLine { line: 2, .. }
}

test "a row that's sent twice isn't burned twice" {
  expect engine_log("time,used_ml\n1799020800,0\n1799020860,480\n1799020860,480\n")
    == EngineLog { times: [minute(0), minute(1)], used: [0, 480] }
}

test "the header has to be there, and name the truck's tanks" {
  expected = BadLine { line: 1, problem: "the header should be time,speed_kmh,main" }
  _ = level_log(each("", "time,speed_kmh,left", "100,0,5")) catch e {
    expect e == expected
    return
  }

  panic("the log was accepted")
}

const bad_level_rows: List<(Text, RowProblem)> = [
  (",0,5", :bad_time),
  ("1799020800000,0,5", :bad_time),
  ("2027-01-04T00:00:00,0,5", :bad_time),
  ("99,0,5", :time_goes_back),
  ("101,,5", :bad_speed),
  ("101,-1,5", :bad_speed),
  ("101,0,6553.6", :bad_height),
  ("101,0,99999999999999999999999", :bad_height),
  ("101,0,5.", :bad_height),
  ("101,0,5 ", :bad_height),
  ("100,0,x", :bad_height),
  ("101", :wrong_width),
  ("101,0", :wrong_width),
  ("101,0,412,5", :wrong_width),
]

test "a bad level row is refused with its line" {
  for (row, expected) in bad_level_rows {
    expect level_log("time,speed_kmh,main\n100,0,5\n{row}") fails BadLine { line: 3, problem }
      and problem == expected.message
  }
}

const bad_engine_rows: List<(Text, RowProblem)> = [
  ("99,5", :time_goes_back),
  ("100,6", :time_repeats),
  ("101,", :bad_amount),
  ("101,1.5", :bad_amount),
  ("101,4294967296", :bad_amount),
  ("101", :wrong_width),
  ("101,1,5", :wrong_width),
]

test "a bad engine row is refused with its line" {
  expect engine_log("") fails BadLine { line: 1, .. }
  for (row, expected) in bad_engine_rows {
    expect engine_log("time,used_ml\n100,5\n{row}") fails BadLine { line: 3, problem }
      and problem == expected.message
  }
}

test "what's written is read back" (
  seconds: u32,
  is_unix: Bool,
  speed: u16,
  height: u16,
  used: u32,
) {
  moment = Moment.from_seconds(seconds)
  cell = if is_unix { "{seconds}" } else { time.format(moment) }
  millimeters = "{height / 10}.{height % 10}"
  at_rest = (Readings { times: [moment], heights: [[height]] }, List<Span>())
  moving =
    (Readings { times: [], heights: [[]] }, List.filled(1, Span { from: moment, to: moment }))
  expect level_log("time,speed_kmh,main\n{cell},0,{millimeters}") == at_rest
  expect level_log("time,speed_kmh,main\n{cell},{speed},{millimeters}")
    == if speed >= 2 { moving } else { at_rest }
  expect engine_log("time,used_ml\n{cell},{used}") == EngineLog { times: [moment], used: [used] }
}

// The plain version, which makes no patterns.
fn LogReader.add_plainly(edit self, text: [u8]) {
  for line in text.lines() { @add_line(line) }
}

fn failure_of(read: fn() fails BadLine) -> BadLine? {
  read() catch e { return e }
  none
}

// The text has to end with a line ending. Neither sink is flushed, so they still have their rows.
fn agrees_with_plain<S: Sink + Equal + Copy>(
  reader: LogReader<S>,
  text: [u8],
  piece_size: Int = 1000,
) -> Bool {
  var fast = copy reader, plain = copy reader, at = 0
  failure = failure_of(() => {
    for end in 0..text.size + piece_size by piece_size {
      at += fast.add_lines(text[at..min(end, text.size)])
    }
  })

  failure == failure_of(() => plain.add_plainly(text))
    and (fast.sink, fast.line_count) == (plain.sink, plain.line_count)
}

// A bad row, which keeps those before it far enough from the log's end for a pattern to be tried.
const padding = "{"x".repeat(3 * patterns.view_size)}\n"

const neighboring_times = [
  ("1799020809", "1799020810"),
  ("99999998", "99999999"),
  ("253402300798", "253402300799"),
  ("2027-02-28T19:09:58Z", "2027-02-28T19:09:59Z"),
  ("2016-12-31 23:59:49z", "2016-12-31 23:59:50z"),
  ("2027-01-04T20:00:00.1234567+01:00", "2027-01-04T20:00:01.1234567+01:00"),
  ("2027-01-04T00:00:00.000Z", "2027-01-04T00:00:01.000Z"),
  ("2027-01-04T00:00:00.123456789Z", "2027-01-04T00:00:01.987654321Z"),
  ("2027-01-04T00:00:00.1234567891Z", "2027-01-04T00:00:01.9876543219Z"),
  ("9999-12-31T21:00:00-01", "9999-12-31T21:00:01-01"),
]

// Passes on two rows, once for each way of changing a byte of the second to one of interest.
fn each_change(first: Str, second: Str, check: fn([u8])) {
  for at in 0..second.size {
    for byte in concat(["/01234569:,. \r\n", [0xb5]]) {
      var text = concat([first, second, padding])
      text[first.size + at] = byte
      check(text)
    }
  }
}

test "a level row that's one byte from fitting a pattern is read as it would be alone" {
  (earlier, later) = neighboring_times[each(0..neighboring_times.size)]
  cells = each(",1.5,412.57,\n", ",00,5553.6,7\r\n", ",10,0.1,1600\n", ",2,,\n")
  tanks = [box_tank(), box_tank()]
  var reader = level_reader(tanks, 30)
  reader.add_line("time,speed_kmh,main,main")
  each_change("{earlier}{cells}", "{later}{cells}", text => {
    expect agrees_with_plain(reader, text)
  })
}

test "an engine row that's one byte from fitting a pattern is read as it would be alone" {
  (earlier, later) = neighboring_times[each(0..neighboring_times.size)]
  cell = each(",7\n", ",10\r\n", ",9876\n", ",98765\n")
  var reader = engine_reader(Meter(no_levels, 5m))
  reader.add_line("time,used_ml")
  each_change("{earlier}{cell}", "{later}{cell}", text => {
    expect agrees_with_plain(reader, text)
  })
}

table TimeStyle | ending: Str | offset: Duration {
  unix          | ""          | 0s
  utc           | "Z"         | 0s
  local         | "+01:00"    | 1h
  zeros         | ".000Z"     | 0s
  fraction      | "-0330"     | -210m
}

fn TimeStyle.write(self, moment: Moment, edit rng: Rng) -> Text {
  if self is :unix { return "{moment.seconds()}" }
  fraction = if self is :fraction { ".{rng.below(1000).zero_pad(3)}" } else { "" }
  "{time.format(moment + @offset).first_bytes(19)}{fraction}{@ending}"
}

// `pace` is the usual wait between rows. About one row in `calm` is irregular in some way.
data Logger {
  style: TimeStyle,
  is_windows: Bool,
  start: u8,
  pace: u8,
  calm: u8,
  seed: u32,
  damage: (u16, u8)?,
}

// Shortly before a new day, the tenth hour, and a carry out of a Unix time's last eight digits.
const starts = [minute(-1), minute(599), Moment.from_seconds(1_799_999_950)]

fn Logger.write(self, header: Str, row_count: Int, cells: fn(edit Rng) -> Text) -> List<u8> {
  var rng = random.new(@seed), now = starts[@start % 3], text = "{header}\n"
  for _ in 0..row_count {
    is_irregular = rng.below(3 + Int(@calm)) == 0
    now += if is_irregular { 1s * rng.between(1, 4000) } else { [1s, 1s, 7s][@pace % 3] }
    row = "{@style.write(now, edit rng)},{cells(edit rng)}{if @is_windows { "\r\n" } else { "\n" }}"
    text.add(row)
    if is_irregular { text.add([row, "\n", "\n".repeat(9), ""][rng.below(4)]) }
  }

  var bytes = text.into_bytes()
  if @damage is some((at, byte)) { bytes[Int(at) * 97 % (bytes.size - 1)] = byte }
  bytes
}

fn any_height(edit rng: Rng, usual: Int) -> Text {
  tenths = usual + rng.below(30)
  match rng.below(40) {
    0 => ""
    1 => "{tenths / 10}"
    2 => "0{tenths / 10}.{tenths % 10}{rng.below(1000)}"
    else => "{tenths / 10}.{tenths % 10}"
  }
}

test "a level log is read as the plain version reads it" (
  logger: Logger,
  size: u8,
  level: u8,
  piece_size: u16,
) {
  tanks = List.filled(1 + Int(size) % 7, box_tank())
  usual = [4000, 990, 80, 9990, 59_990, 65_500][level % 6]
  reader = level_reader(tanks, 30)
  var speed = 0
  text = logger.write(reader.header, 300, (edit rng) => {
    if rng.below(100) == 0 { speed = [0, 0, 1, 9, 99][rng.below(5)] }
    var cells = "{speed + rng.below(2)}.{rng.below(10)}"
    for _ in tanks { cells.add(",{any_height(edit rng, usual)}") }
    cells
  })

  expect agrees_with_plain(reader, text, 100 + Int(piece_size))
}

test "an engine log is read as the plain version reads it" (
  logger: Logger,
  level: u8,
  piece_size: u16,
) {
  usual = [4, 95, 9995, 99_999_995][level % 4]
  text = logger.write("time,used_ml", 1000, (edit rng) => "{usual + rng.below(7)}")
  expect agrees_with_plain(engine_reader(Meter(no_levels, 5m)), text, 100 + Int(piece_size))
}

test "after one ordinary row, those like it are read by its pattern" {
  style = each(TimeStyle.all)
  ending = each("\n", "\r\n")
  var rng = random.new(1)
  times = List.filled_by(9, i => style.write(minute(300 + i), edit rng))
  tanks = [box_tank()]
  var levels = level_reader(tanks, 30), engine = engine_reader(Meter(no_levels, 5m))
  _ = levels.add("time,speed_kmh,main\n{times[0]},0,400.0{ending}{padding.trim()}")
  _ = engine.add("time,used_ml\n{times[0]},7{ending}{padding.trim()}")

  level_rows = times[1..].map(cell => "{cell},1,399.5{ending}").join("")
  engine_rows = times[1..].map(cell => "{cell},{rng.below(20)}{ending}").join("")
  expect levels.add_runs("{level_rows}{padding}") == level_rows.size
  expect engine.add_runs("{engine_rows}{padding}") == engine_rows.size
}

test "the shortest rows that fit a pattern fill many blocks, and one wide amount ends a run" {
  wide_row = each(0, 15, 16, 17, 1500, 3000)
  lines =
    List.filled_by(3000, i => "{10_000_000 + i},{if i == wide_row { 12_345 } else { i % 10 }}\n")
  text = "time,used_ml\n{lines.join("")}"
  expect agrees_with_plain(engine_reader(Meter(no_levels, 5m)), text, text.size)
}

// Each tank's coldest and warmest readings.
fn temperature_extremes(text: Str, tank_names: [Text] = ["main"]) -> List<(Int, Int)?> {
  (tanks, times) = (tank_names.map(name => Tank { ..box_tank(), name }), List<Moment>())
  read_all(temperature_reader(tanks, times, 0), text).thermometers
    .map(each => each.extremes.map(range => (Int(range.coldest), Int(range.warmest))))
}

test "a temperature log with every kind of cell" {
  text = "\u{feff}time,a,b,c\r\n1799020800,-0.5,0,\r\n\n2027-01-04T01:01:00+01:00,021,,\n"
  expect temperature_extremes(text, ["a", "b", "c"]) == [(-5, 210), (0, 0), none]
}

test "every temperature reads back as it's written" (tenths: Temperature) {
  cell = "{if tenths < 0 { "-" } else { "" }}{tenths.abs() / 10}.{tenths.abs() % 10}"
  expect temperature_extremes("time,main\n60,{cell}") == [(tenths, tenths)]
}

test "a resent temperature is left out, even if the first row had none" {
  expect temperature_extremes("time,main\n60,5\n60,99\n70,\n70,-9\n") == [(50, 50)]
}

test "a bad temperature is refused, even in a resent row" {
  cell = each(
    "100.1",
    "-50.1",
    "1.25",
    "1.50",
    "5.",
    ".5",
    "-",
    "--5",
    "+5",
    " 5",
    "1e1",
    "9".repeat(30),
  )
  time = each(60, 61)
  expect temperature_extremes("time,main\n60,5\n{time},{cell}\n") fails BadLine {
    line: 3,
    problem: "a temperature should be empty, or from -50 to 100 with at most one decimal",
  }
}

test "a temperature log's bad header, time or width is refused" {
  expect temperature_extremes(each("", "time,b,a\n", "time,speed_kmh,a,b\n"), [
    "a", "b",
  ]) fails BadLine { line: 1, problem: "the header should be time,a,b" }
  row = each("59,1,1", "noon,1,1", "61", "61,1", "61,1,1,", "60,1")
  expect temperature_extremes("time,a,b\n60,1,1\n{row}\n", ["a", "b"]) fails BadLine { line: 3, .. }
}
