import time
import ./helpers { box_tank, minute }
import ./levels { Readings }
import ./units { Span }

// The text arrives `piece_size` bytes at a time.
fn read_all<S: Sink>(take reader: LogReader<S>, text: [u8], piece_size: Int = 1000) -> S {
  var at = 0
  for end in 0..text.size + piece_size by piece_size {
    at += reader.add(text[at..min(end, text.size)])
  }

  reader.finish(text[at..])
}

// Returns the readings since the truck last moved, and its drives.
fn level_log(text: Str, tank_names: [Text] = ["main"]) -> (Readings, List<Span>) {
  tanks = tank_names.map(name => Tank { ..box_tank(), name })
  sink = read_all(level_reader(tanks, 30), text)
  waiting = sink.surveyor.waiting
  (waiting, sink.into_survey().motion.drives())
}

// This never flushes, so all the rows are still waiting.
fn engine_log(text: Str) -> EngineLog {
  var reader = engine_reader(Meter([], 5m))
  for line in text.lines() { reader.add_line(line) }
  reader.finish("").waiting
}

test "a level log with every kind of cell" {
  text = """
    time,speed_kmh,left,right
    1799020800,0,412,0.5

    2027-01-04T01:01:00+01:00,1.99,412.57,
    2027-01-04T00:01:00Z,80,1,1
    2027-01-04T00:02:00Z,1,,6553.5
    """
  readings = Readings {
    times: [minute(0), minute(1), minute(2)],
    heights: [[4120, 4125, 0], [5, 0, 65_535]],
  }

  expect level_log(text, ["left", "right"]) == (readings, [])
  expect level_log("{text}\n2027-01-04T00:03:00Z,2,,6553.5", ["left", "right"]).1
    == [Span { from: minute(2), to: minute(3) }]
}

test "a byte-order mark only counts at the start, and a carriage return only before a line feed" {
  expect level_log("\u{feff}time,speed_kmh,main\r\n\r\n60,0,5\r\n").0.heights == [[50]]
  row = each("60,0,5\r", "60,0,5\r\r\n", "\r", "\u{feff}60,0,5\n")
  expect level_log("time,speed_kmh,main\n{row}") fails BadLine { line: 2, .. }
}

test "a row that's sent twice isn't burned twice" {
  expect engine_log("time,used_ml\n1799020800,0\n1799020860,480\n1799020860,480\n")
    == EngineLog { times: [minute(0), minute(1)], used: [0, 480] }
}

test "the header has to be there, and name the truck's tanks" {
  expected = BadLine { line: 1, problem: "the header should be time,speed_kmh,main" }
  _ = level_log(each("", "time,speed_kmh,left", "100,0,5")) catch e {
    expect e == expected
    return
  }

  panic("the log was accepted")
}

const bad_level_rows: List<(Text, RowProblem)> = [
  (",0,5", :bad_time),
  ("1799020800000,0,5", :bad_time),
  ("2027-01-04T00:00:00,0,5", :bad_time),
  ("99,0,5", :time_goes_back),
  ("101,,5", :bad_speed),
  ("101,-1,5", :bad_speed),
  ("101,0,6553.6", :bad_height),
  ("101,0,99999999999999999999999", :bad_height),
  ("101,0,5.", :bad_height),
  ("101,0,5 ", :bad_height),
  ("100,0,x", :bad_height),
  ("101", :wrong_width),
  ("101,0", :wrong_width),
  ("101,0,412,5", :wrong_width),
]

test "a bad level row is refused with its line" {
  for (row, expected) in bad_level_rows {
    expect level_log("time,speed_kmh,main\n100,0,5\n{row}") fails BadLine { line: 3, problem }
      and problem == expected.message
  }
}

const bad_engine_rows: List<(Text, RowProblem)> = [
  ("99,5", :time_goes_back),
  ("100,6", :time_repeats),
  ("101,", :bad_amount),
  ("101,1.5", :bad_amount),
  ("101,4294967296", :bad_amount),
  ("101", :wrong_width),
  ("101,1,5", :wrong_width),
]

test "a bad engine row is refused with its line" {
  expect engine_log("") fails BadLine { line: 1, .. }
  for (row, expected) in bad_engine_rows {
    expect engine_log("time,used_ml\n100,5\n{row}") fails BadLine { line: 3, problem }
      and problem == expected.message
  }
}

test "what's written is read back" (
  seconds: u32,
  is_unix: Bool,
  speed: u16,
  height: u16,
  used: u32,
) {
  moment = Moment.from_seconds(seconds)
  cell = if is_unix { "{seconds}" } else { time.format(moment) }
  millimeters = "{height / 10}.{height % 10}"
  at_rest = (Readings { times: [moment], heights: [[height]] }, List<Span>())
  moving =
    (Readings { times: [], heights: [[]] }, List.filled(1, Span { from: moment, to: moment }))
  expect level_log("time,speed_kmh,main\n{cell},0,{millimeters}") == at_rest
  expect level_log("time,speed_kmh,main\n{cell},{speed},{millimeters}")
    == if speed >= 2 { moving } else { at_rest }
  expect engine_log("time,used_ml\n{cell},{used}") == EngineLog { times: [moment], used: [used] }
}
