// Reads the sensor and engine logs. They can have millions of rows, so they're read a piece at a
// time, and each piece's rows are passed on before the next.
import ./engine { EngineLog, Meter }
import ./levels { Survey, Surveyor, Tank }
import ./rows { EngineRow, RowProblem }
import ./units { Height }

must only panic explicitly

const byte_order_mark: [u8; 3] = [0xef, 0xbb, 0xbf]

// Lines are counted from 1.
pub data BadLine { line: Int, problem: Text }

// What's done with the rows of one kind of log.
pub trait Sink {
  add_row(edit self, row: [u8]) fails RowProblem

  // Passes on the rows that have gathered.
  flush(edit self)
}

// Passes every line but the header and blank ones to its sink.
pub type LogReader<S: Sink> { header: Text, sink: S, line_count: Int = 0 }

// Reads the whole lines at the start of the text, and returns how many bytes they take.
pub fn LogReader.add(edit self, text: [u8]) -> Size {
  var at: Size = 0
  while text[at..].find('\n') is some(size) {
    line = text[at..at + size]
    @add_line(line.strip_suffix("\r") else line)
    at += size + 1
  }

  @sink.flush()
  at
}

fn LogReader.add_line(edit self, line: [u8]) {
  @line_count += 1
  if @line_count == 1 {
    if (line.strip_prefix(byte_order_mark) else line) != @header.bytes {
      fail BadLine { line: 1, problem: "the header should be {@header}" }
    }
  } else if not line.is_empty() {
    @sink.add_row(line) catch problem {
      fail BadLine { line: @line_count, problem: problem.message }
    }
  }
}

// `last_line` is what follows the log's last line ending, which is usually nothing.
pub fn LogReader.finish(take self, last_line: [u8]) -> S {
  @add_line(last_line)
  take @sink
}

// `heights` and `last_time` are those of the latest row.
pub type LevelSink { surveyor: Surveyor, heights: List<Height>, last_time: Moment? = none }

pub fn level_reader(tanks: [Tank], max_slosh: Height) -> LogReader<LevelSink> {
  LogReader {
    header: "time,speed_kmh,{tanks.map(tank => tank.name).join(",")}",
    sink: LevelSink { surveyor: Surveyor(tanks, max_slosh), heights: List.filled(tanks.size, 0) },
  }
}

pub LevelSink is Sink {
  fn add_row(edit self, row: [u8]) {
    parsed = rows.read_level_row(row, @last_time, edit @heights) else return
    @last_time = parsed.time
    @surveyor.add_row(parsed.time, parsed.is_moving, @heights)
  }

  fn flush(edit self) { @surveyor.measure_waiting() }
}

pub fn LevelSink.into_survey(take self) -> Survey { @surveyor.finish() }

// `waiting` has the rows that the meter hasn't been given yet.
pub type EngineSink { meter: Meter, waiting: EngineLog, last_row: EngineRow? = none }

pub fn engine_reader(take meter: Meter) -> LogReader<EngineSink> {
  LogReader {
    header: "time,used_ml",
    sink: EngineSink { meter, waiting: EngineLog { times: [], used: [] } },
  }
}

pub EngineSink is Sink {
  fn add_row(edit self, row: [u8]) {
    parsed = rows.read_engine_row(row, @last_row) else return
    @last_row = parsed
    @waiting.times.push(parsed.time)
    @waiting.used.push(parsed.used)
  }

  fn flush(edit self) {
    @meter.add(@waiting)
    @waiting.times.clear()
    @waiting.used.clear()
  }
}

pub fn EngineSink.into_meter(take self) -> Meter {
  @flush()
  take @meter
}
