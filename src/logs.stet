// Reads the sensor, engine and temperature logs. They can have millions of rows, so they're read a
// piece at a time, and each piece's rows are passed on before the next.
import ./engine { EngineLog, Meter }
import ./levels { Readings, Survey, Surveyor, Tank }
import ./patterns { Block, Pattern, Run }
import ./row_format { SensorRow, time_of_row }
import ./rows { EngineRow, LevelRow, RowProblem }
import ./thermometer { Reading, Thermometer }
import ./units { Height, Span, Temperature, TemperatureError }

must only panic explicitly

const byte_order_mark: [u8; 3] = [0xef, 0xbb, 0xbf]

// A log seldom needs more than a few patterns at a time.
const max_patterns = 32

// Making a pattern takes as long as reading several rows without one. So once the first
// `max_patterns` are made, each takes this many more lines, in case no two rows look alike.
const lines_per_pattern = 32

// Lines are counted from 1.
pub data BadLine { line: Int, problem: Text }

// What's done with the rows of one kind of log.
pub trait Sink {
  add_row(edit self, row: [u8]) fails RowProblem
    claim if succeeds { @has_just_read(row) }

  spec has_just_read(self, row: [u8]) -> Bool

  // The pattern of the row that was just added, which may have had a carriage return.
  pattern_of(self, row: [u8], has_return: Bool) -> Pattern?
    proved require @has_just_read(row)

  // Adds a run of rows from the start of the text, just as `add_row` would add each of them.
  add_run(edit self, pattern: Pattern, text: [u8], edit scratch: Block) -> Run?
    proved require pattern.fits_at(text, 0)
    claim if result is some(run) { run.size <= text.size }

  // Passes on the rows that have gathered.
  flush(edit self)
}

// Passes every line but the header and blank ones to its sink.
pub type LogReader<S: Sink> {
  header: Text,
  sink: S,
  line_count: Int = 0,
  known: List<Pattern> = [],
  patterns_made: Int = 0,
  scratch: Block = Block(),
}

// Reads the whole lines at the start of the text, and returns how many bytes they take.
pub fn LogReader.add(edit self, text: [u8]) -> Size {
  size = @add_lines(text)
  @sink.flush()
  size
}

fn LogReader.add_lines(edit self, text: [u8]) -> Size {
  var at: Size = 0
  loop {
    at += @add_runs(text[at..])
    rest = text.slice(at, text.size) else panic("runs end within their text")
    size = rest.find('\n') else break
    row = rest[..size].strip_suffix("\r") else rest[..size]
    @add_line(row)
    if @line_count > 1 and not row.is_empty() { @learn(row, row.size < size, rest) }
    at += size + 1
  }

  at
}

// Reads rows for as long as they fit a known pattern and their times rise, and returns their bytes.
fn LogReader.add_runs(edit self, text: [u8]) -> Size {
  var at: Size = 0
  while text.size - at >= patterns.view_size and patterns.find(@known, text[at..]) is some(i) {
    run = @sink.add_run(@known[i], text[at..], edit @scratch) else break
    @line_count = @line_count.checked_add(run.count) else panic("each line takes a byte")
    at += run.size
  }

  at
}

// Makes a pattern of the valid row that was just read, which is the start of the text.
fn LogReader.learn(edit self, row: [u8], has_return: Bool, text: [u8]) {
  proved require @sink.has_just_read(row)

  if @patterns_made >= max_patterns + @line_count / lines_per_pattern { return }
  if text.size < patterns.view_size or patterns.find(@known, text) is not none { return }
  @patterns_made += 1
  pattern = @sink.pattern_of(row, has_return) else return
  if @known.size == max_patterns or @known.any(older => older.is_outdated_by(pattern)) {
    @known.clear()
  }

  @known.push(pattern)
}

fn LogReader.add_line(edit self, line: [u8]) {
  @line_count += 1
  if @line_count == 1 {
    if (line.strip_prefix(byte_order_mark) else line) != @header.bytes {
      fail BadLine { line: 1, problem: "the header should be {@header}" }
    }
  } else if not line.is_empty() {
    @sink.add_row(line) catch problem {
      fail BadLine { line: @line_count, problem: problem.message }
    }
  }
}

// `last_line` is what follows the log's last line ending, which is usually nothing.
pub fn LogReader.finish(take self, last_line: [u8]) -> S {
  @add_line(last_line)
  take @sink
}

pub type LevelSink { surveyor: Surveyor, last_time: Moment? = none }
  claim @surveyor.is_ready(), @last_time == @surveyor.log().last()?.time

// The rows that it has kept since it was `before`, or none if it has lost or changed any.
spec fn LevelSink.rows_since(self, before: LevelSink) -> List<SensorRow>? {
  (now, earlier) = (@surveyor.log(), before.surveyor.log())
  if earlier.is_prefix_of(now) { now[earlier.size..] } else { none }
}

pub fn level_reader(
  tanks: [Tank],
  max_slosh: Height,
  keeps_breakdowns: Bool = false,
) -> LogReader<LevelSink> {
  LogReader {
    header: "time,speed_kmh,{tanks.map(tank => tank.name).join(",")}",
    sink: LevelSink { surveyor: Surveyor(tanks, max_slosh, keeps_breakdowns) },
  }
}

pub LevelSink is Sink {
  fn add_row(edit self, row: [u8]) {
    // A row is kept as it's written, unless its time repeats or it's refused.
    claim @rows_since(old self) is some(added)
      and if fails or @last_time == old @last_time {
        added.size == 0
      } else {
        added.size == 1 and row_format.sensor_row_says(row, @surveyor.tanks.size, added[0])
      }

    parsed = read_into(edit @surveyor.waiting, row, @last_time) else return
    @last_time = parsed.time
    if parsed.is_moving {
      spec moving = SensorRow { time: parsed.time, is_moving: true, heights: [] }
      @surveyor.drive(Span { from: parsed.time, to: parsed.time }, proof_only([moving]))
    }
  }

  spec fn has_just_read(self, row: [u8]) -> Bool {
    @last_time is some(time)
      and time_of_row(row) == time.micros()
      and row_format.is_sensor_row(row, @surveyor.waiting.heights.size)
  }

  fn pattern_of(self, row: [u8], has_return: Bool) -> Pattern? {
    Pattern.of_level_row(row, has_return, try @last_time, @surveyor.waiting.heights.size)
  }

  fn add_run(edit self, pattern: Pattern, text: [u8], edit _scratch: Block) -> Run? {
    claim @rows_since(old self) is some(added)
      and if result is some(run) {
        run.says(text, @surveyor.tanks.size, added)
      } else {
        added.size == 0
      }

    if not 0 < pattern.tank_count() == @surveyor.waiting.heights.size {
      panic("a sink only gets its own patterns")
    }

    run = try pattern.level_run(text, try @last_time)
    proof patterns.level_run_is_valid(pattern, text, run)
    @last_time = run.span.to
    if pattern.is_moving {
      @surveyor.drive(run.span, proof_only(pattern.sensor_rows(text, run)))
    } else {
      pattern.add_readings(text, run, edit @surveyor.waiting)
    }

    run
  }

  fn flush(edit self) {
    claim @surveyor.log() == (old @surveyor).log()

    @surveyor.measure_waiting()
  }
}

// Reads a row, and adds it to the readings if it's at rest.
inline fn read_into(edit readings: Readings, row: [u8], last_time: Moment?) -> LevelRow? {
  spec kept = old readings.times.size
  spec tank_count = old readings.heights.size
  proved require readings.has_columns(tank_count)
  claim readings.has_columns(tank_count)
  claim if succeeds and result is some(parsed) and not parsed.is_moving {
    readings.rows() == (old readings).rows() + [readings.row(kept)]
      and readings.row(kept).time == parsed.time
      and row_format.sensor_row_says(row, tank_count, readings.row(kept))
  } else {
    readings == old readings
  }

  read = rows.read_level_row(row, last_time, edit readings.heights) catch problem {
    for edit column in readings.heights { column.truncate(readings.times.size) }
    fail problem
  }

  parsed = try read
  if not parsed.is_moving { readings.times.push(parsed.time) }

  parsed
}

pub fn LevelSink.into_survey(take self) -> Survey {
  claim result.motion.rows == @surveyor.log(), result.tanks == @surveyor.tanks

  @surveyor.finish()
}

// `waiting` has the rows that the meter hasn't been given yet.
pub type EngineSink { meter: Meter, waiting: EngineLog, last_row: EngineRow? = none }
  claim @waiting.times.size == @waiting.used.size
  claim engine.times_rise(@log()), @last_row == @log().last()

// Every row that it has kept.
spec fn EngineSink.log(self) -> [EngineRow] { @meter.rows() + @waiting.rows() }

spec fn EngineSink.rows_since(self, before: EngineSink) -> List<EngineRow>? {
  if before.log().is_prefix_of(@log()) { @log()[before.log().size..] } else { none }
}

pub fn engine_reader(take meter: Meter) -> LogReader<EngineSink> {
  proved require meter.rows().size == 0

  LogReader {
    header: "time,used_ml",
    sink: EngineSink { meter, waiting: EngineLog { times: [], used: [] } },
  }
}

pub EngineSink is Sink {
  fn add_row(edit self, row: [u8]) {
    claim @rows_since(old self) is some(added)
      and if fails or @last_row == old @last_row {
        added.size == 0
      } else {
        added.size == 1 and added[0].is_spelled_by(row)
      }

    parsed = rows.read_engine_row(row, @last_row) else return
    @last_row = parsed
    @waiting.times.push(parsed.time)
    @waiting.used.push(parsed.used)
  }

  spec fn has_just_read(self, row: [u8]) -> Bool {
    @last_row is some(last) and last.is_spelled_by(row)
  }

  fn pattern_of(self, row: [u8], _has_return: Bool) -> Pattern? {
    Pattern.of_time(row, try @last_row?.time)
  }

  fn add_run(edit self, pattern: Pattern, text: [u8], edit scratch: Block) -> Run? {
    claim @rows_since(old self) is some(added)
      and if result is some(run) {
        run.lines_fill_it()
          and added.size == run.count
          and every i, row in added { row.is_spelled_by(run.row(text, i)) }
      } else {
        added.size == 0
      }

    if pattern.tank_count() > 0 { panic("a sink only gets its own patterns") }
    run = try pattern.add_engine_run(text, try @last_row?.time, edit scratch, edit @waiting)
    @last_row = EngineRow { time: run.span.to, used: @waiting.used[@waiting.used.size - 1] }
    run
  }

  fn flush(edit self) {
    claim @log() == (old self).log()

    @meter.add(@waiting)
    @waiting.times.clear()
    @waiting.used.clear()
  }
}

pub fn EngineSink.into_meter(take self) -> Meter {
  claim result.rows() == @log()

  @flush()
  take @meter
}

// It has a thermometer for each tank. `cells` has the readings of the row that's being read.
pub type TemperatureSink {
  pub readonly thermometers: List<Thermometer>,
  cells: List<Temperature?>,
  last_time: Moment? = none,
}
  claim @cells.size == @thermometers.size
  claim every each in @thermometers {
    every reading in each.readings { @last_time is some(last) and reading.time <= last }
  }

// Whether a thermometer has gained just the reading, if any, that its tank's cell of this row has.
spec fn has_read(now: Thermometer, before: Thermometer, row: [u8], tank: Int) -> Bool {
  tenths = row_format.temperature_at(row, row_format.cell_start(row, tank + 1))
    else return now.readings == before.readings
  now.readings.last() is some(added)
    and now.readings == before.readings + [added]
    and added.temperature == tenths
    and time_of_row(row) == added.time.micros()
}

// `times` are those that a temperature is wanted for.
pub fn temperature_reader(
  tanks: [Tank],
  times: [Moment],
  accuracy: TemperatureError,
) -> LogReader<TemperatureSink> {
  proved require times.is_sorted()

  LogReader {
    header: "time,{tanks.map(tank => tank.name).join(",")}",
    sink: TemperatureSink {
      thermometers: tanks.map(_ => Thermometer(times, accuracy)),
      cells: List.filled(tanks.size, none),
    },
  }
}

// It makes no patterns, so every row is read a byte at a time.
pub TemperatureSink is Sink {
  fn add_row(edit self, row: [u8]) {
    // Each tank gets its own reading as it's written, unless the row's time repeats or it's
    // refused.
    claim @thermometers.size == old @thermometers.size and every tank, now in @thermometers {
      if fails or @last_time == old @last_time {
        now.readings == (old @thermometers)[tank].readings
      } else {
        has_read(now, (old @thermometers)[tank], row, tank)
      }
    }

    claim if succeeds { time_of_row(row) == @last_time.map(time => time.micros()) }

    time = rows.read_temperature_row(row, @last_time, edit @cells) else return
    @last_time = time
    for tank, cell in @cells {
      invariant @thermometers.size == @cells.size and every other, now in @thermometers {
        if other < tank {
          has_read(now, (old @thermometers)[other], row, other)
        } else {
          now.readings == (old @thermometers)[other].readings
        }
      }

      if cell is some(temperature) { @thermometers[tank].add(Reading { time, temperature }) }
    }
  }

  spec fn has_just_read(self, _row: [u8]) -> Bool { true }
  fn pattern_of(self, _row: [u8], _has_return: Bool) -> Pattern? { none }
  fn add_run(edit self, _pattern: Pattern, _text: [u8], edit _scratch: Block) -> Run? { none }
  fn flush(edit self) {}
}
