// Finds a tank's temperature at each of its levels as the log is read, so that no rows are kept.
import ./expansion { Range }
import ./units { Temperature, TemperatureError }

// A reading that's further from a level says nothing about it.
const max_distance = 15m

pub data Reading { time: Moment, temperature: Temperature }

// `ranges` has one for each of the first `times`, or none where no reading is near. `extremes` are
// those of all the readings, as they were logged.
pub type Thermometer {
  pub readonly times: [Moment],
  pub readonly accuracy: TemperatureError,
  ranges: List<Range?> = [],
  last: Reading? = none,
  pub readonly extremes: Range? = none,
}

// The times have to rise.
pub fn Thermometer.new(times: [Moment], accuracy: TemperatureError) -> Thermometer {
  Thermometer { times, accuracy }
}

// Each reading has to be later than the last.
pub fn Thermometer.add(edit self, reading: Reading) {
  while @times.get(@ranges.size) is some(time) and time <= reading.time {
    before = if time == reading.time { reading } else { @last }
    @ranges.push(range_between(before, reading, time, @accuracy))
  }

  @last = reading
  @extremes = Range {
    coldest: min(reading.temperature, @extremes?.coldest else reading.temperature),
    warmest: max(reading.temperature, @extremes?.warmest else reading.temperature),
  }
}

// The range at the time in this position, going by the readings so far.
pub fn Thermometer.range(self, at: Size) -> Range? {
  if at < @ranges.size { @ranges[at] } else { range_between(@last, none, @times[at], @accuracy) }
}

fn range_between(
  before: Reading?,
  after: Reading?,
  time: Moment,
  accuracy: TemperatureError,
) -> Range? {
  (earlier, later) = (if_near(before, time), if_near(after, time))
  one = earlier else try later
  other = later else one
  Range { coldest: min(one, other) - accuracy, warmest: max(one, other) + accuracy }
}

fn if_near(reading: Reading?, time: Moment) -> Temperature? {
  if reading is some(near) and (near.time - time).abs() <= max_distance {
    near.temperature
  } else {
    none
  }
}
