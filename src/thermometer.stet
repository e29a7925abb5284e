// Finds a tank's temperature at each of its levels as the log is read, so that no rows are kept.
import ./expansion { Range }
import ./units { Temperature, TemperatureError }

// A reading that's further from a level says nothing about it.
const max_distance = 15m

pub data Reading { time: Moment, temperature: Temperature }

// The range that a whole log gives for a level's time, or none if the level lacks a temperature.
spec fn range_from_log(readings: [Reading], time: Moment, accuracy: TemperatureError) -> Range? {
  opaque
  before = if readings.last_where(each => each.time <= time) is some(last)
      and time - last.time <= 15m {
    last.temperature
  } else {
    none
  }

  after = if readings.first_where(each => each.time >= time) is some(first)
      and first.time - time <= 15m {
    first.temperature
  } else {
    none
  }

  match (before, after) {
    (some(a), some(b)) => Range { coldest: min(a, b) - accuracy, warmest: max(a, b) + accuracy }
    (some(only), none) | (none, some(only)) => Range {
      coldest: only - accuracy,
      warmest: only + accuracy,
    }
    (none, none) => none
  }
}

// `ranges` has one for each of the first `times`, or none where no reading is near. `extremes` are
// those of all the readings, as they were logged.
pub type Thermometer {
  pub readonly times: [Moment],
  pub readonly accuracy: TemperatureError,
  ranges: List<Range?> = [],
  last: Reading? = none,
  pub readonly extremes: Range? = none,
  pub readonly readings: ProofOnly<List<Reading>> = proof_only([]),
}
  claim @times.is_sorted(), @ranges.size <= @times.size, @last == @readings.last()
  claim every reading in @readings { @last is some(last) and reading.time <= last.time }
  claim every at, time in @times {
    (at < @ranges.size) == (@last is some(last) and time <= last.time)
  }

  claim every at, range in @ranges { range == range_from_log(@readings, @times[at], @accuracy) }

pub spec fn Thermometer.range_at(self, time: Moment) -> Range? {
  range_from_log(@readings, time, @accuracy)
}

pub spec fn Thermometer.is_all_before(self, time: Moment) -> Bool {
  every reading in @readings { reading.time < time }
}

pub fn Thermometer.new(times: [Moment], accuracy: TemperatureError) -> Thermometer {
  proved require times.is_sorted()
  claim result.times == times, result.accuracy == accuracy, result.readings.size == 0

  Thermometer { times, accuracy }
}

pub fn Thermometer.add(edit self, reading: Reading) {
  proved require @is_all_before(reading.time)
  claim @readings == old @readings + [reading], @times == old @times, @accuracy == old @accuracy

  spec all = @readings + [reading]
  while @times.get(@ranges.size) is some(time) and time <= reading.time {
    invariant every at, range in @ranges {
      @times[at] <= reading.time and range == range_from_log(all, @times[at], @accuracy)
    }

    before = if time == reading.time { reading } else { @last }
    @ranges.push(range_between(before, reading, time, @accuracy))
  }

  @last = reading
  @readings = proof_only(all)
  @extremes = Range {
    coldest: min(reading.temperature, @extremes?.coldest else reading.temperature),
    warmest: max(reading.temperature, @extremes?.warmest else reading.temperature),
  }
}

// The range at the time in this position, going by the readings so far.
pub fn Thermometer.range(self, at: Size) -> Range? {
  require at < @times.size
  claim result == @range_at(@times[at])

  if at < @ranges.size { @ranges[at] } else { range_between(@last, none, @times[at], @accuracy) }
}

fn range_between(
  before: Reading?,
  after: Reading?,
  time: Moment,
  accuracy: TemperatureError,
) -> Range? {
  (earlier, later) = (if_near(before, time), if_near(after, time))
  one = earlier else try later
  other = later else one
  Range { coldest: min(one, other) - accuracy, warmest: max(one, other) + accuracy }
}

fn if_near(reading: Reading?, time: Moment) -> Temperature? {
  if reading is some(near) and (near.time - time).abs() <= max_distance {
    near.temperature
  } else {
    none
  }
}
