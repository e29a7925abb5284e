// The vector kernels: exact integer sums, and the mean and variance that follow from them.
import ./units { Scale, true_scale }

// The sums over a window of sensor readings. A reading of 0 means that the sensor gave none. It
// adds nothing to `sum` or `squares`, so only `count` has to leave it out, and no lane branches.
pub data Sums { count: Int, sum: Int, squares: Int }

pub spec fn Sums.are_of(self, readings: [u16]) -> Bool {
  @count == readings.count(reading => reading != 0)
    and @sum == readings.sum()
    and @squares == readings.sum(reading => Int(reading) * Int(reading))
}

// A block this long can't overflow the narrow lanes that its readings are counted and added in.
const block_size = 1 << 15

pub simd fn sums(readings: [u16]) -> Sums {
  claim result.count == readings.count(reading => reading != 0)
  claim result.sum == readings.sum()
  claim result.squares == readings.sum(reading => Int(reading) * Int(reading))

  var count = 0, sum = 0, squares = 0, at = 0
  while at < readings.size {
    end = min(at + block_size, readings.size)
    block = block_sums(readings[at..end])
    count += block.count
    sum += block.sum
    squares += block.squares
    at = end
  }

  Sums { count, sum, squares }
}

inline fn block_sums(readings: [u16]) -> Sums {
  require readings.size <= block_size

  var count = u16(0), sum = u32(0), squares = u64(0)
  for reading in readings {
    count += if reading != 0 { 1 } else { 0 }
    sum += u32(reading)
    squares += u64(u32(reading) * u32(reading))
  }

  Sums { count, sum, squares: Int(squares) }
}

// `lowest` and `highest` leave out missing readings, and mean nothing if there are no others.
pub data Summary { sums: Sums, lowest: Int, highest: Int }

// A minute of readings at one a second fits in this many lanes.
const short_window = 64

// Summarizes the first `size` readings. Passing those after them too lets it load whole vectors.
pub simd fn summary(readings: [u16], size: Size) -> Summary {
  require size <= readings.size
  claim result.sums.count == readings[..size].count(reading => reading != 0)
  claim result.sums.sum == readings[..size].sum()
  claim result.sums.squares == readings[..size].sum(reading => Int(reading) * Int(reading))
  claim every reading in readings[..size] {
    reading == 0 or result.lowest <= reading <= result.highest
  }

  claim result.highest == 0 or any reading in readings[..size] { reading == result.highest }

  if size > short_window or readings.size < short_window {
    (lowest, highest) = extremes(readings[..size])
    return Summary { sums: sums(readings[..size]), lowest, highest }
  }

  var padded = [u16(0); short_window]
  for k in 0..short_window {
    padded[k] = if u16(k) < u16(size) { readings[k] } else { 0 }
  }

  prove padded[..size] == readings[..size]
  proof zeros_add_nothing(padded, size, short_window)
  (lowest, highest) = extremes(padded)
  prove every k in 0..size {
    padded[k] == readings[k] and (padded[k] == 0 or lowest <= padded[k] <= highest)
  }

  Summary { sums: block_sums(padded), lowest, highest }
}

proof fn zeros_add_nothing(readings: [u16], size: Size, end: Size) {
  require size <= end <= readings.size, every k in size..end { readings[k] == 0 }
  decreases end
  claim readings[..end].count(reading => reading != 0)
    == readings[..size].count(reading => reading != 0)
  claim readings[..end].sum() == readings[..size].sum()
  claim readings[..end].sum(reading => Int(reading) * Int(reading))
    == readings[..size].sum(reading => Int(reading) * Int(reading))

  if end > size { zeros_add_nothing(readings, size, end - 1) }
}

inline fn extremes(readings: [u16]) -> (Int, Int) {
  claim every reading in readings { reading == 0 or result.0 <= reading <= result.1 }
  claim result.1 == 0 or any reading in readings { reading == result.1 }

  // Taking 1 from a missing reading wraps it to the largest value, where it lowers nothing.
  var below_lowest = u16.max_value(), highest = u16(0)
  for reading in readings {
    below_lowest = min(below_lowest, reading -% 1)
    highest = max(highest, reading)
  }

  (Int(below_lowest) + 1, highest)
}

// Whether this is within a half of the exact mean divided by the scale, with halves going up.
pub spec fn Sums.has_mean(self, mean: Int, scale: Scale) -> Bool {
  (2 * mean - 1) * @count * scale <= 2000 * @sum < (2 * mean + 1) * @count * scale
}

// The mean, divided by the sensor's scale, and only then rounded to the nearest whole number.
pub fn Sums.mean(self, scale: Scale = true_scale) -> Int {
  require @count > 0
  claim if @sum >= 0 { @has_mean(result, scale) }

  divisor = @count * scale
  (true_scale * @sum + divisor / 2) / divisor
}

// The variance times the square of the count, which makes it a whole number.
pub spec fn Sums.scaled_variance(self) -> Int { @count * @squares - @sum * @sum }

// The shortcut gives the variance as it's defined: the mean of the readings' squared distances from
// their mean. Both sides are multiplied by the cube of the count.
pub proof fn variance_is_mean_squared_distance(found: Sums, readings: [u16]) {
  require found.are_of(readings), found.count > 0
  claim found.count * found.scaled_variance() == squared_distances(readings, found.count, found.sum)
  claim found.scaled_variance() >= 0

  expand_squares(readings, found.count, found.sum)
}

spec fn squared_distances(readings: [u16], scale: Int, center: Int) -> Int {
  readings.sum(reading => if reading == 0 { 0 } else { square(scale * reading - center) })
}

proof fn expand_squares(readings: [u16], scale: Int, center: Int) {
  decreases readings.size
  claim squared_distances(readings, scale, center) >= 0
  claim squared_distances(readings, scale, center)
    == scale * scale * readings.sum(reading => Int(reading) * Int(reading))
      - 2 * scale * center * readings.sum()
      + center * center * readings.count(reading => reading != 0)

  if readings.size > 0 { expand_squares(readings[..readings.size - 1], scale, center) }
}

// The variance, rounded up. It's worked out in integers, so a small spread on top of a high level
// isn't lost to cancellation.
pub fn Sums.variance(self) -> Int {
  require @count > 0
  claim if @scaled_variance() >= 0 {
    (result - 1) * @count * @count < @scaled_variance() <= result * @count * @count
  }

  // The products of one block fit in an Int, which is much quicker to divide.
  if @count <= block_size {
    return (@count * @squares - @sum * @sum).ceil_div(@count * @count)
  }

  count = i128(@count)
  scaled = count * i128(@squares) - i128(@sum) * i128(@sum)
  Int((scaled + count * count - 1) / (count * count))
}

// Whether this is the least whole number whose square reaches the variance.
pub spec fn Sums.has_deviation(self, deviation: Int) -> Bool {
  @scaled_variance() <= square(deviation * @count)
    and (deviation == 0 or deviation > 0 and square((deviation - 1) * @count) < @scaled_variance())
}

spec fn square(n: Int) -> Int { n * n }

// The standard deviation, rounded up.
pub fn Sums.deviation(self) -> Int {
  require @count > 0
  claim result >= 0
  claim if @scaled_variance() >= 0 { @has_deviation(result) }

  variance = @variance()
  root = variance.isqrt()
  if root * root == variance { root } else { root + 1 }
}

// Whether `value`, as a sensor with this scale shows it, is no further from the readings' exact
// mean than `slack` plus their exact standard deviation.
pub spec fn is_near_mean(value: Int, scale: Scale, readings: [u16], slack: Int) -> Bool {
  opaque
  count = readings.count(reading => reading != 0)
  squares = readings.sum(reading => Int(reading) * Int(reading))
  beyond = (value * scale * count - 1000 * readings.sum()).abs() - 1000 * slack * count
  beyond <= 0 or square(beyond) <= square(1000) * (count * squares - square(readings.sum()))
}

// Rounding the mean and the deviation takes at most one more unit of slack.
pub proof fn rounding_is_covered(
  found: Sums,
  readings: [u16],
  mean: Int,
  deviation: Int,
  value: Int,
  scale: Scale,
  slack: Int,
) {
  require found.are_of(readings),
    found.count > 0,
    found.has_mean(mean, scale),
    found.has_deviation(deviation)
  require is_near_mean(value, scale, readings, slack)
  claim (value - mean).abs() * scale <= 1000 * (slack + deviation + 1)

  beyond = (value * scale * found.count - 1000 * found.sum).abs() - 1000 * slack * found.count
  if beyond > 0 { smaller_square(beyond, 1000 * deviation * found.count) }
}

proof fn smaller_square(a: Int, b: Int) {
  require b >= 0, square(a) <= square(b)
  claim a <= b
}

pub fn total(amounts: [u32]) -> Int {
  claim result == amounts.sum()

  var sum = 0, at = 0
  while at < amounts.size {
    end = min(at + block_size, amounts.size)
    sum += block_total(amounts[at..end])
    at = end
  }

  sum
}

simd fn block_total(amounts: [u32]) -> Int {
  require amounts.size <= block_size

  var sum = 0
  for amount in amounts { sum += amount }
  sum
}
