// The vector kernels: exact integer sums, and the mean and variance that follow from them.

// The sums over a window of sensor readings. A reading of 0 means that the sensor gave none. It
// adds nothing to `sum` or `squares`, so only `count` has to leave it out, and no lane branches.
pub data Sums { count: Int, sum: Int, squares: Int }

// A block this long can't overflow the narrow lanes that its readings are counted and added in.
const block_size = 1 << 15

pub simd fn sums(readings: [u16]) -> Sums {
  claim result.count == readings.count(reading => reading != 0)
  claim result.sum == readings.sum()
  claim result.squares == readings.sum(reading => Int(reading) * Int(reading))

  var count = 0, sum = 0, squares = 0, at = 0
  while at < readings.size {
    end = min(at + block_size, readings.size)
    block = block_sums(readings[at..end])
    count += block.count
    sum += block.sum
    squares += block.squares
    at = end
  }

  Sums { count, sum, squares }
}

inline fn block_sums(readings: [u16]) -> Sums {
  require readings.size <= block_size

  var count = u16(0), sum = u32(0), squares = u64(0)
  for reading in readings {
    count += if reading != 0 { 1 } else { 0 }
    sum += u32(reading)
    squares += u64(u32(reading) * u32(reading))
  }

  Sums { count, sum, squares: Int(squares) }
}

// `lowest` and `highest` leave out missing readings, and mean nothing if there are no others.
pub data Summary { sums: Sums, lowest: Int, highest: Int }

// A minute of readings at one a second fits in this many lanes.
const short_window = 64

// Summarizes the first `size` readings. Passing those after them too lets it load whole vectors.
pub simd fn summary(readings: [u16], size: Size) -> Summary {
  require size <= readings.size

  if size > short_window or readings.size < short_window {
    (lowest, highest) = extremes(readings[..size])
    return Summary { sums: sums(readings[..size]), lowest, highest }
  }

  var padded = [u16(0); short_window]
  for k in 0..short_window {
    padded[k] = if u16(k) < u16(size) { readings[k] } else { 0 }
  }

  (lowest, highest) = extremes(padded)
  Summary { sums: block_sums(padded), lowest, highest }
}

inline fn extremes(readings: [u16]) -> (Int, Int) {
  // Taking 1 from a missing reading wraps it to the largest value, where it lowers nothing.
  var below_lowest = u16.max_value(), highest = u16(0)
  for reading in readings {
    below_lowest = min(below_lowest, reading -% 1)
    highest = max(highest, reading)
  }

  (Int(below_lowest) + 1, highest)
}

// The mean, rounded to the nearest whole number.
pub fn Sums.mean(self) -> Int {
  require @count > 0

  (@sum + @count / 2) / @count
}

// The variance, rounded up. It's worked out in integers, so a small spread on top of a high level
// isn't lost to cancellation.
pub fn Sums.variance(self) -> Int {
  require @count > 0

  // The products of one block fit in an Int, which is much quicker to divide.
  if @count <= block_size {
    return (@count * @squares - @sum * @sum).ceil_div(@count * @count)
  }

  count = i128(@count)
  scaled = count * i128(@squares) - i128(@sum) * i128(@sum)
  Int((scaled + count * count - 1) / (count * count))
}

// The standard deviation, rounded up.
pub fn Sums.deviation(self) -> Int {
  require @count > 0

  variance = @variance()
  root = variance.isqrt()
  if root * root == variance { root } else { root + 1 }
}

pub fn total(amounts: [u32]) -> Int {
  claim result == amounts.sum()

  var sum = 0, at = 0
  while at < amounts.size {
    end = min(at + block_size, amounts.size)
    sum += block_total(amounts[at..end])
    at = end
  }

  sum
}

simd fn block_total(amounts: [u32]) -> Int {
  require amounts.size <= block_size

  var sum = 0
  for amount in amounts { sum += amount }
  sum
}
