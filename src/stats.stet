// The vector kernels: exact integer sums, and the mean and variance that follow from them.

// The sums over a window of sensor readings. A reading of 0 means that the sensor gave none. It
// adds nothing to `sum` or `squares`, so only `count` has to leave it out, and no lane branches.
pub data Sums { count: Int, sum: Int, squares: Int }

// A block this long can't overflow the narrow lanes that its readings are counted and added in.
const block_size = 1 << 15

pub simd fn sums(readings: [u16]) -> Sums {
  claim result.count == readings.count(reading => reading != 0)
  claim result.sum == readings.sum()
  claim result.squares == readings.sum(reading => Int(reading) * Int(reading))

  var count = 0, sum = 0, squares = 0, at = 0
  while at < readings.size {
    end = min(at + block_size, readings.size)
    block = block_sums(readings[at..end])
    count += block.count
    sum += block.sum
    squares += block.squares
    at = end
  }

  Sums { count, sum, squares }
}

inline fn block_sums(readings: [u16]) -> Sums {
  require readings.size <= block_size

  var count = u16(0), sum = u32(0), squares = u64(0)
  for reading in readings {
    count += if reading != 0 { 1 } else { 0 }
    sum += u32(reading)
    squares += u64(u32(reading) * u32(reading))
  }

  Sums { count, sum, squares: Int(squares) }
}

// `lowest` and `highest` leave out missing readings, and mean nothing if there are no others.
pub data Summary { sums: Sums, lowest: Int, highest: Int }

// A minute of readings at one a second fits in this many lanes.
const short_window = 64

// Summarizes the first `size` readings. Passing those after them too lets it load whole vectors.
pub simd fn summary(readings: [u16], size: Size) -> Summary {
  require size <= readings.size
  claim result.sums.count == readings[..size].count(reading => reading != 0)
  claim result.sums.sum == readings[..size].sum()
  claim result.sums.squares == readings[..size].sum(reading => Int(reading) * Int(reading))
  claim every reading in readings[..size] {
    reading == 0 or result.lowest <= reading <= result.highest
  }

  claim result.highest == 0 or any reading in readings[..size] { reading == result.highest }

  if size > short_window or readings.size < short_window {
    (lowest, highest) = extremes(readings[..size])
    return Summary { sums: sums(readings[..size]), lowest, highest }
  }

  var padded = [u16(0); short_window]
  for k in 0..short_window {
    padded[k] = if u16(k) < u16(size) { readings[k] } else { 0 }
  }

  prove padded[..size] == readings[..size]
  proof zeros_add_nothing(padded, size, short_window)
  (lowest, highest) = extremes(padded)
  prove every k in 0..size {
    padded[k] == readings[k] and (padded[k] == 0 or lowest <= padded[k] <= highest)
  }

  Summary { sums: block_sums(padded), lowest, highest }
}

proof fn zeros_add_nothing(readings: [u16], size: Size, end: Size) {
  require size <= end <= readings.size, every k in size..end { readings[k] == 0 }
  decreases end
  claim readings[..end].count(reading => reading != 0)
    == readings[..size].count(reading => reading != 0)
  claim readings[..end].sum() == readings[..size].sum()
  claim readings[..end].sum(reading => Int(reading) * Int(reading))
    == readings[..size].sum(reading => Int(reading) * Int(reading))

  if end > size { zeros_add_nothing(readings, size, end - 1) }
}

inline fn extremes(readings: [u16]) -> (Int, Int) {
  claim every reading in readings { reading == 0 or result.0 <= reading <= result.1 }
  claim result.1 == 0 or any reading in readings { reading == result.1 }

  // Taking 1 from a missing reading wraps it to the largest value, where it lowers nothing.
  var below_lowest = u16.max_value(), highest = u16(0)
  for reading in readings {
    below_lowest = min(below_lowest, reading -% 1)
    highest = max(highest, reading)
  }

  (Int(below_lowest) + 1, highest)
}

// The mean, rounded to the nearest whole number.
pub fn Sums.mean(self) -> Int {
  require @count > 0

  (@sum + @count / 2) / @count
}

// The variance, rounded up. It's worked out in integers, so a small spread on top of a high level
// isn't lost to cancellation.
pub fn Sums.variance(self) -> Int {
  require @count > 0

  // The products of one block fit in an Int, which is much quicker to divide.
  if @count <= block_size {
    return (@count * @squares - @sum * @sum).ceil_div(@count * @count)
  }

  count = i128(@count)
  scaled = count * i128(@squares) - i128(@sum) * i128(@sum)
  Int((scaled + count * count - 1) / (count * count))
}

// The standard deviation, rounded up.
pub fn Sums.deviation(self) -> Int {
  require @count > 0

  variance = @variance()
  root = variance.isqrt()
  if root * root == variance { root } else { root + 1 }
}

pub fn total(amounts: [u32]) -> Int {
  claim result == amounts.sum()

  var sum = 0, at = 0
  while at < amounts.size {
    end = min(at + block_size, amounts.size)
    sum += block_total(amounts[at..end])
    at = end
  }

  sum
}

simd fn block_total(amounts: [u32]) -> Int {
  require amounts.size <= block_size

  var sum = 0
  for amount in amounts { sum += amount }
  sum
}
