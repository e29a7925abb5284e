fn plain_sums(readings: [u16]) -> Sums {
  var count = 0, sum = 0, squares = 0
  for reading in readings {
    if reading == 0 { continue }
    count += 1
    sum += Int(reading)
    squares += Int(reading) * Int(reading)
  }

  Sums { count, sum, squares }
}

fn plain_total(amounts: [u32]) -> Int {
  var sum = 0
  for amount in amounts { sum += Int(amount) }
  sum
}

test "the sums match the plain version" (readings: List<u16>, amounts: List<u32>) {
  expect sums(readings) == plain_sums(readings)
  expect total(amounts) == plain_total(amounts)
}

test "the largest values don't overflow a lane, at the edges of a vector or a block" {
  for size in [0, 1, 15, 16, 17, 63, 64, 65, block_size - 1, block_size, 2 * block_size + 1] {
    readings = List.filled(size, u16.max_value())
    amounts = List.filled(size, u32.max_value())
    expect sums(readings) == plain_sums(readings)
    expect total(amounts) == plain_total(amounts)
  }
}

test "a summary matches the plain version, whatever follows its window" (
  readings: [u16; 70],
  size: u8,
  spare: u8,
) {
  window = readings[..Int(size) % 71]
  found = summary(readings.first_items(window.size + spare), window.size)
  present = window.filter(reading => reading != 0).map(reading => Int(reading))
  expect found.sums == plain_sums(window)
  if not present.is_empty() {
    expect present.min() == found.lowest and present.max() == found.highest
  }
}

test "the widest spread is exact on either side of a block's size" {
  size = each(block_size, block_size + 2, 4 * block_size)
  expect sums(List.filled_by(size, i => u16(1 + i % 2 * 65_534))).deviation() == 32_767
  expect sums(List.filled(size, u16.max_value())).deviation() == 0
}

test "a mean and a variance, worked by hand" {
  window = sums([2, 4, 4, 4, 5, 5, 7, 9])
  expect (window.mean(), window.variance(), window.deviation()) == (5, 4, 2)
}

test "a mean is divided by the scale before it's rounded, and a half goes up" {
  expect sums([4700]).mean(940) == 5000
  expect sums([3003]).mean(1200) == 2503
  expect sums([3003, 3003, 3003, 3003, 3002]).mean(1200) == 2502
  expect sums([65_535]).mean(800) == 81_919
}

test "missing readings don't pull the mean down" {
  window = sums([500, 0, 0, 500])
  expect (window.count, window.mean(), window.variance()) == (2, 500, 0)
}

test "the smallest spread on the highest level is still seen" {
  window = sums([65_535, 65_535, 65_534])
  expect (window.mean(), window.variance(), window.deviation()) == (65_535, 1, 1)
}

test "the mean and the deviation agree with floats" (first: u16, rest: List<u16>) {
  values = (rest + [first]).filter(reading => reading != 0).map(reading => F64(reading))
  if values.is_empty() { return }
  mean = values.sum() / F64(values.size)
  deviation = (values.sum(value => (value - mean).powi(2)) / F64(values.size)).sqrt()

  window = sums(rest + [first])
  expect (F64(window.mean()) - mean).abs() <= 0.500_001
  expect deviation - 0.000_001 <= F64(window.deviation()) < deviation + 1.0
}
