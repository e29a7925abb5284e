// Half a liter for each millimeter up to 100 mm, and a liter for each one from there to 600 mm.
fn narrow_at_the_bottom() -> Shape {
  Shape.of([
    Point { height: 0, volume: 0 },
    Point { height: 1000, volume: 50_000 },
    Point { height: 6000, volume: 550_000 },
  ]) else panic("the points rise")
}

test "a volume is interpolated between the two nearest points" {
  shape = narrow_at_the_bottom()
  expect [0, 500, 1000, 1001, 3500, 6000].map(height => shape.volume_at(height))
    == [0, 25_000, 50_000, 50_100, 300_000, 550_000]
}

test "more height is never less fuel" (a: i16, b: i16) {
  shape = narrow_at_the_bottom()
  expect shape.volume_at(min(a, b)) <= shape.volume_at(max(a, b))
}

test "the error follows the wider side of the tank" {
  shape = narrow_at_the_bottom()
  expect shape.volume_error(500, 30) == 1500
  expect shape.volume_error(1000, 30) == 3000
  expect shape.volume_error(5990, 30) == 3000
}

test "a sensor at either end of the table measures nothing" {
  shape = narrow_at_the_bottom()
  expect [0, 1, 5999, 6000, 7000].map(height => shape.can_measure(height))
    == [false, true, true, false, false]
}

test "a table that's too short or doesn't rise is refused" {
  low = Point { height: 10, volume: 5 }
  expect Shape.of([low]) is none
  expect Shape.of([low, Point { height: 10, volume: 6 }]) is none
  expect Shape.of([low, Point { height: 11, volume: 4 }]) is none
  expect Shape.of([low, Point { height: 11, volume: 5 }]) is not none
}

test "one search gives the same volume and error as three" {
  points = [(3, 0), (10, 700), (20, 711), (22, 9000)]
  uneven = Shape.of(points.map(point => Point { height: u16(point.0), volume: u32(point.1) }))
    else panic("the points rise")
  for height in 0..26 {
    for margin in 0..12 {
      expect uneven.volume_and_error(height, margin)
        == (uneven.volume_at(height), uneven.volume_error(height, margin))
    }
  }
}
