// A tank's shape table, which turns a height of fuel into a volume.
import ./units { Height, Milliliters }

pub data Point { height: Height, volume: Milliliters }

// Between two points, the volume follows a straight line.
pub type Shape { points: List<Point> }
  where points.size >= 2, every i in 1..points.size { points[i].may_follow(points[i - 1]) }

// Whether a table can have this point next after `previous`.
pub fn Point.may_follow(self, previous: Point) -> Bool {
  @height > previous.height and @volume >= previous.volume
}

// Returns none unless there are at least two points, and they rise.
pub fn Shape.of(points: [Point]) -> Shape? {
  if points.size < 2 { return none }
  for i in 1..points.size {
    if not points[i].may_follow(points[i - 1]) { return none }
  }

  Shape { points }
}

fn Shape.bottom(self) -> Point { @points[0] }
fn Shape.top(self) -> Point { @points[@points.size - 1] }

// Whether the table has a row below this height, and one above it.
pub spec fn Shape.surrounds(self, height: Int) -> Bool {
  @points.any(point => point.height < height) and @points.any(point => point.height > height)
}

// Whether the table has a row below this height.
pub spec fn Shape.begins_below(self, height: Int) -> Bool {
  @points.any(point => point.height < height)
}

// Whether the table's last row is at or below this height.
pub spec fn Shape.ends_by(self, height: Int) -> Bool { @points[@points.size - 1].height <= height }

// Whether a reading says how much fuel there is. A sensor that's at either end of the table may
// be unplugged or under the surface, so the ends don't count.
pub fn Shape.can_measure(self, height: Int) -> Bool { @bottom().height < height < @top().height }

pub fn Shape.bottoms_out(self, height: Int) -> Bool { height <= @bottom().height }

// The volume in milliliters, rounded down. Past an end of the table, it's the volume at that end.
pub fn Shape.volume_at(self, height: Int) -> Int {
  claim if height <= @points[0].height { result == @points[0].volume }
  claim if @ends_by(height) { result == @points[@points.size - 1].volume }
  claim every i in 1..@points.size {
    if @points[i - 1].height <= height < @points[i].height {
      result == on_line(@points[i - 1], @points[i], height)
    }
  }

  proof points_rise(self)
  @interpolate(height, @first_above(height))
}

spec fn on_line(low: Point, high: Point, height: Int) -> Int {
  require low.height <= height < high.height, low.volume <= high.volume
  claim low.volume <= result <= high.volume

  low.volume
    + (Int(high.volume) - low.volume) * (height - low.height) / (Int(high.height) - low.height)
}

proof fn points_rise(shape: Shape) {
  claim every later in 0..shape.points.size {
    every earlier in 0..later { shape.points[later].may_follow(shape.points[earlier]) }
  }
}

pub proof fn more_height_is_no_less_fuel(shape: Shape, lower: Int, higher: Int) {
  require lower <= higher
  claim shape.volume_at(lower) <= shape.volume_at(higher)

  points_rise(shape)
  prove shape.first_above(lower) <= shape.first_above(higher)
}

inline fn Shape.first_above(self, height: Int) -> Size {
  @points.partition_point(point => point.height <= height)
}

inline fn Shape.interpolate(self, height: Int, above: Size) -> Int {
  if above == 0 { return @bottom().volume }
  if above == @points.size { return @top().volume }

  low = @points[above - 1]
  high = @points[above]
  rise = Int(high.volume) - low.volume
  low.volume + rise * (height - low.height) / (Int(high.height) - low.height)
}

// The most that the volume can be off by, if the height can be off by `margin` either way.
pub fn Shape.volume_error(self, height: Int, margin: Int) -> Int {
  volume = @volume_at(height)
  max(@volume_at(height + margin) - volume, volume - @volume_at(height - margin))
}

// The error covers every height within the margin, and not only the two at its ends.
pub proof fn error_covers_the_margin(shape: Shape, height: Int, margin: Int, truth: Int) {
  require Int.min_value() <= height - margin, height + margin <= Int.max_value()
  require height - margin <= truth <= height + margin
  claim (shape.volume_at(truth) - shape.volume_at(height)).abs()
    <= shape.volume_error(height, margin)

  more_height_is_no_less_fuel(shape, height - margin, truth)
  more_height_is_no_less_fuel(shape, truth, height + margin)
}

// `volume_at` and `volume_error` together. The margin seldom reaches another row of the table, so
// one search usually serves for all three heights.
pub fn Shape.volume_and_error(self, height: Int, margin: Size) -> (Int, Int) {
  claim result == (@volume_at(height), @volume_error(height, margin))
  claim every truth: Height {
    if (truth - height).abs() <= margin { (@volume_at(truth) - result.0).abs() <= result.1 }
  } by {
    error_covers_the_margin(self, height, margin, truth)
  }

  above = @first_above(height)
  volume = @interpolate(height, above)
  if 0 < above < @points.size
      and @points[above - 1].height <= height - margin
      and height + margin < @points[above].height {
    (least, most) = (@interpolate(height - margin, above), @interpolate(height + margin, above))
    return (volume, max(most - volume, volume - least))
  }

  (volume, @volume_error(height, margin))
}
