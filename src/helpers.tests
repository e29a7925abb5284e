// What the tests of several modules share.
import ./levels { Tank }
import ./shape { Point, Shape }

// Tests count time in minutes from midnight on Monday 2027-01-04.
pub fn minute(n: Int) -> Moment { Moment.from_seconds(1_799_020_800 + 60 * n) }

// A box that holds a liter for each of its 700 mm, with a sensor that's accurate to 3 mm.
pub fn box_tank() -> Tank {
  shape = Shape.of([Point { height: 0, volume: 0 }, Point { height: 7000, volume: 700_000 }])
    else panic("the points rise")
  Tank { name: "main", shape, accuracy: 30 }
}
