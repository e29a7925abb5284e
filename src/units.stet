// The units that the rest of the program counts in, and how they're read and shown.

// A height of fuel, in tenths of a millimeter.
pub type Height = u16

// How much of the true height a sensor shows, in thousandths. An error of -6% makes it 940.
pub type Scale = Int where 800 <= it <= 1200
pub const true_scale = 1000

// A volume that one row of input gives, in milliliters. Sums and differences are Ints.
pub type Milliliters = u32

// The forms that people write those in. Their `units` are a Height and Milliliters.
pub type Millimeters = Decimal(1) where 0 <= it <= 6553.5, "must be from 0 to 6553.5"
pub type Liters = Decimal(3) where 0 <= it <= 1_000_000, "must be from 0 to 1000000"

// Milliliters, give or take `uncertainty`.
pub data Amount { volume: Int, uncertainty: Size }

// A thermometer's reading, and how far off it may be, in tenths of a degree Celsius.
pub type Temperature = Int where -500 <= it <= 1000
pub type TemperatureError = Int where 0 <= it <= 200

// The form that people write those in. Its `units` are tenths.
pub type Degrees = Decimal(1)

// A share of something. Its `units` are basis points, which are hundredths of a percent.
pub type Percent = Decimal(2) where 0 <= it <= 100, "must be from 0 to 100"
pub const basis_points_in_whole = 10_000

// A stretch of time, including both ends.
pub data Span { from: Moment, to: Moment }

pub fn Span.has(self, moment: Moment) -> Bool { @from <= moment <= @to }

// Whether they share more than an end.
pub fn Span.overlaps(self, other: Span) -> Bool { @from < other.to and other.from < @to }

// The given share of an amount, rounded up, so that an allowance is never too small.
pub fn share_of(amount: Int, share: Percent) -> Int {
  claim 10_000 * (result - 1) < amount * share.units <= 10_000 * result

  amount.mul_div(share.units, basis_points_in_whole, :ceiling)
    else panic("a share is at most the whole")
}

// How many basis points of the whole this part is, rounded toward zero.
pub fn basis_points(part: Int, whole: Int) -> Int {
  require whole > 0

  Int(i128(part) * basis_points_in_whole / whole)
}

test share_of {
  400_000, 0.5                  => 2000
  1, 0.01                       => 1
  4_000_000_000_000_000_000, 25 => 1_000_000_000_000_000_000
  0, 2                          => 0
}
