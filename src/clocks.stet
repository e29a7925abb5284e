// Reads the times of rows that only differ from a known row in their last few digits.
import time
import ./digits { Offset }

// Where the time of day is in 2027-01-04T06:30:00.123456Z, and the word that ends with its
// fraction.
const time_of_day_at = 11
const fraction_word_at = 18
const point_at = 19

// Eight digits of Unix time can move it by less than this.
const max_change = 100_000_000s

// The eight bytes from `at` are the last digits of a Unix time, or the time of day of an RFC 3339
// one. `base` is the time that it would be if they and any fraction were all zero.
pub type Clock {
  pub readonly at: Offset,
  is_unix: Bool,
  fraction_mask: u64,
  pub readonly base: Moment,
}

// `cell` has to be a valid time, and `moment` what it stands for. Returns none if it's too short or
// long, or if other digits could take it beyond the years that a log may have.
pub fn Clock.of(cell: [u8], moment: Moment) -> Clock? {
  if moment < Moment.epoch() or (moment + max_change).ms() > time.max_millis { return none }
  is_unix = cell.skip(0, digits.all) == cell.size
  at = try Offset.of(if is_unix { cell.size - 8 } else { time_of_day_at })
  if is_unix {
    base = moment - 1s * digits.eight(cell.load_le64(at) & every_digit)
    return Clock { at, is_unix, fraction_mask: 0, base }
  }

  // A fraction of zero is most likely the same in every row, and then needn't be read.
  whole = moment.round_down(1s)
  places = if moment == whole { 0 } else { cell[point_at + 1..].skip(0, digits.all) }
  base = whole - 1s * digits.seconds_of_day(cell.load_le64(at) & time_of_day_digits)
  Clock { at, is_unix, fraction_mask: digits.mask(2, min(2 + places, 8)), base }
}

const every_digit = digits.mask(0, 8)
const time_of_day_digits = digits.mask(0, 2) | digits.mask(3, 5) | digits.mask(6, 8)

// Passes on the position of each digit that may differ from the known row's, and its highest value.
pub fn Clock.each_changing_digit(self, row: [u8], allow: fn(Int, u8)) {
  // The tens of the hour stay as they are, since they decide how high its units may go.
  highest: Str = if @is_unix {
    "99999999"
  } else if row[@at] == '2' {
    "-3:59:59"
  } else {
    "-9:59:59"
  }

  for i, byte in highest.bytes {
    if byte.is_digit() { allow(@at + i, byte) }
  }

  if @has_whole_seconds() { return }
  for at in point_at + 1..row.skip(point_at + 1, digits.all) { allow(at, '9') }
}

pub inline fn Clock.has_whole_seconds(self) -> Bool { @fraction_mask == 0 }

// The time of the row that begins at `row_at`.
pub inline fn Clock.time(self, text: [u8], row_at: Size) -> Moment {
  word = text.load_le64(row_at + @at)
  micros = if @is_unix {
    1_000_000 * Int(digits.eight(word & every_digit))
  } else {
    1_000_000 * Int(digits.seconds_of_day(word & time_of_day_digits))
      + digits.eight(text.load_le64(row_at + fraction_word_at) & @fraction_mask)
  }

  Moment.checked_from_micros(@base.micros() + micros) else panic("it's before the year 10000")
}
