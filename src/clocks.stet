// Reads the times of rows that only differ from a known row in their last few digits.
part proofs/clocks

import time
import ./digits { Offset }
import ./row_format { are_digits, digit_at, digits_end, is_digit_at, number, time_of }

// Where the time of day is in 2027-01-04T06:30:00.123456Z, and the word that ends with its
// fraction.
const time_of_day_at = 11
const fraction_word_at = 18
const point_at = 19

// A fraction that's finer than nanoseconds is left to the plain reader.
const max_places = 9

// Eight digits of Unix time can move it by less than this.
const max_change = 100_000_000s

// The eight bytes from `at` are the last digits of a Unix time, or the time of day of an RFC 3339
// one. `base` is the time that it would be if they and any fraction were all zero. `places` is how
// many digits of a fraction may differ from those of the `known` cell.
pub type Clock {
  pub readonly at: Offset,
  is_unix: Bool,
  places: Size,
  fraction_mask: u64,
  pub readonly base: Moment,
  pub readonly known: ProofOnly<List<u8>>,
}
  claim @at + 8 <= @known.size, digits.picks_bytes(@fraction_mask, 2, 2 + @places)
  claim -100_000_000_000_000 <= @base.micros() < 253_302_300_800_000_000
  claim if @is_unix {
    are_digits(@known, 0, @known.size)
      and @at == @known.size - 8
      and @places == 0
      and @base.micros() == 100_000_000_000_000 * number(@known, 0, @at)
  } else {
    @at == 11
      and has_time_of_day(@known, 60)
      and @known[4] == '-'
      and places_of(@known) <= max_places
      and (@places == places_of(@known)
        or @places == 0 and fraction(@known, places_of(@known)) == 0)
      and time.parsed_timestamp(@known) is some((seconds, _, _))
      and @base.micros() == 1_000_000 * (seconds - seconds_of_day(@known))
  }

// Returns none if the cell is too short or long, or if other digits could take it beyond the years
// that a log may have.
pub fn Clock.of(cell: [u8], moment: Moment) -> Clock? {
  proved require time_of(cell) == moment.micros()
  claim if result is some(clock) { clock.known == cell }

  if moment < Moment.epoch() or (moment + max_change).ms() > time.max_millis { return none }
  is_unix = cell.skip(0, digits.all) == cell.size
  at = try Offset.of(if is_unix { cell.size - 8 } else { time_of_day_at })
  proof unfold time_of(cell)
  prove is_unix == are_digits(cell, 0, cell.size)
  if is_unix {
    proof last_eight_digits(cell)
    base = moment - 1s * read_eight_digits(cell, at)
    return Clock { at, is_unix, places: 0, fraction_mask: 0, base, known: proof_only(cell) }
  }

  proof timestamp_has_time_of_day(cell)
  proof timestamp_fraction(cell)
  written = if cell[point_at] == '.' {
    cell.skip(point_at + 1, digits.all) - (point_at + 1)
  } else {
    0
  }

  if written > max_places { return none }

  // A fraction of zero is most likely the same in every row, and then needn't be read.
  whole = moment.round_down(1s)
  places = if moment == whole { 0 } else { written }
  base = whole - 1s * read_time_of_day(cell, at)
  Clock {
    at,
    is_unix,
    places,
    fraction_mask: digits.mask(2, min(2 + places, 8)),
    base,
    known: proof_only(cell),
  }
}

// The lowest and highest byte that a cell may have at this position.
pub fn Clock.range_at(self, known: [u8], position: Size) -> (u8, u8) {
  proved require known == @known, position < known.size
  claim result == @range(position)

  digit = position - @at
  if @is_unix {
    return if digit >= 0 { ('0', '9') } else { (known[position], known[position]) }
  }

  match digit {
    // The tens of the hour stay as they are, since they decide how high its units may go.
    1 => ('0', if known[@at] == '2' { '3' } else { '9' })
    3 | 6 => ('0', '5')
    4 | 7 => ('0', '9')
    else => if point_at < position <= point_at + @places {
      ('0', '9')
    } else {
      (known[position], known[position])
    }
  }
}

pub spec fn Clock.range(self, position: Int) -> (u8, u8) {
  require 0 <= position < @known.size

  if @is_unix and position >= @at or 20 <= position < 20 + @places { return ('0', '9') }
  if @is_unix or position is not 12 | 14 | 15 | 17 | 18 {
    return (@known[position], @known[position])
  }

  (
    '0',
    if position is 14 | 17 {
      '5'
    } else if position == 12 and @known[11] == '2' {
      '3'
    } else {
      '9'
    },
  )
}

pub spec fn Clock.allows(self, cell: [u8]) -> Bool {
  opaque
  cell.size == @known.size and every at in 0..cell.size { @range(at).0 <= cell[at] <= @range(at).1 }
}

pub spec fn Clock.allows_at(self, text: [u8], row_at: Int) -> Bool {
  0 <= row_at <= text.size - @known.size and @allows(@cell_at(text, row_at))
}

pub spec fn Clock.cell_at(self, text: [u8], row_at: Int) -> [u8] {
  if 0 <= row_at <= text.size - @known.size { text[row_at..row_at + @known.size] } else { [] }
}

// The whole seconds from `base` to the cell's time.
pub spec fn Clock.seconds(self, cell: [u8]) -> Int {
  opaque

  claim 0 <= result < 100_000_000

  if @is_unix { eight_digits(cell, @at) } else { seconds_of_day(cell) }
}

pub spec fn Clock.micros(self, cell: [u8]) -> Int {
  @base.micros() + 1_000_000 * @seconds(cell) + fraction(cell, @places)
}

pub inline fn Clock.has_whole_seconds(self) -> Bool { @places == 0 }

// The time of the row that begins at `row_at`.
pub inline fn Clock.time(self, text: [u8], row_at: Size) -> Moment {
  proved require @allows_at(text, row_at)
  claim result.micros() == @micros(@cell_at(text, row_at))

  proof allowed_digits(self, @cell_at(text, row_at))
  proof unfold @seconds(@cell_at(text, row_at))
  micros = if @is_unix {
    1_000_000 * read_eight_digits(text, row_at + @at)
  } else {
    1_000_000 * read_time_of_day(text, row_at + @at) + @read_fraction(text, row_at)
  }

  Moment.checked_from_micros(@base.micros() + micros) else panic("it's before the year 10000")
}

const every_digit = digits.mask(0, 8)
const time_of_day_digits = digits.mask(0, 2) | digits.mask(3, 5) | digits.mask(6, 8)

inline fn read_eight_digits(text: [u8], at: Int) -> Int {
  proved require are_digits(text, at, at + 8)
  claim result == eight_digits(text, at)

  digits.eight(digits.load(text, at, every_digit))
}

inline fn read_time_of_day(text: [u8], at: Int) -> Int {
  proved require every k in 0..8 { k is 2 | 5 or is_digit_at(text, at + k) }
  claim result
    == 3600 * two_digits(text, at) + 60 * two_digits(text, at + 3) + two_digits(text, at + 6)

  digits.seconds_of_day(digits.load(text, at, time_of_day_digits))
}

inline fn Clock.read_fraction(self, text: [u8], row_at: Size) -> Int {
  proved require @allows_at(text, row_at)
  claim result == fraction(@cell_at(text, row_at), @places)

  word = digits.load(text, row_at + fraction_word_at, @fraction_mask)
  prove every k in 0..8 {
    digits.byte(word, k) == if k < 2 { 0 } else { place(@cell_at(text, row_at), k - 2, @places) }
  }

  digits.eight(word)
}
