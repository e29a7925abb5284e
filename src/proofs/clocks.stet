// Why a clock reads each time that it allows as the plain reader would.
part of clocks

const ascii_digits = ascii_set("0123456789")

spec fn two_digits(cell: [u8], at: Int) -> Int { 10 * digit_at(cell, at) + digit_at(cell, at + 1) }

spec fn eight_digits(cell: [u8], at: Int) -> Int {
  1_000_000 * two_digits(cell, at)
    + 10_000 * two_digits(cell, at + 2)
    + 100 * two_digits(cell, at + 4)
    + two_digits(cell, at + 6)
}

spec fn seconds_of_day(cell: [u8]) -> Int {
  3600 * two_digits(cell, 11) + 60 * two_digits(cell, 14) + two_digits(cell, 17)
}

// The microseconds in the first `places` digits of a fraction.
spec fn fraction(cell: [u8], places: Int) -> Int {
  claim 0 <= result < 1_000_000

  100_000 * place(cell, 0, places)
    + 10_000 * place(cell, 1, places)
    + 1000 * place(cell, 2, places)
    + 100 * place(cell, 3, places)
    + 10 * place(cell, 4, places)
    + place(cell, 5, places)
}

spec fn place(cell: [u8], n: Int, places: Int) -> Int {
  if n < places { digit_at(cell, 20 + n) } else { 0 }
}

spec fn has_time_of_day(cell: [u8], max_second: Int) -> Bool {
  cell.size >= 20
    and cell[13] == ':'
    and cell[16] == ':'
    and is_digit_at(cell, 11)
    and is_digit_at(cell, 12)
    and two_digits(cell, 11) <= 23
    and is_digit_at(cell, 14)
    and is_digit_at(cell, 15)
    and two_digits(cell, 14) <= 59
    and is_digit_at(cell, 17)
    and is_digit_at(cell, 18)
    and two_digits(cell, 17) <= max_second
}

proof fn timestamp_has_time_of_day(cell: [u8]) {
  require time.parsed_timestamp(cell) is not none
  claim has_time_of_day(cell, 60), cell[4] == '-'
}

spec fn places_of(cell: [u8]) -> Int {
  if cell.get(19) == '.' { digits_end(cell, 20) - 20 } else { 0 }
}

proof fn timestamp_fraction(cell: [u8]) {
  require time.parsed_timestamp(cell) is not none, cell.size >= 20
  claim time.parsed_timestamp(cell) is some((_, nanos, _))
    and nanos / 1000 == fraction(cell, places_of(cell))

  if cell[19] == '.' {
    end = cell.skip(20, ascii_digits)
    prove time.parsed_timestamp(cell) is some((_, nanos, _))
      and nanos == time.fraction_nanos(cell[20..end])
    prove end == digits_end(cell, 20)
  }
}

// Whether `cell` is the timestamp `known`, but for its time of day and any fraction up to `end`.
spec fn is_same_day(known: [u8], cell: [u8], end: Int) -> Bool {
  time.parsed_timestamp(known) is not none
    and has_time_of_day(known, 60)
    and has_time_of_day(cell, 59)
    and 19 <= end <= cell.size
    and cell.size == known.size
    and cell[..10] == known[..10]
    and cell[10] == known[10]
    and cell[end..] == known[end..]
}

spec fn differ_by_time_of_day(known: [u8], cell: [u8]) -> Bool {
  time.parsed_timestamp(known) is some((before, _, _))
    and time.parsed_timestamp(cell) is some((after, _, _))
    and after - before == seconds_of_day(cell) - seconds_of_day(known)
}

proof fn other_time_of_day(known: [u8], cell: [u8]) {
  require is_same_day(known, cell, 19), known[19] != '.'
  claim differ_by_time_of_day(known, cell)
}

proof fn other_time_and_fraction(known: [u8], cell: [u8], end: Int) {
  require 20 <= end <= 20 + max_places,
    is_same_day(known, cell, end),
    known[19] == '.',
    cell[19] == '.'
  require not is_digit_at(known, end),
    every at in 20..end { '0' <= known[at] <= '9' and '0' <= cell[at] <= '9' }
  claim differ_by_time_of_day(known, cell)

  cases end
}

proof fn last_eight_digits(cell: [u8]) {
  require cell.size >= 8
  claim number(cell, 0, cell.size)
    == 100_000_000 * number(cell, 0, cell.size - 8) + eight_digits(cell, cell.size - 8)
}

proof fn allowed_digits(clock: Clock, cell: [u8]) {
  require clock.allows(cell)
  claim cell.size == clock.known.size
  claim if clock.is_unix { are_digits(cell, 0, cell.size) } else { has_time_of_day(cell, 59) }
  claim every at in 20..20 + clock.places { is_digit_at(cell, at) }
}

// Every cell that a clock allows is a valid time, and the one that the clock makes of it.
pub proof fn allowed_time_is_valid(clock: Clock, cell: [u8]) {
  require clock.allows(cell)
  claim time_of(cell) == clock.micros(cell)

  known = clock.known
  allowed_digits(clock, cell)
  if clock.is_unix {
    row_format.same_digits(cell, known, 0, 0, clock.at)
  } else {
    prove cell[..10] == known[..10], cell[4] == '-', cell[19] == known[19]
    if known[19] == '.' {
      end = digits_end(known, 20)
      prove not is_digit_at(cell, end)
      other_time_and_fraction(known, cell, end)
    } else {
      other_time_of_day(known, cell)
    }

    timestamp_fraction(cell)
    prove fraction(cell, places_of(cell)) == fraction(cell, clock.places)
  }
}

// Digits are in the same order as the times that they stand for.
pub proof fn digits_rise_with_time(clock: Clock, text: [u8], earlier: Int, later: Int) {
  require clock.allows_at(text, earlier), clock.allows_at(text, later)
  require text.load_be64(earlier + clock.at) < text.load_be64(later + clock.at)
  claim clock.seconds(clock.cell_at(text, earlier)) < clock.seconds(clock.cell_at(text, later))

  if clock.is_unix {
    unix_digits_rise(clock.cell_at(text, earlier), clock.cell_at(text, later), clock.at)
  } else {
    times_of_day_rise(clock.cell_at(text, earlier), clock.cell_at(text, later))
  }
}

proof fn unix_digits_rise(a: [u8], b: [u8], at: Int) {
  require are_digits(a, at, at + 8), are_digits(b, at, at + 8), a.load_be64(at) < b.load_be64(at)
  claim eight_digits(a, at) < eight_digits(b, at)

  cases first_difference(a, b, at, at + 8) - at
}

proof fn times_of_day_rise(a: [u8], b: [u8]) {
  require has_time_of_day(a, 59), has_time_of_day(b, 59), a.load_be64(11) < b.load_be64(11)
  claim seconds_of_day(a) < seconds_of_day(b)

  cases first_difference(a, b, 11, 19)
}

spec fn first_difference(a: [u8], b: [u8], start: Int, end: Int) -> Int {
  require 0 <= start <= end <= min(a.size, b.size)
  decreases end - start
  claim start <= result <= end, result == end or a[result] != b[result]
  claim every at in start..result { a[at] == b[at] }

  if start == end or a[start] != b[start] { start } else { first_difference(a, b, start + 1, end) }
}
