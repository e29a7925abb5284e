// Why the rows that fit a pattern are valid, and say what's read from them.
part of patterns

proof fn time_fits(pattern: Pattern, text: [u8], at: Int) {
  require pattern.fits_at(text, at)
  claim pattern.clock.allows_at(text, at), at + pattern.size <= text.size
  claim pattern.time_at(text, at).micros() == pattern.clock.micros(pattern.clock.cell_at(text, at))
}

proof fn later_digits(pattern: Pattern, text: [u8], earlier: Int, later: Int) {
  require pattern.fits_at(text, earlier), pattern.fits_at(text, later)
  require text.load_be64(earlier + pattern.clock.at) < text.load_be64(later + pattern.clock.at)
  claim pattern.is_later(text, earlier, later)

  time_fits(pattern, text, earlier)
  clocks.digits_rise_with_time(pattern.clock, text, earlier, later)
}

// Whether each time is at least `step` microseconds after the one before.
spec fn are_spaced(times: [Moment], step: Int) -> Bool {
  every i in 1..times.size { times[i - 1].micros() + step <= times[i].micros() }
}

pub spec fn rise_after(times: [Moment], last_time: Moment) -> Bool {
  are_spaced(times, 1) and (times.size == 0 or last_time < times[0])
}

proof fn spaced_times_rise(times: [Moment]) {
  require are_spaced(times, 1)
  claim every later in 0..times.size {
    every earlier in 0..later { times[earlier] < times[later] }
  }
}

proof fn no_second_is_skipped(times: [Moment]) {
  require are_spaced(times, 1_000_000), times.size > 0
  require times[times.size - 1].micros() - times[0].micros() == 1_000_000 * (times.size - 1)
  claim every i, time in times { time.micros() == times[0].micros() + 1_000_000 * i }
}

// Any row that begins as the pattern does has a valid time in its first cell.
proof fn row_has_time(pattern: Pattern, text: [u8], at: Int, size: Int) {
  spec row = text[at..at + size]

  require pattern.fits_at(text, at), pattern.clock.known.size < size <= text.size - at

  claim time_of_row(row) == pattern.time_at(text, at).micros()
  claim cell_start(row, 1) == pattern.clock.known.size + 1

  clocks.allowed_time_is_valid(pattern.clock, pattern.clock.cell_at(text, at))
  prove every k in 0..=pattern.clock.known.size {
    (row[k] == ',') == (k == pattern.clock.known.size)
  }
}

spec fn short_number(text: [u8], start: Int, end: Int) -> Int {
  (if end - start > 0 { digit_at(text, end - 1) } else { 0 })
    + (if end - start > 1 { 10 * digit_at(text, end - 2) } else { 0 })
    + (if end - start > 2 { 100 * digit_at(text, end - 3) } else { 0 })
    + (if end - start > 3 { 1000 * digit_at(text, end - 4) } else { 0 })
}

proof fn number_is_short(text: [u8], start: Int, end: Int) {
  require end - start <= 4
  claim number(text, start, end) == short_number(text, start, end)
}
