// Why the rows that fit a pattern are valid, and say what's read from them.
part of patterns

proof fn time_fits(pattern: Pattern, text: [u8], at: Int) {
  require pattern.fits_at(text, at)
  claim pattern.clock.allows_at(text, at), at + pattern.size <= text.size
  claim pattern.time_at(text, at).micros() == pattern.clock.micros(pattern.clock.cell_at(text, at))

  unfold pattern.fits_at(text, at)
  unfold pattern.clock.allows(pattern.clock.cell_at(text, at))
  unfold pattern.time_at(text, at)
}

proof fn later_digits(pattern: Pattern, text: [u8], earlier: Int, later: Int) {
  require pattern.fits_at(text, earlier), pattern.fits_at(text, later)
  require text.load_be64(earlier + pattern.clock.at) < text.load_be64(later + pattern.clock.at)
  claim pattern.is_later(text, earlier, later)

  time_fits(pattern, text, earlier)
  time_fits(pattern, text, later)
  clocks.digits_rise_with_time(pattern.clock, text, earlier, later)
}

// Whether each time is at least `step` microseconds after the one before.
spec fn are_spaced(times: [Moment], step: Int) -> Bool {
  every i in 1..times.size { times[i - 1].micros() + step <= times[i].micros() }
}

proof fn no_second_is_skipped(times: [Moment]) {
  require are_spaced(times, 1_000_000), times.size > 0
  require times[times.size - 1].micros() - times[0].micros() == 1_000_000 * (times.size - 1)
  claim every i, time in times { time.micros() == times[0].micros() + 1_000_000 * i }

  prove every later in 0..times.size {
    every earlier in 0..later {
      times[earlier].micros() + 1_000_000 * (later - earlier) <= times[later].micros()
    }
  }
}
