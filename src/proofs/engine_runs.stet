// Why a line of an engine log is valid if its time fits a pattern, and its tail has an amount.
part of patterns

// Whether this was read from the tail of the line that's from `start` up to `end`.
spec fn is_amount(amount: u32, tail: u64, start: u16, end: u16, time_size: RowSize) -> Bool {
  opaque
  digits.byte(tail, 7) != 10 or digits.is_last_number(amount, tail, Int(end) - start - time_size)
}

proof fn fitting_engine_row_is_valid(
  pattern: Pattern,
  text: [u8],
  start: u16,
  end: u16,
  amount: u32,
) {
  require pattern.fits_at(text, start), pattern.size == pattern.clock.known.size + 1
  require 8 <= end <= text.size, text[end - 1] == '\n', amount != digits.no_number
  require is_amount(amount, text.load_le64(end - 8), start, end, pattern.size)
  claim row_format.engine_row_says(
    row_between(text, start, end),
    pattern.time_at(text, start),
    amount,
  )

  row_end = if text[end - 2] == '\r' { end - 2 } else { end - 1 }
  tail_has_digits(text, start + pattern.size, end, amount)
  row = text[start..row_end]
  row_has_time(pattern, text, start, row.size)
  number_is_short(row, pattern.size, row.size)
}

proof fn tail_has_digits(text: [u8], start: Int, end: Int, amount: u32) {
  spec row_end = if text[end - 2] == '\r' { end - 2 } else { end - 1 }

  require 8 <= end <= text.size, text[end - 1] == '\n', amount != digits.no_number
  require digits.byte(text.load_le64(end - 8), 7) != 10
    or digits.is_last_number(amount, text.load_le64(end - 8), end - start)

  claim row_end - start <= 4,
    row_format.are_digits(text, start, row_end),
    amount == short_number(text, start, row_end)
}

// The starts of two blocks' lines, if the second begins where the first ends.
spec fn joined(first: [Int], second: [Int]) -> [Int] {
  require first.size > 0, second.size > 0

  first + second[1..].map(start => first[first.size - 1] + start)
}

proof fn blocks_join(
  start: EngineLog,
  middle: EngineLog,
  end: EngineLog,
  text: [u8],
  first: [Int],
  second: [Int],
) {
  spec at = first[first.size - 1]

  require has_added(middle, start, text, first),
    0 <= at <= text.size,
    has_added(end, middle, text[at..], second)
  require second[0] == 0, every each in second { 0 <= each <= text.size - at }

  claim has_added(end, start, text, joined(first, second))
}
