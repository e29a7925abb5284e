// Turns several digits into a number at once. They're loaded as a little-endian word, and masked so
// that each byte is from 0 to 9. A multiplication then adds neighbors together with their weights,
// and whatever it carries out of the word isn't needed.

pub const all = ascii_set("0123456789")

// Where a word begins, within the first 64 bytes of a row.
pub type Offset = Int where 0 <= it <= 56

// A word's kth byte, counting from the first in memory.
pub spec fn byte(word: u64, k: Int) -> Int {
  require 0 <= k < 8

  Int((word >> (8 * k)) & 0xff)
}

pub spec fn is_masked(word: u64) -> Bool {
  every k in 0..8 { byte(word, k) <= 9 }
}

// The number that a masked word's two digits from k spell.
pub spec fn pair(word: u64, k: Int) -> Int {
  require 0 <= k < 7

  10 * byte(word, k) + byte(word, k + 1)
}

pub spec fn picks_bytes(picks: u64, start: Int, end: Int) -> Bool {
  every k in 0..8 {
    byte(picks, k) == if start <= k < end { 0x0f } else { 0 }
  }
}

// Keeps the values of the digits in a word's bytes from `start` up to `end`.
pub fn mask(start: Int, end: Int) -> u64 {
  claim picks_bytes(result, start, end)

  var bits: u64 = 0
  for k in start..end { bits |= u64(0x0f) << (8 * k) }
  bits
}

// Loads eight bytes, and keeps the values of the digits that a mask picks.
pub inline fn load(text: [u8], at: Int, picks: u64) -> u64 {
  claim 0 <= at <= text.size - 8 and every k in 0..8 {
    if byte(picks, k) == 0 {
      byte(result, k) == 0
    } else if byte(picks, k) == 0x0f and text[at + k].is_digit() {
      byte(result, k) == text[at + k] - '0'
    }
  }

  word = text.load_le64(at)
  word & picks
}

// Each byte becomes ten times its digit, plus the next.
inline fn pairs(word: u64) -> u64 { (word *% ((10 << 8) + 1)) >> 8 }

pub const no_number = u32.max_value()

// Reads the last `size` bytes of a word that ends with a line feed, and isn't masked or checked
// yet. Returns `no_number` unless they're one to four digits and a line ending. It has no branch,
// so that it can run in a vector's lanes.
pub inline fn last_number(word: u64, size: u32) -> u32 {
  claim if byte(word, 7) == 10 { is_last_number(result, word, size) }

  (low, high) = (u32.wrap(word), u32(word >> 32))
  has_return = (high >> 16) == 0x0a0d
  four = if has_return { (low >> 16) | (high <<% 16) } else { (low >> 24) | (high <<% 8) }
  prove every k in 0..4 {
    byte(four, k) == if has_return { byte(word, k + 2) } else { byte(word, k + 3) }
  }

  // This counts the bytes before the number, and wraps around if the number is too long.
  number_after(four, (if has_return { u32(6) } else { u32(5) }) -% size)
}

pub spec fn is_last_number(value: Int, word: u64, size: Int) -> Bool {
  if byte(word, 6) == 13 {
    is_number(value, word, 8 - size, 6)
  } else {
    is_number(value, word, 8 - size, 7)
  }
}

// Whether `value` is `no_number`, or else these bytes are one to four digits that spell it.
spec fn is_number(value: Int, word: u64, start: Int, end: Int) -> Bool {
  require 4 <= end <= 8

  value == no_number
    or 1 <= end - start <= 4
      and (every k in 0..8 { not start <= k < end or 48 <= byte(word, k) <= 57 })
      and value
        == byte(word, end - 1)
          - 48
          + (if end - start > 1 { 10 * (byte(word, end - 2) - 48) } else { 0 })
          + (if end - start > 2 { 100 * (byte(word, end - 3) - 48) } else { 0 })
          + (if end - start > 3 { 1000 * (byte(word, end - 4) - 48) } else { 0 })
}

// Reads four bytes, leaving out the first `spare`.
inline fn number_after(four: u32, spare: u32) -> u32 {
  claim is_number(result, four, spare, 4)

  values = (four ^ 0x3030_3030) & (u32.max_value() <<% Int(8 * (spare & 3)))

  // Adding 0x76 sets the top bit of a byte that's over 9.
  is_valid = (spare < 4) & (((values | (values +% 0x7676_7676)) & 0x8080_8080) == 0)
  prove if is_valid { is_masked(values) }
  prove if is_valid {
    every k in 0..4 {
      byte(values, k) == if k < spare { 0 } else { byte(four, k) - 48 }
    }
  }

  if is_valid { four_digits(values) } else { no_number }
}

inline fn four_digits(values: u32) -> u32 {
  claim if is_masked(values) { result == 100 * pair(values, 0) + pair(values, 2) }

  halves = ((values *% ((10 << 8) + 1)) >> 8) & 0x00ff_00ff
  (halves *% ((100 << 16) + 1)) >> 16
}

// 1234.5 gives 12345. The number has to be at most 6553.5.
pub inline fn tenths(word: u64) -> u16 {
  spec value = 1000 * pair(word, 0) + 10 * pair(word, 2) + byte(word, 5)
  claim if is_masked(word) and pair(word, 6) == 0 and value <= 65_535 { result == value }

  // Vectors multiply 32 bits much faster than 64.
  halves = ((u32.wrap(word) *% ((10 << 8) + 1)) >> 8) & 0x00ff_00ff
  u16.wrap(((halves *% ((1000 << 16) + 10)) >> 16) + (u32(word >> 32) >> 8))
}

// 12345678 gives 12345678.
pub inline fn eight(word: u64) -> u32 {
  claim if is_masked(word) {
    result
      == 1_000_000 * pair(word, 0) + 10_000 * pair(word, 2) + 100 * pair(word, 4) + pair(word, 6)
  }

  fours = ((pairs(word) & 0x00ff_00ff_00ff_00ff) *% ((100 << 16) + 1)) >> 16
  u32(((fours & 0x0000_ffff_0000_ffff) *% ((10_000 << 32) + 1)) >> 32)
}

// 01:02:03 gives 3723.
pub inline fn seconds_of_day(word: u64) -> u32 {
  claim if is_masked(word) {
    result == 3600 * pair(word, 0) + 60 * pair(word, 3) + pair(word, 6)
  }

  parts = pairs(word)
  u32(3600 * (parts & 0xff) + 60 * ((parts >> 24) & 0xff) + ((parts >> 48) & 0xff))
}
