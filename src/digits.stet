// Turns several digits into a number at once. They're loaded as a little-endian word, and masked so
// that each byte is from 0 to 9. A multiplication then adds neighbors together with their weights,
// and whatever it carries out of the word isn't needed.

pub const all = ascii_set("0123456789")

// Where a word begins, within the first 64 bytes of a row.
pub type Offset = Int where 0 <= it <= 56

// Keeps the values of the digits in a word's bytes from `start` up to `end`.
pub fn mask(start: Int, end: Int) -> u64 {
  var bits: u64 = 0
  for byte in start..end { bits |= u64(0x0f) << (8 * byte) }
  bits
}

// Each byte becomes ten times its digit, plus the next.
inline fn pairs(word: u64) -> u64 { (word *% ((10 << 8) + 1)) >> 8 }

pub const no_number = u32.max_value()

// Reads the last `size` bytes of a word that ends with a line feed, and isn't masked or checked
// yet. Returns `no_number` unless they're one to four digits and a line ending. It has no branch,
// so that it can run in a vector's lanes.
pub inline fn last_number(word: u64, size: u32) -> u32 {
  (low, high) = (u32.wrap(word), u32(word >> 32))
  has_return = (high >> 16) == 0x0a0d
  four = if has_return { (low >> 16) | (high <<% 16) } else { (low >> 24) | (high <<% 8) }

  // This counts the bytes before the number, and wraps around if the number is too long.
  spare = (if has_return { u32(6) } else { u32(5) }) -% size
  values = (four ^ 0x3030_3030) & (u32.max_value() <<% Int(8 * (spare & 3)))

  // Adding 0x76 sets the top bit of a byte that's over 9.
  is_valid = (spare < 4) & (((values | (values +% 0x7676_7676)) & 0x8080_8080) == 0)
  halves = ((values *% ((10 << 8) + 1)) >> 8) & 0x00ff_00ff
  if is_valid { (halves *% ((100 << 16) + 1)) >> 16 } else { no_number }
}

// 1234.5 gives 12345. The number has to be at most 6553.5.
pub inline fn tenths(word: u64) -> u16 {
  // Vectors multiply 32 bits much faster than 64.
  halves = ((u32.wrap(word) *% ((10 << 8) + 1)) >> 8) & 0x00ff_00ff
  u16.wrap(((halves *% ((1000 << 16) + 10)) >> 16) + (u32(word >> 32) >> 8))
}

// 12345678 gives 12345678.
pub inline fn eight(word: u64) -> u32 {
  fours = ((pairs(word) & 0x00ff_00ff_00ff_00ff) *% ((100 << 16) + 1)) >> 16
  u32(((fours & 0x0000_ffff_0000_ffff) *% ((10_000 << 32) + 1)) >> 32)
}

// 01:02:03 gives 3723.
pub inline fn seconds_of_day(word: u64) -> u32 {
  parts = pairs(word)
  u32(3600 * (parts & 0xff) + 60 * ((parts >> 24) & 0xff) + ((parts >> 48) & 0xff))
}
