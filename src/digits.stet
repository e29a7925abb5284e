// Turns several digits into a number at once. They're loaded as a little-endian word, and masked so
// that each byte is from 0 to 9. A multiplication then adds neighbors together with their weights,
// and whatever it carries out of the word isn't needed.

pub const all = ascii_set("0123456789")

// Where a word begins, within the first 64 bytes of a row.
pub type Offset = Int where 0 <= it <= 56

// Keeps the values of the digits in a word's bytes from `start` up to `end`.
pub fn mask(start: Int, end: Int) -> u64 {
  var bits: u64 = 0
  for byte in start..end { bits |= u64(0x0f) << (8 * byte) }
  bits
}

// Each byte becomes ten times its digit, plus the next.
inline fn pairs(word: u64) -> u64 { (word *% ((10 << 8) + 1)) >> 8 }

// 1234 gives 1234.
pub inline fn first_four(word: u64) -> u16 {
  u16.wrap(((pairs(word) & 0x00ff_00ff) *% ((100 << 16) + 1)) >> 16)
}

// 1234.5 gives 12345. The number has to be at most 6553.5.
pub inline fn tenths(word: u64) -> u16 {
  u16.wrap(((pairs(word) & 0x00ff_00ff_00ff) *% ((1000 << 32) + (10 << 16) + 1)) >> 32)
}

// 12345678 gives 12345678.
pub inline fn eight(word: u64) -> u32 {
  fours = ((pairs(word) & 0x00ff_00ff_00ff_00ff) *% ((100 << 16) + 1)) >> 16
  u32(((fours & 0x0000_ffff_0000_ffff) *% ((10_000 << 32) + 1)) >> 32)
}

// 01:02:03 gives 3723.
pub inline fn seconds_of_day(word: u64) -> u32 {
  parts = pairs(word)
  u32(3600 * (parts & 0xff) + 60 * ((parts >> 24) & 0xff) + ((parts >> 48) & 0xff))
}
