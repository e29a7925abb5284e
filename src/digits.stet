// Turns several digits into a number at once. They're loaded as a little-endian word, and masked so
// that each byte is from 0 to 9. A multiplication then adds neighbors together with their weights,
// and whatever it carries out of the word isn't needed.

pub const all = ascii_set("0123456789")

// Where a word begins, within the first 64 bytes of a row.
pub type Offset = Int where 0 <= it <= 56

// Keeps the values of the digits in a word's bytes from `start` up to `end`.
pub fn mask(start: Int, end: Int) -> u64 {
  var bits: u64 = 0
  for byte in start..end { bits |= u64(0x0f) << (8 * byte) }
  bits
}

// Each byte becomes ten times its digit, plus the next.
inline fn pairs(word: u64) -> u64 { (word *% ((10 << 8) + 1)) >> 8 }

// Reads one to four digits and then a line ending, from a word that isn't masked or checked yet.
// Returns the number, and how many bytes it takes with the ending.
pub inline fn number_and_line_ending(word: u64) -> (u16, Size)? {
  // Bit 4 is set in every digit, and in neither byte of a line ending.
  width = (~word & 0x10_1010_1010).trailing_zeros() >> 3
  if width < 1 or width > 4 { return none }

  // Adding 0x76 sets the top bit of a byte that's over 9.
  values = u32.wrap((word ^ 0x3030_3030) <<% (32 - 8 * width))
  if ((values | (values +% 0x7676_7676)) & 0x8080_8080) != 0 { return none }

  number = u16.wrap(((pairs(values) & 0x00ff_00ff) *% ((100 << 16) + 1)) >> 16)
  ending = u16.wrap(word >> (8 * width))
  if (ending & 0xff) == '\n' { return (number, width + 1) }
  if ending == 0x0a0d { (number, width + 2) } else { none }
}

// 1234.5 gives 12345. The number has to be at most 6553.5.
pub inline fn tenths(word: u64) -> u16 {
  // Vectors multiply 32 bits much faster than 64.
  halves = ((u32.wrap(word) *% ((10 << 8) + 1)) >> 8) & 0x00ff_00ff
  u16.wrap(((halves *% ((1000 << 16) + 10)) >> 16) + (u32(word >> 32) >> 8))
}

// 12345678 gives 12345678.
pub inline fn eight(word: u64) -> u32 {
  fours = ((pairs(word) & 0x00ff_00ff_00ff_00ff) *% ((100 << 16) + 1)) >> 16
  u32(((fours & 0x0000_ffff_0000_ffff) *% ((10_000 << 32) + 1)) >> 32)
}

// 01:02:03 gives 3723.
pub inline fn seconds_of_day(word: u64) -> u32 {
  parts = pairs(word)
  u32(3600 * (parts & 0xff) + 60 * ((parts >> 24) & 0xff) + ((parts >> 48) & 0xff))
}
