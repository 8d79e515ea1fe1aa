// Decodes numbers that have already been checked. A word is eight bytes, lowest first.

import ./blocks

const top_bits: u64 = 0x8080_8080_8080_8080

// The number that starts at `at`, and the offset just past it.
pub inline fn number_at(bytes: [u8], at: Size) -> (u64, Size) {
  word = bytes.le64(at) else last_word(bytes[at..])
  ends = ~word & top_bits
  if ends != 0 {
    return (word_value(word), at + (ends.trailing_zeros() >> 3) + 1)
  }

  ninth = bytes[at + 8]
  value = word_value(word) | (u64(ninth & 0x7f) << 56)
  if blocks.is_final(ninth) {
    (value, at + 9)
  } else {
    (value | (u64(bytes[at + 9]) << 63), at + 10)
  }
}

// The offset of the first byte of the number that ends just before `end`.
pub inline fn start_before(bytes: [u8], end: Size) -> Size {
  if bytes.le64(end - 9) is some(word) and ~word & top_bits != 0 {
    return end - 1 - ((~word & top_bits).leading_zeros() >> 3)
  }

  blocks.start_of_number(bytes, end - 1)
}

// The value of the number that a word starts with, or its low 56 bits if it's longer than the word.
inline fn word_value(word: u64) -> u64 {
  ends = ~word & top_bits
  sevens = word & (ends ^ (ends -% 1))
  fourteens = (sevens & 0x007f_007f_007f_007f) | ((sevens & 0x7f00_7f00_7f00_7f00) >> 1)
  halves = (fourteens & 0x0000_3fff_0000_3fff) | ((fourteens & 0x3fff_0000_3fff_0000) >> 2)
  (halves & 0x0fff_ffff) | ((halves >> 32) << 28)
}

fn last_word(rest: [u8]) -> u64 {
  require rest.size < 8

  var word: u64 = 0
  for k, byte in rest { word |= u64(byte) << (8 * k) }
  word
}
