// Decodes numbers that have already been checked. A word is eight bytes, lowest first.

part proofs/decode

import ./blocks { part_size, top_bits }
import ./format { end_of, ends_before, is_boundary, is_number, is_place, value_of }

pub const lanes = 8

pub type Words = [u64; lanes]

// The number that starts at `at`, and the offset just past it.
pub inline fn number_at(bytes: [u8], at: Size) -> (u64, Size) {
  proved require is_number(bytes, at)

  claim result.0 == value_of(bytes, at) and result.1 == end_of(bytes, at)

  word = bytes.le64(at) else bytes[at..].load_le64_padded()
  prove every k in 0..8 { at + k >= bytes.size or byte_of(word, k) == bytes[at + k] }
  proof word_gives_value(bytes, at, word)
  prove if word & top_bits == 0 {
    low_value(word) == word & 0xff and (~word & top_bits).trailing_zeros() == 7
  } by bits

  // A test of just the first byte would be mispredicted wherever lengths are mixed.
  if word & top_bits == 0 { return (word & 0xff, at + 1) }
  ends = ~word & top_bits
  if ends != 0 {
    return (word_value(word), at + (ends.trailing_zeros() >> 3) + 1)
  }

  ninth = bytes[at + 8]
  value = word_value(word) | (u64(ninth & 0x7f) << 56)
  proof last_two_bytes(bytes, at)
  if blocks.is_final(ninth) {
    (value, at + 9)
  } else {
    (value | (u64(bytes[at + 9]) << 63), at + 10)
  }
}

// The number that starts at `at`, without a branch on its length.
pub inline fn value_at(bytes: [u8], at: Size) -> u64 {
  require at + part_size <= bytes.size

  proved require is_number(bytes, at)

  claim result == value_of(bytes, at)

  // Only two words matter, but narrower rows would cost the caller its version for AVX-512.
  var row = [u8(0); 64]
  for k in 0..64 { row[k] = bytes[at + k % part_size] }
  values = word_values(words_of(row))
  is_long = ~bytes.load_le64(at) & top_bits == 0
  prove row.load_le64(0) == bytes.load_le64(at) and row.load_le64(8) == bytes.load_le64(at + 8)
  proof words_give_value(bytes, at, bytes.load_le64(at), bytes.load_le64(at + 8))

  values[0] | ((values[1] <<% 56) & u64.wrap(-Int(is_long)))
}

// The same in fewer steps, for a number that's known to take `size` bytes.
pub inline fn value_of_size(bytes: [u8], at: Size, size: Int) -> u64 {
  require at + part_size <= bytes.size, 0 <= size <= 64

  proved require is_number(bytes, at), at + size == end_of(bytes, at)

  claim result == value_of(bytes, at)

  var sevens = [u8(0); 64], kept = [u8(0); 64]
  for k in 0..64 { kept[k] = digit_masks[64 - size + k % part_size] }
  for k in 0..64 { sevens[k] = bytes[at + k % part_size] & kept[k] }

  proof digits_give_value(bytes, at, sevens.load_le64(0), sevens.load_le64(8))

  values = join_sevens(sevens)
  values[0] | (values[1] <<% 56)
}

const digit_masks: List<u8> = List.filled(64, u8(0x7f)) + List.filled(part_size, u8(0))

pub inline fn words_of(row: [u8; 64]) -> Words {
  claim every k in 0..lanes { result[k] == row.load_le64(8 * k) }

  var words = [u64(0); lanes]
  for k in 0..lanes { words[k] = row.load_le64(8 * k) }
  words
}

// The offset of the first byte of the number that ends just before `end`.
pub inline fn start_before(bytes: [u8], end: Size) -> Size {
  proved require 0 < end <= bytes.size

  claim is_place(bytes, ends_before(bytes, end - 1), result)

  if bytes.le64(end - 9) is some(word) and ~word & top_bits != 0 {
    proof last_end_in_word(bytes, end - 9)
    if word & top_bits == 0 { return end - 1 }
    return end - 1 - ((~word & top_bits).leading_zeros() >> 3)
  }

  blocks.start_of_number(bytes, end - 1)
}

// The value of the number that a word starts with, or its low 56 bits if it's longer than the word.
inline fn word_value(word: u64) -> u64 {
  claim result == low_value(word)

  ends = ~word & top_bits
  sevens = word & (ends ^ (ends -% 1))
  fourteens = (sevens & 0x007f_007f_007f_007f) | ((sevens & 0x7f00_7f00_7f00_7f00) >> 1)
  halves = (fourteens & 0x0000_3fff_0000_3fff) | ((fourteens & 0x3fff_0000_3fff_0000) >> 2)
  (halves & 0x0fff_ffff) | ((halves >> 32) << 28)
}

// The same for eight words at once.
pub inline fn word_values(words: Words) -> Words {
  claim every k in 0..lanes { result[k] == low_value(words[k]) }

  var sevens = [u8(0); 64]
  for k in 0..lanes {
    invariant every byte in 0..8 * k {
      sevens[byte] == byte_of(digits_of(words[byte / 8]), byte % 8)
    }

    // The carry stops at the number's last byte, so the bytes after it keep their ones.
    sevens.store_le64(8 * k, words[k] & ~top_bits & ~((words[k] | ~top_bits) +% 1))
  }

  prove every k in 0..lanes { sevens.load_le64(8 * k) == digits_of(words[k]) }

  join_sevens(sevens)
}

// The top eight bits of a number, which come from its ninth and tenth bytes if it has them.
pub inline fn high_bits(word: u64, next_word: u64) -> u64 {
  claim low_value(word) | result == pair_value(word, next_word) by bits

  bits = next_word & (0x7f | (next_word >> 1))
  if ~word & top_bits == 0 { bits <<% 56 } else { 0 }
}

// Joins each eight bytes of seven bits into a value. The types and the clamp, which never changes
// anything, spell out x86's two multiply-and-add instructions so that the compiler uses them.
inline fn join_sevens(sevens: [u8; 64]) -> Words {
  proved require every k in 0..64 { sevens[k] < 128 }

  claim every k in 0..lanes { result[k] == joined(sevens.load_le64(8 * k)) }

  var digits = [i8(0); 64], weights = [u8(0); 64], pairs = [i16(0); 32], halves = [u8(0); 64]
  for k in 0..64 { digits[k] = i8.wrap(sevens[k]) }
  for k in 0..64 {
    weights[k] = if k % 2 == 0 { 1 } else { 128 }
  }

  for k in 0..32 {
    invariant every done in 0..k { pairs[done] == two_digits(sevens, 2 * done) }

    low = i32(weights[2 * k]) * i32(digits[2 * k])
    pairs[k] = i16((low + i32(weights[2 * k + 1]) * i32(digits[2 * k + 1])).clamp(-32_768, 32_767))
  }

  for k in 0..16 {
    invariant every done in 0..k { halves.load_le32(4 * done) == four_digits(sevens, 4 * done) }

    halves.store_le32(4 * k, u32.wrap(i32(pairs[2 * k]) * 1 + i32(pairs[2 * k + 1]) * 16_384))
  }

  low_half: u64 = (1 << 28) - 1
  var values = [u64(0); lanes]
  for k in 0..lanes { values[k] = halves.load_le64(8 * k) }
  for k in 0..lanes {
    invariant every done in 0..k { values[done] == joined(sevens.load_le64(8 * done)) }
    invariant every left in k..lanes { values[left] == halves.load_le64(8 * left) }

    proof halves_join(sevens, halves, 8 * k)
    values[k] = (values[k] & low_half) | ((values[k] >> 4) & ~low_half)
  }

  values
}
