// What the decoders do to a word's bits, and why that's the value of the number that's there.

part of decode

// The low seven bits of each byte of the number that a word starts with, and zeros after them.
spec fn digits_of(word: u64) -> u64 {
  claim every k in 0..8 { byte_of(result, k) < 128 }

  word & ~top_bits & ~((word | ~top_bits) +% 1)
}

spec fn joined(digits: u64) -> u64 {
  claim result < 1 << 56

  low_four(digits) | (low_four(digits >> 32) <<% 28)
}

spec fn low_four(digits: u64) -> u64 {
  (digits & 0x7f)
    | ((digits & 0x7f00) >> 1)
    | ((digits & 0x7f_0000) >> 2)
    | ((digits & 0x7f00_0000) >> 3)
}

pub spec fn low_value(word: u64) -> u64 { joined(digits_of(word)) }

pub spec fn pair_value(word: u64, next_word: u64) -> u64 {
  if ~word & top_bits == 0 {
    low_value(word) | (low_value(next_word) <<% 56)
  } else {
    low_value(word)
  }
}

// Whether a word has the bytes at `at..end`, or the first eight of them.
pub spec fn has_bytes(word: u64, bytes: [u8], at: Int, end: Int) -> Bool {
  0 <= at
    and end <= bytes.size
    and every k in 0..8 { at + k >= end or byte_of(word, k) == bytes[at + k] }
}

// Plain decoding of a word's bytes from `k` on.
spec fn value_in_word(word: u64, k: Int) -> Int {
  decreases 8 - k

  if not 0 <= k < 8 { return 0 }
  byte = Int(byte_of(word, k))
  if byte < 128 { byte } else { byte - 128 + 128 * value_in_word(word, k + 1) }
}

proof fn low_value_is_plain(word: u64) { claim low_value(word) == value_in_word(word, 0) }

proof fn first_end_in_word(word: u64) {
  last = (~word & top_bits).trailing_zeros() >> 3
  claim (last == 8) == (~word & top_bits == 0)
  claim every k in 0..8 { k > last or (byte_of(word, k) < 128) == (k == last) } by bits
  claim every k in 0..8 {
    byte_of(digits_of(word), k) == if k <= last { byte_of(word, k) & 0x7f } else { 0 }
  } by bits
}

pub proof fn word_gives_value(bytes: [u8], at: Int, word: u64) {
  require 0 <= at < bytes.size, is_boundary(bytes, end_of(bytes, at))
  require has_bytes(word, bytes, at, end_of(bytes, at))

  size = end_of(bytes, at) - at
  claim min(size - 1, 8) == (~word & top_bits).trailing_zeros() >> 3
  claim (size > 8) == (~word & top_bits == 0)
  claim value_of(bytes, at)
      == Int(low_value(word)) + if size > 8 { value_of(bytes, at + 8) << 56 } else { 0 } by {
    prove every k in 0..8 { k >= size or byte_of(word, k) == bytes[at + k] }
    unfold value_in_word(word, 0) 9
  }

  format.number_has_one_end(bytes, at)
  first_end_in_word(word)
  low_value_is_plain(word)
}

proof fn last_two_bytes(bytes: [u8], at: Int) {
  require is_number(bytes, at), end_of(bytes, at) > at + 8

  claim end_of(bytes, at + 8) == end_of(bytes, at)
  claim if bytes[at + 8] < 128 {
    end_of(bytes, at) == at + 9 and value_of(bytes, at + 8) == bytes[at + 8]
  } else {
    end_of(bytes, at) == at + 10
      and bytes[at + 9] <= 1
      and value_of(bytes, at + 8) == bytes[at + 8] - 128 + 128 * bytes[at + 9]
  }
}

pub proof fn words_give_value(bytes: [u8], at: Int, word: u64, next_word: u64) {
  require is_number(bytes, at), has_bytes(word, bytes, at, end_of(bytes, at))
  require has_bytes(next_word, bytes, at + 8, end_of(bytes, at))

  claim pair_value(word, next_word) == value_of(bytes, at)

  word_gives_value(bytes, at, word)
  if end_of(bytes, at) > at + 8 {
    word_gives_value(bytes, at + 8, next_word)
    top_byte_adds(low_value(word), low_value(next_word))
  }
}

proof fn top_byte_adds(low: u64, high: u64) {
  require low < 1 << 56, high < 256

  claim Int(low | (high <<% 56)) == Int(low) + (Int(high) << 56)
}

proof fn digits_give_value(bytes: [u8], at: Int, low: u64, high: u64) {
  require is_number(bytes, at), at + part_size <= bytes.size
  require every k in 0..8 {
    byte_of(low, k) == if at + k < end_of(bytes, at) { bytes[at + k] & 0x7f } else { 0 }
  }

  require every k in 0..8 {
    byte_of(high, k) == if at + 8 + k < end_of(bytes, at) { bytes[at + 8 + k] & 0x7f } else { 0 }
  }

  claim joined(low) | (joined(high) <<% 56) == value_of(bytes, at)

  word = bytes.load_le64(at)
  next_word = bytes.load_le64(at + 8)
  words_give_value(bytes, at, word, next_word)
  word_gives_value(bytes, at, word)
  first_end_in_word(word)
  same_bytes(low, digits_of(word))
  if end_of(bytes, at) > at + 8 {
    last_two_bytes(bytes, at)
    first_end_in_word(next_word)
    same_bytes(high, digits_of(next_word))
  } else {
    same_bytes(high, 0)
  }
}

proof fn same_bytes(one: u64, other: u64) {
  require every k in 0..8 { byte_of(one, k) == byte_of(other, k) }

  claim one == other by bits
}

proof fn last_end_in_word(bytes: [u8], at: Int) {
  require 0 <= at <= bytes.size - 8, ~bytes.load_le64(at) & top_bits != 0

  word = bytes.load_le64(at)
  inner = (~word & top_bits).leading_zeros() >> 3
  claim inner < 8 and is_place(bytes, ends_before(bytes, at + 8), at + 8 - inner)

  claim word & top_bits != 0 or inner == 0

  loaded_word_has_bytes(bytes, at)
  prove every k in 0..8 {
    k < 7 - inner or (byte_of(word, k) < 128) == (k == 7 - inner)
  } by bits
}

spec fn two_digits(sevens: [u8], at: Int) -> Int {
  require 0 <= at <= sevens.size - 2

  sevens[at] + 128 * sevens[at + 1]
}

spec fn four_digits(sevens: [u8], at: Int) -> Int {
  require 0 <= at <= sevens.size - 4

  two_digits(sevens, at) + 16_384 * two_digits(sevens, at + 2)
}

proof fn halves_join(sevens: [u8; 64], halves: [u8; 64], at: Int) {
  require 0 <= at <= 56, every k in 0..64 { sevens[k] < 128 }
  require halves.load_le32(at) == four_digits(sevens, at)
  require halves.load_le32(at + 4) == four_digits(sevens, at + 4)

  both = halves.load_le64(at)
  claim (both & 0xfff_ffff) | ((both >> 4) & ~u64(0xfff_ffff)) == joined(sevens.load_le64(at))
}
