// Decodes numbers that have already been checked. A word is eight bytes, lowest first.

import masks
import ./blocks { block_size }

const top_bits: u64 = 0x8080_8080_8080_8080

// The number that starts at `at`, and the offset just past it.
pub inline fn number_at(bytes: [u8], at: Size) -> (u64, Size) {
  word = bytes.le64(at) else last_word(bytes[at..])

  // A test of just the first byte would be mispredicted wherever lengths are mixed.
  if word & top_bits == 0 { return (word & 0xff, at + 1) }
  ends = ~word & top_bits
  if ends != 0 {
    return (word_value(word), at + (ends.trailing_zeros() >> 3) + 1)
  }

  ninth = bytes[at + 8]
  value = word_value(word) | (u64(ninth & 0x7f) << 56)
  if blocks.is_final(ninth) {
    (value, at + 9)
  } else {
    (value | (u64(bytes[at + 9]) << 63), at + 10)
  }
}

// The offset of the first byte of the number that ends just before `end`.
pub inline fn start_before(bytes: [u8], end: Size) -> Size {
  if bytes.le64(end - 9) is some(word) and ~word & top_bits != 0 {
    if word & top_bits == 0 { return end - 1 }
    return end - 1 - ((~word & top_bits).leading_zeros() >> 3)
  }

  blocks.start_of_number(bytes, end - 1)
}

// Fills `out` with the numbers that start at `from`, and returns the offset just past them. The
// stream must have that many.
pub simd fn fill(bytes: [u8], from: Size, edit out: [u64]) -> Size {
  var at = from, done: Size = 0

  // Each block begins at a number's first byte, and leaves a number that it cuts to the next block.
  while done + block_size <= out.size and at + block_size + overread <= bytes.size {
    block = bytes[at..at + block_size + overread]
    edit room = out[done..done + block_size]
    ends = blocks.ends_at(block, 0)
    if ends == u64.max_value() {
      for k in 0..block_size { room[k] = block[k] }
      at += block_size
      done += block_size
      continue
    }

    // `has_long` is a literal, so that each call gets its own copy of the loops.
    if not has_run_of_two(~ends) {
      decode_short_block(block, ends, edit room)
    } else if not has_run_of_eight(~ends) {
      decode_block(block, ends, edit room, has_long: false)
    } else {
      decode_block(block, ends, edit room, has_long: true)
    }

    at += block_size - ends.leading_zeros()
    done += ends.count_ones()
  }

  for edit value in out[done..] { (value, at) = number_at(bytes, at) }
  at
}

inline fn has_run_of_two(mask: u64) -> Bool { mask & (mask >> 1) != 0 }

inline fn has_run_of_eight(mask: u64) -> Bool {
  twos = mask & (mask >> 1)
  fours = twos & (twos >> 2)
  fours & (fours >> 4) != 0
}

// `decode_block` may load two words from just past its block.
const overread = 16
const lanes = 8

// Writes the numbers that end in a block to the start of `out`, and may write junk after them.
// `has_long` says whether any may take more than a word.
inline fn decode_block(block: [u8], ends: u64, edit out: [u64], has_long: Bool) {
  require block.size == block_size + overread, out.size == block_size

  // Gathering every word before decoding any is faster than building each vector a lane at a time.
  var starts = (ends <<% 1) | 1, next_words = [u64(0); block_size]
  for first in 0..ends.count_ones() by lanes {
    for k in 0..lanes {
      start = masks.first_set_bit(starts)
      starts = masks.clear_first_set_bit(starts)
      out[first + k] = block.load_le64(start)
      if has_long { next_words[first + k] = block.load_le64(start + 8) }
    }
  }

  for first in 0..ends.count_ones() by lanes {
    for k in 0..lanes {
      high = if has_long { high_bits(out[first + k], next_words[first + k]) } else { 0 }
      out[first + k] = word_value(out[first + k]) | high
    }
  }
}

// The same for numbers of one or two bytes. Each eight bytes' numbers are picked out by a shuffle.
inline fn decode_short_block(block: [u8], ends: u64, edit out: [u64]) {
  require block.size == block_size + overread, out.size == block_size

  starts = (ends <<% 1) | 1
  var done: Size = 0
  for at in 0..block_size by lanes {
    group = Int((starts >> at) & 0xff)
    var near = [u8(0); 16], picks = [u8(0); 16], pairs = [u8(0); 16]
    for k in 0..16 { near[k] = block[at + k] }
    for k in 0..16 { picks[k] = pair_picks[16 * group + k] }
    for k in 0..16 { pairs[k] = near[Int(picks[k] & 15)] }
    var values = [u16(0); lanes]
    for k in 0..lanes {
      pair = u16(pairs[2 * k]) | (u16(pairs[2 * k + 1]) << 8)
      values[k] = if pair & 0x80 == 0 { pair & 0x7f } else { (pair & 0x7f) | ((pair >> 8) << 7) }
    }

    for k in 0..lanes { out[done + k] = values[k] }
    done += group.count_ones()
  }
}

// For each mask of eight bytes, the places of the first two bytes of each number that starts there.
const pair_picks: List<u8> = blocks.set_bits.flat_map(place => [place, place + 1])

// The top eight bits of a number, which come from its ninth and tenth bytes if it has them.
inline fn high_bits(word: u64, next_word: u64) -> u64 {
  bits = next_word & (0x7f | ((next_word >> 1) & 0x80))
  if ~word & top_bits == 0 { bits <<% 56 } else { 0 }
}

// The value of the number that a word starts with, or its low 56 bits if it's longer than the word.
inline fn word_value(word: u64) -> u64 {
  ends = ~word & top_bits
  sevens = word & (ends ^ (ends -% 1))
  fourteens = (sevens & 0x007f_007f_007f_007f) | ((sevens & 0x7f00_7f00_7f00_7f00) >> 1)
  halves = (fourteens & 0x0000_3fff_0000_3fff) | ((fourteens & 0x3fff_0000_3fff_0000) >> 2)
  (halves & 0x0fff_ffff) | ((halves >> 32) << 28)
}

fn last_word(rest: [u8]) -> u64 {
  require rest.size < 8

  var word: u64 = 0
  for k, byte in rest { word |= u64(byte) << (8 * k) }
  word
}
