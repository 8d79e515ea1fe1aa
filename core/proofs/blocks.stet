part of blocks

pub proof fn all_ones(mask: u64) { claim mask.count_ones() == ones_below(mask, 64) }

pub proof fn ones_grow(mask: u64, low: Int, high: Int) {
  decreases high - low

  claim if low <= high { ones_below(mask, low) <= ones_below(mask, high) }

  if low < high { ones_grow(mask, low, high - 1) }
}

// `kept` is the mask's bits `from..to`, moved up by `shift`.
pub proof fn kept_ones(kept: u64, mask: u64, from: Int, to: Int, shift: Int) {
  require 0 <= from <= to <= 64, 0 <= from + shift, to + shift <= 64
  require every k in 0..64 {
    has_bit(kept, k) == (from <= k - shift < to and has_bit(mask, k - shift))
  }

  claim kept.count_ones() == ones_below(mask, to) - ones_below(mask, from)

  prove every k in 0..65 {
    ones_below(kept, k) == ones_below(mask, min(max(k - shift, from), to)) - ones_below(mask, from)
  }

  all_ones(kept)
}

pub proof fn low_ones(mask: u64, count: Int) {
  require 0 <= count <= 64

  claim if count > 0 {
    (mask <<% (64 - count)).count_ones() == ones_below(mask, count)
  } by {
    kept_ones(mask <<% (64 - count), mask, 0, count, 64 - count)
  }
}

pub proof fn ones_in_byte(mask: u64, byte: Int, count: Int) {
  require 0 <= byte < 8, 0 <= count <= 8

  claim count == 8 or has_bit(mask, 8 * byte + count) == has_bit(byte_of(mask, byte), count)
  claim ones_below(mask, 8 * byte + count)
    == ones_below(mask, 8 * byte) + ones_below(byte_of(mask, byte), count)

  if count > 0 { ones_in_byte(mask, byte, count - 1) }
}

pub proof fn set_bits_are_in_order(byte: u8, rank: Int) {
  require 0 <= rank < ones_below(byte, 8)

  place = Int(set_bits[8 * Int(byte) + rank])
  claim place < 8 and has_bit(byte, place) and ones_below(byte, place) == rank
}

pub proof fn ones_are_ends(ends: u64, bytes: [u8], at: Int, count: Int) {
  require marks_ends(ends, bytes, at), 0 <= at, 0 <= count <= 64

  claim ones_below(ends, count) == ends_before(bytes, at + count) - ends_before(bytes, at)

  if count > 0 { ones_are_ends(ends, bytes, at, count - 1) }
}

proof fn subtraction_compares_bytes(word: u64, limit: u8) {
  require limit < 128, every k in 0..8 { byte_of(word, k) < 128 }

  within = (((u64(limit) *% each_byte) | top_bits) -% word) & top_bits
  claim every k in 0..8 { has_bit(within, 8 * k + 7) == (byte_of(word, k) <= limit) } by bits
}

// If the flagged bytes all come first, their count is the place of the first other one.
proof fn flags_in_a_row(flags: u64) {
  require flags & ~top_bits == 0
  require every k in 0..7 { has_bit(flags, 8 * k + 7) or not has_bit(flags, 8 * k + 15) }

  claim every k in 0..8 { has_bit(flags, 8 * k + 7) == (k < flags.count_ones()) } by bits
}

proof fn after_nine_is_exact(bytes: [u8], at: Size, previous_ends: u64, ends: u64, k: Int) {
  require marks_ends(ends, bytes, at), marks_last_ends(previous_ends, bytes, at), 0 <= k < 64

  claim has_bit(after_nine(previous_ends, ends), k) == is_after_nine(bytes, at + k)

  prove every back in 1..10 {
    (has_bit(ends, k - back) or has_bit(previous_ends, 64 + k - back))
      == is_boundary(bytes, at + k + 1 - back)
  }
}

// The block at `at` in a part of the bytes is the one at `from + at` in the whole.
pub proof fn block_of_part(bytes: [u8], from: Int, to: Int, at: Int, ends: u64) {
  require 0 <= from <= to <= bytes.size, 0 <= at, to == bytes.size or from + at + 64 <= to
  require marks_ends(ends, bytes[from..to], at)

  claim is_block(ends, bytes, from + at) by { ones_are_ends(ends, bytes, from + at, 64) }
}

// What a mask counts if it has only a block's first `size` bytes.
pub proof fn first_ends(ends: u64, bytes: [u8], at: Int, size: Int) {
  require 0 <= at, 0 <= size <= 64
  require every k in 0..64 { has_bit(ends, k) == (k < size and is_end(bytes, at + k)) }

  claim every k in 0..65 {
    ones_below(ends, k) == ends_before(bytes, at + min(k, size)) - ends_before(bytes, at)
  }

  claim ends.count_ones() == ends_before(bytes, at + size) - ends_before(bytes, at) by {
    all_ones(ends)
  }
}

pub proof fn low_ends(ends: u64, bytes: [u8], at: Int, size: Int) {
  require marks_ends(ends, bytes, at), 0 <= at, 0 <= size < 64

  claim (ends & low_bits(size)).count_ones()
    == ends_before(bytes, at + size) - ends_before(bytes, at)

  first_ends(ends & low_bits(size), bytes, at, size)
}

pub proof fn selected_end(ends: u64, bytes: [u8], at: Int, rank: Int) {
  require is_block(ends, bytes, at), 0 <= rank < ends.count_ones()

  position = ends_before(bytes, at) + rank + 1
  claim every k in 0..64 {
    if has_bit(ends, k) and ones_below(ends, k) == rank {
      is_place(bytes, position, at + k + 1) and format.offset_of(bytes, position) == at + k + 1
    }
  } by {
    ones_are_ends(ends, bytes, at, k)
    format.place_is_offset(bytes, at + k + 1)
  }
}

proof fn groups_add_up(mask: u64, way: Way, group: Int, k: Int) {
  require 0 <= group < 8, 0 <= k < 8

  others = mask & other_groups[(way & 8) + group]
  byte = byte_of(mask, group)
  own = byte & byte_of(0x7f3f_1f0f_0703_0100 ^ u64.wrap(way), k)
  claim others.count_ones() + own.count_ones() == ones_behind(mask, way, 8 * group + k)

  prove every bit in 0..64 {
    has_bit(other_groups[(way & 8) + group], bit)
      == if way == 0 { bit < 8 * group } else { bit >= 8 * group + 8 }
  }

  prove every bit in 0..64 {
    has_bit(own, bit) == (has_bit(byte, bit) and bit < 8 and (bit < k) == (way == 0))
  } by bits

  ones_in_byte(mask, group, k)
  ones_in_byte(mask, group, 8)
  if way == 0 {
    kept_ones(others, mask, 0, 8 * group, 0)
    kept_ones(own, byte, 0, k, 0)
  } else {
    kept_ones(others, mask, 8 * group + 8, 64, 0)
    kept_ones(own, byte, k, 8, 0)
  }
}

pub proof fn run_of_bits(mask: u64, from: Int, to: Int) {
  require 0 <= from <= to <= 64, every k in 0..64 { has_bit(mask, k) == (from <= k < to) }

  claim mask.count_ones() == to - from
  claim if from < to or from == 64 { mask.trailing_zeros() == from }

  prove from == to or has_bit(mask, from)

  all_ones(mask)
}

pub proof fn way_flips(n: Int, way: Way) {
  require Int.min_value() <= n <= Int.max_value()

  claim n ^ way == if way == 0 { n } else { -n - 1 }
}
