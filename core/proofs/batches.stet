part of batches

// Whether a mask's bits are the first bytes of the numbers from `position` on, with none left out.
spec fn marks_starts(starts: u64, bytes: [u8], at: Int, position: Int) -> Bool {
  opaque

  every k in 0..64 {
    if has_bit(starts, k) {
      is_number(bytes, at + k) and offset_of(bytes, position + ones_below(starts, k)) == at + k
    }
  }
}

// Whether none of those numbers is longer than a word.
spec fn fit_in_words(starts: u64, bytes: [u8], at: Int) -> Bool {
  every k in 0..64 {
    if has_bit(starts, k) { end_of(bytes, at + k) <= at + k + 8 }
  }
}

spec fn is_short_number(bytes: [u8], at: Int) -> Bool {
  is_number(bytes, at) and end_of(bytes, at) <= at + 8
}

spec fn marks_boundaries(starts: u64, bytes: [u8], at: Int, to: Int) -> Bool {
  every k in 0..64 {
    has_bit(starts, k) == (at + k < to and is_boundary(bytes, at + k))
  }
}

proof fn starts_follow_ends(bytes: [u8], at: Int, to: Int, ends: u64, carry: u64, starts: u64) {
  require is_good_before(bytes, to, :accept), at < to, is_block(ends, bytes, at)
  require carry == Int(is_boundary(bytes, at))
  require starts == ((ends <<% 1) | carry) & (u64.max_value() >> max(at + block_size - to, 0))

  position = starts_before(bytes, at)
  claim marks_boundaries(starts, bytes, at, to) and marks_starts(starts, bytes, at, position)
  claim position + starts.count_ones() == starts_before(bytes, min(at + block_size, to))
  claim position + starts.count_ones() <= ends_before(bytes, to)
  claim ends >> 63 == Int(is_boundary(bytes, at + block_size))

  prove marks_boundaries(starts, bytes, at, to)
  prove every k in 0..65 {
    position + ones_below(starts, k) == starts_before(bytes, min(at + k, to))
  }

  prove every k in 0..64 {
    if has_bit(starts, k) {
      is_number(bytes, at + k) and offset_of(bytes, position + ones_below(starts, k)) == at + k
    }
  } by {
    format.place_is_offset(bytes, at + k)
  }

  blocks.all_ones(starts)
  format.ends_grow(bytes, min(at + block_size, to) - 1, to)
}

proof fn lowest_bit_starts_number(starts: u64, bytes: [u8], at: Int, position: Int) {
  require marks_starts(starts, bytes, at, position)

  first = starts.trailing_zeros()
  rest = masks.clear_first_set_bit(starts)
  claim (starts == 0) == (starts.count_ones() == 0) and first == masks.first_set_bit(starts)
  claim starts == 0 or (is_number(bytes, at + first) and offset_of(bytes, position) == at + first)
  claim marks_starts(rest, bytes, at, position + 1)
  claim rest.count_ones() == max(starts.count_ones() - 1, 0)

  prove first == masks.first_set_bit(starts)
  prove every k in 0..65 {
    ones_below(rest, k) == ones_below(starts, k) - Int(k > first)
  }
}

proof fn block_of_single_bytes(bytes: [u8], at: Int, position: Int, ends: u64, starts: u64) {
  require is_block(ends, bytes, at), marks_starts(starts, bytes, at, position)
  require starts & ends == u64.max_value(), at + block_size <= bytes.size

  claim starts.count_ones() == block_size
  claim every k in 0..64 {
    offset_of(bytes, position + k) == at + k and value_of(bytes, at + k) == bytes[at + k]
  } by {
    prove has_bit(starts, k) and has_bit(ends, k)
  }
}

proof fn numbers_are_short(
  bytes: [u8],
  at: Int,
  to: Int,
  ends: u64,
  starts: u64,
  inner: u64,
  last_word: u64,
) {
  require is_boundary(bytes, to), is_block(ends, bytes, at), marks_boundaries(starts, bytes, at, to)
  require every k in 0..64 { at + k >= to or has_bit(inner, k) != has_bit(ends, k) }
  require bytes.size >= 8, last_word == bytes.load_le64(min(at + ends.bit_width(), bytes.size - 8))
  require not has_long_number(inner, last_word)

  claim fit_in_words(starts, bytes, at)

  prove every k in 0..64 {
    if has_bit(starts, k) { end_of(bytes, at + k) <= at + k + 8 }
  } by {
    format.number_has_one_end(bytes, at + k)
    prove every bit in k..min(k + 8, 64) { not has_bit(ends, bit) and has_bit(inner, bit) }
    if k > 56 {
      last_set_bit(ends, k - 1)
      loaded_word_has_bytes(bytes, at + k)
      decode.word_gives_value(bytes, at + k, last_word)
    } else {
      eight_in_a_row(inner, last_word, k)
    }
  }
}

proof fn last_set_bit(mask: u64, last: Int) {
  require has_bit(mask, last), every k in last + 1..64 { not has_bit(mask, k) }

  claim mask.bit_width() == last + 1

  prove has_bit(mask, mask.bit_width() - 1)
}

proof fn eight_in_a_row(inner: u64, last_word: u64, first: Int) {
  require 0 <= first <= 56, every k in 0..8 { has_bit(inner, first + k) }

  claim has_long_number(inner, last_word) by bits
}

// The numbers that start in eight bytes of a block are where `set_bits` says.
proof fn start_in_group(starts: u64, bytes: [u8], at: Int, position: Int, group: Int, lane: Int) {
  require marks_starts(starts, bytes, at, position), 0 <= group < 8
  require 0 <= lane < byte_of(starts, group).count_ones()

  place = Int(blocks.set_bits[8 * Int(byte_of(starts, group)) + lane])
  start = at + 8 * group + place
  claim place < 8 and has_bit(starts, 8 * group + place) and is_number(bytes, start)
  claim offset_of(bytes, position + ones_below(starts, 8 * group) + lane) == start

  blocks.set_bits_are_in_order(byte_of(starts, group), lane)
  blocks.ones_in_byte(starts, group, place)
}

proof fn ones_in_group(starts: u64, group: Int) {
  require 0 <= group < 8

  byte = byte_of(starts, group)
  claim byte.count_ones() == ones_below(byte, 8)
  claim ones_below(starts, 8 * group + 8) == ones_below(starts, 8 * group) + byte.count_ones()
  claim ones_below(starts, 8 * group + 8) <= starts.count_ones()

  blocks.ones_in_byte(starts, group, 8)
  blocks.ones_grow(starts, 8 * group + 8, 64)
}

proof fn no_starts_past_end(starts: u64, bytes: [u8], at: Int, position: Int, count: Int) {
  require marks_starts(starts, bytes, at, position), 0 <= count <= 64

  claim if count == 64 or at + count >= bytes.size {
    ones_below(starts, count) == starts.count_ones()
  } by {
    prove every k in count..65 { ones_below(starts, k) == ones_below(starts, count) }
    blocks.all_ones(starts)
  }
}

proof fn counting_counts() {
  claim every k in 0..96 { counting[k] == k }
}

proof fn short_number_in_row(bytes: [u8], start: Int, row: [u8; 64], at: Int) {
  require 0 <= at <= 56

  claim if is_short_number(bytes, start)
      and every k in 0..8 { start + k >= bytes.size or row[at + k] == bytes[start + k] } {
    decode.low_value(row.load_le64(at)) == value_of(bytes, start)
  } by {
    decode.word_gives_value(bytes, start, row.load_le64(at))
  }
}

// Whether `load_four` has the right byte and pick in item k of the part for the number at `start`.
spec fn is_loaded(
  byte: u8,
  choice: u8,
  bytes: [u8],
  start: Int,
  k: Int,
  is_near_end: Bool,
) -> Bool {
  from = if is_near_end { min(start, bytes.size - part_size) } else { start }
  bytes.get(from + k) == byte and choice == start - from + k
}

proof fn number_in_row(
  bytes: [u8],
  start: Int,
  loaded: [u8; 64],
  picks: [u8; 64],
  row: [u8; 64],
  lane: Int,
  is_near_end: Bool,
) {
  require is_number(bytes, start), 0 <= lane < 4
  require every k in part_size * lane..part_size * lane + part_size {
    is_loaded(loaded[k], picks[k], bytes, start, k % part_size, is_near_end)
  }

  require every k in 0..64 {
    row[k] == if is_near_end { loaded[k - k % part_size + picks[k] % part_size] } else { loaded[k] }
  }

  at = part_size * lane
  claim decode.pair_value(row.load_le64(at), row.load_le64(at + 8)) == value_of(bytes, start)

  prove every k in at..at + part_size {
    start + k - at >= bytes.size or row[k] == bytes[start + k - at]
  }

  decode.words_give_value(bytes, start, row.load_le64(at), row.load_le64(at + 8))
}

proof fn first_end_in_block(bytes: [u8], at: Int, ends: u64) {
  require is_block(ends, bytes, at), at < bytes.size, is_boundary(bytes, end_of(bytes, at))
  require end_of(bytes, at) <= at + block_size

  claim at + ends.trailing_zeros() + 1 == end_of(bytes, at)

  format.number_has_one_end(bytes, at)
}

// Junk after good bytes changes none of their numbers.
proof fn junk_changes_nothing(bytes: [u8], longer: [u8]) {
  require is_good(bytes),
    bytes.size <= longer.size,
    every k in 0..bytes.size { longer[k] == bytes[k] }

  claim every at in 0..bytes.size + 1 { ends_before(longer, at) == ends_before(bytes, at) }
  claim every position in 0..count_of(bytes) + 1 {
    offset_of(longer, position) == offset_of(bytes, position)
  } by {
    format.offset_is_place(bytes, position)
    format.place_is_offset(longer, offset_of(bytes, position))
  }

  claim every position in 0..count_of(bytes) {
    number_of(longer, position) == number_of(bytes, position)
  } by {
    format.same_number(bytes, offset_of(bytes, position), longer, offset_of(bytes, position))
  }

  claim every to in 0..bytes.size + 1 {
    if is_boundary(bytes, to) { is_good_before(longer, to, :accept) }
  }

  prove every at in 0..bytes.size {
    if is_boundary(bytes, at) { is_number(longer, at) }
  }
}
